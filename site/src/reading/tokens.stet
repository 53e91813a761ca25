// Splits a line into words and numbers, however a cook has written them.
import text_search
import ../rules/units { Quantity, one }
import ./vocabulary { food_called, is_filler, is_link, is_setting, unit_named }

// Words are in lower case and singular. A pause is a comma, a bracket or the like, and `opening`
// follows the pause of a bracket that opens. A number is `unreadable` if it can't be held exactly,
// as with 1/0 or 1/7.
pub type Token =
  | word(Text)
  | number(Quantity)
  | unreadable
  | pause
  | opening
  // The rest are marks, which only `marked_tokens_of` gives.
  | closing             // It follows the pause of a bracket that closes.
  | equals              // It follows the pause of "=".
  | plural              // It stands before a word that was written as a plural.
  | dashed_range        // It stands before the middle of a range such as "2-3".
  | doubtful_slash      // It follows 11/2 or 250/300, which could be "1 1/2" or "250 or 300".
  | percent(Quantity?)  // It has none if it can't be read, or is the top of a range.

const glyphs: List<(Text, Text)> = [
  ("½", "1/2"), ("⅓", "1/3"), ("⅔", "2/3"), ("¼", "1/4"), ("¾", "3/4"), ("⅙", "1/6"), ("⅚", "5/6"),
  ("⅛", "1/8"), ("⅜", "3/8"), ("⅝", "5/8"), ("⅞", "7/8"),
]

// A glyph gets spaces around it, so that it's never part of a word.
const respellings: List<(Text, Text)> = glyphs.map(((glyph, _)) => (glyph, " {glyph} ")) + [
  ("\u{2044}", "/"),
  ("–", "-"),
  ("—", "-"),
  ("\u{ad}", "-"),
  ("’", ""),
  ("'", ""),
  ("\u{a0}", " "),
  ("\u{2009}", " "),
  ("+", " plus "),
  ("&", " and "),
]

// Each of these has to end up as one token.
const compounds: List<(Text, Text)> = [
  (" and a half ", " and ½ "), ("extra-large", "xl"), ("extra large", "xl"),
  ("fluid ounce", "floz"), ("fl. oz", "floz"), ("fl oz", "floz"),
]

const first_words: List<(Text, Text)> = [
  ("half a ", "½ "), ("half an ", "½ "), ("a half ", "½ "), ("half ", "½ "),
  ("a ", "one "), ("an ", "one "), ("pinch ", "1 pinch "), ("dash ", "1 dash "),
]

const number_words = [
  "one", "two", "three", "four", "five", "six", "seven", "eight", "nine", "ten", "eleven", "twelve",
  "thirteen", "fourteen", "fifteen", "sixteen", "seventeen", "eighteen", "nineteen", "twenty",
]

const range_links: List<Str> = ["-", "to", "or"]

const pauses = ascii_set(",;:/()[]=")

// These can follow a number without changing what it counts, unlike the marks for pounds and
// inches.
const plain_marks = ascii_set("-.!?*_|\{}")

pub fn tokens_of(line: Str) -> List<Token> { unmarked(marked_tokens_of(line)) }

pub fn marked_tokens_of(line: Str) -> List<Token> {
  joined = join_ranges(with_slashes_judged(scan(respell(line))))
  joined.filter(token => token != :word("-"))
}

pub fn counted_tokens_of(text: Str) -> List<Token> { with_dozens_counted(marked_tokens_of(text)) }

pub fn unmarked(tokens: [Token]) -> List<Token> {
  tokens.filter(token => token is :word(_) | :number(_) | :unreadable | :pause | :opening)
}

// This isn't part of `tokens_of`, since "For a dozen muffins:" is a heading.
fn with_dozens_counted(marked: [Token]) -> List<Token> {
  var counted = List<Token>()
  for at, token in marked {
    // "A dozen and a half" isn't 12½.
    if token == :word("dozen")
        and marked.get(at + 1) != some(:word("and"))
        and dozens_before(counted) is some((length, dozens))
        and Quantity.of(12 * dozens) is some(quantity) {
      counted.truncate(counted.size - length)
      counted.push(:number(quantity))
    } else {
      counted.push(token)
    }
  }

  counted
}

// How many of the last tokens say how many dozens there are, and what they say.
fn dozens_before(tokens: [Token]) -> (Int, Int)? {
  match tokens {
    [] => (0, one)
    [.., :number(count)] => (1, count)
    [.., :number(count), :plural | :word("a")] => (2, count)
    [.., :number(count), :word("half")] if count % one == 0 => (2, count / 2)
    [.., :word("half"), :word("a")] => (2, one / 2)
    [.., :word("half")] => (1, one / 2)
    [.., :word("a")] => (1, one)
    else => none
  }
}

// The words that were written as plurals, in the singular.
pub fn plurals_in(marked: [Token]) -> List<Text> {
  var plurals = List<Text>()
  for at in 1..marked.size {
    if (marked[at - 1], marked[at]) is (:plural, :word(word)) { plurals.push(word) }
  }

  plurals
}

pub fn words_of(line: Str) -> List<Text> { words_in(tokens_of(line)) }

// The same for a name, which has no numbers. This doesn't look in the pantry, so it can index it.
pub fn words_of_name(name: Str) -> List<Text> {
  words_in(scan(respell(name)).tokens).filter(word => word != "-")
}

pub fn words_in(tokens: [Token]) -> List<Text> { tokens.filter_map(token => token.as_word()) }

pub fn is_numeric_at(marked: [Token], at: Int) -> Bool { marked.get(at)?.is_numeric() else false }

// It's "" if something other than a word comes next.
pub fn word_after(marked: [Token], at: Int) -> Text {
  marked[at + 1..].first_where(token => token is not :plural | :doubtful_slash)?.as_word() else ""
}

pub fn Token.is_numeric(self) -> Bool { self is :number(_) | :unreadable }

pub fn Token.as_word(self) -> Text? {
  if self is :word(word) { word } else { none }
}

fn respell(line: Str) -> Text {
  plain = replace_each(text_search.fold(replace_each(line, respellings).trim()), compounds)

  // The "a" of "a 1/2 cup" counts nothing.
  if plain.cut(' ') is ("a" | "an", some(rest)) and begins_with_a_fraction(rest) { return rest }
  for (from, to) in first_words {
    if plain.strip_prefix(from) is some(rest) { return "{to}{rest}" }
  }

  plain
}

fn begins_with_a_fraction(text: Str) -> Bool {
  start = text.trim_start()
  glyphs.any(((glyph, _)) => start.starts_with(glyph))
    or (start.cut('/') is (top, some(_)) and top.parse_digits(10) is not none)
}

// There's "1/2" for "½".
fn fraction_for(word: Str) -> Text? {
  if word[0] < 128 { none } else { glyphs.first_where(((glyph, _)) => glyph == word)?.1 }
}

fn replace_each(text: Str, changes: [(Text, Text)]) -> Text {
  var changed: Text = text
  for (from, to) in changes { changed = changed.replace(from, to) }
  changed
}

// A fraction that was typed with a slash, as "½" and "half" aren't. It `is_mixed` if it was joined
// to a whole number.
type Slash { top: Text, bottom: Text, is_mixed: Bool }

// `slashes` are by the place of their number in `tokens`.
type Scan {
  tokens: List<Token> = [],
  slashes: Map<Int, Slash> = Map(),
  last_fraction_at: Int? = none,
}

fn scan(text: Str) -> Scan {
  var found = Scan {}, at = 0
  while at < text.size {
    start = at
    at += 1
    if is_digit_at(text, start) or (text[start] == '.' and is_digit_at(text, at)) {
      while is_in_numeral(text, at) { at += 1 }
      found.add_digits(text[..start], text[start..at], text[at..])
    } else if is_letter(text[start]) {
      while at < text.size and is_letter(text[at]) { at += 1 }
      if fraction_for(text[start..at]) is some(numeral) {
        found.add_numeral(text[..start], numeral, text[at..])
      } else {
        found.add_word(text[start..at])
      }
    } else {
      found.add_mark(text[start])
    }
  }

  found
}

fn Scan.add_digits(edit self, before: Str, numeral: Str, after: Str) {
  // The number in "2% milk" isn't an amount.
  if after.starts_with("%") {
    is_unclear = @number_before(range_links) is not none or (numeral.find('/') else 0) >= 2
    return @tokens.push(:percent(if is_unclear { none } else { read_numeral(numeral) }))
  }

  size = @tokens.size
  @add_numeral(before, numeral, after)
  if numeral.cut('/') is (top, some(bottom)) {
    @slashes[@tokens.size - 1] = Slash { top, bottom, is_mixed: @tokens.size <= size }
  }
}

// "1 1/2", "1-1/2" and "one and 1/2" are each one number. In "two 1/4 cups" and "2 0.5 l", the
// first number counts the second.
fn Scan.add_numeral(edit self, before: Str, numeral: Str, after: Str) {
  follows_digits = before.trim_end_chars(ascii_set(" \t-")).bytes.last()?.is_digit() else false
  links: List<Str> = if follows_digits and numeral.has('/') { ["", "-"] } else { ["and"] }
  whole_at = @number_before(links)
  push_or_join(edit @tokens, number_token(numeral, after), whole_at, (whole, part) => {
    if whole > 0 and whole % one == 0 and 0 < part < one { Quantity.of(whole + part) } else { none }
  })

  if numeral.has('/') { @last_fraction_at = @tokens.size - 1 }
}

// A fraction begins no mixed number, and no range of percentages.
fn Scan.number_before(self, links: [Str]) -> Int? {
  at = try linked_number(@tokens, links)
  if at == @last_fraction_at { none } else { at }
}

fn Scan.add_word(edit self, written: Str) {
  token = word_token(written)
  if token is :word(word) and word != written { @tokens.push(:plural) }
  @tokens.push(token)
}

fn Scan.add_mark(edit self, mark: u8) {
  if mark == '-' { @tokens.push(:word("-")) }
  if pauses.has(mark) or (mark == '.' and not ends_in_unit(@tokens)) { @tokens.push(:pause) }
  if mark is '(' | '[' { @tokens.push(:opening) }
  if mark is ')' | ']' { @tokens.push(:closing) }
  if mark == '=' { @tokens.push(:equals) }
}

// Puts `doubtful_slash` after each number whose slash may not make a fraction.
fn with_slashes_judged(take found: Scan) -> List<Token> {
  if found.slashes.is_empty() { return take found.tokens }

  var judged = List<Token>()
  for at, token in found.tokens {
    judged.push(token)
    slash = found.slashes.get(at) else continue
    if not slash.is_doubtful(judged[..judged.size - 1], found.tokens[at + 1..]) { continue }

    // It goes by its middle, as a range does, so that "250/300 g" folds with "500/600 g".
    if not slash.is_mixed
        and (read_numeral(slash.top), read_numeral(slash.bottom)) is (some(low), some(high))
        and middle(low, high) is some(quantity) {
      judged[judged.size - 1] = :number(quantity)
    }

    judged.push(:doubtful_slash)
  }

  judged
}

// "11/2" could be 1½, and "3/4 bananas" could be three or four. No count begins with a zero.
fn Slash.is_doubtful(self, before: [Token], after: [Token]) -> Bool {
  if @top.size >= 2 { return true }

  is_alone = not @is_mixed and linked_number(before, range_links) is none
  is_alone and not @bottom.starts_with("0") and begins_with_a_plural(after)
}

// Whether it begins with no unit, and with the plural of a food that may come in pieces.
fn begins_with_a_plural(tokens: [Token]) -> Bool {
  var name = List<Text>(), is_plural = false
  for at, token in tokens {
    // It goes on through "dark, spotty bananas" and "large or small eggs".
    is_filler_next = is_filler(tokens.get(at + 1)?.as_word() else "")
    is_over = match token {
      :number(_) | :unreadable => true
      :pause => not name.is_empty() and not is_filler_next
      :word("for" | "in" | "into" | "plus" | "to") => not name.is_empty()
      :word(word) if is_link(word) => not name.is_empty() or not is_filler_next
      else => false
    }

    if is_over { break }
    word = token.as_word() else continue
    if unit_named(word) is not none or is_setting(word) or word == "dozen" { return false }
    if is_filler(word) or is_link(word) or word == "-" { continue }
    name.push(word)
    is_plural = is_plural or tokens.get(at - 1) == some(:plural)
  }

  is_plural and (food_called(name) is none or food_called(name)?.each is not none)
}

// The dot of "2 tbsp. plus 1 tsp." isn't a full stop.
fn ends_in_unit(tokens: [Token]) -> Bool {
  tokens.last() is some(:word(word)) and unit_named(word) is not none
}

fn is_letter(byte: u8) -> Bool { byte is 'a'..='z' or byte >= 128 }

fn is_digit_at(text: Str, at: Int) -> Bool { at < text.size and text[at].is_digit() }

fn is_in_numeral(text: Str, at: Int) -> Bool {
  is_digit_at(text, at) or (is_digit_at(text, at + 1) and text[at] is '.' | ',' | '/')
}

fn word_token(word: Str) -> Token {
  if number_words.find(word) is some(at) { :number((at + 1) * one) } else { :word(singular(word)) }
}

// This needn't give real words, since the pantry's own names go through it too.
pub fn singular(word: Str) -> Text {
  if word is "halves" | "leaves" | "loaves" { return "{word.trim_suffix("ves")}f" }
  if word.strip_suffix("ies") is some(start) { return "{start}y" }
  if ["ches", "shes", "sses", "xes", "oes"].any(ending => word.ends_with(ending)) {
    return word.trim_suffix("es")
  }

  if word.size <= 2 or word == "plus" or word.ends_with("ss") {
    word
  } else {
    word.trim_suffix("s")
  }
}

// `singular` can't tell "chilies" from "cherries" or "brioches" from "peaches". This takes off the
// letters that it may have got wrong, so that a flagged line matches its double.
pub fn stem(word: Str) -> Text {
  var start = word.trim_suffix("e")
  if word.ends_with("se") and not word.ends_with("sse") { start = start.trim_suffix("s") }
  if start.strip_suffix("i") is some(rest) { return "{rest}y" }
  if start.strip_suffix("v") is some(rest) { "{rest}f" } else { start }
}

fn number_token(numeral: Str, after: Str) -> Token {
  if is_in_doubt(numeral, after) or begins_with_a_symbol(after) { return :unreadable }
  if read_numeral(numeral) is some(quantity) { :number(quantity) } else { :unreadable }
}

fn begins_with_a_symbol(text: Str) -> Bool {
  byte = text.trim_start().get(0) else return false
  not (is_letter(byte) or byte.is_digit() or pauses.has(byte) or plain_marks.has(byte))
}

// In some countries, "1.250 g" is over a kilogram, and "1,125 cups" is just over one cup.
fn is_in_doubt(numeral: Str, after: Str) -> Bool {
  if not is_in_thousands(numeral, '.') and not is_in_thousands(numeral, ',') { return false }

  words =
    after.bytes.split_where(byte => not is_letter(byte)).map(word => singular(word.utf8_lossy()))
  match words.filter_map(word => unit_named(word)).first() {
    some(:gram | :milliliter) => is_in_thousands(numeral, '.')
    some(:cup | :deciliter | :liter | :pound | :kilogram) => is_in_thousands(numeral, ',')
    else => false
  }
}

fn is_in_thousands(numeral: Str, mark: u8) -> Bool {
  groups = numeral.split(mark).list()
  groups.size > 1
    and groups[0].size <= 3
    and (groups[0].to_int() else 0) > 0
    and groups[1..].all(group => group.size == 3 and group.to_int() is not none)
}

// Reads 2, 3/4, 1.5, 1,5, 1,000 or 1,000.5.
fn read_numeral(numeral: Str) -> Quantity? {
  if numeral.size > 12 { return none }
  if numeral.cut('/') is (top, some(bottom)) { return fraction(top, try bottom.to_int()) }

  plain: Text = if is_in_thousands(numeral.cut('.').0, ',') {
    numeral.replace(",", "")
  } else {
    numeral
  }

  (whole, rest) = plain.cut_in(ascii_set(".,"))
  decimals = rest else ""
  fraction("{whole}{decimals}", Int(10).pow(decimals.size))
}

fn fraction(top: Str, bottom: Int) -> Quantity? {
  scaled = one * (try top.to_int())
  if bottom == 0 or scaled % bottom != 0 { return none }
  Quantity.of(scaled / bottom)
}

// "2-3", "2 to 3" and "2 or 3" are read as their middle.
fn join_ranges(tokens: [Token]) -> List<Token> {
  var joined = List<Token>()
  for token in tokens {
    (size, is_dashed) = (joined.size, joined.last()?.as_word() == "-")
    low_at = linked_number(joined, range_links)
    push_or_join(edit joined, token, low_at, (low, high) => {
      if is_dashed and could_be_packets(low, high) { none } else { middle(low, high) }
    })

    if is_dashed and joined.size < size { joined.insert(joined.size - 1, :dashed_range) }
  }

  joined
}

// "1-8 oz" is too wide for a range. This goes by proportion, so it's the same in a doubled recipe.
fn could_be_packets(count: Int, size: Int) -> Bool { count > 0 and size > 3 * count }

fn middle(low: Int, high: Int) -> Quantity? {
  if low < high and (low + high) % 2 == 0 { Quantity.of((low + high) / 2) } else { none }
}

// The place of a number that's followed by just one of the `links`, where "" stands for no word.
fn linked_number(tokens: [Token], links: [Str]) -> Int? {
  match tokens {
    [.., :number(_)] if links.has("") => tokens.size - 1
    [.., :number(_), :word(link)] if links.has(link) => tokens.size - 2
    else => none
  }
}

// Joins a number to the one at `first_at` if it can, in place of all that stands between them.
fn push_or_join(
  edit tokens: List<Token>,
  token: Token,
  first_at: Int?,
  join: fn(Int, Int) -> Quantity?,
) {
  if token is :number(second)
      and first_at is some(at)
      and tokens[at] is :number(first)
      and join(first, second) is some(both) {
    tokens.truncate(at)
    tokens.push(:number(both))
  } else {
    tokens.push(token)
  }
}
