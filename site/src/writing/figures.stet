// Finds the amounts in a line's own text, so that others can be written in their place. This only
// proposes, and `rescaling.stet` reads the line back before it's trusted.
import ../reading/containers { is_counting }
import ../reading/parts { amount_at }
import ../reading/tokens { counted_tokens_of, singular, unmarked, words_of }
import ../reading/vocabulary {
  describes_measure, food_called, is_about_the_oven, is_container, is_setting, is_vague, name_words,
  size_named, unit_named,
}
import ../rules/units { Amount, Quantity, one }
import ./numerals { numeral }

// A number, as pieces `from..to` of its line. A range is one number, which is its middle.
type Figure { from: Int, to: Int, amount: Amount }

// `in_words` is an amount such as "a pear", which isn't rewritten.
type Role = amount | in_words | other | doubtful

// Puts what `change` gives in place of each amount, with its unit made plural or singular to suit.
// A first "a" is an amount if the line `counts_articles`. Returns none unless it's sure of every
// number, and leaves no amount behind the others.
pub fn with_amounts(text: Str, counts_articles: Bool, change: fn(Amount) -> i128) -> Text? {
  is_one_pinch = text.lower_ascii().cut(' ').0 is "pinch" | "dash"
  full: Text = if is_one_pinch { "1 {text}" } else { text }
  var choices = List<Text>(), has_scaled = false, has_one_in_words = false
  for choice in full.split_text(" or ") {
    var pieces = pieces_of(choice)
    figures = figures_in(pieces)
    roles = List.filled_by(
      figures.size,
      at => role_of(pieces, figures[at], at == 0, counts_articles and choices.is_empty()),
    )
    has_one_in_words = has_one_in_words
      or roles.has(:in_words)
      or (any at in 0..pieces.size { begins_a_loose_amount(pieces, at) })
    for figure in reverse try amounts_among(figures, roles, words_of(choice)) {
      has_scaled = true
      quantity = change(figure.amount)
      number = try numeral(quantity, prefers_fractions: not figure.amount.is_metric())
      if pieces.get(figure.to) == " " and figure.to + 1 < pieces.size {
        pieces[figure.to + 1] = agreeing(pieces[figure.to + 1], quantity > one)
      }

      // The ounces of "1 lb 12 oz" may come to over a pound, and still have to be added.
      is_a_remainder = unit_named(word_before(pieces, figure.from)) is some(:pound | :kilogram)
      pieces.remove_range(figure.from + 1, figure.to)
      pieces[figure.from] = if is_a_remainder { "plus {number}" } else { number }
    }

    choices.push(pieces.join(""))
  }

  if has_scaled and has_one_in_words { none } else { choices.join(" or ") }
}

// Whether a size on the line may be that of each can or piece.
pub fn speaks_of_each(words: [Text]) -> Bool {
  words.any(word => is_container(word) or is_counting(word) or word is "apiece" | "per")
}

// The figures of a choice that have to be scaled. Returns none if any is in doubt.
fn amounts_among(figures: [Figure], roles: [Role], words: [Text]) -> List<Figure>? {
  if roles.has(:doubtful) { return none }

  var amounts = List<Figure>()
  for at, figure in figures {
    if roles[at] == :amount { amounts.push(figure) }
  }

  // A tin that isn't counted may be the one that it's baked in.
  counts = amounts.filter(figure => figure.amount.is_a_count())
  if counts.is_empty() and not amounts.is_empty() and words.has("tin") { return none }
  if counts.is_empty() or not speaks_of_each(words) or words.has("total") { return amounts }

  // More of "2 (15 oz) cans" is more cans, of the same size. But no can is sold by the spoon, so
  // "1 packet yeast (2 tsp)" may be a total.
  if amounts.any(figure => figure.amount.unit is :cup | :tablespoon | :teaspoon) {
    none
  } else {
    counts
  }
}

// Each run of letters or of digits is a piece, and so is each other character.
fn pieces_of(text: Str) -> List<Text> {
  var pieces = List<Text>(), last = ' '
  for char in text.char_list() {
    if not (is_letter(last) and is_letter(char)) and not (last.is_digit() and char.is_digit()) {
      pieces.push("")
    }

    pieces[pieces.size - 1].push_char(char)
    last = char
  }

  pieces
}

fn is_letter(char: Char) -> Bool { char is 'a'..='z' | 'A'..='Z' }

fn figures_in(pieces: [Text]) -> List<Figure> {
  var figures = List<Figure>(), at = 0
  while at < pieces.size {
    found = figure_at(pieces, at)
    if found is some(figure) { figures.push(figure) }
    at = found?.to else at + 1
  }

  figures
}

// There's room for a range such as "1,200 and 1/2 to 1,400 and 1/2".
const most_pieces = 25

fn figure_at(pieces: [Text], from: Int) -> Figure? {
  if number_in(pieces[from]) is none { return none }

  for to in reverse from + 1..=min(pieces.size, from + most_pieces) {
    if number_in(pieces[to - 1]) is none { continue }
    quantity = number_in(pieces[from..to].join("")) else continue
    unit = unit_named(word_after(pieces, to)) else :whole
    return Figure { from, to, amount: Amount { quantity, unit } }
  }

  none
}

fn number_in(text: Str) -> Quantity? {
  if text.is_blank() { return none }
  match counted_tokens_of("{text} x") {
    [:number(quantity), :word("x")] | [:dashed_range, :number(quantity), :word("x")] => quantity
    else => none
  }
}

// The numbers of "2% milk", "five spice", "(1 inch cubes)" and "see note 2" are surely no amounts.
// An amount has to be as sure, since "180C" looks like cups and "9x5" like a count.
fn role_of(pieces: [Text], figure: Figure, is_first: Bool, counts_articles: Bool) -> Role {
  (before, after) = (word_before(pieces, figure.from), word_after(pieces, figure.to))
  if pieces.get(figure.to) is some("%" | "°" | "\"") or before is "note" | "step" { return :other }
  if is_setting(after) or after is "spice" | "grain" {
    // It may count the buns of "and 2 day-old buns".
    return if before is "+" | "&" | "and" | "plus" | "with" { :doubtful } else { :other }
  }

  if figure.amount.unit == :whole and pieces[figure.from].lower_ascii() is "a" | "an" | "half" {
    if counts_articles and before == "" { return :amount }
    return if counts_nothing(pieces, figure) { :other } else { :in_words }
  }

  is_sure = if after == "c" {
    before == "" and figure.amount.quantity <= 12 * one
  } else {
    figure.amount.unit != :whole
      or (is_an_opener(before) and is_counting_them(pieces, figure, is_first))
  }

  if is_sure and not may_size_a_pan(pieces, figure) { :amount } else { :doubtful }
}

// As in "with a fork", "or a neutral oil" and "half and half".
fn counts_nothing(pieces: [Text], article: Figure) -> Bool {
  words = words_from(pieces, article.to).map(word => singular(word))
  if pieces[article.from].lower_ascii() == "half" {
    return words is [] | ["and", "half", ..]
      or words_of(pieces[..article.to].join("")) is [.., "half", "and", "half"]
  }

  name = name_words(words)
  article.amount.quantity == one
    and not words.any(word => is_vague(word))
    and (name.is_empty() or (food_called(name) is some(food) and food.each is none))
}

// A number with no unit has to agree with its noun, as in "1 lime" and "30 cherries". One that
// comes first, and is small, is trusted without, as in "Pears: 2".
fn is_counting_them(pieces: [Text], figure: Figure, is_first: Bool) -> Bool {
  (count, words) = (figure.amount.quantity, words_from(pieces, figure.to))
  if count == 0 or words is ["per" | "by", ..] { return false }

  // "2 x 400 g" is a count, and "9 x 5" isn't.
  rest = counted_tokens_of(pieces[figure.to..].join(""))
  if rest is [:word("x" | "×"), :number(_), ..] and amount_at(unmarked(rest), 1)?.unit == :whole {
    return false
  }

  (is_first and count <= 12 * one)
    or (count <= one and not words.is_empty())
    or words.any(word => (word.size > 2 and singular(word) != word) or size_named(word) is not none)
}

// It may in "2 lb loaf tin", and can't in "1 tbsp lard for the pan".
fn may_size_a_pan(pieces: [Text], figure: Figure) -> Bool {
  end = pieces[figure.to..].find("for") else pieces.size - figure.to
  words_of(pieces[..figure.to + end].join("")).any(word => is_about_the_oven(word))
}

// As in "and some honey", or a number that's too large to be read from its word.
fn begins_a_loose_amount(pieces: [Text], at: Int) -> Bool {
  word = singular(pieces[at].lower_ascii())
  is_an_opener(word_before(pieces, at))
    and (unit_named(word) is not none
      or (is_vague(word) and word is not "generous" | "heaped" | "heaping" | "scant")
      or word is "another" | "couple" | "thirty" | "forty" | "fifty" | "sixty" | "hundred")
}

fn is_an_opener(word: Str) -> Bool { word == "" or openers.has(word) }

const openers: List<Text> =
  "( [ , ; : = / + & ~ about and approx approximately around of or plus with".split_text(" ")
    .map(word => "{word}")

// The words up to the next mark or number, in lower case.
fn words_from(pieces: [Text], at: Int) -> List<Text> {
  rest = pieces[at..].filter(piece => not is_a_gap(piece))
  end = rest.find_where(piece => piece[0] < 128 and not is_letter(Char(piece[0]))) else rest.size
  rest[..end].map(word => word.lower_ascii())
}

fn word_before(pieces: [Text], at: Int) -> Text {
  singular(pieces[..at].last_where(piece => not is_a_gap(piece))?.lower_ascii() else "")
}

fn word_after(pieces: [Text], at: Int) -> Text {
  words = pieces[at..].filter(piece => not is_a_gap(piece)).map(it => singular(it.lower_ascii()))
  if words is ["fl" | "fluid", ..] { return "floz" }
  words.first_where(word => not describes_measure(word)) else ""
}

fn is_a_gap(piece: Str) -> Bool { piece is " " | "\t" | "\u{a0}" | "\u{2009}" | "-" | "." }

// Only a unit that's spelled out has a plural.
fn agreeing(piece: Str, is_plural: Bool) -> Text {
  single = singular(piece)
  word = single.lower_ascii()
  if unit_named(word) is none or word.size < 3 or word is "tsp" | "tbsp" | "tbl" | "pkg" {
    return piece
  }

  if not is_plural { return single }
  if word.ends_with("ch") or word is "box" | "dash" { "{single}es" } else { "{single}s" }
}
