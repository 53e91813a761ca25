// Reads an ingredient list as a cook would write it. Whatever isn't understood is flagged.
import unicode
import ../rules/lines { Flag, Line, Problem, Reading, convert }
import ../rules/pantry { Food, Staple }
import ../rules/units { Amount, Unit, weigh }
import ../teaching/mentions { shared_end }
import ../teaching/own_names { OwnNames }
import ./chocolate { graded, is_graded, percentages_in, without_cocoa }
import ./choices { own_clauses, preference_in }
import ./containers { is_about_packing, unpacked }
import ./endings { without_factor }
import ./parts { Parts, clauses_of, is_measuring, take_apart }
import ./remarks { is_remark }
import ./tokens {
  Token, marked_tokens_of, plurals_in, tokens_of, unmarked, with_dozens_counted, words_in,
}
import ./vocabulary { food_called, is_container, is_filler, is_link, names_a_section }

// Straight before "=", these words make it speak for all of the line.
pub const whole_line = ", in all"

pub fn read_list(text: Str) -> List<Line> {
  // No row is lost, and none is counted twice.
  claim every row in text.lines() {
    if read_line(row) is some(line) { result.has(line) }
  }

  claim result.size == text.lines().count(row => read_line(row) is not none)
  claim every line in result { not line.is_left_out() }

  text.lines().filter_map(row => read_line(row))
}

// Returns none for a blank line or a heading.
pub fn read_line(row: Str) -> Line? {
  // A row that's passed over is blank, or else is a heading that has no number and isn't a food.
  spec written = without_bullet(unicode.trim(row))
  claim if result is none and not written.is_empty() and written.lower_ascii() != "ingredients" {
    written.ends_with(":")
      and take_apart(tokens_of(written)).food() is none
      and every token in tokens_of(written) { token is not :number(_) | :unreadable }
  }

  // A line counts as what it says, times any whole factor that it ends in.
  claim if result is some(line) {
    line.reading == reading_of(without_factor(written).0).times(without_factor(written).1)
  }

  claim if result is some(line) { not line.is_left_out() }

  text = without_bullet(unicode.trim(row))
  if text.is_empty() or is_heading(text) { return none }
  (said, times) = without_factor(text)
  Line { text, reading: reading_of(said).times(times) }
}

fn reading_of(text: Str) -> Reading {
  // A line is only weighed if all of it is understood, or all that the cook put after "=".
  claim if result is :weighed(food, _) {
    is_all_about(text, food) or (text.cut_last('=').1 is some(after) and is_all_about(after, food))
  }

  // There's no third way for a line to be read, so the claims of these two cover every line.
  claim result == interpret(parts_of(text)) or result == settled(text)
  claim result != :left_out

  settled(text) else read_words(text)
}

// Outside its remarks, each word is part of an amount, says nothing, or is in the food's name.
spec fn is_all_about(text: Str, food: Food) -> Bool {
  (marked, parts) = (counted_tokens_of(text), parts_of(text))
  name = parts.food_words()
  food_called(name) is some(named)
    and graded(named, parts.percentages)?.food() == food
    and not marked.has(:unreadable)
    and every index, clause in clauses_of(unmarked(marked)) {
      (index > 0 and is_remark(clause)) or every token in clause {
        if token is :word(word) {
          is_measuring(word)
            or is_filler(word)
            or is_link(word)
            or name.has(word)
            or is_spent(word, marked, named)
        }
      }
    }
}

// Whether the word is about the line's cans, or about its chocolate's percentage.
spec fn is_spent(word: Str, marked: [Token], named: Staple?) -> Bool {
  (is_about_packing(word) and words_in(marked).any(other => is_container(other)))
    or (word == "cocoa" and named is some(food) and is_graded(food))
}

fn read_words(text: Str) -> Reading {
  claim if result is :weighed(food, _) { is_all_about(text, food) }

  interpret(parts_of(text))
}

pub fn parts_of(text: Str) -> Parts { parts_in(counted_tokens_of(text), none) }

// A line's parts, with its cans, preferences and percentages worked out. `given` is the food that
// the baker says it is, if she has.
pub fn parts_in(marked: [Token], given: Food?) -> Parts {
  claim if marked.has(:unreadable) { result.is_garbled }
  claim every index, clause in clauses_of(unmarked(marked)) {
    (index > 0 and is_remark(clause)) or every token in clause {
      if token is :word(word) {
        is_measuring(word) or result.has_word(word) or is_spent(word, marked, result.named_food())
      }
    }
  }

  own = own_clauses(marked)
  var parts = Parts {
    ..take_apart(unmarked(marked)),
    preferences: own.filter_map(clause => preference_in(clause)),
    plurals: own.flat_map(clause => plurals_in(clause)),
    percentages: own.flat_map(clause => percentages_in(clause)),
  }

  parts = unpacked(parts, marked, given) else parts
  if own.any(clause => clause.has(:doubtful_slash)) { parts.is_garbled = true }

  // A choice is only passed over if the line's own name is whole without it.
  if shared_end(marked, parts.plain_name(), OwnNames.of([])) is some(end) {
    parts.clauses.push(["or"] + end)
  }

  without_cocoa(parts, marked) else parts
}

pub fn counted_tokens_of(text: Str) -> List<Token> { with_dozens_counted(marked_tokens_of(text)) }

// A cook can settle a line by saying what it counts as, as in "a handful of walnuts = 30 g
// walnuts". Any other "=" is read like a comma.
pub fn settled(text: Str) -> Reading? {
  // What stands before "=" is only passed over for a weight.
  claim if result is some(reading) {
    reading is :weighed(_, _)
      and text.cut_last('=').1 is some(after)
      and reading == interpret(parts_of(after))
  }

  // A food that can be weighed is only swapped for another if it, or its amount, had to be worked
  // out, or if it's extra-dark chocolate.
  spec start = text.cut_last('=').0
  claim if result is some(:weighed(chosen, _)) and read_words(start) is :weighed(written, _) {
    written == chosen or match interpret(take_apart(tokens_of(start))) {
      :weighed(bare, _) => bare == chosen or bare.staple == :extra_dark_chocolate
      else => true
    }
  }

  (before, some(after)) = text.cut_last('=') else return none
  :weighed(food, weight) = read_words(after) else return none
  if can_settle(before, after, food) { :weighed(food, weight) } else { none }
}

// Whether a weight of this food, after "=", speaks for all that's before it.
pub fn can_settle(before: Str, after: Str, food: Food) -> Bool {
  not (is_plainly_another(before, after, food)
    or closes_a_bracket(after)
    or ends_in_a_portion(before))
}

// Whether `before` is weighed as some other food, both with and without what `parts_of` works out.
// Saved lists have lines that were settled without that, and those weights have to stand.
fn is_plainly_another(before: Str, after: Str, food: Food) -> Bool {
  bare = interpret(take_apart(tokens_of(before)))

  // They also have extra-dark chocolate that was settled, in grams, before the pantry had it.
  is_extra_dark = bare is :weighed(written, _) and written.staple == :extra_dark_chocolate
  if is_extra_dark and amount_in(after)?.unit == :gram { return false }
  is_another(bare, food) and is_another(read_words(before), food)
}

fn is_another(reading: Reading, food: Food) -> Bool {
  reading is :weighed(written, _) and written != food
}

fn closes_a_bracket(text: Str) -> Bool {
  text.bytes.count(byte => byte is ')' | ']') > text.bytes.count(byte => byte is '(' | '[')
}

// In "3 bananas, 1 banana = 120 g banana", the "=" is about just one of them.
fn ends_in_a_portion(text: Str) -> Bool {
  if text.trim_end().ends_with(whole_line) { return false }

  tokens = tokens_of(without_last_brackets(text.replace("[", "(").replace("]", ")")))
  at = tokens.find_last_where(token => begins_a_portion(token)) else return false
  earlier = take_apart(tokens[..at])
  not earlier.amounts.is_empty() and earlier.name() is not "" | "plus"
}

fn begins_a_portion(token: Token) -> Bool {
  token.is_numeric() or token is :word("a" | "an" | "each" | "per")
}

// Brackets after the last amount are only a note about it, as in "1 can pumpkin (15 oz), drained".
fn without_last_brackets(text: Str) -> Str {
  var rest = text
  while rest.cut_last(')') is (before, some(after))
      and not tokens_of(after).any(token => begins_a_portion(token)) {
    rest = before.cut_last('(').0
  }

  rest
}

fn without_bullet(row: Str) -> Str {
  for bullet in ["-", "*", "•", "·", "▢", "☐"] {
    if row.strip_prefix(bullet) is some(rest) { return unicode.trim(rest) }
  }

  for mark in [". ", ") "] {
    if row.cut_text(mark) is (number, some(rest)) and number.to_int() is not none {
      return rest.trim()
    }
  }

  row
}

// A heading has to name a part of the recipe, as "For the cinnamon swirl:" does. "Jaggery:"
// doesn't, and could be an ingredient whose amount is on the next line.
fn is_heading(text: Str) -> Bool {
  if text.lower_ascii() == "ingredients" { return true }
  if not text.ends_with(":") { return false }

  tokens = tokens_of(text)
  if tokens.any(token => token.is_numeric()) or take_apart(tokens).food() is not none {
    return false
  }

  clauses = clauses_of(tokens).map(clause => words_in(clause).filter(word => word != "optional"))
  match clauses.filter(words => not words.is_empty()) {
    [] => true
    [words] => names_a_section(words)
    else => false
  }
}

fn interpret(parts: Parts) -> Reading {
  claim if result is :weighed(food, _) {
    parts.food() == food and not parts.is_garbled and not parts.is_vague
  }

  claim if result is :weighed(_, _) {
    parts.named_food() == food_called(parts.food_words()) and every word: Text {
      if parts.has_word(word) {
        is_filler(word) or is_link(word) or parts.food_words().has(word)
      }
    }
  }

  claim result == measured(parts, parts.name(), parts.food())

  // A flag keeps the food only if that's what the whole line names.
  claim if result is :flagged(flag) { flag.food == parts.food() }

  measured(parts, parts.name(), parts.food())
}

// What the line's amounts come to, of this food.
pub fn measured(parts: Parts, name: Str, food: Food?) -> Reading {
  claim match result {
    :weighed(found, _) => food == found and not parts.is_garbled and not parts.is_vague
    :flagged(flag) => flag.food == food
    :left_out => false
  }

  // The weight is that of one of the line's own amounts, and no other is far from the first.
  claim if result is :weighed(found, weight) {
    parts.main_amount() is some(main)
      and (weigh(main, found) == weight
        or parts.amounts[1..].any(other => weigh(other, found) == weight))
      and every other in parts.amounts[1..] { are_near(main, other, found) }
  }

  amount = parts.main_amount()
  if parts.is_vague { return vague(name, food, amount) }

  reading = convert(name, food, amount)
  unclear = Reading.flagged(Flag { problem: :unclear_amount, name, food, amount })
  if parts.is_garbled { return unclear }
  (:weighed(known, _), some(main)) = (reading, amount) else return reading
  best = most_exact(main, parts.amounts[1..], known) else return unclear
  convert(name, food, best)
}

spec fn are_near(a: Amount, b: Amount, food: Food) -> Bool {
  (some(first), some(second)) = (weigh(a, food), weigh(b, food)) else return false
  2 * first <= 3 * second and 2 * second <= 3 * first
}

// The "a" of "a drizzle" counts nothing, but "2 heaped cups" is still twice "1 heaped cup".
fn vague(name: Str, food: Food?, amount: Amount?) -> Reading {
  problem: Problem = if food is none { :unknown_food } else { :no_amount }
  :flagged(Flag { problem, name, food, amount: if amount?.unit == :whole { none } else { amount } })
}

// A line may give its amount again in other units, as in "3 bananas (350 g)". Returns none if
// they're too far apart to mean the same thing.
fn most_exact(main: Amount, others: [Amount], food: Food) -> Amount? {
  claim if result is some(best) {
    (best == main or others.has(best)) and every other in others { are_near(main, other, food) }
  }

  weight = try weigh(main, food)
  var best = main
  for other in others {
    restated = try weigh(other, food)
    slack = try slack_between(main.unit, other.unit)
    if 100 * (max(weight, restated) - min(weight, restated)) > slack * min(weight, restated) {
      return none
    }

    if exactness(other.unit.dimension) > exactness(best.unit.dimension) { best = other }
  }

  best
}

// By what percentage one amount can be over another that says the same in other units. Bananas and
// cups of flour vary, but "1 tbsp 2 tsp" isn't said twice, and nor is "1 lb, 15 oz".
fn slack_between(a: Unit, b: Unit) -> Int? {
  if a.dimension != b.dimension { return 50 }
  if a == b or a.dimension == :count { return none }
  if (a, b) is (:pound, :ounce) | (:kilogram, :gram) { 0 } else { 25 }
}

table exactness(dimension: units.Dimension) -> Int {
  :mass   => 2
  :volume => 1
  else    => 0
}

// The amount that a line begins with, unless it's vague.
pub fn amount_in(row: Str) -> Amount? {
  parts = take_apart(tokens_of(row))
  if parts.is_vague { none } else { parts.main_amount() }
}
