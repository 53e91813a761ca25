// Reads an ingredient list as a cook would write it. Whatever isn't understood is flagged.
import unicode
import ../rules/lines { Flag, Line, Problem, Reading, convert }
import ../rules/pantry { Food }
import ../rules/units { Amount, Quantity, Unit, weigh }
import ./tokens { Token, tokens_of }
import ./vocabulary { describes_measure, food_named, is_vague, name_in, size_named, unit_named }

pub fn read_list(text: Str) -> List<Line> { text.lines().filter_map(row => read_line(row)) }

// Returns none for a blank line or a heading. A cook can settle a line by saying what it counts as
// after "=", as in "a handful of walnuts = 30 g walnuts".
pub fn read_line(row: Str) -> Line? {
  text = without_bullet(unicode.trim(row))
  if text.is_empty() or is_heading(text) { return none }
  Line { text, reading: interpret(take_apart(tokens_of(text.cut_last('=').1 else text))) }
}

fn without_bullet(row: Str) -> Str {
  for bullet in ["-", "*", "•", "·", "▢", "☐"] {
    if row.strip_prefix(bullet) is some(rest) { return unicode.trim(rest) }
  }

  for mark in [". ", ") "] {
    if row.cut_text(mark) is (number, some(rest)) and number.to_int() is not none {
      return rest.trim()
    }
  }

  row
}

fn is_heading(text: Str) -> Bool {
  if text.lower_ascii() == "ingredients" { return true }
  if not text.ends_with(":") { return false }
  parts = take_apart(tokens_of(text))
  parts.amounts.is_empty() and not parts.is_garbled and parts.food() is none
}

// A line's amounts, and the words around them, in clauses that were set off by commas or brackets.
type Parts {
  amounts: List<Amount> = [],
  clauses: List<List<Text>> = [],
  is_garbled: Bool,
  is_vague: Bool,
}

fn take_apart(tokens: [Token]) -> Parts {
  var parts = Parts {
    is_garbled: tokens.has(:unreadable) or could_mean_each(tokens),
    is_vague: tokens.any(token => token is :word(word) and is_vague(word)),
  }

  for index, clause in tokens.split_where(token => token == :pause) {
    if index > 0 and is_remark(clause) { continue }

    var words = List<Text>(), at = 0
    while at < clause.size {
      if read_sum(clause, edit at) is some(amount) {
        parts.amounts.push(amount)
      } else {
        if clause[at].as_word() is some(word) { words.push(word) }
        at += 1
      }
    }

    parts.clauses.push(words)
  }

  parts
}

// In "2 (4 oz) bananas", the weight could be of each or of both.
fn could_mean_each(tokens: [Token]) -> Bool { tokens is [:number(_), :pause, :number(_), ..] }

// A remark offers another choice, or is about something that doesn't go in the batter.
fn is_remark(clause: [Token]) -> Bool {
  words = clause.filter_map(token => token.as_word())
  match word_at(clause, 0) {
    "or" | "such" | "see" | "preferably" => true
    "plus" if words.size == clause.size =>
      words.any(word => word is "greasing" | "dusting" | "pan" | "tin")
    else => false
  }
}

fn word_at(tokens: [Token], at: Int) -> Text { tokens.get(at)?.as_word() else "" }

// Reads an amount such as "2 cups", or "1/2 cup plus 2 tbsp", and moves `at` past it.
fn read_sum(tokens: [Token], edit at: Int) -> Amount? {
  first = try read_amount(tokens, edit at)
  var next = at + 1
  if word_at(tokens, at) is "plus" | "and"
      and read_amount(tokens, edit next) is some(second)
      and add(first, second) is some(sum) {
    at = next
    return sum
  }

  first
}

fn add(first: Amount, second: Amount) -> Amount? {
  size = first.size() + second.size()
  if first.unit.dimension != second.unit.dimension or size % second.unit.size != 0 { return none }
  Amount { quantity: try Quantity.of(size / second.unit.size), unit: second.unit }
}

fn read_amount(tokens: [Token], edit at: Int) -> Amount? {
  some(:number(quantity)) = tokens.get(at) else return none
  unit_at = if describes_measure(word_at(tokens, at + 1)) { at + 2 } else { at + 1 }
  unit = unit_named(word_at(tokens, unit_at))
  at = if unit is none { at + 1 } else { unit_at + 1 }
  Amount { quantity, unit: unit else :whole }
}

fn Parts.name(self) -> Text { name_in(@clauses.flatten()) }

// The clauses are tried in both orders, for "sugar, brown".
fn Parts.food(self) -> Food? {
  if food_named(@name()) is some(food) { return food }
  food_named(name_in(@clauses.reversed().flatten()))
}

// The line's first amount, with the size of what it counts, as in "3 ripe, large bananas".
fn Parts.main_amount(self) -> Amount? {
  first = try @amounts.first()
  sizes = @clauses.flatten().filter_map(word => size_named(word))
  if first.unit == :whole and sizes is [unit] { Amount { ..first, unit } } else { first }
}

fn interpret(parts: Parts) -> Reading {
  (name, food, amount) = (parts.name(), parts.food(), parts.main_amount())
  if parts.is_vague { return vague(name, food, amount) }

  reading = convert(name, food, amount)
  unclear = Reading.flagged(Flag { problem: :unclear_amount, name, food, amount })
  if parts.is_garbled { return unclear }
  (:weighed(known, _), some(main)) = (reading, amount) else return reading
  best = most_exact(main, parts.amounts[1..], known) else return unclear
  convert(name, food, best)
}

// The "a" of "a drizzle" counts nothing, but "2 heaped cups" is still twice "1 heaped cup".
fn vague(name: Str, food: Food?, amount: Amount?) -> Reading {
  problem: Problem = if food is none { :unknown_food } else { :no_amount }
  :flagged(Flag { problem, name, food, amount: if amount?.unit == :whole { none } else { amount } })
}

// A line may give its amount again in other units, as in "3 bananas (350 g)". Returns none if
// they're too far apart to mean the same thing.
fn most_exact(main: Amount, others: [Amount], food: Food) -> Amount? {
  weight = try weigh(main, food)
  var best = main
  for other in others {
    restated = try weigh(other, food)
    if is_same_unit(other.unit, main.unit)
        or 2 * max(weight, restated) > 3 * min(weight, restated) {
      return none
    }

    if exactness(other.unit.dimension) > exactness(best.unit.dimension) { best = other }
  }

  best
}

fn is_same_unit(a: Unit, b: Unit) -> Bool {
  a == b or (a.dimension == :count and b.dimension == :count)
}

table exactness(dimension: units.Dimension) -> Int {
  :mass   => 2
  :volume => 1
  else    => 0
}

// The amount that a line begins with, unless it's vague.
pub fn amount_in(row: Str) -> Amount? {
  parts = take_apart(tokens_of(row))
  if parts.is_vague { none } else { parts.main_amount() }
}
