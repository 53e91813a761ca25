// Sorts a line's tokens into its amounts and the words that name its food.
import ../rules/pantry { Food }
import ../rules/units { Amount, Quantity }
import ./remarks { is_remark }
import ./tokens { Token }
import ./vocabulary {
  describes_measure, food_named, is_link, is_vague, name_in, name_words, size_named, unit_named,
}

// A line's amounts, and the words around them, in clauses that were set off by commas or brackets.
pub data Parts {
  amounts: List<Amount> = [],
  clauses: List<List<Text>> = [],
  is_garbled: Bool,
  is_vague: Bool,
}

pub fn take_apart(tokens: [Token]) -> Parts {
  var parts = Parts {
    is_garbled: tokens.has(:unreadable) or could_mean_each(tokens),
    is_vague: tokens.any(token => token is :word(word) and is_vague(word)),
  }

  for index, clause in tokens.split_where(token => token == :pause) {
    if index > 0 and is_remark(clause) { continue }

    var words = List<Text>(), at = 0
    while at < clause.size {
      if read_sum(clause, edit at) is some(amount) {
        parts.amounts.push(amount)

        // A name doesn't run on past an amount, as it would in "2 eggs, 2 whites".
        words.push("and")
      } else {
        if clause[at].as_word() is some(word) { words.push(word) }
        at += 1
      }
    }

    parts.clauses.push(words)
  }

  parts
}

// In "2 (4 oz) bananas", the weight could be of each or of both.
fn could_mean_each(tokens: [Token]) -> Bool {
  tokens.filter(token => token != :opening) is [:number(_), :pause, :number(_), ..]
}

fn word_at(tokens: [Token], at: Int) -> Text { tokens.get(at)?.as_word() else "" }

// Reads an amount such as "2 cups", or "1/2 cup plus 2 tbsp", and moves `at` past it.
fn read_sum(tokens: [Token], edit at: Int) -> Amount? {
  first = try read_amount(tokens, edit at)
  var next = at + 1
  if word_at(tokens, at) is "plus" | "and"
      and read_amount(tokens, edit next) is some(second)
      and add(first, second) is some(sum) {
    at = next
    return sum
  }

  first
}

fn add(first: Amount, second: Amount) -> Amount? {
  size = first.size() + second.size()
  if first.unit.dimension != second.unit.dimension or size % second.unit.size != 0 { return none }
  Amount { quantity: try Quantity.of(size / second.unit.size), unit: second.unit }
}

fn read_amount(tokens: [Token], edit at: Int) -> Amount? {
  some(:number(quantity)) = tokens.get(at) else return none
  unit_at = if describes_measure(word_at(tokens, at + 1)) { at + 2 } else { at + 1 }
  unit = unit_named(word_at(tokens, unit_at))
  at = if unit is none { at + 1 } else { unit_at + 1 }
  Amount { quantity, unit: unit else :whole }
}

pub fn Parts.name(self) -> Text { name_in(@clauses.flatten()) }

// The clauses are tried in both orders, for "sugar, brown". But "oats, milk" is two foods.
pub fn Parts.food(self) -> Food? {
  if @clauses.count(words => food_named(name_in(words)) is not none) > 1 { return none }
  if food_named(@name()) is some(food) { return food }
  if name_words(@clauses.flatten()).any(word => is_link(word)) { return none }
  food_named(name_in(@clauses.reversed().flatten().filter(word => not is_link(word))))
}

// The line's first amount, with the size of what it counts, as in "3 ripe, large bananas".
pub fn Parts.main_amount(self) -> Amount? {
  first = try @amounts.first()
  sizes = @clauses.flatten().filter_map(word => size_named(word))
  if first.unit == :whole and sizes is [unit] { Amount { ..first, unit } } else { first }
}
