// Sorts a line's tokens into its amounts and the words that name its food.
import ../rules/pantry { Food, Staple }
import ../rules/units { Amount, Quantity, Unit, one, unit_weight }
import ./chocolate { graded }
import ./remarks { is_remark }
import ./tokens { Token, stem, tokens_of, words_in }
import ./vocabulary {
  describes_measure, food_called, is_filler, is_link, is_vague, name_words, size_named,
  telling_words, unit_named,
}

// A line's amounts, and the words around them, in clauses that were set off by commas or brackets.
pub data Parts {
  amounts: List<Amount> = [],
  clauses: List<List<Text>> = [],
  preferences: List<List<Text>> = [],
  plurals: List<Text> = [],
  percentages: List<Quantity?> = [],
  // If its own words are half of a name, as in "oat (or any other milk)", this is the other half.
  shared_end: List<Text>? = none,
  is_garbled: Bool,
  is_vague: Bool,
  is_unpacked: Bool = false,
}

pub fn clauses_of(tokens: [Token]) -> List<[Token]> { tokens.split_where(token => token == :pause) }

pub fn take_apart(tokens: [Token]) -> Parts {
  // Nothing is left out, except for remarks, and the first clause is never one.
  claim every index, clause in clauses_of(tokens) {
    (index > 0 and is_remark(clause)) or result.keeps(clause)
  }

  claim if tokens.has(:unreadable) { result.is_garbled }

  var parts = Parts {
    is_garbled: tokens.has(:unreadable) or could_mean_each(tokens),
    is_vague: tokens.any(token => token is :word(word) and is_vague(word)),
  }

  clauses = clauses_of(tokens)
  for index, clause in clauses {
    invariant every done in 0..index {
      (done > 0 and is_remark(clauses[done])) or parts.keeps(clauses[done])
    }

    if index == 0 or not is_remark(clause) { parts.add_clause(clause) }
  }

  parts
}

pub spec fn Parts.keeps(self, clause: [Token]) -> Bool {
  any words in @clauses { is_kept(clause, words, @amounts) }
}

// Each word is kept or is part of an amount, and each number has gone into an amount.
pub spec fn is_kept(tokens: [Token], words: [Text], amounts: [Amount]) -> Bool {
  every token in tokens {
    match token {
      :word(word) => is_measuring(word) or words.has(word)
      :number(quantity) => amounts.any(amount => amount.quantity >= quantity)
      else => true
    }
  }
}

pub spec fn is_measuring(word: Str) -> Bool {
  unit_named(word) is not none or describes_measure(word) or word is "plus" | "and"
}

fn Parts.add_clause(edit self, clause: [Token]) {
  claim @clauses.size == old @clauses.size + 1
    and is_kept(clause, @clauses[@clauses.size - 1], @amounts)
  claim (old @clauses).is_prefix_of(@clauses) and (old @amounts).is_prefix_of(@amounts)
  claim if old @is_garbled { @is_garbled }

  var words = List<Text>(), at = 0
  while at < clause.size {
    start = at
    if read_sum(clause, edit at) is some(amount) {
      if @amounts.last() is some(previous)
          and (is_another_lot(clause[..start], clause[at..])
            or (not opens_a_bracket(clause[..start]) and could_be_remainder(amount, previous))) {
        @is_garbled = true
      }

      @amounts.push(amount)

      // A name doesn't run on past an amount, as it would in "2 eggs, 2 whites".
      words.push("and")
    } else {
      if clause[at].as_word() is some(word) { words.push(word) }
      at += 1
    }
  }

  @clauses.push(words)
}

// In "2 (4 oz) bananas" or "bananas: 2-8 oz", the weight could be of each or of both.
fn could_mean_each(tokens: [Token]) -> Bool {
  for at in 1..tokens.size {
    if tokens[at - 1].is_numeric() and tokens[at].is_numeric() { return true }
  }

  tokens.filter(token => token is not :pause | :opening) is [:number(_), :number(_), ..]
}

// Whether a later amount is more of the food, as in "and 200 g" or "200 g for the top", and not the
// first amount said again. The arguments are the rest of its clause.
fn is_another_lot(before: [Token], after: [Token]) -> Bool {
  (words_in(before) + [word_at(after, 0)]).any(
    word => word is "and" | "with" | "for" | "top" | "topping"
  ) or word_at(after, 0) == "to"
}

// Whether the amount after these tokens is the first in its brackets, where it restates another.
fn opens_a_bracket(before: [Token]) -> Bool {
  before is [:opening, ..] and not before.any(token => token.is_numeric())
}

pub fn word_at(tokens: [Token], at: Int) -> Text { tokens.get(at)?.as_word() else "" }

pub fn amount_at(tokens: [Token], at: Int) -> Amount? {
  if tokens.get(at) is none { return none }
  var next = at
  read_sum(tokens, edit next)
}

pub fn end_of_amount(tokens: [Token], at: Int) -> Int? {
  var next = at
  _ = try read_sum(tokens, edit next)
  next
}

// Reads an amount such as "2 cups", "1/2 cup plus 2 tbsp" or "1 lb 2 oz", and moves `at` past it.
fn read_sum(tokens: [Token], edit at: Int) -> Amount? {
  require 0 <= at < tokens.size
  claim match result {
    some(amount) => old at < at <= tokens.size and is_kept(tokens[old at..at], [], [amount])
    none => at == old at and tokens[at] is not :number(_)
  }

  first = try read_amount(tokens, edit at)
  has_plus = word_at(tokens, at) is "plus" | "and"
  var next = if has_plus { at + 1 } else { at }
  if read_amount(tokens, edit next) is some(second)
      and (has_plus or is_remainder(second, first))
      and add(first, second) is some(sum) {
    at = next
    return sum
  }

  first
}

// Whether it's what is left over after some whole pounds or kilograms.
fn is_remainder(rest: Amount, whole: Amount) -> Bool {
  (whole.unit, rest.unit) is (:pound, :ounce) | (:kilogram, :gram)
    and could_be_remainder(rest, whole)
}

// In "1 cup 14 tbsp", the second amount could be added to the first, or be a rough way to say it.
fn could_be_remainder(rest: Amount, whole: Amount) -> Bool {
  is_part_of(rest.unit, whole.unit)
    and whole.quantity % one == 0
    and rest.size() < one * Int(whole.unit.size)
}

table is_part_of(small: Unit, large: Unit) -> Bool {
  :ounce                    | :pound                        => true
  :gram                     | :kilogram                     => true
  :milliliter or :deciliter | :deciliter or :liter          => true
  :teaspoon or :tablespoon  | :tablespoon or :stick or :cup => true
  _                         | _                             => false
}

// Whether two amounts can be added goes by their units, so that it's the same in a doubled recipe.
fn add(first: Amount, second: Amount) -> Amount? {
  claim if result is some(sum) {
    sum.size() == first.size() + second.size()
      and sum.quantity >= max(first.quantity, second.quantity)
      and sum.unit.dimension == first.unit.dimension
      and sum.unit.dimension == second.unit.dimension
  }

  // A sum suits just the foods that both of its amounts do.
  claim if result is some(sum) {
    every food: Food {
      suits(sum, food) == (suits(first, food) and suits(second, food))
    }
  }

  has_sticks = first.unit.is_for_sticks() or second.unit.is_for_sticks()
  unit = try [second.unit, first.unit, Unit.milliliter, Unit.drop_of_a_stick].first_where(
    unit => goes_into(unit, first.unit)
      and goes_into(unit, second.unit)
      and unit.is_for_sticks() == has_sticks
  )
  quantity = first.quantity * (first.unit.size / unit.size)
    + second.quantity * (second.unit.size / unit.size)
  Amount { quantity: try Quantity.of(quantity), unit }
}

spec fn suits(amount: Amount, food: Food) -> Bool { unit_weight(amount.unit, food) is not none }

fn goes_into(small: Unit, large: Unit) -> Bool {
  small.dimension == large.dimension and large.size % small.size == 0
}

fn read_amount(tokens: [Token], edit at: Int) -> Amount? {
  some(:number(quantity)) = tokens.get(at) else return none
  unit_at = if describes_measure(word_at(tokens, at + 1)) { at + 2 } else { at + 1 }
  unit = unit_named(word_at(tokens, unit_at))
  at = if unit is none { at + 1 } else { unit_at + 1 }
  Amount { quantity, unit: unit else :whole }
}

pub spec fn Parts.has_word(self, word: Text) -> Bool {
  any words in @clauses { words.has(word) }
}

pub fn Parts.without(self, spent: [Text]) -> Parts {
  claim identical(result, Parts { ..self, clauses: result.clauses })
  claim every word: Text {
    if @has_word(word) and not spent.has(word) { result.has_word(word) }
  }

  Parts { ..self, clauses: @clauses.map(words => words.filter(word => not spent.has(word))) }
}

// The words that name its food, in the order that they're written. Half of a name runs on to its
// end, so "oat (or any other milk)" matches "oat or milk".
pub fn Parts.plain_name(self) -> List<Text> {
  var words = @clauses.flatten()
  if @shared_end is some(end) { words.extend(["or"] + end) }
  name_words(words)
}

pub fn Parts.name(self) -> Text {
  var words = @plain_name() + @telling_words()

  // "Or a cup of milk" has to match "or 2 cups of milk", whose amount has left an "and".
  for at in 1..words.size {
    if words[at - 1] == "or" and unit_named(words[at]) is not none { words[at] = "and" }
  }

  words = words.map(word => stem(word))

  // 95% chocolate isn't 100% chocolate, though neither is in the pantry.
  if not @percentages.is_empty() and @named_food() is not none and @food() is none {
    for percentage in @percentages { words.push("{percentage else 0}%") }
  }

  words.join(" ")
}

pub fn Parts.food(self) -> Food? { graded(try @named_food(), @percentages)?.food() }

// "Oats, milk" is two foods, though its words name a third.
pub fn Parts.named_food(self) -> Staple? {
  claim result is none or result == food_called(@food_words())
  claim if @shared_end is not none { result is none }

  if @clauses.count(words => food_called(name_words(words)) is not none) > 1 { return none }
  food = try @in_the_pantry()

  // "Dark chocolate, extra" is just more of it.
  if food == :extra_dark_chocolate and @clauses.any(words => name_words(words) is ["extra"]) {
    return none
  }

  if @telling_words().is_empty() { food } else { none }
}

// Half of a name is no food, even if it's the whole name of another.
fn Parts.in_the_pantry(self) -> Staple? {
  if @shared_end is none { food_called(@food_words()) } else { none }
}

fn Parts.telling_words(self) -> List<Text> {
  food = @in_the_pantry()?.food()
  @clauses.flat_map(words => telling_words(words, food))
}

pub fn Parts.food_words(self) -> List<Text> {
  // A preference only ever adds to the name.
  claim every clause in @clauses {
    every word in clause { is_filler(word) or is_link(word) or result.has(word) }
  }

  var name = @written_name()
  for words in @preferences { name = @preferred_name(name, words) else name }
  name
}

// "Milk" that's "condensed", or that's "condensed milk", is condensed milk.
fn Parts.preferred_name(self, name: [Text], preference: [Text]) -> List<Text>? {
  claim if result is some(longer) { longer.ends_with(name) and food_called(longer) is not none }

  longer = try @with_preference(name, preference)
  food = try food_called(longer)
  if telling_words(preference, food.food()).is_empty() { longer } else { none }
}

pub fn Parts.with_preference(self, name: [Text], preference: [Text]) -> List<Text>? {
  claim if result is some(longer) { longer.ends_with(name) }

  words = name_words(preference)
  if name.is_empty() { return none }
  if words.ends_with(name) { return words }
  if @can_lead(words) { words + name } else { none }
}

// The clauses are tried in both orders, for "sugar, brown".
pub fn Parts.written_name(self) -> List<Text> {
  claim every clause in @clauses {
    every word in clause { is_filler(word) or is_link(word) or result.has(word) }
  }

  words = name_words(run_together(@clauses))
  if food_called(words) is not none or words.any(word => is_link(word)) { return words }
  named = @clauses.map(clause => name_words(clause)).filter(name => not name.is_empty())
  if named.size > 1 and not named[1..].all(name => @can_lead(name)) { return words }
  name_words(run_together(@clauses.reversed()).filter(word => not is_link(word)))
}

// Whether these words can be moved in front of a name. "Butter, peanuts" is two foods, but
// "confectioners" only looks like a plural.
fn Parts.can_lead(self, words: [Text]) -> Bool {
  words.all(word => word == "confectioner" or not @plurals.has(word))
}

fn run_together(clauses: [List<Text>]) -> List<Text> {
  claim every clause in clauses {
    every word in clause { result.has(word) }
  }

  clauses.flatten()
}

// The line's first amount, with the size of what it counts, as in "3 ripe, large bananas".
pub fn Parts.main_amount(self) -> Amount? {
  first = try @amounts.first()
  sizes = @clauses.flatten().filter_map(word => size_named(word))
  if first.unit == :whole and sizes is [unit] { Amount { ..first, unit } } else { first }
}

// The amount that a line begins with, unless it's vague.
pub fn amount_in(row: Str) -> Amount? {
  parts = take_apart(tokens_of(row))
  if parts.is_vague { none } else { parts.main_amount() }
}
