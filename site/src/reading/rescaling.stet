// Scales a flagged line in its own words, since it has no weight to write in their place.
import ../rules/lines { Flag, Line }
import ../rules/sizing { Factor }
import ../rules/units { Amount, Weight, gram, one }
import ./answers { foods_on }
import ./figures { is_a_count, is_metric, speaks_of_each, with_amounts }
import ./lessons { Lessons }
import ./lots { choices_in, lot_in, with_articles_counted }
import ./numerals { is_a_cooks_fraction, numeral }
import ./parts { Parts }
import ./reader { counted_tokens_of, parts_in, read_line }
import ./wording { wording }

// Returns none if there's nothing to change, as with "a drizzle of honey". If its amounts can't be
// rewritten for sure, it ends in the factor instead, which keeps it flagged whatever she teaches.
pub fn rescaled(line: Line, factor: Factor, lessons: Lessons) -> Text? {
  :flagged(flag) = line.reading else return none
  if factor.is_one() { return none }

  marked = counted_tokens_of(line.text)
  if not marked.any(token => token is :unreadable | :lost_space) {
    text = with_amounts(line.text, flag.amount is not none, amount => for_a_cook(amount, factor))
    if text == line.text and flag.amount is none { return none }
    if is_flagged_alike(text, flag, lessons) and says_it_scaled(line.text, text, factor, lessons) {
      return text
    }
  }

  "{line.text} (× {factor_label(factor)})"
}

// A weighed line's own words, if only they can give its multiple exactly, as with 3/8 tsp of flour.
pub fn multiplied(line: Line, factor: Factor, lessons: Lessons) -> Text? {
  :weighed(food, weight) = line.reading else return none
  exact = try Weight.of(factor.rounded(weight, 1, gram))
  if exact % (gram / one) == 0 { return none }

  text = with_amounts(line.text, true, amount => for_a_cook(amount, factor))
  if lessons.reread(try read_line(text)).reading == :weighed(food, exact) { text } else { none }
}

pub fn factor_label(factor: Factor) -> Text {
  numeral(for_a_cook(Amount { quantity: one, unit: :whole }, factor), prefers_fractions: true)
}

// A double is exact, since a flagged line only folds with one that's in just the same proportion.
fn for_a_cook(amount: Amount, factor: Factor) -> i128 {
  exact = factor.rounded(amount.quantity, 1, one)
  if factor.is_whole() { return exact }
  if is_metric(amount) {
    return factor.rounded(amount.quantity, if exact >= 10 * one { one } else { one / 10 }, one)
  }

  if is_a_cooks_fraction(exact) { exact } else { factor.rounded(amount.quantity, one / 100, one) }
}

fn is_flagged_alike(text: Str, flag: Flag, lessons: Lessons) -> Bool {
  line = read_line(text) else return false
  lessons.reread(line).reading is :flagged(found)
    and (found.problem, found.food) == (flag.problem, flag.food)
}

// It has the same words, and whichever choice she may answer with, the amount has been scaled.
fn says_it_scaled(before: Str, after: Str, factor: Factor, lessons: Lessons) -> Bool {
  has_pieces = foods_on(before, lessons.own).any(food => food.each is not none)
  (old_lots, new_lots) = (lots_of(before, has_pieces), lots_of(after, has_pieces))
  if wording(before) != wording(after) or old_lots.size != new_lots.size { return false }

  for at, lot in old_lots {
    if not is_lot_scaled(lot, new_lots[at], factor) { return false }
  }

  true
}

fn lots_of(text: Str, has_pieces: Bool) -> List<Parts> {
  marked = with_articles_counted(counted_tokens_of(text), has_pieces)
  choices = choices_in(marked)
  choices.map(choice => parts_in(lot_in(marked, choices, choice.lot), none))
}

fn is_lot_scaled(before: Parts, after: Parts, factor: Factor) -> Bool {
  if (before.is_garbled, before.is_unpacked, before.amounts.size)
      != (after.is_garbled, after.is_unpacked, after.amounts.size) {
    return false
  }

  // In "2 (4 oz) apples" or "3-8 oz packets", there's no telling whether a size should grow.
  is_in_doubt =
    before.is_garbled or (speaks_of_each(before.clauses.flatten()) and not before.is_unpacked)
  for at, amount in before.amounts {
    scaled = after.amounts[at]
    is_right = if at == 0 {
      is_scaled(amount, scaled, factor) and (is_a_count(amount) or not is_in_doubt)
    } else if is_in_doubt {
      scaled == amount
    } else {
      is_scaled(amount, scaled, factor) or (scaled == amount and is_a_count(amount))
    }

    if not is_right { return false }
  }

  true
}

// Rounding is allowed a twentieth.
fn is_scaled(before: Amount, after: Amount, factor: Factor) -> Bool {
  meant = i128(before.size()) * factor.wanted
  before.unit.dimension == after.unit.dimension
    and 20 * (i128(after.size()) * factor.had - meant).abs() <= meant
}
