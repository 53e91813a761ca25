// Checks a line's amounts against each other, and weighs the most exact.
import ../rules/lines { Flag, Problem, Reading, convert }
import ../rules/pantry { Food }
import ../rules/units { Amount, Unit, weigh }
import ./parts { Parts }

// What the line's amounts come to, of this food.
pub fn measured(parts: Parts, name: Str, food: Food?) -> Reading {
  claim match result {
    :weighed(found, _) => food == found and not parts.is_garbled and not parts.is_vague
    :flagged(flag) => flag.food == food
    :left_out => false
  }

  // The weight is that of one of the line's own amounts, and no other is far from the first.
  claim if result is :weighed(found, weight) {
    parts.main_amount() is some(main)
      and (weigh(main, found) == weight
        or parts.amounts[1..].any(other => weigh(other, found) == weight))
      and every other in parts.amounts[1..] { are_near(main, other, found) }
  }

  amount = parts.main_amount()
  if parts.is_vague { return vague(name, food, amount) }

  reading = convert(name, food, amount)
  unclear = Reading.flagged(Flag { problem: :unclear_amount, name, food, amount })
  if parts.is_garbled { return unclear }
  (:weighed(known, _), some(main)) = (reading, amount) else return reading
  best = most_exact(main, parts.amounts[1..], known) else return unclear
  convert(name, food, best)
}

spec fn are_near(a: Amount, b: Amount, food: Food) -> Bool {
  (some(first), some(second)) = (weigh(a, food), weigh(b, food)) else return false
  2 * first <= 3 * second and 2 * second <= 3 * first
}

// The "a" of "a drizzle" counts nothing, but "2 heaped cups" is still twice "1 heaped cup".
fn vague(name: Str, food: Food?, amount: Amount?) -> Reading {
  problem: Problem = if food is none { :unknown_food } else { :no_amount }
  :flagged(Flag { problem, name, food, amount: if amount?.unit == :whole { none } else { amount } })
}

// A line may give its amount again in other units, as in "3 bananas (350 g)". Returns none if
// they're too far apart to mean the same thing.
fn most_exact(main: Amount, others: [Amount], food: Food) -> Amount? {
  claim if result is some(best) {
    (best == main or others.has(best)) and every other in others { are_near(main, other, food) }
  }

  weight = try weigh(main, food)
  var best = main
  for other in others {
    restated = try weigh(other, food)
    slack = try slack_between(main.unit, other.unit)
    if 100 * (max(weight, restated) - min(weight, restated)) > slack * min(weight, restated) {
      return none
    }

    if exactness(other.unit.dimension) > exactness(best.unit.dimension) { best = other }
  }

  best
}

// By what percentage one amount can be over another that says the same in other units. Bananas and
// cups of flour vary, but "1 tbsp 2 tsp" isn't said twice, and nor is "1 lb, 15 oz".
fn slack_between(a: Unit, b: Unit) -> Int? {
  if a.dimension != b.dimension { return 50 }
  if a == b or a.dimension == :count { return none }
  if (a, b) is (:pound, :ounce) | (:kilogram, :gram) { 0 } else { 25 }
}

table exactness(dimension: units.Dimension) -> Int {
  :mass   => 2
  :volume => 1
  else    => 0
}
