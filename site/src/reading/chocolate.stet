// Tells plain and dark chocolates apart by their percentage of cocoa.
import ../rules/pantry { Staple }
import ../rules/units { Quantity, one }
import ./parts { Parts, clauses_of }
import ./remarks { is_remark }
import ./tokens { Token, unmarked }

pub fn percentages_in(marked: [Token]) -> List<Quantity?> {
  var percentages = List<Quantity?>()
  for token in marked {
    if token is :percent(percentage) { percentages.push(percentage) }
  }

  percentages
}

pub fn is_graded(food: Staple) -> Bool {
  food is :chocolate_chips | :dark_chocolate | :extra_dark_chocolate
}

// What a food is, given the percentages on its line. Returns none if that isn't in the pantry, or
// if they disagree or can't be read.
pub fn graded(food: Staple, percentages: [Quantity?]) -> Staple? {
  claim if not is_graded(food) or percentages.is_empty() { result == food }
  claim if is_graded(food) and percentages is [some(percentage)] {
    if percentage < 60 * one { result == food }
      and if 60 * one <= percentage <= 75 * one { result == :dark_chocolate }
      and if 75 * one < percentage <= 90 * one { result == :extra_dark_chocolate }
      and if percentage > 90 * one { result is none }
  }

  // The more cocoa, the less room for sugar. A typical figure may be over that by 12 points.
  claim if is_graded(food) and result is some(found) {
    every marked in percentages {
      marked is some(percentage)
        and (percentage < 60 * one or found.sugar * one + percentage <= 112 * one)
    }
  }

  if not is_graded(food) or percentages.is_empty() { return food }
  found = grade(food, percentages[0])
  if percentages.all(percentage => grade(food, percentage) == found) { found } else { none }
}

fn grade(food: Staple, marked: Quantity?) -> Staple? {
  percentage = try marked
  if percentage < 60 * one { return food }
  if percentage <= 75 * one { return :dark_chocolate }
  if percentage <= 90 * one { :extra_dark_chocolate } else { none }
}

// The cocoa of "chocolate (85% cocoa)" isn't a second food.
pub fn without_cocoa(parts: Parts, marked: [Token]) -> Parts? {
  claim if result is some(rest) {
    identical(rest, parts.without(["cocoa"]))
      and rest.named_food() is some(food)
      and is_graded(food)
  }

  if not parts.percentages.any(percentage => (percentage else 0) >= 60 * one) { return none }

  for clause in clauses_of(marked).filter(clause => not is_remark(unmarked(clause))) {
    for at, token in clause {
      if token == :word("cocoa") and clause.get(at - 1) is not some(:percent(_)) { return none }
    }
  }

  rest = parts.without(["cocoa"])
  if is_graded(try rest.named_food()) { rest } else { none }
}
