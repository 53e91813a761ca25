// One line of an ingredient list, once it has been read. It has a weight, is flagged or is left
// out. A flagged line has no weight at all, so there's no zero for other code to add up by mistake.
import ./pantry { Food, Part }
import ./units { Amount, Quantity, Weight }

pub table Problem   | explanation: Str {
  unknown_food      | "This ingredient isn't in the pantry."
  no_amount         | "It has no amount that can be weighed."
  unclear_amount    | "Its amounts disagree, or can't be read."
  unsuitable_amount | "There's no telling what that much of it weighs."
}

// Whatever could be made out of a line that couldn't be converted. `name` is the stems of its words
// without the amount, so it's the same in a batch of any size. It's for matching, and isn't shown.
pub data Flag { problem: Problem, name: Text, food: Food? = none, amount: Amount? = none }

// Only the baker can say that a line is `left_out` of the batter.
pub type Reading = weighed(food: Food, weight: Weight) | flagged(Flag) | left_out

// If it `is_answered`, its food is the one that the baker said, and not one that was read.
pub data Line { text: Text, reading: Reading, is_answered: Bool = false }

// Every weight starts here. Only `Reading.times` changes one afterward.
pub fn convert(name: Str, food: Food?, amount: Amount?) -> Reading {
  claim match result {
    :weighed(found, weight) =>
      food == found and amount is some(given) and units.weigh(given, found) == weight
    :flagged(flag) => flag.food == food and flag.amount == amount
    :left_out => false
  }

  claim if food is some(known) and amount is some(given) and units.weigh(given, known) is not none {
    result is :weighed(_, _)
  }

  // A line only weighs nothing if its amount is zero.
  claim if result is :weighed(_, 0) { amount?.quantity == 0 }

  flag = Flag { problem: :unknown_food, name, food, amount }
  known = food else return :flagged(flag)
  given = amount else return :flagged(Flag { ..flag, problem: :no_amount })
  weight =
    units.weigh(given, known) else return :flagged(Flag { ..flag, problem: :unsuitable_amount })
  :weighed(known, weight)
}

pub fn Reading.food(self) -> Food? {
  match self {
    :weighed(food, _) => food
    :flagged(flag) => flag.food
    :left_out => none
  }
}

pub type Times = Int where 1 <= it <= 1_000_000

// That many of what a line says. What's too much to hold is flagged, with no amount.
pub fn Reading.times(self, times: Times) -> Reading {
  claim result.food() == @food() and (result == :left_out) == (self == :left_out)
  claim if result is :weighed(_, more) { self is :weighed(_, weight) and more == times * weight }
  claim if self is :weighed(_, weight) and times * weight <= 1_000_000 * units.gram {
    result is :weighed(_, _)
  }

  claim if self is :flagged(flag) {
    result is :flagged(more) and more.name == flag.name and match (more.amount, flag.amount) {
      (some(all), some(each)) => all.unit == each.unit and all.quantity == times * each.quantity
      (none, some(each)) => times * each.quantity > 1_000_000 * units.one
      (_, none) => more.amount is none
    }
  }

  match self {
    :weighed(food, weight) => {
      if weight.checked_mul(times) is some(product) and Weight.of(product) is some(more) {
        return :weighed(food, more)
      }

      :flagged(Flag { problem: :unsuitable_amount, name: food.label, food })
    }
    :flagged(flag) => {
      amount = flag.amount else return self
      quantity = Quantity.of(amount.quantity * times)
      :flagged(Flag { ..flag, amount: quantity.map(more => Amount { ..amount, quantity: more }) })
    }
    :left_out => :left_out
  }
}

pub fn Line.is_flagged(self) -> Bool { @reading is :flagged(_) }

pub fn Line.is_unknown(self) -> Bool { @reading is :flagged(flag) and flag.food is none }

pub fn Line.is_left_out(self) -> Bool { @reading == :left_out }

// Whether the line could hold some of this part that hasn't been counted. A drizzle of oil can't
// hide any sugar, but a food that isn't known could be anything, even flour.
pub fn Line.may_hide(self, part: Part) -> Bool {
  :flagged(flag) = @reading else return false
  food = flag.food else return true
  food.percent(part) > 0
}
