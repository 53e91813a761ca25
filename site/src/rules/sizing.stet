// Brings a recipe's weights to the number of bananas that the baker has.
import ./lines { Line }
import ./pantry { Food }
import ./units { Weight, gram, one }

pub type Bananas = Int where 1 <= it <= 30

const banana_weight = 118 * gram

// What every amount is multiplied by. It's kept as two weights of banana, so it isn't rounded.
pub data Factor { wanted: Weight, had: Int } where wanted > 0 and had > 0

// A food of the baker's own counts like any other of its kind.
pub fn is_banana(food: Food?) -> Bool { food?.kind == :banana }

fn banana_in(line: Line) -> Weight {
  if line.reading is :weighed(food, weight) and is_banana(food) { weight } else { 0 }
}

pub fn weighed_banana(lines: [Line]) -> Int { lines.sum(line => Int(banana_in(line))) }

// Returns none if no banana has been weighed.
pub fn Factor.of(lines: [Line], bananas: Bananas) -> Factor? {
  had = weighed_banana(lines)
  if had == 0 { none } else { Factor { wanted: bananas * banana_weight, had } }
}

// Whether it makes a double, a triple and so on, or leaves the size as it was.
pub fn Factor.is_whole(self) -> Bool { @wanted % @had == 0 }

// `amount` times the factor, to the nearest `step`.
fn Factor.nearest(self, amount: Weight, step: Weight) -> i128 {
  require step > 0

  stride = i128(step) * @had
  (2 * i128(amount) * @wanted + stride) / (2 * stride) * step
}

// What would round to nothing is given to a tenth of a `unit` instead, or finer, down to a
// thousandth.
pub fn Factor.rounded(self, amount: Weight, step: Weight, unit: Weight) -> i128 {
  require step > 0 and unit >= 1000

  if amount == 0 { return 0 }
  for finer in [step, unit / 10, unit / 100] {
    scaled = @nearest(amount, finer)
    if scaled > 0 { return scaled }
  }

  max(@nearest(amount, unit / 1000), unit / 1000)
}

// A line of the new list. Its weight is in the steps of a Weight, but may be over a tonne.
pub data Helping { food: Food, weight: i128 }

// How many steps to a gram the flour is rounded to, and all else. They go from coarse to fine.
pub table Rounding | flour: Int | rest: Int {
  whole_grams      | 1          | 1
  exact_flour      | one        | 1
  tenths           | one        | 10
  exact            | one        | one
}

// There's none for a line that's flagged or left out.
pub fn helpings(lines: [Line], factor: Factor, rounding: Rounding) -> List<Helping?> {
  lines.map(line => helping_of(line, factor, rounding))
}

fn helping_of(line: Line, factor: Factor, rounding: Rounding) -> Helping? {
  :weighed(food, weight) = line.reading else return none
  steps = if food.percent(:flour) > 0 { rounding.flour } else { rounding.rest }
  Helping { food, weight: factor.rounded(weight, gram / steps, gram) }
}
