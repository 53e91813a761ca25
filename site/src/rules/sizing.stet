// Brings a recipe's weights to the number of bananas that the baker has.
import ./lines { Line }
import ./pantry { Food }
import ./units { Weight, gram, one }

pub type Bananas = Int where 1 <= it <= 30

const banana_weight = 118 * gram

// What every amount is multiplied by. It's kept as two weights of banana, so it isn't rounded.
pub data Factor { wanted: Weight, had: Int } where wanted > 0 and had > 0

// A food of the baker's own counts like any other of its kind.
pub fn is_banana(food: Food?) -> Bool { food?.kind == :banana }

fn banana_in(line: Line) -> Weight {
  if line.reading is :weighed(food, weight) and is_banana(food) { weight } else { 0 }
}

pub fn weighed_banana(lines: [Line]) -> Int { lines.sum(line => Int(banana_in(line))) }

// Returns none if no banana has been weighed.
pub fn Factor.of(lines: [Line], bananas: Bananas) -> Factor? {
  claim (result is none) == (weighed_banana(lines) == 0)

  had = weighed_banana(lines)
  if had == 0 { none } else { Factor { wanted: bananas * banana_weight, had } }
}

// Whether it makes a double, a triple and so on, or leaves the size as it was.
pub fn Factor.is_whole(self) -> Bool { @wanted % @had == 0 }

pub fn Factor.is_one(self) -> Bool { @wanted == @had }

// Whether `scaled` is within half a `step` of `amount` times the factor.
spec fn Factor.is_near(self, scaled: Int, amount: Int, step: Int) -> Bool {
  -step * @had <= 2 * (scaled * @had - amount * @wanted) <= step * @had
}

// `amount` times the factor, to the nearest `step`.
fn Factor.nearest(self, amount: Weight, step: Weight) -> i128 {
  require step > 0
  claim result >= 0 and @is_near(result, amount, step)

  stride = i128(step) * @had
  (2 * i128(amount) * @wanted + stride) / (2 * stride) * step
}

// What would round to nothing is given to a tenth of a `unit` instead, or finer, down to a
// thousandth.
pub fn Factor.rounded(self, amount: Weight, step: Weight, unit: Weight) -> i128 {
  require step > 0 and unit >= 1000
  claim result >= 0 and (result == 0) == (amount == 0)
  claim if step <= unit { @is_near(result, amount, unit) }

  if amount == 0 { return 0 }
  for finer in [step, unit / 10, unit / 100] {
    scaled = @nearest(amount, finer)
    if scaled > 0 { return scaled }
  }

  max(@nearest(amount, unit / 1000), unit / 1000)
}

// A line of the new list. Its weight is in the steps of a Weight, but may be over a tonne.
pub data Helping { food: Food, weight: i128 }

// How many steps to a gram the flour is rounded to, and all else. They go from coarse to fine.
pub table Rounding | flour: Int | rest: Int {
  whole_grams      | 1          | 1
  exact_flour      | one        | 1
  tenths           | one        | 10
  exact            | one        | one
}

// There's none for a line that's flagged or left out.
pub fn helpings(lines: [Line], factor: Factor, rounding: Rounding) -> List<Helping?> {
  // Each weighed line keeps its place and its food, and is scaled to within half a gram. Some of a
  // food never becomes none of it.
  claim result.size == lines.size and every at, line in lines {
    if line.reading is :weighed(food, weight) {
      result[at] is some(helping)
        and helping.food == food
        and factor.is_near(helping.weight, weight, gram)
        and (helping.weight == 0) == (weight == 0)
    } else {
      result[at] is none
    }
  }

  lines.map(line => helping_of(line, factor, rounding))
}

fn helping_of(line: Line, factor: Factor, rounding: Rounding) -> Helping? {
  :weighed(food, weight) = line.reading else return none
  steps = if food.percent(:flour) > 0 { rounding.flour } else { rounding.rest }
  Helping { food, weight: factor.rounded(weight, gram / steps, gram) }
}

spec fn banana_among(served: [Helping?]) -> Int {
  served.sum(it => if it is some(helping) and helping.food.kind == :banana {
    helping.weight
  } else {
    0
  })
}

spec fn banana_lines(lines: [Line]) -> Int {
  lines.count(line => line.reading is :weighed(food, _) and food.kind == :banana)
}

// The new list has as much banana as she asked for, to within half a gram for each line of it.
pub proof fn has_the_bananas_asked_for(lines: [Line], bananas: Bananas, rounding: Rounding) {
  claim if Factor.of(lines, bananas) is some(factor) {
    2 * (banana_among(helpings(lines, factor, rounding)) - bananas * 118 * gram).abs()
      <= banana_lines(lines) * gram
  }

  if Factor.of(lines, bananas) is some(factor) { errors_add_up(lines, factor, rounding) }
}

proof fn errors_add_up(lines: [Line], factor: Factor, rounding: Rounding) {
  claim factor.is_near(
    banana_among(lines.map(line => helping_of(line, factor, rounding))),
    lines.sum(line => banana_in(line)),
    banana_lines(lines) * gram,
  )

  if lines.size > 0 { errors_add_up(lines[..lines.size - 1], factor, rounding) }
}
