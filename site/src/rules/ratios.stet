// Totals the fat, sugar and water from all sources, and sets them against the flour.
import ./lines { Line }
import ./pantry { Food, Kind, Part, Percent }

// The three ratios that a baker can ask about.
pub table Measure | part: Part | label: Str | less: Str    | more: Str {
  sugar           | :sugar     | "Sugar"    | "Less sweet" | "Sweeter"
  fat             | :fat       | "Fat"      | "Leaner"     | "Richer"
  water           | :water     | "Water"    | "Drier"      | "More moist"
}

// What to add up: a part of every food, the whole of some foods, or a part of just one.
pub type Tally = part(Part) | kind(Kind) | food(Food) | part_of(Part, Food)

pub fn Tally.percent_of(self, food: Food) -> Percent {
  match self {
    :part(part) => food.percent(part)
    :kind(kind) => if food.kind == kind { 100 } else { 0 }
    :food(wanted) => if food == wanted { 100 } else { 0 }
    :part_of(part, wanted) => if food == wanted { food.percent(part) } else { 0 }
  }
}

// What a line is known to add, in hundredths of a Weight. For a flagged line that's only a lower
// bound, which `ratio` owns up to.
pub fn known_share(line: Line, tally: Tally) -> Int {
  match line.reading {
    :weighed(food, weight) => weight * tally.percent_of(food)
    :flagged(_) | :left_out => 0
  }
}

pub fn known_total(lines: [Line], tally: Tally) -> Int {
  claim result == lines.sum(line => known_share(line, tally)) and result >= 0

  lines.sum(line => known_share(line, tally))
}

// Grams for each 100 g of flour.
pub type Points = Int where it >= 0

// `amount` as a percentage of `flour`, to the nearest whole number.
pub fn percent(amount: Int, flour: Int) -> Points {
  require amount >= 0 and flour > 0
  claim (2 * result - 1) * flour <= 200 * amount < (2 * result + 1) * flour

  Int((200 * i128(amount) + flour) / (2 * i128(flour)))
}

// A ratio is `unknown` if even the flour is in doubt.
pub type Ratio = exactly(Points) | at_least(Points) | unknown

pub fn ratio(lines: [Line], part: Part) -> Ratio {
  // A flagged line is never taken for zero.
  claim every line in lines {
    if line.may_hide(part) { result is not :exactly(_) }
  }

  claim every line in lines {
    if line.may_hide(:flour) { result == :unknown }
  }

  claim if known_total(lines, :part(:flour)) > 0 and lines.all(line => not line.is_flagged()) {
    result == :exactly(percent(known_total(lines, :part(part)), known_total(lines, :part(:flour))))
  }

  flour = known_total(lines, :part(:flour))
  if flour == 0 or lines.any(line => line.may_hide(:flour)) { return :unknown }
  counted = percent(known_total(lines, :part(part)), flour)
  if lines.any(line => line.may_hide(part)) { :at_least(counted) } else { :exactly(counted) }
}

pub fn Ratio.label(self) -> Text {
  match self {
    :exactly(points) => "{points}%"
    :at_least(points) => "at least {points}%"
    :unknown => "unknown"
  }
}
