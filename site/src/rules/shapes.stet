// A recipe with its size taken away, and the test of whether two are really the same.
import ./lines { Line }
import ./pantry { Food, Kind, Part }
import ./ratios { Measure, Points, Tally, known_total, percent }
import ./units { Dimension }

// Cooks round when they change a recipe's size or its units, so this many points of sugar, fat or
// water don't make a new recipe.
pub const ratio_tolerance = 4

// The same for the weight of each kind of ingredient.
const kind_tolerance = 8

// Salt, spices and leavening are left out, since cooks seldom scale those with care.
pub const main_kinds: List<Kind> = Kind.all.filter(kind => kind != :seasoning)

// A flagged line, with whatever amount it has set against the flour.
pub data Gap { name: Text, food: Food?, dimension: Dimension? = none, share: i128? = none }

// Every number is a percentage of the flour, and `kinds` has one for each of `main_kinds`.
pub data Shape { sugar: Points, fat: Points, water: Points, kinds: List<Points>, gaps: List<Gap> }
  where kinds.size == main_kinds.size

pub fn Shape.points(self, measure: Measure) -> Points {
  match measure {
    :sugar => @sugar
    :fat => @fat
    :water => @water
  }
}

// Returns none if there's no flour to measure against.
pub fn shape_of(lines: [Line]) -> Shape? {
  claim (result is none) == (known_total(lines, :part(:flour)) == 0)

  flour = known_total(lines, :part(:flour))
  if flour == 0 { return none }
  Shape {
    sugar: share_of(lines, :part(:sugar), flour),
    fat: share_of(lines, :part(:fat), flour),
    water: share_of(lines, :part(:water), flour),
    kinds: main_kinds.map(kind => share_of(lines, :kind(kind), flour)),
    gaps: gaps_of(lines, flour),
  }
}

pub fn share_of(lines: [Line], tally: Tally, flour: Int) -> Points {
  require flour > 0

  percent(known_total(lines, tally), flour)
}

pub fn gaps_of(lines: [Line], flour: Int) -> List<Gap> {
  require flour > 0

  present(lines.map(line => gap_of(line, flour)))
}

pub fn present(gaps: [Gap?]) -> List<Gap> { gaps.filter_map(gap => gap) }

pub fn gap_of(line: Line, flour: Int) -> Gap? {
  require flour > 0

  :flagged(flag) = line.reading else return none

  // "Salt to taste" can't change any ratio, however much it is.
  if flag.food?.kind == :seasoning and not Part.all.any(part => line.may_hide(part)) { return none }
  amount = flag.amount else return Gap { name: flag.name, food: flag.food }

  // The factor is large enough to tell one teaspoon from two in a loaf.
  share = i128(amount.size()) * 100_000_000 / flour
  Gap { name: flag.name, food: flag.food, dimension: amount.unit.dimension, share }
}

pub fn are_same(a: Shape, b: Shape) -> Bool {
  claim never panics
  claim if a == b { result }

  // No kind of ingredient is in just one of them, and a flagged one isn't taken for absent.
  claim result
    == (every measure: Measure { -4 <= a.points(measure) - b.points(measure) <= 4 }
      and every at, share in a.kinds {
        -8 <= share - b.kinds[at] <= 8 and (share == 0) == (b.kinds[at] == 0)
      }
      and is_permutation(a.gaps, b.gaps))

  Measure.all.all(measure => (a.points(measure) - b.points(measure)).abs() <= ratio_tolerance)
    and have_same_kinds(a.kinds, b.kinds)
    and have_same_gaps(a.gaps, b.gaps)
}

fn have_same_kinds(a: [Points], b: [Points]) -> Bool {
  for at, share in a {
    if (share == 0) != (b[at] == 0) or (share - b[at]).abs() > kind_tolerance { return false }
  }

  true
}

fn have_same_gaps(a: [Gap], b: [Gap]) -> Bool {
  claim result == is_permutation(a, b)

  a.size == b.size
    and a.all(gap => is_as_common(gap, a, b))
    and b.all(gap => is_as_common(gap, a, b))
}

fn is_as_common(gap: Gap, a: [Gap], b: [Gap]) -> Bool {
  a.count(other => other == gap) == b.count(other => other == gap)
}
