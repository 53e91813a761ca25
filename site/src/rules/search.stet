// Finds the recipes that are less sweet, more moist or richer than the one that a baker knows.
import ./folding { Shelf }
import ./ratios { Measure, Ratio }
import ./recipes { Recipe }
import ./shapes { Shape }

// A result has to differ by this many points. That's more than folding allows, so what's true of a
// group's original is true of every version that's folded into it.
pub const least_step = shapes.ratio_tolerance + 1

// Two results that are within this many points, over all that was asked, would taste much alike.
const variety = 10

pub type Lean = less | either | more

pub data Wish { sugar: Lean = :either, fat: Lean = :either, water: Lean = :either }

pub fn Wish.lean(self, measure: Measure) -> Lean {
  match measure {
    :sugar => @sugar
    :fat => @fat
    :water => @water
  }
}

pub fn Wish.asked(self) -> List<Measure> {
  Measure.all.filter(measure => @lean(measure) != :either)
}

// A flagged line can only add to a ratio, so the low one has to be exact and the high one needn't
// be.
fn is_surely_below(low: Ratio, high: Ratio) -> Bool {
  :exactly(points) = low else return false
  match high {
    :exactly(limit) | :at_least(limit) => limit - points >= least_step
    :unknown => false
  }
}

pub fn Wish.is_met_in(self, measure: Measure, start: Recipe, other: Recipe) -> Bool {
  match @lean(measure) {
    :less => is_surely_below(other.ratio(measure), start.ratio(measure))
    :more => is_surely_below(start.ratio(measure), other.ratio(measure))
    :either => true
  }
}

pub fn Wish.is_met(self, start: Recipe, other: Recipe) -> Bool {
  @is_met_in(:sugar, start, other)
    and @is_met_in(:fat, start, other)
    and @is_met_in(:water, start, other)
}

// Returns the groups that meet the wish, starting from the version at `start`.
fn matches(shelf: Shelf, start: Size, wish: Wish) -> List<Int> {
  require start < shelf.recipes.size
  claim every group in result { 0 <= group < shelf.originals.size }
  claim every later in 0..result.size {
    every earlier in 0..later { result[earlier] < result[later] }
  }

  claim every group in 0..shelf.originals.size {
    result.has(group)
      == (group != shelf.groups[start] and wish.is_met(shelf.recipes[start], shelf.original(group)))
  }

  var found = List<Int>()
  for group in 0..shelf.originals.size {
    if group == shelf.groups[start] { continue }
    if wish.is_met(shelf.recipes[start], shelf.original(group)) { found.push(group) }
  }

  found
}

// Ranks the matches. The first change least of what wasn't asked about, and are unlike each other.
pub fn search(shelf: Shelf, start: Size, wish: Wish) -> List<Int> {
  require start < shelf.recipes.size
  claim is_permutation(result, matches(shelf, start, wish))

  // No recipe is offered twice, and the baker isn't offered her own.
  claim every later in 0..result.size {
    every earlier in 0..later { result[earlier] != result[later] }
  }

  claim not result.has(shelf.groups[start])

  // Nobody knows how much a flagged line changes, so such a recipe is never ahead of one without.
  claim every later in 0..result.size {
    every earlier in 0..later {
      shelf.original(result[earlier]).shape.gaps.is_empty()
        or not shelf.original(result[later]).shape.gaps.is_empty()
    }
  }

  mine = shelf.recipes[start]
  var found = matches(shelf, start, wish)
  found.sort_by(group => (has_gaps(shelf, group), drift(mine, shelf.original(group).shape, wish)))
  varied = unlike_each_other(shelf, found, wish)
  found.sort_by(group => (has_gaps(shelf, group), not varied.has(group)))
  found
}

fn has_gaps(shelf: Shelf, group: Int) -> Bool { not shelf.original(group).shape.gaps.is_empty() }

// How much would change that the baker didn't ask to change. Whatever her own flagged lines leave
// open is left out.
fn drift(mine: Recipe, other: Shape, wish: Wish) -> Int {
  if mine.grams(:flour) is none { return 0 }

  start = mine.shape
  unasked = Measure.all.filter(
    measure => wish.lean(measure) == :either and mine.ratio(measure) is :exactly(_)
  )
  var swapped = 0
  for at, kind in shapes.main_kinds {
    if start.gaps.any(gap => gap.food?.kind == kind) { continue }
    swapped += (start.kinds[at] - other.kinds[at]).abs()
  }

  // A point of a ratio is noticed more than a point of the ingredient that it comes from.
  4 * distance(start, other, unasked) + swapped
}

fn distance(a: Shape, b: Shape, measures: [Measure]) -> Int {
  measures.sum(measure => (a.points(measure) - b.points(measure)).abs())
}

fn unlike_each_other(shelf: Shelf, groups: [Int], wish: Wish) -> List<Int> {
  asked = wish.asked()
  var kept = List<Int>()
  for group in groups {
    shape = shelf.original(group).shape
    if kept.all(other => distance(shelf.original(other).shape, shape, asked) >= variety) {
      kept.push(group)
    }
  }

  kept
}

// The groups that would meet the wish but for ratios that their own flagged lines leave open.
pub fn undecided(shelf: Shelf, start: Size, wish: Wish) -> List<Int> {
  mine = shelf.recipes[start]
  shelf.all_groups().filter(group => {
    other = shelf.original(group)
    unmet = Measure.all.filter(measure => not wish.is_met_in(measure, mine, other))
    group != shelf.groups[start]
      and not unmet.is_empty()
      and unmet.all(measure => other.ratio(measure) is not :exactly(_))
  })
}
