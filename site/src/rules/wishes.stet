// The proofs that a result really is less sweet, richer, more moist or whatever else was asked.
// They're about the exact weights, before any rounding.
import ./folding { Shelf }
import ./lines { Line }
import ./pantry { Food, Part }
import ./ratios { Measure, known_share, known_total, percent }
import ./recipes { Recipe }
import ./search { Lean, Wish, search }

// This covers a result's original, and every version that's folded into it. `true_start` and
// `true_version` are the two recipes, whatever their flagged lines turn out to be.
pub proof fn a_result_meets_the_wish(
  shelf: Shelf,
  start: Size,
  wish: Wish,
  version: Size,
  true_start: [Line],
  true_version: [Line],
) {
  require start < shelf.recipes.size and version < shelf.recipes.size
  require search(shelf, start, wish).has(shelf.groups[version])
  require settles(true_start, shelf.recipes[start].lines)
  require settles(true_version, shelf.recipes[version].lines)

  claim is_granted(wish, true_start, true_version)

  (mine, theirs) = (shelf.recipes[start], shelf.recipes[version])
  original = shelf.original(shelf.groups[version])
  prove wish.is_met(mine, original)

  // A version is only folded in if it has its original's flagged lines.
  prove is_permutation(original.shape.gaps, theirs.shape.gaps)
  folded_versions_hide_the_same(original, theirs, :flour)
  prove every measure: Measure {
    (wish.lean(measure) != :less or has_less(true_version, true_start, measure.part))
      and (wish.lean(measure) != :more or has_less(true_start, true_version, measure.part))
  } by {
    // The original differs by five points, and folding gives back four at most.
    prove wish.is_met_in(measure, mine, original)
    prove -4 <= theirs.shape.points(measure) - original.shape.points(measure) <= 4
    folded_versions_hide_the_same(original, theirs, measure.part)
    ratio_follows_the_shape(mine, measure)
    ratio_follows_the_shape(original, measure)
    if wish.lean(measure) == :less { stays_below(theirs, mine, true_version, true_start, measure) }

    // Asking for more is the same, with the two recipes swapped.
    if wish.lean(measure) == :more { stays_below(mine, theirs, true_start, true_version, measure) }
  }
}

// A search that found nothing would keep the rules above, so here's one that has to be found.
pub proof fn a_clear_match_is_offered(shelf: Shelf, start: Size, wish: Wish, group: Size) {
  require start < shelf.recipes.size and group < shelf.originals.size
  require group != shelf.groups[start]
  require shelf.recipes[start].lines.all(line => not line.is_flagged())
  require shelf.original(group).lines.all(line => not line.is_flagged())
  require every measure: Measure {
    is_clearly_granted(
      wish.lean(measure),
      shelf.recipes[start].lines,
      shelf.original(group).lines,
      measure.part,
    )
  }

  claim search(shelf, start, wish).has(group)

  (mine, theirs) = (shelf.recipes[start], shelf.original(group))
  prove every measure: Measure { wish.is_met_in(measure, mine, theirs) } by {
    if wish.lean(measure) == :less { rounding_keeps_five_points(theirs, mine, measure) }
    if wish.lean(measure) == :more { rounding_keeps_five_points(mine, theirs, measure) }
  }

  prove wish.is_met(mine, theirs)
}

spec fn is_clearly_granted(lean: Lean, start: [Line], other: [Line], part: Part) -> Bool {
  match lean {
    :less => has_five_points_less(other, start, part)
    :more => has_five_points_less(start, other, part)
    :either => true
  }
}

spec fn has_five_points_less(a: [Line], b: [Line], part: Part) -> Bool {
  (100 * total(a, part) + 5 * total(a, :flour)) * total(b, :flour)
    <= 100 * total(b, part) * total(a, :flour)
}

// The six wishes are written out, so that a slip in the search's own tables can't be shared.
spec fn is_granted(wish: Wish, start: [Line], other: [Line]) -> Bool {
  (wish.sugar != :less or has_less(other, start, :sugar))
    and (wish.sugar != :more or has_less(start, other, :sugar))
    and (wish.fat != :less or has_less(other, start, :fat))
    and (wish.fat != :more or has_less(start, other, :fat))
    and (wish.water != :less or has_less(other, start, :water))
    and (wish.water != :more or has_less(start, other, :water))
}

// Compares the part over the flour, with both sides multiplied out.
spec fn has_less(a: [Line], b: [Line], part: Part) -> Bool {
  total(a, part) * total(b, :flour) < total(b, part) * total(a, :flour)
}

spec fn total(lines: [Line], part: Part) -> Int { lines.sum(line => share(line, part)) }

// Every food counts by its own column of the pantry, so honey and fruit can't be left out.
spec fn share(line: Line, part: Part) -> Int {
  :weighed(food, weight) = line.reading else return 0
  match part {
    :flour => if food.kind is :white_flour | :whole_grain | :other_flour { weight * 100 } else { 0 }
    :sugar => weight * food.sugar
    :fat => weight * food.fat
    :water => weight * food.water
  }
}

spec fn settles(settled: [Line], lines: [Line]) -> Bool {
  settled.size == lines.size and every at, line in lines { settles_line(settled[at], line) }
}

// A flagged line can turn out to be any weight of its food, or of any food if it names none.
spec fn settles_line(settled: Line, line: Line) -> Bool {
  :flagged(flag) = line.reading else return settled.reading == line.reading
  settled.reading is :weighed(food, _) and (flag.food is none or flag.food == food)
}

spec fn hides(recipe: Recipe, part: Part) -> Bool { recipe.lines.any(line => line.may_hide(part)) }

// The search compares ratios, and folding compares shapes.
proof fn ratio_follows_the_shape(recipe: Recipe, measure: Measure) {
  claim match recipe.ratio(measure) {
    :exactly(points) => points == recipe.shape.points(measure)
      and not hides(recipe, :flour)
      and not hides(recipe, measure.part)
    :at_least(points) => points == recipe.shape.points(measure) and not hides(recipe, :flour)
    :unknown => true
  }
}

proof fn folded_versions_hide_the_same(original: Recipe, version: Recipe, part: Part) {
  require is_permutation(original.shape.gaps, version.shape.gaps)

  claim hides(original, part) == hides(version, part)

  // What each one hides can be told from its gaps, and they have the same gaps.
  gaps_show_what_is_hidden(original, part)
  gaps_show_what_is_hidden(version, part)
}

proof fn gaps_show_what_is_hidden(recipe: Recipe, part: Part) {
  claim hides(recipe, part) == recipe.shape.gaps.any(gap => could_hold(gap.food, part))
}

spec fn could_hold(food: Food?, part: Part) -> Bool {
  known = food else return true
  known.percent(part) > 0
}

proof fn stays_below(
  low: Recipe,
  high: Recipe,
  true_low: [Line],
  true_high: [Line],
  measure: Measure,
) {
  require settles(true_low, low.lines) and settles(true_high, high.lines)
  require not hides(low, :flour) and not hides(high, :flour) and not hides(low, measure.part)
  require low.shape.points(measure) < high.shape.points(measure)

  claim has_less(true_low, true_high, measure.part)

  rounding_keeps_order(low, high, measure)
  settling_only_adds(true_low, low.lines, :flour)
  settling_only_adds(true_low, low.lines, measure.part)
  settling_only_adds(true_high, high.lines, :flour)
  settling_only_adds(true_high, high.lines, measure.part)
}

proof fn settling_only_adds(settled: [Line], lines: [Line], part: Part) {
  require settles(settled, lines)

  claim total(settled, part) >= total(lines, part)
  claim if lines.all(line => not line.may_hide(part)) { total(settled, part) == total(lines, part) }

  if lines.size > 0 {
    settling_only_adds(settled[..lines.size - 1], lines[..lines.size - 1], part)
  }
}

proof fn rounding_keeps_order(a: Recipe, b: Recipe, measure: Measure) {
  require a.shape.points(measure) < b.shape.points(measure)

  claim has_less(a.lines, b.lines, measure.part)

  shape_is_rounded(a, measure)
  shape_is_rounded(b, measure)
  cross_multiply(
    total(a.lines, measure.part),
    total(a.lines, :flour),
    total(b.lines, measure.part),
    total(b.lines, :flour),
    2 * a.shape.points(measure) + 1,
  )
}

proof fn rounding_keeps_five_points(a: Recipe, b: Recipe, measure: Measure) {
  require has_five_points_less(a.lines, b.lines, measure.part)

  claim a.shape.points(measure) + 5 <= b.shape.points(measure)

  shape_is_rounded(a, measure)
  shape_is_rounded(b, measure)

  // Otherwise b's exact ratio would be under a's plus five points.
  if b.shape.points(measure) < a.shape.points(measure) + 5 {
    cross_multiply(
      100 * total(b.lines, measure.part),
      total(b.lines, :flour),
      100 * total(a.lines, measure.part) + 5 * total(a.lines, :flour),
      total(a.lines, :flour),
      100 * (2 * b.shape.points(measure) + 1),
    )
  }
}

proof fn shape_is_rounded(recipe: Recipe, measure: Measure) {
  spec points = recipe.shape.points(measure)
  spec flour = total(recipe.lines, :flour)
  claim flour > 0
  claim (2 * points - 1) * flour
    <= 200 * total(recipe.lines, measure.part)
    < (2 * points + 1) * flour

  // The code's two totals are the ones that the pantry's columns give.
  totals_agree(recipe.lines, :flour)
  totals_agree(recipe.lines, measure.part)
  prove points == percent(
    known_total(recipe.lines, :part(measure.part)),
    known_total(recipe.lines, :part(:flour)),
  )
}

proof fn totals_agree(lines: [Line], part: Part) {
  claim total(lines, part) == lines.sum(line => known_share(line, :part(part)))
}

// One ratio is under `between` 200ths, and the other isn't.
proof fn cross_multiply(low: Int, low_flour: Int, high: Int, high_flour: Int, between: Int) {
  require low_flour > 0 and high_flour > 0
  require 200 * low < between * low_flour and between * high_flour <= 200 * high

  claim low * high_flour < high * low_flour
}
