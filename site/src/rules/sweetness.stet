// The proofs that a result for "less sweet" really is. They're about the exact weights, before any
// rounding.
import ./folding { Shelf }
import ./lines { Line }
import ./pantry { Part }
import ./ratios { known_share }
import ./recipes { Recipe }
import ./search { Wish, search }

// `true_start` and `true_result` are the two recipes, whatever their flagged lines turn out to be.
pub proof fn less_sweet_has_less_sugar(
  shelf: Shelf,
  start: Size,
  wish: Wish,
  group: Size,
  true_start: [Line],
  true_result: [Line],
) {
  require start < shelf.recipes.size and group < shelf.originals.size
  require wish.sugar == :less and search(shelf, start, wish).has(group)
  require settles(true_start, shelf.recipes[start].lines)
  require settles(true_result, shelf.original(group).lines)

  claim has_less_sugar(true_result, true_start)

  (mine, theirs) = (shelf.recipes[start].lines, shelf.original(group).lines)
  prove wish.is_met_in(:sugar, shelf.recipes[start], shelf.original(group))
  rounding_keeps_order(shelf.original(group), shelf.recipes[start])
  settling_only_adds(true_start, mine, :flour)
  settling_only_adds(true_start, mine, :sugar)
  settling_only_adds(true_result, theirs, :flour)
  settling_only_adds(true_result, theirs, :sugar)
}

// Folding can't slip a sweeter version in under a result.
pub proof fn folded_versions_have_less_sugar(shelf: Shelf, start: Size, wish: Wish, version: Size) {
  require start < shelf.recipes.size and version < shelf.recipes.size
  require wish.sugar == :less and search(shelf, start, wish).has(shelf.groups[version])

  claim has_less_sugar(shelf.recipes[version].lines, shelf.recipes[start].lines)

  original = shelf.original(shelf.groups[version])
  prove wish.is_met_in(:sugar, shelf.recipes[start], original)
  prove original.shape.sugar + 5 <= shelf.recipes[start].shape.sugar
  prove shelf.recipes[version].shape.points(:sugar) <= original.shape.points(:sugar) + 4
  rounding_keeps_order(shelf.recipes[version], shelf.recipes[start])
}

// Compares sugar over flour, with both sides multiplied out.
spec fn has_less_sugar(a: [Line], b: [Line]) -> Bool {
  total(a, :sugar) * total(b, :flour) < total(b, :sugar) * total(a, :flour)
}

spec fn total(lines: [Line], part: Part) -> Int {
  lines.sum(line => known_share(line, :part(part)))
}

spec fn settles(settled: [Line], lines: [Line]) -> Bool {
  settled.size == lines.size and every at, line in lines { settles_line(settled[at], line) }
}

// A flagged line can turn out to be any weight of its food, or of any food if it names none.
spec fn settles_line(settled: Line, line: Line) -> Bool {
  :flagged(flag) = line.reading else return settled.reading == line.reading
  settled.reading is :weighed(food, _) and (flag.food is none or flag.food == food)
}

proof fn settling_only_adds(settled: [Line], lines: [Line], part: Part) {
  require settles(settled, lines)

  claim total(settled, part) >= total(lines, part)
  claim if lines.all(line => not line.may_hide(part)) { total(settled, part) == total(lines, part) }

  if lines.size > 0 {
    settling_only_adds(settled[..lines.size - 1], lines[..lines.size - 1], part)
  }
}

proof fn rounding_keeps_order(a: Recipe, b: Recipe) {
  require a.shape.sugar < b.shape.sugar

  claim has_less_sugar(a.lines, b.lines)

  cross_multiply(
    total(a.lines, :sugar),
    total(a.lines, :flour),
    total(b.lines, :sugar),
    total(b.lines, :flour),
    2 * a.shape.sugar + 1,
  )
}

// One ratio is under `between` 200ths, and the other isn't.
proof fn cross_multiply(low: Int, low_flour: Int, high: Int, high_flour: Int, between: Int) {
  require low_flour > 0 and high_flour > 0
  require 200 * low < between * low_flour and between * high_flour <= 200 * high

  claim low * high_flour < high * low_flour
}
