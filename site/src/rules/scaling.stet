// The proof that a doubled recipe always lands in the same group as its original, and that a
// line that's left out doesn't move it.
import ./folding { Shelf }
import ./lines { Flag, Line }
import ./pantry { Part }
import ./ratios { Tally, known_share, known_total, ratio }
import ./recipes { Recipe }
import ./shapes { Gap, Shape, are_same, gap_of, gaps_of, present, shape_of, share_of }

// This holds for any whole multiple, with its lines in any order, whichever version came first, and
// whatever else is on the shelf. `reordered` is the original's lines in the batch's order.
pub proof fn a_multiple_joins_its_original(
  shelf: Shelf,
  original: Size,
  batch: Size,
  reordered: [Line],
  times: Int,
) {
  require original < shelf.recipes.size and batch < shelf.recipes.size and times > 0
  require is_permutation(reordered, shelf.recipes[original].lines)
  require is_multiple(shelf.recipes[batch].lines, reordered, times)

  claim shelf.groups[batch] == shelf.groups[original]

  size_leaves_the_shape(shelf.recipes[batch], shelf.recipes[original], reordered, times)
}

spec fn is_multiple(batch: [Line], original: [Line], times: Int) -> Bool {
  batch.size == original.size
    and every at, line in batch { is_line_multiple(line, original[at], times) }
}

spec fn is_line_multiple(batch: Line, original: Line, times: Int) -> Bool {
  match (batch.reading, original.reading) {
    (:weighed(food, more), :weighed(same_food, weight)) =>
      food == same_food and more == times * weight
    (:flagged(more), :flagged(flag)) => is_flag_multiple(more, flag, times)
    (:left_out, :left_out) => true
    else => false
  }
}

// "1 cup jaggery" doubles to "2 cups jaggery", and "a drizzle of honey" stays as it is.
spec fn is_flag_multiple(batch: Flag, original: Flag, times: Int) -> Bool {
  batch.name == original.name
    and batch.food == original.food
    and match (batch.amount, original.amount) {
      (some(more), some(amount)) =>
        more.unit.dimension == amount.unit.dimension and more.size() == times * amount.size()
      (none, none) => true
      else => false
    }
}

// Only the order of their flagged lines can differ.
spec fn are_alike(a: Shape, b: Shape) -> Bool {
  a.sugar == b.sugar
    and a.fat == b.fat
    and a.water == b.water
    and a.kinds == b.kinds
    and is_permutation(a.gaps, b.gaps)
}

proof fn size_leaves_the_shape(batch: Recipe, original: Recipe, reordered: [Line], times: Int) {
  require times > 0 and is_permutation(reordered, original.lines)
  require is_multiple(batch.lines, reordered, times)

  claim are_alike(batch.shape, original.shape)

  flour = known_total(original.lines, :part(:flour))
  more_flour = known_total(batch.lines, :part(:flour))
  totals_scale(batch.lines, reordered, times, :part(:flour))
  prove every tally: Tally {
    share_of(batch.lines, tally, more_flour) == share_of(original.lines, tally, flour)
  } by {
    // Each total grows by the same factor as the flour, so the factor cancels.
    totals_scale(batch.lines, reordered, times, tally)
    permutation_sum(reordered, original.lines, line => known_share(line, tally))
    factor_cancels(200 * known_total(original.lines, tally) + flour, 2 * flour, times)
  }

  prove batch.shape.kinds == original.shape.kinds
  prove every at in 0..reordered.size {
    gap_of(batch.lines[at], more_flour) == gap_of(reordered[at], flour)
  } by {
    if reordered[at].reading is :flagged(flag) and flag.amount is some(amount) {
      factor_cancels(amount.size() * 100_000_000, flour, times)
    }
  }

  prove identical(
    batch.lines.map(line => gap_of(line, more_flour)),
    reordered.map(line => gap_of(line, flour)),
  )
  permutation_map(reordered, original.lines, line => gap_of(line, flour))
  gaps_come_from_the_lines(batch)
  gaps_come_from_the_lines(original)
  order_leaves_the_gaps(
    batch.lines.map(line => gap_of(line, more_flour)),
    original.lines.map(line => gap_of(line, flour)),
  )
}

proof fn gaps_come_from_the_lines(recipe: Recipe) {
  spec flour = known_total(recipe.lines, :part(:flour))
  claim identical(recipe.shape.gaps, present(recipe.lines.map(line => gap_of(line, flour))))
}

proof fn order_leaves_the_gaps(a: [Gap?], b: [Gap?]) {
  require is_permutation(a, b)

  claim is_permutation(present(a), present(b))

  // Each gap is as common in one list as in the other, before and after the nones are dropped.
  prove every wanted: Gap { present(a).count_of(wanted) == present(b).count_of(wanted) } by {
    gaps_keep_their_count(a, wanted)
    gaps_keep_their_count(b, wanted)  // The same goes for the other list.
  }
}

proof fn gaps_keep_their_count(gaps: [Gap?], wanted: Gap) {
  claim present(gaps).count_of(wanted) == gaps.count_of(some(wanted))

  if gaps.size > 0 { gaps_keep_their_count(gaps[..gaps.size - 1], wanted) }
}

proof fn factor_cancels(top: Int, bottom: Int, times: Int) {
  require top >= 0 and bottom > 0 and times > 0

  claim (times * top) / (times * bottom) == top / bottom
}

proof fn totals_scale(batch: [Line], original: [Line], times: Int, tally: Tally) {
  require is_multiple(batch, original, times)

  claim batch.sum(line => known_share(line, tally))
    == times * original.sum(line => known_share(line, tally))

  if batch.size > 0 {
    totals_scale(batch[..batch.size - 1], original[..batch.size - 1], times, tally)
  }
}

// A line that's left out changes no ratio, and not the shape that a recipe is folded by.
pub proof fn a_left_out_line_counts_for_nothing(
  before: [Line],
  line: Line,
  after: [Line],
  with_it: [Line],
  without: [Line],
) {
  require line.is_left_out()
  require identical(with_it, before + [line] + after) and identical(without, before + after)

  claim shape_of(with_it) == shape_of(without)
  claim every part: Part { ratio(with_it, part) == ratio(without, part) }

  prove every tally: Tally { known_total(with_it, tally) == known_total(without, tally) }

  flour = known_total(without, :part(:flour))
  if flour > 0 {
    gaps = with_it.map(other => gap_of(other, flour))
    (earlier, later) =
      (before.map(other => gap_of(other, flour)), after.map(other => gap_of(other, flour)))
    prove identical(gaps, earlier + [none] + later)
    prove identical(without.map(other => gap_of(other, flour)), earlier + later)
    prove identical(present(gaps), present(earlier) + present(later))
    prove identical(gaps_of(with_it, flour), gaps_of(without, flour))
    prove every tally: Tally {
      share_of(with_it, tally, flour) == share_of(without, tally, flour)
    }
  }
}
