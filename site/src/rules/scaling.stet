// The proof that a doubled recipe always lands in the same group as its original.
import ./folding { Shelf }
import ./lines { Flag, Line }
import ./ratios { Tally, known_share, known_total }
import ./shapes { gap_of, shape_of, share_of }

// This holds for any whole multiple, whichever version came first, and whatever else is on the
// shelf.
pub proof fn a_multiple_joins_its_original(shelf: Shelf, original: Size, batch: Size, times: Int) {
  require original < shelf.recipes.size and batch < shelf.recipes.size and times > 0
  require is_multiple(shelf.recipes[batch].lines, shelf.recipes[original].lines, times)

  claim shelf.groups[batch] == shelf.groups[original]

  size_leaves_the_shape(shelf.recipes[batch].lines, shelf.recipes[original].lines, times)
}

spec fn is_multiple(batch: [Line], original: [Line], times: Int) -> Bool {
  batch.size == original.size
    and every at, line in batch { is_line_multiple(line, original[at], times) }
}

spec fn is_line_multiple(batch: Line, original: Line, times: Int) -> Bool {
  match (batch.reading, original.reading) {
    (:weighed(food, more), :weighed(same_food, weight)) =>
      food == same_food and more == times * weight
    (:flagged(more), :flagged(flag)) => is_flag_multiple(more, flag, times)
    else => false
  }
}

// "1 cup jaggery" doubles to "2 cups jaggery", and "a drizzle of honey" stays as it is.
spec fn is_flag_multiple(batch: Flag, original: Flag, times: Int) -> Bool {
  batch.name == original.name
    and batch.food == original.food
    and match (batch.amount, original.amount) {
      (some(more), some(amount)) =>
        more.unit.dimension == amount.unit.dimension and more.size() == times * amount.size()
      (none, none) => true
      else => false
    }
}

proof fn size_leaves_the_shape(batch: [Line], original: [Line], times: Int) {
  require times > 0 and is_multiple(batch, original, times)

  claim shape_of(batch) == shape_of(original)

  flour = known_total(original, :part(:flour))
  more_flour = known_total(batch, :part(:flour))
  totals_scale(batch, original, times, :part(:flour))
  if flour > 0 {
    prove every tally: Tally {
      share_of(batch, tally, more_flour) == share_of(original, tally, flour)
    } by {
      // Each total grows by the same factor as the flour, so the factor cancels.
      totals_scale(batch, original, times, tally)
      factor_cancels(200 * known_total(original, tally) + flour, 2 * flour, times)
    }

    prove every at in 0..batch.size {
      gap_of(batch[at], more_flour) == gap_of(original[at], flour)
    } by {
      if original[at].reading is :flagged(flag) and flag.amount is some(amount) {
        factor_cancels(amount.size() * 100_000_000, flour, times)
      }
    }

    if shape_of(batch) is some(large) and shape_of(original) is some(small) {
      prove large.kinds == small.kinds
      prove large.gaps == small.gaps by {
        prove identical(
          batch.map(line => gap_of(line, more_flour)),
          original.map(line => gap_of(line, flour)),
        )
      }
    }
  }
}

proof fn factor_cancels(top: Int, bottom: Int, times: Int) {
  require top >= 0 and bottom > 0 and times > 0

  claim (times * top) / (times * bottom) == top / bottom
}

proof fn totals_scale(batch: [Line], original: [Line], times: Int, tally: Tally) {
  require is_multiple(batch, original, times)

  claim batch.sum(line => known_share(line, tally))
    == times * original.sum(line => known_share(line, tally))

  if batch.size > 0 {
    totals_scale(batch[..batch.size - 1], original[..batch.size - 1], times, tally)
  }
}
