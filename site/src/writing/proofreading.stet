// Reads a rewritten line back, and makes three checks that each catch what the others don't.
import ../reading/endings { Written }
import ../reading/interpreting { parts_in }
import ../reading/parts { Parts }
import ../reading/tokens { counted_tokens_of }
import ../rules/sizing { Factor }
import ../rules/units { Amount }
import ../teaching/answers { foods_on }
import ../teaching/lessons { Lessons }
import ../teaching/lots { Lots, with_articles_counted }
import ../teaching/own_names { OwnNames }
import ../teaching/taught { Taught }
import ../teaching/wording { wording }
import ./figures { speaks_of_each }

// `after` is meant to be the flagged line `before`, times the factor. She may later remove what she
// has taught, so it has to keep its flag without that too.
pub fn is_sound(before: Str, after: Str, factor: Factor, lessons: Lessons) -> Bool {
  [lessons, Lessons.of(Taught {})].all(it => keeps_its_flag(before, after, factor, it))
    and takes_the_same_answers(before, after)
    and scales_each_choice(before, after, factor, lessons.own)
}

// This is about how the line is read now. It's flagged for the same reason, and a whole multiple
// matches in all that folding goes by. It catches "1 cup butter or 12 tbsp oil", whose spoons could
// be the rest of its cup until they're doubled. Of the amounts, it sees only the first.
fn keeps_its_flag(before: Str, after: Str, factor: Factor, lessons: Lessons) -> Bool {
  (some(:flagged(flag)), some(:flagged(found))) =
    (lessons.read_row("- {before}"), lessons.read_row(after)) else return false
  if (found.problem, found.food) != (flag.problem, flag.food) { return false }
  if not factor.is_whole() { return true }

  found.name == flag.name
    and found.amount?.unit.dimension == flag.amount?.unit.dimension
    and found.amount.map(it => i128(it.size()) * factor.had)
      == flag.amount.map(it => i128(it.size()) * factor.wanted)
}

// An answer goes by words that a flag doesn't. This catches "1 cup jam plus a 1/2 cup stout", whose
// "plus" becomes part of an amount when the "a" goes.
fn takes_the_same_answers(before: Str, after: Str) -> Bool {
  wording(Written(before)) == wording(Written(after))
}

// This is about what the line would weigh once it's answered, whichever choice she picks. It's the
// only check of the later amounts, and catches "100 g quince or .5 cup stout" becoming ".10 cups".
fn scales_each_choice(before: Str, after: Str, factor: Factor, own: OwnNames) -> Bool {
  has_pieces = foods_on(before, own).any(food => food.each is not none)
  (old_lots, new_lots) = (lots_of(before, has_pieces), lots_of(after, has_pieces))
  old_lots.size == new_lots.size
    and every at, lot in old_lots { are_amounts_scaled(lot, new_lots[at], factor) }
}

// For each choice, the parts that an answer would weigh it by.
pub fn lots_of(text: Str, has_pieces: Bool) -> List<Parts> {
  lots = Lots.of(with_articles_counted(counted_tokens_of(text), has_pieces))
  List.filled_by(lots.choices.size, at => parts_in(lots.tokens_for(at), none))
}

// These are the amounts of one choice. The first has to be scaled, and so does each later one
// that isn't a count, unless it may be the size of each.
fn are_amounts_scaled(before: Parts, after: Parts, factor: Factor) -> Bool {
  if (before.is_garbled, before.is_unpacked, before.amounts.size)
      != (after.is_garbled, after.is_unpacked, after.amounts.size) {
    return false
  }

  // In "2 (4 oz) apples" or "3-8 oz packets", there's no telling whether a size should grow.
  is_in_doubt =
    before.is_garbled or (speaks_of_each(before.clauses.flatten()) and not before.is_unpacked)
  for at, amount in before.amounts {
    scaled = after.amounts[at]
    is_right = if at == 0 {
      is_scaled(amount, scaled, factor) and (amount.is_a_count() or not is_in_doubt)
    } else if is_in_doubt {
      scaled == amount
    } else {
      is_scaled(amount, scaled, factor) or (scaled == amount and amount.is_a_count())
    }

    if not is_right { return false }
  }

  true
}

// Rounding is allowed a twentieth.
fn is_scaled(before: Amount, after: Amount, factor: Factor) -> Bool {
  meant = i128(before.size()) * factor.wanted
  before.unit.dimension == after.unit.dimension
    and 20 * (i128(after.size()) * factor.had - meant).abs() <= meant
}
