// Writes a list out afresh, for the number of bananas that the baker has.
import ../reading/reader { read_line }
import ../rules/folding { Shelf }
import ../rules/lines { Line }
import ../rules/recipes { Recipe }
import ../rules/sizing { Bananas, Factor, Helping, Rounding, helpings, is_banana }
import ../rules/units { gram, one }
import ../teaching/answers { foods_on }
import ../teaching/drafts { Draft }
import ../teaching/lessons { Lessons }
import ./naming { description }
import ./numerals { numeral }
import ./rescaling { multiplied, rescaled }

// `unscaled` has the flagged lines that had no amount to scale.
pub data Sized { title: Text, text: Text, factor: Factor, unscaled: List<Text> }

// A flagged line that is banana, or names it. To size the recipe would be to take that for zero.
pub fn unweighed_banana(recipe: Recipe, lessons: Lessons) -> Line? {
  recipe.lines.first_where(line => {
    if line.is_unknown() {
      foods_on(line.text, lessons.own).any(food => is_banana(food))
    } else {
      line.is_flagged() and is_banana(line.reading.food())
    }
  })
}

// `text` is the list that the recipe was read from. Returns none if it has no banana, or some that
// isn't weighed.
pub fn sized(
  recipe: Recipe,
  text: Str,
  bananas: Bananas,
  lessons: Lessons,
  shelf: Shelf,
) -> Sized? {
  // Banana that's flagged is never taken for zero.
  claim every line in recipe.lines {
    if line.reading is :flagged(flag) and flag.food?.kind == :banana { result is none }
  }

  claim if unweighed_banana(recipe, lessons) is none {
    result?.factor == Factor.of(recipe.lines, bananas)
  }

  if unweighed_banana(recipe, lessons) is not none { return none }

  factor = try Factor.of(recipe.lines, bananas)
  reworded = recipe.lines.map(line => rescaled(line, factor, lessons))
  var unscaled = List<Text>()
  for at, line in recipe.lines {
    if line.is_flagged() and reworded[at] is none and not factor.is_one() {
      unscaled.push(line.text)
    }
  }

  list = Sized {
    title: title_for(recipe.title, bananas),
    text: with_rows(text, in_place(recipe.lines, reworded, factor, :whole_grams, lessons)),
    factor,
    unscaled,
  }

  if not factor.is_whole() { return list }

  // A double has to land in its original's group, so it's rounded no more than that allows.
  group = shelf.group_for(recipe.shape)
  for rounding in Rounding.all {
    finer = with_rows(text, in_place(recipe.lines, reworded, factor, rounding, lessons))
    batch = Draft { id: "", text: finer }.recipe(lessons) else break
    if shelf.group_for(batch.shape) == group { return Sized { ..list, text: finer } }
  }

  list
}

// What's written in place of each line: its helping, or else its new words.
fn in_place(
  lines: [Line],
  reworded: [Text?],
  factor: Factor,
  rounding: Rounding,
  lessons: Lessons,
) -> List<Text?> {
  var rows = reworded.list()
  for at, served in helpings(lines, factor, rounding) {
    (some(helping), :weighed(_, weight)) = (served, lines[at].reading) else continue
    is_near_enough =
      rounding != :exact or helping.weight * factor.had == i128(weight) * factor.wanted
    rows[at] = if is_near_enough and in_grams(lines[at], helping) is some(row) {
      row
    } else {
      multiplied(lines[at], factor, lessons)
    }
  }

  rows
}

// `fresh` has a place for each line of the text. Headings stay, and so does a line that has none.
fn with_rows(text: Str, fresh: [Text?]) -> Text {
  var rows = List<Text>(), at = 0
  for row in text.lines() {
    if read_line(row) is none {
      rows.push(row)
      continue
    }

    rows.push(fresh[at] else row)
    at += 1
  }

  rows.join("\n")
}

// Whole grams can always be written.
fn in_grams(line: Line, helping: Helping) -> Text? {
  "{try numeral(helping.weight / (gram / one))} g {description(line, helping.food)}"
}

// A recipe that's sized again has just its latest size in its title.
fn title_for(title: Str, bananas: Bananas) -> Text {
  (start, ending) = title.cut_last_text(" for ")
  is_sized = (ending else "").cut(' ') is (count, some("banana" | "bananas"))
    and count.parse_digits(10) is not none
  "{if is_sized { start } else { title }} for {bananas.with_noun("banana", "bananas")}"
}
