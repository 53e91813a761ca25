// Writes a list out afresh, for the number of bananas that the baker has.
import ../rules/lines { Line }
import ../rules/recipes { Recipe }
import ../rules/sizing { Bananas, Factor, Helping, helpings, is_banana }
import ../rules/units { gram, one }
import ./answers { offers }
import ./lessons { Lessons }
import ./numerals { numeral }
import ./reader { read_line }
import ./rescaling { rescaled }

// `unscaled` has the flagged lines that had no amount to scale.
pub data Sized { title: Text, text: Text, factor: Factor, unscaled: List<Text> }

// A flagged line that is banana, or names it. To size the recipe would be to take that for zero.
pub fn unweighed_banana(recipe: Recipe, lessons: Lessons) -> Line? {
  recipe.lines.first_where(line => {
    if line.is_unknown() {
      offers(line.text, lessons.own).any(offer => is_banana(offer.food))
    } else {
      line.is_flagged() and is_banana(line.reading.food())
    }
  })
}

// `text` is the list that the recipe was read from. Returns none if it has no banana, or some that
// isn't weighed.
pub fn sized(recipe: Recipe, text: Str, bananas: Bananas, lessons: Lessons) -> Sized? {
  if unweighed_banana(recipe, lessons) is not none { return none }

  factor = try Factor.of(recipe.lines, bananas)
  var written = List<Text?>(), unscaled = List<Text>()
  for at, helping in helpings(recipe.lines, factor) {
    line = recipe.lines[at]
    row = if helping is some(weighed) { in_grams(weighed) } else { rescaled(line, factor, lessons) }
    if row is none and line.is_flagged() { unscaled.push(line.text) }
    written.push(row)
  }

  Sized {
    title: title_for(recipe.title, bananas),
    text: with_lines(text, written),
    factor,
    unscaled,
  }
}

fn in_grams(helping: Helping) -> Text {
  "{numeral(helping.weight / (gram / one))} g {helping.food.label}"
}

// Puts each of `written` in its line's place. Headings stay, and so does a line that has none.
fn with_lines(text: Str, written: [Text?]) -> Text {
  var rows = List<Text>(), at = 0
  for row in text.lines() {
    is_line = read_line(row) is not none
    rows.push(if is_line { written[at] else row } else { row })
    if is_line { at += 1 }
  }

  rows.join("\n")
}

// A recipe that's sized again has just its latest size in its title.
fn title_for(title: Str, bananas: Bananas) -> Text {
  (start, ending) = title.cut_last_text(" for ")
  is_sized = (ending else "").cut(' ') is (count, some("banana" | "bananas"))
    and count.parse_digits(10) is not none
  "{if is_sized { start } else { title }} for {bananas.with_noun("banana", "bananas")}"
}
