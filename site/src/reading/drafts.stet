// A recipe that the baker has pasted. Only her text is saved, and it's read afresh each time.
import ../rules/lines { Line }
import ../rules/pantry { Food }
import ../rules/recipes { Recipe }
import ./reader { read_line, read_list }
import ../rules/units

// This keeps the totals from overflowing.
pub const max_lines = 200

pub data Draft { id: Text, title: Text = "", text: Text = "" }

pub fn Draft.lines(self) -> List<Line> { read_list(@text) }

pub fn Draft.shown_title(self) -> Text {
  if @title.is_blank() { "My Banana Bread" } else { @title.trim() }
}

// Returns none if it's too long, or has no flour.
pub fn Draft.recipe(self) -> Recipe? {
  lines = @lines()
  if lines.size > max_lines { return none }
  Recipe.of(@id, @shown_title(), "you", lines)
}

// Writes what the line at `place` in `lines()` counts as after it, and keeps the cook's own words.
pub fn Draft.settle(edit self, place: Int, grams: Int, food: Food) {
  var rows = List<Text>(), seen = 0
  for row in @text.lines() {
    is_line = read_line(row) is not none
    rows.push(if is_line and seen == place { settled(row, grams, food) } else { row })
    if is_line { seen += 1 }
  }

  @text = rows.join("\n")
}

fn settled(row: Str, grams: Int, food: Food) -> Text {
  short = "{row.trim_end()} = {grams} g {food.label}"
  if read_line(short)?.reading == some(:weighed(food, grams * units.gram)) { return short }

  // Straight after a second amount, "=" would be about that one alone.
  "{row.trim_end()}, in all = {grams} g {food.label}"
}

test "a line can be settled as any food, and just that line changes" (food: Food) {
  var draft = Draft { id: "", text: "Batter:\n\nsomething\nsomething" }
  draft.settle(1, 30, food)
  expect draft.lines()[0].is_flagged()
  expect draft.lines()[1].reading == :weighed(food, 30 * units.gram)
}

test "any flagged line can be settled, and keeps all of the cook's words" (food: Food) {
  row = each(
    "2 cups flour (1 cup = 125 g flour)",
    "3 bananas, 900 g",
    "1 cup honey = 1 cup milk",
    "1 cup jaggery = 200 g",
    "1 cup (jaggery",
    "- Jaggery:",
    "2.",
    "=",
  )
  var draft = Draft { id: "", text: row }
  expect draft.lines().map(line => line.is_flagged()) == [true]
  draft.settle(0, 30, food)
  expect draft.text.starts_with(row)
  expect draft.lines().map(line => line.reading) == [:weighed(food, 30 * units.gram)]
}
