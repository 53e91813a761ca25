// A recipe that the baker has pasted. Only her text is saved, and it's read afresh each time.
import ../reading/equals { whole_line }
import ../reading/reader { read_line, read_list }
import ../rules/lines { Line }
import ../rules/pantry { Food }
import ../rules/recipes { Recipe }
import ../rules/units
import ./lessons { Lessons }

// This keeps the totals from overflowing.
pub const max_lines = 200

pub data Draft { id: Text, title: Text = "", text: Text = "" }

// At the end of a line, these words leave it out.
const not_in_the_batter = "= not in the batter"

pub fn Draft.lines(self, lessons: Lessons) -> List<Line> {
  // What she has taught changes only a line that's flagged as an unknown food.
  spec plain = read_list(@text)
  claim result.size == plain.size and every at, line in plain {
    if line.text.ends_with(not_in_the_batter) {
      result[at].is_left_out()
    } else {
      not result[at].is_left_out()
        and (result[at] == line or (line.is_unknown() and not lessons.is_empty()))
    }
  }

  read_list(@text).map(line => lessons.reread(heeded(line)))
}

fn heeded(line: Line) -> Line {
  text = line.text.strip_suffix(not_in_the_batter) else return line
  Line { text: text.trim_end(), reading: :left_out }
}

pub fn Draft.shown_title(self) -> Text {
  if @title.is_blank() { "My Banana Bread" } else { @title.trim() }
}

// Returns none if it's too long, or has no flour.
pub fn Draft.recipe(self, lessons: Lessons) -> Recipe? {
  lines = @lines(lessons)
  if lines.size > max_lines { return none }
  Recipe.of(@id, @shown_title(), "you", lines)
}

// Adds a draft to those that are saved, or puts it in place of `seen`, which it was edited from.
// If that has changed meanwhile, the draft is saved beside it. Returns the id that it's saved
// under.
pub fn save_among(edit saved: List<Draft>, draft: Draft, seen: Draft?, spare_id: Str) -> Text {
  claim saved.has(Draft { ..draft, id: result })

  // Nothing is replaced that the baker didn't have in front of her.
  claim every earlier in old saved { earlier == seen or saved.has(earlier) }

  at = saved.find_where(other => other.id == draft.id) else {
    saved.push(draft)
    return draft.id
  }

  if saved[at] == seen or saved[at] == draft {
    saved[at] = draft
    draft.id
  } else {
    saved.push(Draft { ..draft, id: spare_id })
    spare_id
  }
}

// Writes what the line at `place` in `lines()` counts as after it, and keeps the cook's own words.
pub fn Draft.settle(edit self, place: Int, grams: Int, food: Food, lessons: Lessons) {
  @rewrite(place, row => with_a_weight(row, grams, food, lessons))
}

pub fn Draft.leave_out(edit self, place: Int) {
  @rewrite(place, row => "{row} {not_in_the_batter}")
}

pub fn Draft.put_back(edit self, place: Int) {
  @rewrite(place, row => {
    (before, after) = row.cut_last_text(not_in_the_batter)
    before.trim_suffix(" ") + (after else "")
  })
}

fn Draft.rewrite(edit self, place: Int, change: fn(Str) -> Text) {
  var rows = List<Text>(), seen = 0
  for row in @text.lines() {
    is_line = read_line(row) is not none
    rows.push(if is_line and seen == place { change(row) } else { row })
    if is_line { seen += 1 }
  }

  @text = rows.join("\n")
}

fn with_a_weight(row: Str, grams: Int, food: Food, lessons: Lessons) -> Text {
  short = "{row.trim_end()} = {grams} g {food.label}"
  if lessons.read_row(short) == some(:weighed(food, grams * units.gram)) { return short }

  // After a second amount, "=" would be about that one alone.
  "{row.trim_end()}{whole_line} = {grams} g {food.label}"
}
