// Reads an ingredient list as a cook would write it. Whatever isn't understood is flagged.
import unicode
import ../rules/lines { Line, Reading }
import ./endings { Written }
import ./equals { settled }
import ./headings { is_heading }
import ./interpreting { interpret, is_all_about, parts_of, read_words }
import ./parts { take_apart }
import ./tokens { tokens_of }

pub fn read_list(text: Str) -> List<Line> {
  // No row is lost, and none is counted twice.
  claim every row in text.lines() {
    if read_line(row) is some(line) { result.has(line) }
  }

  claim result.size == text.lines().count(row => read_line(row) is not none)
  claim every line in result { not line.is_left_out() }

  text.lines().filter_map(row => read_line(row))
}

// Returns none for a blank line or a heading.
pub fn read_line(row: Str) -> Line? {
  // A row that's passed over is blank, or else is a heading that has no number and isn't a food.
  spec bare = without_bullet(unicode.trim(row))
  claim if result is none and not bare.is_empty() and bare.lower_ascii() != "ingredients" {
    bare.ends_with(":")
      and take_apart(tokens_of(bare)).food() is none
      and every token in tokens_of(bare) { token is not :number(_) | :unreadable }
  }

  // A line counts as what it says, times any whole factor that it ends in.
  claim if result is some(line) {
    line.reading == reading_of(Written(bare).said).times(Written(bare).times)
  }

  claim if result is some(line) { not line.is_left_out() }

  text = without_bullet(unicode.trim(row))
  if text.is_empty() or is_heading(text) { return none }
  written = Written(text)
  written.line(reading_of(written.said))
}

fn reading_of(text: Str) -> Reading {
  // A line is only weighed if all of it is understood, or all that the cook put after "=".
  claim if result is :weighed(food, _) {
    is_all_about(text, food) or (text.cut_last('=').1 is some(after) and is_all_about(after, food))
  }

  // There's no third way for a line to be read, so the claims of these two cover every line.
  claim result == interpret(parts_of(text)) or result == settled(text)
  claim result != :left_out

  settled(text) else read_words(text)
}

fn without_bullet(row: Str) -> Str {
  for bullet in ["-", "*", "•", "·", "▢", "☐"] {
    if row.strip_prefix(bullet) is some(rest) { return unicode.trim(rest) }
  }

  for mark in [". ", ") "] {
    if row.cut_text(mark) is (number, some(rest)) and number.to_int() is not none {
      return rest.trim()
    }
  }

  row
}
