// Where sizing can't rewrite a line, it ends it in the factor, as in "3-8 oz packets yogurt (× 2)".
// This is the one module that reads or writes such an ending.
import ../rules/lines { Line, Reading, Times }
import ./tokens { Token }

const opening = " (× "

// A line's `text`, with what's `said` before any whole factors, and their product. Each way of
// reading a line goes by what's said, and leaves the multiplying to `Written.line`.
pub type Written { pub readonly text: Str, pub readonly said: Str, pub readonly times: Times }

pub fn Written.new(text: Str) -> Written {
  claim result.text == text

  var said = text, times = Times(1)
  while said.cut_last_text(opening) is (before, some(ending))
      and ending.strip_suffix(")")?.parse_digits(10) is some(count)
      and Times.of(count) is some(factor)
      and Times.of(Int(times) * factor) is some(product) {
    said = before
    times = product
  }

  Written { text, said, times }
}

// `reading` is that of what's said.
pub fn Written.line(self, reading: Reading, is_answered: Bool = false) -> Line {
  Line { text: @text, reading: reading.times(@times), is_answered }
}

pub fn Written.has_a_whole_factor(self) -> Bool { @said != @text }

// What's said, with this factor in place of any whole ones.
pub fn Written.with_factor(self, label: Str) -> Text {
  if label == "1" { @said } else { "{@said}{opening}{label})" }
}

// A factor such as "(× 1 1/3)" may have been rounded, so it stays among the tokens of what's said,
// and keeps the line flagged. So does one that has been retyped, as in "(×2)".
pub fn ends_in_another_factor(marked: [Token]) -> Bool {
  marked is [.., :opening, :word("×"), :number(_) | :unreadable, :pause, :closing]
}
