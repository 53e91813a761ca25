// Where sizing can't rewrite a line, it ends it in the factor, as in "3-8 oz packets yogurt (× 2)".
import ../rules/lines { Times }

const opening = " (× "

pub fn with_factor(text: Str, label: Str) -> Text { "{text}{opening}{label})" }

// What a line says before any whole factors, and their product. Any other factor may have been
// rounded, so it stays among the line's words, and keeps it flagged.
pub fn without_factor(text: Str) -> (Text, Times) {
  var said = text, times = Times(1)
  while said.cut_last_text(opening) is (before, some(ending))
      and ending.strip_suffix(")")?.parse_digits(10) is some(count)
      and Times.of(count) is some(factor)
      and Times.of(Int(times) * factor) is some(product) {
    said = before
    times = product
  }

  (said, times)
}

test without_factor {
  "1 egg"                => ("1 egg", 1)
  "1 egg (× 2) (× 3)"    => ("1 egg", 6)
  "1 egg (× 1/2) (× 30)" => ("1 egg (× 1/2)", 30)
  "1 egg (× 0)"          => ("1 egg (× 0)", 1)
}
