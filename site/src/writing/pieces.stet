// Cuts a line into pieces that join back into its very text, so that some can be swapped. The
// reader's tokens can't be used for that, since they lose its case, accents, spaces and marks.
import ../reading/tokens { singular }
import ../reading/vocabulary { describes_measure }

// Each run of letters or of digits is a piece, and so is each other character.
pub fn pieces_of(text: Str) -> List<Text> {
  var pieces = List<Text>(), last = ' '
  for char in text.char_list() {
    if not (is_ascii_letter(last) and is_ascii_letter(char))
        and not (last.is_digit() and char.is_digit()) {
      pieces.push("")
    }

    pieces[pieces.size - 1].push_char(char)
    last = char
  }

  pieces
}

// To the reader, any character beyond ASCII is a letter. Here "½", "–" and "°" have to stand alone.
fn is_ascii_letter(char: Char) -> Bool { char is 'a'..='z' | 'A'..='Z' }

// The words up to the next mark or number, in lower case.
pub fn words_from(pieces: [Text], at: Int) -> List<Text> {
  rest = pieces[at..].filter(piece => not is_a_gap(piece))
  end = rest.find_where(piece => piece[0] < 128 and not is_ascii_letter(Char(piece[0])))
    else rest.size
  rest[..end].map(word => word.lower_ascii())
}

// The nearest piece that isn't a gap, in lower case and singular. Unlike the reader's words, it may
// be a mark such as "(" or "+". It's "" at the start of the line.
pub fn piece_before(pieces: [Text], at: Int) -> Text {
  singular(pieces[..at].last_where(piece => not is_a_gap(piece))?.lower_ascii() else "")
}

// The same from `at` on. It's where a unit would be, so it passes over the "packed" of "1 packed
// cup", and gives "floz" for "fl oz" as the reader does.
pub fn piece_after(pieces: [Text], at: Int) -> Text {
  words = pieces[at..].filter(piece => not is_a_gap(piece)).map(it => singular(it.lower_ascii()))
  if words is ["fl" | "fluid", ..] { return "floz" }
  words.first_where(word => not describes_measure(word)) else ""
}

fn is_a_gap(piece: Str) -> Bool { piece is " " | "\t" | "\u{a0}" | "\u{2009}" | "-" | "." }
