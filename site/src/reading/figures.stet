// Finds the amounts in a line's own text, so that others can be written in their place. This only
// proposes, and `rescaling.stet` reads the line back before it's trusted.
import ../rules/units { Amount, Quantity, one }
import ./containers { is_counting }
import ./numerals { numeral }
import ./reader { counted_tokens_of }
import ./tokens { singular, words_of }
import ./vocabulary { describes_measure, is_container, unit_named }

// A number, as pieces `from..to` of its line. A range is one number, which is its middle.
type Figure { from: Int, to: Int, amount: Amount }

// Puts what `change` gives in place of each amount, with its unit made plural or singular to suit.
// A first "a" is an amount if the line `counts_articles`.
pub fn with_amounts(text: Str, counts_articles: Bool, change: fn(Amount) -> i128) -> Text {
  is_one_pinch = text.lower_ascii().cut(' ').0 is "pinch" | "dash"
  full: Text = if is_one_pinch { "1 {text}" } else { text }
  var choices = List<Text>()
  for choice in full.split_text(" or ") {
    var pieces = pieces_of(choice)
    figures = amounts_in(pieces, counts_articles and choices.is_empty())
    for figure in reverse without_sizes_of_each(figures, words_of(choice)) {
      quantity = change(figure.amount)
      number = numeral(quantity, prefers_fractions: not is_metric(figure.amount))
      if pieces.get(figure.to) == " " and figure.to + 1 < pieces.size {
        pieces[figure.to + 1] = agreeing(pieces[figure.to + 1], quantity > one)
      }

      // The ounces of "1 lb 12 oz" may come to over a pound, and still have to be added.
      is_a_remainder = unit_named(word_before(pieces, figure.from)) is some(:pound | :kilogram)
      pieces.remove_range(figure.from + 1, figure.to)
      pieces[figure.from] = if is_a_remainder { "plus {number}" } else { number }
    }

    choices.push(pieces.join(""))
  }

  choices.join(" or ")
}

// Whether a size on the line may be that of each can or piece.
pub fn speaks_of_each(words: [Text]) -> Bool {
  words.any(word => is_container(word) or is_counting(word) or word == "per")
}

pub fn is_a_count(amount: Amount) -> Bool { amount.unit.dimension is :count | :package }

pub fn is_metric(amount: Amount) -> Bool { amount.unit is :gram | :milliliter }

// More of "2 (15 oz) cans" is more cans, of the same size.
fn without_sizes_of_each(figures: [Figure], words: [Text]) -> List<Figure> {
  counts = figures.filter(figure => is_a_count(figure.amount))
  if speaks_of_each(words) and not counts.is_empty() and not words.has("total") {
    counts
  } else {
    figures.list()
  }
}

// Each run of letters or of digits is a piece, and so is each other character.
fn pieces_of(text: Str) -> List<Text> {
  var pieces = List<Text>(), last = ' '
  for char in text.char_list() {
    if not (is_letter(last) and is_letter(char)) and not (last.is_digit() and char.is_digit()) {
      pieces.push("")
    }

    pieces[pieces.size - 1].push_char(char)
    last = char
  }

  pieces
}

fn is_letter(char: Char) -> Bool { char is 'a'..='z' | 'A'..='Z' }

fn amounts_in(pieces: [Text], counts_articles: Bool) -> List<Figure> {
  var figures = List<Figure>(), at = 0
  while at < pieces.size {
    found = figure_at(pieces, at)
    if found is some(figure) and is_an_amount(pieces, figure, counts_articles) {
      figures.push(figure)
    }

    at = found?.to else at + 1
  }

  figures
}

// There's room for a range such as "1,200 and 1/2 to 1,400 and 1/2".
const most_pieces = 25

fn figure_at(pieces: [Text], from: Int) -> Figure? {
  if number_in(pieces[from]) is none { return none }

  for to in reverse from + 1..=min(pieces.size, from + most_pieces) {
    if number_in(pieces[to - 1]) is none { continue }
    quantity = number_in(pieces[from..to].join("")) else continue
    unit = unit_named(word_after(pieces, to)) else :whole
    return Figure { from, to, amount: Amount { quantity, unit } }
  }

  none
}

fn number_in(text: Str) -> Quantity? {
  if text.is_blank() { return none }
  match counted_tokens_of("{text} x") {
    [:number(quantity), :word("x")] | [:dashed_range, :number(quantity), :word("x")] => quantity
    else => none
  }
}

// The numbers of "2% milk", "five spice", "7-grain flour" and "(1 inch cubes)" aren't amounts.
fn is_an_amount(pieces: [Text], figure: Figure, counts_articles: Bool) -> Bool {
  if pieces.get(figure.to) is some("%" | "°" | "\"") { return false }
  if figure.amount.unit != :whole { return true }

  before = word_before(pieces, figure.from)
  if pieces[figure.from].lower_ascii() is "a" | "an" | "half" {
    return counts_articles and before == ""
  }

  after = word_after(pieces, figure.to)
  is_in_a_name = pieces.get(figure.to) == "-" and after.to_int() is none
  (before == "" or openers.has(before))
    and not is_in_a_name
    and after is not "inch" | "cm" | "mm" | "f" | "degree" | "minute"
}

const openers: List<Text> =
  "( [ , ; : = / + ~ about and approx approximately around of or plus".split_text(" ")
    .map(word => "{word}")

fn word_before(pieces: [Text], at: Int) -> Text {
  singular(pieces[..at].last_where(piece => not is_a_gap(piece))?.lower_ascii() else "")
}

fn word_after(pieces: [Text], at: Int) -> Text {
  words = pieces[at..].filter(piece => not is_a_gap(piece)).map(it => singular(it.lower_ascii()))
  if words is ["fl" | "fluid", ..] { return "floz" }
  words.first_where(word => not describes_measure(word)) else ""
}

fn is_a_gap(piece: Str) -> Bool { piece is " " | "\t" | "\u{a0}" | "\u{2009}" | "-" | "." }

// Only a unit that's spelled out has a plural.
fn agreeing(piece: Str, is_plural: Bool) -> Text {
  single = singular(piece)
  word = single.lower_ascii()
  if unit_named(word) is none or word.size < 3 or word is "tsp" | "tbsp" | "tbl" | "pkg" {
    return piece
  }

  if not is_plural { return single }
  if word.ends_with("ch") or word is "box" | "dash" { "{single}es" } else { "{single}s" }
}
