// Writes other amounts into a line's own text. This only proposes, and proofreading.stet reads the
// line back before it's trusted.
import ../reading/tokens { singular }
import ../reading/vocabulary { unit_named }
import ../rules/units { Amount, one }
import ./figures { Figure, Judged }
import ./numerals { numeral }
import ./pieces { piece_before }

// Puts what `change` gives in place of each amount. A first "a" is an amount if the line
// `counts_articles`. Returns none unless it's sure of every number, and leaves no amount behind the
// others.
pub fn with_amounts(text: Str, counts_articles: Bool, change: fn(Amount) -> i128) -> Text? {
  choices = try judged_choices(text, counts_articles)
  has_amounts = choices.any(choice => not choice.amounts.is_empty())
  if has_amounts and choices.any(choice => choice.has_one_in_words) { return none }

  var rewritten = List<Text>()
  for choice in choices {
    // It starts from the end, so that the earlier figures keep their places.
    var pieces = choice.pieces
    for figure in reverse choice.amounts {
      pieces = try with_quantity(pieces, figure, change(figure.amount))
    }

    rewritten.push(pieces.join(""))
  }

  rewritten.join(" or ")
}

// The text has to join up again, so this splits it at each " or ", and not as `choices_in` does.
fn judged_choices(text: Str, counts_articles: Bool) -> List<Judged>? {
  is_one_pinch = text.lower_ascii().cut(' ').0 is "pinch" | "dash"
  full: Text = if is_one_pinch { "1 {text}" } else { text }
  var choices = List<Judged>()
  for choice in full.split_text(" or ") {
    choices.push(try Judged.of(choice, counts_articles and choices.is_empty()))
  }

  choices
}

// Returns none if the quantity can't be written.
fn with_quantity(take pieces: List<Text>, figure: Figure, quantity: i128) -> List<Text>? {
  number = try numeral(quantity, prefers_fractions: not figure.amount.is_metric())
  if pieces.get(figure.to) == " " and figure.to + 1 < pieces.size {
    pieces[figure.to + 1] = agreeing(pieces[figure.to + 1], quantity > one)
  }

  pieces[figure.from] = if is_a_remainder(pieces, figure) { "plus {number}" } else { number }
  pieces.remove_range(figure.from + 1, figure.to)
  pieces
}

// The ounces of "1 lb 12 oz" may come to over a pound, and still have to be added.
fn is_a_remainder(pieces: [Text], figure: Figure) -> Bool {
  unit_named(piece_before(pieces, figure.from)) is some(:pound | :kilogram)
}

// Makes a unit plural or singular. Only one that's spelled out has a plural.
fn agreeing(piece: Str, is_plural: Bool) -> Text {
  single = singular(piece)
  word = single.lower_ascii()
  if unit_named(word) is none or word.size < 3 or word is "tsp" | "tbsp" | "tbl" | "pkg" {
    return piece
  }

  if not is_plural { return single }
  if word.ends_with("ch") or word is "box" | "dash" { "{single}es" } else { "{single}s" }
}
