// Finds the numbers in a flagged line's own text, and judges which of them are amounts.
import ../reading/containers { is_counting }
import ../reading/parts { amount_at }
import ../reading/tokens { counted_tokens_of, singular, unmarked, words_of }
import ../reading/vocabulary {
  can_lead_to_an_amount, food_called, is_about_the_oven, is_an_unread_number, is_container,
  is_setting, is_vague, name_words, size_named, unit_named,
}
import ../rules/units { Amount, Quantity, one }
import ./pieces { piece_after, piece_before, pieces_of, words_from }

// A number, as pieces `from..to` of its line. A range is one number, which is its middle.
pub data Figure { from: Int, to: Int, amount: Amount }

// `in_words` is an amount such as "a pear", which isn't rewritten.
type Role = amount | in_words | other | doubtful

// One of a line's choices, with the figures that have to be scaled. If it `has_one_in_words`, it
// also has an amount that can't be.
pub data Judged { pieces: List<Text>, amounts: List<Figure>, has_one_in_words: Bool }

// A first "a" is an amount if it `counts_articles`. Returns none unless it's sure of every number.
pub fn Judged.of(choice: Str, counts_articles: Bool) -> Judged? {
  pieces = pieces_of(choice)
  figures = figures_in(pieces)
  roles = List.filled_by(figures.size, at => role_of(pieces, figures[at], at == 0, counts_articles))
  amounts = try amounts_among(figures, roles, words_of(choice))
  has_one_in_words =
    roles.has(:in_words) or (any at in 0..pieces.size { begins_a_loose_amount(pieces, at) })
  Judged { pieces, amounts, has_one_in_words }
}

// Whether a size on the line may be that of each can or piece.
pub fn speaks_of_each(words: [Text]) -> Bool {
  words.any(word => is_container(word) or is_counting(word) or word is "apiece" | "per")
}

// The figures of a choice that have to be scaled. Returns none if any is in doubt.
fn amounts_among(figures: [Figure], roles: [Role], words: [Text]) -> List<Figure>? {
  if roles.has(:doubtful) { return none }

  var amounts = List<Figure>()
  for at, figure in figures {
    if roles[at] == :amount { amounts.push(figure) }
  }

  // A tin that isn't counted may be the one that it's baked in.
  counts = amounts.filter(figure => figure.amount.is_a_count())
  if counts.is_empty() and not amounts.is_empty() and words.has("tin") { return none }
  if counts.is_empty() or not speaks_of_each(words) or words.has("total") { return amounts }

  // More of "2 (15 oz) cans" is more cans, of the same size. But no can is sold by the spoon, so
  // "1 packet yeast (2 tsp)" may be a total.
  if amounts.any(figure => figure.amount.unit is :cup | :tablespoon | :teaspoon) {
    none
  } else {
    counts
  }
}

fn figures_in(pieces: [Text]) -> List<Figure> {
  var figures = List<Figure>(), at = 0
  while at < pieces.size {
    found = figure_at(pieces, at)
    if found is some(figure) { figures.push(figure) }
    at = found?.to else at + 1
  }

  figures
}

// There's room for a range such as "1,200 and 1/2 to 1,400 and 1/2".
const most_pieces = 25

fn figure_at(pieces: [Text], from: Int) -> Figure? {
  if number_in(pieces[from]) is none { return none }

  for to in reverse from + 1..=min(pieces.size, from + most_pieces) {
    if number_in(pieces[to - 1]) is none { continue }
    quantity = number_in(pieces[from..to].join("")) else continue
    unit = unit_named(piece_after(pieces, to)) else :whole
    return Figure { from, to, amount: Amount { quantity, unit } }
  }

  none
}

fn number_in(text: Str) -> Quantity? {
  if text.is_blank() { return none }
  match counted_tokens_of("{text} x") {
    [:number(quantity), :word("x")] | [:dashed_range, :number(quantity), :word("x")] => quantity
    else => none
  }
}

// The numbers of "2% milk", "five spice", "(1 inch cubes)" and "see note 2" are surely no amounts.
// An amount has to be as sure, since "180C" looks like cups and "9x5" like a count.
fn role_of(pieces: [Text], figure: Figure, is_first: Bool, counts_articles: Bool) -> Role {
  (before, after) = (piece_before(pieces, figure.from), piece_after(pieces, figure.to))
  if pieces.get(figure.to) is some("%" | "°" | "\"") or before is "note" | "step" { return :other }
  if is_setting(after) or after is "spice" | "grain" {
    // It may count the buns of "and 2 day-old buns".
    return if before is "+" | "&" | "and" | "plus" | "with" { :doubtful } else { :other }
  }

  if figure.amount.unit == :whole and pieces[figure.from].lower_ascii() is "a" | "an" | "half" {
    if counts_articles and before == "" { return :amount }
    return if counts_nothing(pieces, figure) { :other } else { :in_words }
  }

  is_sure = if after == "c" {
    before == "" and figure.amount.quantity <= 12 * one
  } else {
    figure.amount.unit != :whole
      or (can_lead_to_an_amount(before) and is_counting_them(pieces, figure, is_first))
  }

  if is_sure and not may_size_a_pan(pieces, figure) { :amount } else { :doubtful }
}

// As in "with a fork", "or a neutral oil" and "half and half".
fn counts_nothing(pieces: [Text], article: Figure) -> Bool {
  words = words_from(pieces, article.to).map(word => singular(word))
  if pieces[article.from].lower_ascii() == "half" {
    return words is [] | ["and", "half", ..]
      or words_of(pieces[..article.to].join("")) is [.., "half", "and", "half"]
  }

  name = name_words(words)
  article.amount.quantity == one
    and not words.any(word => is_vague(word))
    and (name.is_empty() or (food_called(name) is some(food) and food.each is none))
}

// A number with no unit has to agree with its noun, as in "1 lime" and "30 cherries". One that
// comes first, and is small, is trusted without, as in "Pears: 2".
fn is_counting_them(pieces: [Text], figure: Figure, is_first: Bool) -> Bool {
  (count, words) = (figure.amount.quantity, words_from(pieces, figure.to))
  if count == 0 or words is ["per" | "by", ..] { return false }

  // "2 x 400 g" is a count, and "9 x 5" isn't.
  rest = counted_tokens_of(pieces[figure.to..].join(""))
  if rest is [:word("x" | "×"), :number(_), ..] and amount_at(unmarked(rest), 1)?.unit == :whole {
    return false
  }

  (is_first and count <= 12 * one)
    or (count <= one and not words.is_empty())
    or words.any(word => (word.size > 2 and singular(word) != word) or size_named(word) is not none)
}

// It may in "2 lb loaf tin", and can't in "1 tbsp lard for the pan".
fn may_size_a_pan(pieces: [Text], figure: Figure) -> Bool {
  end = pieces[figure.to..].find("for") else pieces.size - figure.to
  words_of(pieces[..figure.to + end].join("")).any(word => is_about_the_oven(word))
}

// As in "and some honey" or "thirty cherries".
fn begins_a_loose_amount(pieces: [Text], at: Int) -> Bool {
  word = singular(pieces[at].lower_ascii())
  can_lead_to_an_amount(piece_before(pieces, at))
    and (unit_named(word) is not none
      or (is_vague(word) and word is not "generous" | "heaped" | "heaping" | "scant")
      or is_an_unread_number(word))
}
