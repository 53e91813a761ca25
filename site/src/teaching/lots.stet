// Splits a line into the choices that it offers, and says which amount goes with each.
import ../reading/containers { is_counting, is_in_a_name }
import ../reading/remarks { is_padding }
import ../reading/tokens { Token, words_in }
import ../reading/vocabulary { is_container, is_filler, is_vague, unit_named }
import ../rules/units { one }

// `places` are those of its tokens in the line, without the "or" that it begins at. `lot` is the
// choice whose amount it goes by, which is itself if it has its own.
pub data Choice { start: Int?, places: List<Int>, lot: Int }

// A choice runs from its "or" to the next, or to the end of its brackets.
pub fn choices_in(marked: [Token]) -> List<Choice> {
  var choices: List<Choice> = [Choice { start: none, places: [], lot: 0 }]
  var current = 0, outer = List<Int>(), followed: List<Int> = [0]

  // In "1 cup butter, 3/4 cup oil or 2 bananas", the comma stands for an "or".
  var list_end = 0
  for at, token in marked {
    if token == :word("or") and is_numeric_at(marked, at + 1) { list_end = at }
  }

  for at, token in marked {
    if marked.get(at + 1) == some(:closing) { current = outer.pop() else current }
    if token == :opening { outer.push(current) }
    is_listed =
      token == :pause and outer.is_empty() and at < list_end and is_numeric_at(marked, at + 1)
    if token == :word("or") or is_listed {
      followed.push(current)
      current = choices.size
      choices.push(Choice { start: at, places: [], lot: current })
    } else {
      choices[current].places.push(at)
    }
  }

  for at in 1..choices.size {
    lot = choices[followed[at]].lot
    if not has_its_own_amount(marked, choices, at, lot) { choices[at].lot = lot }
  }

  choices
}

fn is_numeric_at(marked: [Token], at: Int) -> Bool { marked.get(at)?.is_numeric() else false }

// `lot` is the one that the choice at `at` would otherwise share.
fn has_its_own_amount(marked: [Token], choices: [Choice], at: Int, lot: Int) -> Bool {
  own = choices[at].places
  shared = choices[..at].filter(other => other.lot == lot).flat_map(other => other.places)

  // "1 cup or 200 g jaggery" and "2 plantains or 1 cup mashed" each say one amount twice.
  own_name = own.find_where(place => is_in_the_name(marked, place)) else return false
  shared_name = shared.find_where(place => is_in_the_name(marked, place)) else return false
  if own[..own_name].any(place => says_how_much(marked[place])) { return true }

  // An amount at the end is of both in "1/2 cup honey or syrup (170 g)", but not in "butter (113 g)
  // or oil (80 ml)" or "1/2 cup butter or oil (1/3 cup)".
  late = own.first_where(place => marked[place].is_numeric()) else return false
  shared[shared_name..].any(place => marked[place].is_numeric())
    or shared.any(
      place => marked[place].is_numeric() and unit_after(marked, place) == unit_after(marked, late)
    )
}

pub fn is_in_the_name(marked: [Token], at: Int) -> Bool {
  food_word_at(marked, at) is some(word) and not is_padding(word)
}

fn says_how_much(token: Token) -> Bool {
  token.is_numeric() or (token is :word(word) and is_vague(word))
}

fn unit_after(marked: [Token], at: Int) -> units.Unit? { unit_named(word_after(marked, at)) }

fn word_after(marked: [Token], at: Int) -> Text {
  marked[at + 1..].first_where(token => token is not :plural | :doubtful_slash)?.as_word() else ""
}

// The line with only the choices that share this lot's amount.
pub fn lot_in(marked: [Token], choices: [Choice], lot: Int) -> List<Token> {
  var places = List<Int>()
  for at, choice in choices {
    if choice.lot != lot { continue }
    if at != lot and choice.start is some(start) { places.push(start) }
    places.extend(choice.places)
  }

  places.sorted().map(place => marked[place])
}

// Returns none for a word that's about an amount or a can, or that says nothing, as "ripe" does.
pub fn food_word_at(marked: [Token], at: Int) -> Text? {
  word = try marked[at].as_word()
  earlier = marked[..at].last_where(
    token => token is not :plural | :doubtful_slash
      and not (token is :word(other) and is_filler(other))
  ) else :pause
  is_amount = match word {
    "bar" => not is_in_a_name(earlier) or earlier == :word("chocolate")
    "an" => true
    "half" => word_after(marked, at) is "a" | "an"
    "plus" => is_numeric_at(marked, at + 1)
    "in" => word_after(marked, at) == "total"
    _ if is_counting(word) => words_in(marked).any(other => is_container(other))
    else => is_container(word) or (unit_named(word) is not none and earlier.is_numeric())
  }

  if is_amount or is_filler(word) { none } else { word }
}

// "Or a cup of milk" has an amount, and "or a neutral oil" hasn't. "Or a banana" has one if the
// food that's wanted `comes_in_pieces`.
pub fn with_articles_counted(marked: [Token], comes_in_pieces: Bool) -> List<Token> {
  var counted = List<Token>(), at = 0
  while at < marked.size {
    counted.push(marked[at])
    at += 1
    if marked[at - 1] != :word("or") { continue }

    match marked[at..] {
      [:word("half"), :word("a" | "an"), ..] | [:word("a"), :word("half"), ..] => {
        counted.push(:number(one / 2))
        at += 2
      }
      [:word("a" | "an"), :number(_), ..] => at += 1
      [:word("a" | "an"), ..] if comes_in_pieces or begins_with_a_unit(marked[at + 1..]) => {
        counted.push(:number(one))
        at += 1
      }
      else => {}
    }
  }

  counted
}

fn begins_with_a_unit(tokens: [Token]) -> Bool {
  tokens.first_where(token => not (token is :word(word) and is_filler(word))) is some(:word(first))
    and unit_named(first) is not none
}
