// Finds the other choices that a line offers, in two ways that are meant to differ.
//
// `choices_in` splits at every "or", since the baker may answer with any of them. `own_clauses` is
// for reading with no answer, and drops only a choice that's a remark. It keeps the "or" of "butter
// or oil", which flags that line, and of "light or dark brown sugar", which is one name.
import ./brackets { clause_after_brackets }
import ./parts { clauses_of }
import ./remarks { is_padding, is_remark }
import ./tokens { Token, is_numeric_at, unmarked, words_in }
import ./vocabulary { unit_named }

// `places` are those of its tokens in the line, without the "or" at `start`. `follows` is the place
// of the choice that it's offered instead of. The first has no start, and follows itself.
pub data Choice { start: Int?, places: List<Int>, follows: Int }

// A choice runs from its "or" to the next, or to the end of its brackets.
pub fn choices_in(marked: [Token]) -> List<Choice> {
  var choices: List<Choice> = [Choice { start: none, places: [], follows: 0 }]
  var current = 0, outer = List<Int>()

  // In "1 cup butter, 3/4 cup oil or 2 bananas", the comma stands for an "or".
  var list_end = 0
  for at, token in marked {
    if token == :word("or") and is_numeric_at(marked, at + 1) { list_end = at }
  }

  for at, token in marked {
    if marked.get(at + 1) == some(:closing) { current = outer.pop() else current }
    if token == :opening { outer.push(current) }
    is_listed =
      token == :pause and outer.is_empty() and at < list_end and is_numeric_at(marked, at + 1)
    if token == :word("or") or is_listed {
      choices.push(Choice { start: at, places: [], follows: current })
      current = choices.size - 1
    } else {
      choices[current].places.push(at)
    }
  }

  choices
}

// `marked` is the line that it was found in.
pub fn Choice.tokens_in(self, marked: [Token]) -> List<Token> {
  @places.map(place => marked[place])
}

// A line's clauses, without any other choice that it offers. A choice runs from a remark's "or" to
// the end of its brackets, or of the line, so in "butter (or oil, such as peanut)" it's the oil
// that's peanut.
pub fn own_clauses(marked: [Token]) -> List<[Token]> {
  clauses = clauses_of(marked)
  var own = List<[Token]>(), index = 0
  while index < clauses.size {
    clause = clauses[index]
    var next = index + 1
    if index > 0 and clause.find(:word("or")) is some(at) and is_remark(unmarked(clause)) {
      own.push(clause[..at])

      // The food of "or 2 cups (490 g) squash" is still to come.
      is_cut_short = clauses.get(next) is some([:opening, :number(_), ..])
      if is_cut_short or names_a_food(clause[at..]) { next = clause_after_brackets(clauses, index) }
    } else {
      own.push(clause)
    }

    index = next
  }

  own
}

// "Or more to taste" and "or 240 ml" don't.
fn names_a_food(choice: [Token]) -> Bool {
  words_in(choice).any(word => not is_padding(word) and unit_named(word) is none)
}

// The words after a clause's "preferably" or "such as".
pub fn preference_in(clause: [Token]) -> List<Text>? {
  words = words_in(clause)
  match words {
    ["preferably", ..] => words[1..].list()
    ["such", "as", ..] => words[2..].list()
    else => none
  }
}
