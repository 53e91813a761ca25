// Tells what a line says about its own food from what it says about another choice.
import ./brackets { clause_after_brackets }
import ./parts { clauses_of }
import ./remarks { is_padding, is_remark }
import ./tokens { Token, unmarked, words_in }
import ./vocabulary { unit_named }

// A line's clauses, without any other choice that it offers. A choice runs from a remark's "or" to
// the end of its brackets, or of the line, so in "butter (or oil, such as peanut)" it's the oil
// that's peanut.
pub fn own_clauses(marked: [Token]) -> List<[Token]> {
  clauses = clauses_of(marked)
  var own = List<[Token]>(), index = 0
  while index < clauses.size {
    clause = clauses[index]
    var next = index + 1
    if index > 0 and clause.find(:word("or")) is some(at) and is_remark(unmarked(clause)) {
      own.push(clause[..at])

      // The food of "or 2 cups (490 g) squash" is still to come.
      is_cut_short = clauses.get(next) is some([:opening, :number(_), ..])
      if is_cut_short or names_a_food(clause[at..]) { next = clause_after_brackets(clauses, index) }
    } else {
      own.push(clause)
    }

    index = next
  }

  own
}

// "Or more to taste" and "or 240 ml" don't.
fn names_a_food(choice: [Token]) -> Bool {
  words_in(choice).any(word => not is_padding(word) and unit_named(word) is none)
}

// The words after a clause's "preferably" or "such as".
pub fn preference_in(clause: [Token]) -> List<Text>? {
  words = words_in(clause)
  match words {
    ["preferably", ..] => words[1..].list()
    ["such", "as", ..] => words[2..].list()
    else => none
  }
}
