// Tells a heading, which is passed over, from an ingredient.
import ./parts { clauses_of, take_apart }
import ./tokens { tokens_of, words_in }
import ./vocabulary { names_a_section }

// A heading has to name a part of the recipe, as "For the cinnamon swirl:" does. "Jaggery:"
// doesn't, and could be an ingredient whose amount is on the next line.
pub fn is_heading(text: Str) -> Bool {
  if text.lower_ascii() == "ingredients" { return true }
  if not text.ends_with(":") { return false }

  tokens = tokens_of(text)
  if tokens.any(token => token.is_numeric()) or take_apart(tokens).food() is not none {
    return false
  }

  clauses = clauses_of(tokens).map(clause => words_in(clause).filter(word => word != "optional"))
  match clauses.filter(words => not words.is_empty()) {
    [] => true
    [words] => names_a_section(words)
    else => false
  }
}
