// What follows a weighed line's grams in a sized list, so that she can bake from it.
import ../reading/brackets { clause_after_brackets }
import ../reading/endings { Written }
import ../reading/equals { settled }
import ../reading/food_words { is_in_the_name }
import ../reading/interpreting { parts_of }
import ../reading/parts { clauses_of, word_at }
import ../reading/tokens { Token, counted_tokens_of, words_in }
import ../reading/vocabulary { is_filler, is_link, is_vague, names_of, spellings_of }
import ../rules/lines { Line }
import ../rules/pantry { Food }

const purposes: List<Text> = ["topping", "greasing", "dusting"]

// `food` is what the line counts as.
pub fn description(line: Line, food: Food) -> Text {
  said = Written(line.text).said
  var text = if line.is_answered { food.label } else { her_name(said, food) else food.label }

  // What's after "=" speaks for all of the line, whose own amounts needn't agree.
  (before, after) = said.cut_last('=')
  notes = whole_line_notes(before, after is not none) + whole_line_notes(after else "", false)
  for purpose in purposes {
    if notes.has(purpose) { text.add(", for {purpose}") }
  }

  if notes.has("optional") { text.add(" (optional)") }
  text
}

// The name that she wrote, as the pantry spells it. Returns none unless that's what gave the food.
fn her_name(text: Str, food: Food) -> Text? {
  staple = try food.staple
  name = parts_of(text).written_name()
  if settled(text) is not none or name is ["flour" | "sugar" | "oil"] { return none }
  spellings_of(staple)[try names_of(staple).find(name.join(" "))]
}

// What's said of a part, as in "plus more for greasing", runs to the end of its brackets, or of the
// line. So does what's said of a choice in brackets.
fn whole_line_notes(text: Str, may_have_two_amounts: Bool) -> List<Text> {
  marked = counted_tokens_of(text)
  clauses = clauses_of(marked)
  var notes = List<Text>(), index = 0, has_a_name = false, has_an_amount = false
  while index < clauses.size {
    clause = clauses[index]
    var next = index + 1
    is_later = has_a_name and (has_an_amount or not clause.any(token => token.is_numeric()))
    for at, token in clause {
      is_another_amount = may_have_two_amounts and has_an_amount and token.is_numeric()
      note = note_at(clause, at)
      if clause is [:opening, :word("or"), ..]
          or (has_a_name and (is_another_amount or begins_some_more(clause, at)))
          or (is_later and note is not none and not says_nothing(clause[..at])) {
        next = clause_after_brackets(clauses, index)
        break
      }

      if note is some(word) { notes.push(word) }
      has_a_name = has_a_name or is_in_the_name(clause, at)
      has_an_amount = has_an_amount or token.is_numeric()
    }

    index = next
  }

  notes
}

fn note_at(clause: [Token], at: Int) -> Text? {
  word = word_at(clause, at)
  if word == "optional" { return word }
  if not purposes.has(word) { return none }
  from = try clause[..at].find_last(:word("for"))
  if says_nothing(clause[from..at]) { word } else { none }
}

fn begins_some_more(clause: [Token], at: Int) -> Bool {
  word = word_at(clause, at)
  word == "plus"
    or (words_in(clause[..at]) is [.., "and" | "with"] | [.., "and" | "with", "a"]
      and (word is "additional" | "extra" | "more" or is_vague(word)))
}

// "Chopped for" says nothing, but "half for" and "some for" do.
fn says_nothing(tokens: [Token]) -> Bool {
  words_in(tokens).all(word => is_link(word) or (is_filler(word) and not is_vague(word)))
}
