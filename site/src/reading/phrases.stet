// Splits a line into the phrases that could name a food, and finds the words that they share.
import ../rules/units { Quantity }
import ./brackets { Brackets }
import ./chocolate { percentages_in }
import ./choices { Choice, choices_in }
import ./food_words { food_word_at }
import ./parts { word_at }
import ./tokens { Token, words_in }
import ./vocabulary { food_called, is_link, name_words, spellings_of }

// Words about a food, with no comma, amount or "or" among them. It's an aside if it's in brackets,
// or follows "preferably" or "such as".
pub data Phrase { at: Int, choice: Int, words: List<Text>, ends_in_a_plural: Bool, is_aside: Bool }

// The rest of a choice, which can say which chocolate it is, or that its yogurt is frozen.
pub data Surroundings { clauses: List<List<Text>>, percentages: List<Quantity?> }

pub fn Surroundings.of(marked: [Token], choice: Choice) -> Surroundings {
  tokens = choice.tokens_in(marked)
  Surroundings { clauses: [words_in(tokens)], percentages: percentages_in(tokens) }
}

// The words of a later choice that would finish `name`, which is the line's first. There's "milk"
// in "oat (or any other milk)". `is_a_name` knows names of up to `longest` words.
pub fn shared_end(
  marked: [Token],
  name: [Text],
  longest: Int,
  is_a_name: fn([Text], Surroundings) -> Bool,
) -> List<Text>? {
  if not marked.has(:word("or")) { return none }

  choices = choices_in(marked)
  phrases = phrases_in(marked, choices)
  if name_words((try phrases.first()).words) != name { return none }

  around = Surroundings.of(marked, choices[phrases[0].choice])
  for ending in endings_for(phrases, 0, longest) {
    var longer = name + ending
    while longer.size > name.size and not is_a_name(longer, around) { _ = longer.pop() }
    if longer.size == name.size { continue }

    // "Vanilla (or almond extract)" already has a whole name, and it's for the same food.
    is_whole = food_called(longer) is some(food) and spellings_of(food).has(name.join(" "))
    if not is_whole { return longer[name.size..].list() }
  }

  none
}

// The words that a phrase may have left unsaid, as "almond" does in "almond or oat milk" and in
// "milk (almond or oat)". "Almonds or oat milk" leaves none, and nor does "egg or egg white".
pub fn endings_for(phrases: [Phrase], index: Int, longest: Int) -> List<List<Text>> {
  phrase = phrases[index]
  if phrase.ends_in_a_plural { return [] }

  var endings = List<List<Text>>()
  if phrases[index + 1..].first_where(later => later.words.size > 1 and not later.is_a_remark())
        is some(next)
      and next.choice != phrase.choice {
    for start in 1..min(next.words.size, longest) {
      if is_link(next.words[start - 1]) or next.words[start - 1] == phrase.words.last() { break }
      endings.push(next.words[start..].first_items(longest).list())
    }
  }

  if index > 0 and phrase.is_aside { endings.push(phrases[0].words.first_items(longest).list()) }

  endings
}

fn Phrase.is_a_remark(self) -> Bool { @words[0] is "plus" | "preferably" | "see" | "such" }

pub fn phrases_in(marked: [Token], choices: [Choice]) -> List<Phrase> {
  var phrases = List<Phrase>()
  asides = asides_in(marked)
  for number, choice in choices {
    for places in choice.places.split_where(at => marked[at] == :pause or marked[at].is_numeric()) {
      kept =
        places.filter(at => food_word_at(marked, at) is not none and not is_a_grade(marked, at))

      // "Toasted and cooled" leaves an "and", which isn't the end of a name.
      last = kept.last_where(at => not is_link(word_at(marked, at))) else continue
      phrases.push(Phrase {
        at: last,
        choice: number,
        words: kept.filter(at => at <= last).map(at => word_at(marked, at)),
        ends_in_a_plural: marked.get(last - 1) == some(:plural),
        is_aside: asides[last],
      })
    }
  }

  phrases.sorted_by(phrase => phrase.at)
}

// Whether each token is in an aside. A stray bracket cancels the next that opens.
fn asides_in(marked: [Token]) -> List<Bool> {
  var asides = List<Bool>(), brackets = Brackets.after([]), is_preferred = false
  for token in marked {
    brackets.pass(token)
    if token is :closing | :word("preferably" | "such") { is_preferred = token != :closing }
    asides.push(brackets.open > brackets.stray or is_preferred)
  }

  asides
}

// The cocoa of "chocolate (50% cocoa)" isn't a second food.
fn is_a_grade(marked: [Token], at: Int) -> Bool {
  marked[..=at] is [.., :percent(_), :word("cocoa")] and marked.has(:word("chocolate"))
}
