// Finds the foods that are named anywhere in a line that the reader couldn't make one food of.
import ../reading/brackets { Brackets }
import ../reading/chocolate { graded, percentages_in }
import ../reading/choices { Choice, choices_in }
import ../reading/food_words { food_word_at }
import ../reading/parts { word_at }
import ../reading/tokens { Token, words_in }
import ../reading/vocabulary { food_called, is_link, longest_name, name_words, spellings_of }
import ../rules/pantry { Food }
import ../rules/units { Quantity }
import ./own_names { OwnNames }

// `choice` is the place of the one that names it.
pub data Mention { food: Food, choice: Int }

// Words about a food, with no comma, amount or "or" among them. It's an aside if it's in brackets,
// or follows "preferably" or "such as".
data Phrase { at: Int, choice: Int, words: List<Text>, ends_in_a_plural: Bool, is_aside: Bool }

pub fn foods_in(marked: [Token], own: OwnNames) -> List<Food> {
  mentions_in(marked, choices_in(marked), own).map(mention => mention.food)
}

// They're in the order of the line, and a food may be there twice.
pub fn mentions_in(marked: [Token], choices: [Choice], own: OwnNames) -> List<Mention> {
  var mentions = List<Mention>()
  phrases = phrases_in(marked, choices)
  longest = max(longest_name, own.longest())
  for index, phrase in phrases {
    around = Surroundings.of(marked, choices[phrase.choice])
    endings = endings_for(phrases, index, longest)
    var at = 0
    while at < phrase.words.size {
      rest = phrase.words[at..].first_items(longest)
      completed = endings.filter_map(ending => around.name_at_start(rest + ending, own))
      found = completed.first_where(name => name.size > rest.size)
        else around.name_at_start(rest, own)
        else Name { size: 1, food: none }
      if found.food is some(food) { mentions.push(Mention { food, choice: phrase.choice }) }
      at += found.size
    }
  }

  mentions
}

// The words of a later choice that would finish `name`, which is the line's first. There's "milk"
// in "oat (or any other milk)".
pub fn shared_end(marked: [Token], name: [Text], own: OwnNames) -> List<Text>? {
  if not marked.has(:word("or")) { return none }

  choices = choices_in(marked)
  phrases = phrases_in(marked, choices)
  if name_words((try phrases.first()).words) != name { return none }

  around = Surroundings.of(marked, choices[phrases[0].choice])
  for ending in endings_for(phrases, 0, max(longest_name, own.longest())) {
    size = around.name_at_start(name + ending, own)?.size else 0
    if size <= name.size { continue }

    // "Vanilla (or almond extract)" already has a whole name, and it's for the same food.
    end = ending[..size - name.size].list()
    is_whole = food_called(name + end) is some(food) and spellings_of(food).has(name.join(" "))
    if not is_whole { return end }
  }

  none
}

// The rest of a choice, which can say which chocolate it is, or that its yogurt is frozen.
type Surroundings { clauses: List<List<Text>>, percentages: List<Quantity?> }

fn Surroundings.of(marked: [Token], choice: Choice) -> Surroundings {
  tokens = choice.tokens_in(marked)
  Surroundings { clauses: [words_in(tokens)], percentages: percentages_in(tokens) }
}

// 95% chocolate has a name, but is no food that the page knows.
type Name { size: Int, food: Food? }

// The longest, so that the milk of "oat milk" isn't another food.
fn Surroundings.name_at_start(self, words: [Text], own: OwnNames) -> Name? {
  for size in reverse 1..=words.size {
    if own.called(words[..size], @clauses, @percentages) is some(food) {
      return Name { size, food }
    }

    if food_called(words[..size]) is some(staple) {
      return Name { size, food: graded(staple, @percentages)?.food() }
    }
  }

  none
}

// The words that a phrase may have left unsaid, as "almond" does in "almond or oat milk" and in
// "milk (almond or oat)". "Almonds or oat milk" leaves none, and nor does "egg or egg white".
fn endings_for(phrases: [Phrase], index: Int, longest: Int) -> List<List<Text>> {
  phrase = phrases[index]
  if phrase.ends_in_a_plural { return [] }

  var endings = List<List<Text>>()
  if phrases[index + 1..].first_where(later => later.words.size > 1 and not later.is_a_remark())
        is some(next)
      and next.choice != phrase.choice {
    for start in 1..min(next.words.size, longest) {
      if is_link(next.words[start - 1]) or next.words[start - 1] == phrase.words.last() { break }
      endings.push(next.words[start..].first_items(longest).list())
    }
  }

  if index > 0 and phrase.is_aside { endings.push(phrases[0].words.first_items(longest).list()) }

  endings
}

fn Phrase.is_a_remark(self) -> Bool { @words[0] is "plus" | "preferably" | "see" | "such" }

fn phrases_in(marked: [Token], choices: [Choice]) -> List<Phrase> {
  var phrases = List<Phrase>()
  asides = asides_in(marked)
  for number, choice in choices {
    for places in choice.places.split_where(at => marked[at] == :pause or marked[at].is_numeric()) {
      kept =
        places.filter(at => food_word_at(marked, at) is not none and not is_a_grade(marked, at))

      // "Toasted and cooled" leaves an "and", which isn't the end of a name.
      last = kept.last_where(at => not is_link(word_at(marked, at))) else continue
      phrases.push(Phrase {
        at: last,
        choice: number,
        words: kept.filter(at => at <= last).map(at => word_at(marked, at)),
        ends_in_a_plural: marked.get(last - 1) == some(:plural),
        is_aside: asides[last],
      })
    }
  }

  phrases.sorted_by(phrase => phrase.at)
}

// Whether each token is in an aside. A stray bracket cancels the next that opens.
fn asides_in(marked: [Token]) -> List<Bool> {
  var asides = List<Bool>(), brackets = Brackets.after([]), is_preferred = false
  for token in marked {
    brackets.pass(token)
    if token is :closing | :word("preferably" | "such") { is_preferred = token != :closing }
    asides.push(brackets.open > brackets.stray or is_preferred)
  }

  asides
}

// The cocoa of "chocolate (50% cocoa)" isn't a second food.
fn is_a_grade(marked: [Token], at: Int) -> Bool {
  marked[..=at] is [.., :percent(_), :word("cocoa")] and marked.has(:word("chocolate"))
}
