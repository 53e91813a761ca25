// Finds the foods that are named anywhere in a line that the reader couldn't make one food of.
import ../rules/pantry { Food }
import ./chocolate { graded, percentages_in }
import ./lots { Choice, food_word_at }
import ./tokens { Token }
import ./vocabulary { food_called, is_link, longest_name }

// `lot` is the choice whose amount it goes by.
pub data Mention { food: Food, lot: Int }

// Words about a food, with no comma, amount or "or" among them. It's an aside if it's in brackets,
// or follows "preferably" or "such as".
data Phrase { at: Int, choice: Int, words: List<Text>, ends_in_a_plural: Bool, is_aside: Bool }

// They're in the order of the line, and a food may be there twice.
pub fn mentions_in(marked: [Token], choices: [Choice]) -> List<Mention> {
  var mentions = List<Mention>()
  phrases = phrases_in(marked, choices)
  for index, phrase in phrases {
    choice = choices[phrase.choice]
    percentages = percentages_in(choice.places.map(place => marked[place]))
    endings = endings_for(phrases, index)
    var at = 0
    while at < phrase.words.size {
      rest = phrase.words[at..]
      completed =
        endings.filter_map(ending => name_at_start(rest.first_items(longest_name) + ending))
      found = completed.first_where(name => name.size > rest.size) else name_at_start(rest) else []
      if food_called(found) is some(staple) and graded(staple, percentages) is some(named) {
        mentions.push(Mention { food: named.food(), lot: choice.lot })
      }

      at += max(1, found.size)
    }
  }

  mentions
}

// The longest, so that the milk of "oat milk" isn't another food.
fn name_at_start(words: [Text]) -> List<Text>? {
  for size in reverse 1..=min(words.size, longest_name) {
    if food_called(words[..size]) is not none { return words[..size].list() }
  }

  none
}

// The words that a phrase may have left unsaid, as "almond" does in "almond or oat milk" and in
// "milk (almond or oat)". "Almonds or oat milk" leaves none, and nor does "egg or egg white".
fn endings_for(phrases: [Phrase], index: Int) -> List<List<Text>> {
  phrase = phrases[index]
  if phrase.ends_in_a_plural { return [] }

  var endings = List<List<Text>>()
  if phrases[index + 1..].first_where(later => later.words.size > 1) is some(next)
      and next.choice != phrase.choice {
    for start in 1..min(next.words.size, longest_name) {
      if is_link(next.words[start - 1]) or next.words[start - 1] == phrase.words.last() { break }
      endings.push(next.words[start..].first_items(longest_name).list())
    }
  }

  if index > 0 and phrase.is_aside {
    endings.push(phrases[0].words.first_items(longest_name).list())
  }

  endings
}

fn phrases_in(marked: [Token], choices: [Choice]) -> List<Phrase> {
  var phrases = List<Phrase>()
  asides = asides_in(marked)
  for number, choice in choices {
    for places in choice.places.split_where(at => marked[at] == :pause or marked[at].is_numeric()) {
      kept =
        places.filter(at => food_word_at(marked, at) is not none and not is_a_grade(marked, at))
      last = kept.last() else continue
      phrases.push(Phrase {
        at: last,
        choice: number,
        words: kept.filter_map(at => marked[at].as_word()),
        ends_in_a_plural: marked.get(last - 1) == some(:plural),
        is_aside: asides[last],
      })
    }
  }

  phrases.sorted_by(phrase => phrase.at)
}

fn asides_in(marked: [Token]) -> List<Bool> {
  var asides = List<Bool>(), depth = 0, is_preferred = false
  for token in marked {
    if token == :opening { depth += 1 }
    if token == :closing { depth -= 1 }
    if token is :closing | :word("preferably" | "such") { is_preferred = token != :closing }
    asides.push(depth > 0 or is_preferred)
  }

  asides
}

// The cocoa of "chocolate (50% cocoa)" isn't a second food.
fn is_a_grade(marked: [Token], at: Int) -> Bool {
  marked[..=at] is [.., :percent(_), :word("cocoa")] and marked.has(:word("chocolate"))
}
