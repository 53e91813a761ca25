// Finds the foods that are named anywhere in a line that the reader couldn't make one food of.
import ../reading/chocolate { graded }
import ../reading/choices { Choice, choices_in }
import ../reading/phrases { Surroundings, endings_for, phrases_in }
import ../reading/tokens { Token }
import ../reading/vocabulary { food_called }
import ../rules/pantry { Food }
import ./own_names { OwnNames }

// `choice` is the place of the one that names it.
pub data Mention { food: Food, choice: Int }

pub fn foods_in(marked: [Token], own: OwnNames) -> List<Food> {
  mentions_in(marked, choices_in(marked), own).map(mention => mention.food)
}

// They're in the order of the line, and a food may be there twice.
pub fn mentions_in(marked: [Token], choices: [Choice], own: OwnNames) -> List<Mention> {
  var mentions = List<Mention>()
  phrases = phrases_in(marked, choices)
  longest = own.longest()
  for index, phrase in phrases {
    around = Surroundings.of(marked, choices[phrase.choice])
    endings = endings_for(phrases, index, longest)
    var at = 0
    while at < phrase.words.size {
      rest = phrase.words[at..].first_items(longest)
      completed = endings.filter_map(ending => name_at_start(rest + ending, around, own))
      found = completed.first_where(name => name.size > rest.size)
        else name_at_start(rest, around, own)
        else Name { size: 1, food: none }
      if found.food is some(food) { mentions.push(Mention { food, choice: phrase.choice }) }
      at += found.size
    }
  }

  mentions
}

// 95% chocolate has a name, but is no food that the page knows.
type Name { size: Int, food: Food? }

// The longest, so that the milk of "oat milk" isn't another food.
fn name_at_start(words: [Text], around: Surroundings, own: OwnNames) -> Name? {
  for size in reverse 1..=words.size {
    if own.called(words[..size], around.clauses, around.percentages) is some(food) {
      return Name { size, food }
    }

    if food_called(words[..size]) is some(staple) {
      return Name { size, food: graded(staple, around.percentages)?.food() }
    }
  }

  none
}
