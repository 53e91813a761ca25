// What a line that's flagged as an unknown food comes to, once the baker says what it is.
import ../rules/lines { Reading }
import ../rules/pantry { Food }
import ./given { read_as }
import ./lots { choices_in, lot_in, with_articles_counted }
import ./mentions { mentions_in }
import ./own_names { OwnNames }

pub data Offer { food: Food, reading: Reading }

// The foods that the line names, once each and in order, with what it would come to as each.
pub fn offers(text: Str, own: OwnNames) -> List<Offer> {
  claim every offer in result { offer.reading == answered(text, offer.food, own) }
  claim every later in 0..result.size {
    every earlier in 0..later { result[earlier].food != result[later].food }
  }

  var found = List<Offer>()
  marked = with_articles_counted(own.tokens_of(text), true)
  for mention in mentions_in(marked, choices_in(marked), own) {
    if found.any(offer => offer.food == mention.food) { continue }
    found.push(Offer { food: mention.food, reading: answered(text, mention.food, own) })
  }

  found
}

// A food that the line doesn't name takes the place of its first choice.
pub fn answered(text: Str, food: Food, own: OwnNames) -> Reading {
  claim result.food() == food

  marked = with_articles_counted(own.tokens_of(text), food.each is not none)

  // Sizing may end a line in "(× 2)". That's about every choice, so none is weighed without it.
  if marked is [.., :opening, :word("×"), :number(_) | :unreadable, :pause, :closing] {
    return read_as(marked, food)
  }

  choices = choices_in(marked)
  lot = mentions_in(marked, choices, own).first_where(mention => mention.food == food)?.lot else 0
  read_as(lot_in(marked, choices, lot), food)
}
