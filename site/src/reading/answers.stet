// What a line that's flagged as an unknown food comes to, once the baker says what it is.
import ../rules/lines { Reading }
import ../rules/pantry { Food }
import ./additions { leaves_some_out }
import ./endings { without_factor }
import ./given { read_as }
import ./lots { choices_in, lot_in, with_articles_counted }
import ./mentions { foods_in, mentions_in }
import ./own_names { OwnNames }

pub data Offer { food: Food, reading: Reading }

pub fn foods_on(text: Str, own: OwnNames) -> List<Food> {
  foods_in(with_articles_counted(own.tokens_of(text), true), own)
}

// The line's foods that can be an answer, once each and in order, with what it would come to.
pub fn offers(text: Str, own: OwnNames) -> List<Offer> {
  claim every offer in result { answered(text, offer.food, own) == offer.reading }
  claim every later in 0..result.size {
    every earlier in 0..later { result[earlier].food != result[later].food }
  }

  var found = List<Offer>()
  for food in foods_on(text, own) {
    if found.any(offer => offer.food == food) { continue }
    if answered(text, food, own) is some(reading) { found.push(Offer { food, reading }) }
  }

  found
}

// A food that the line doesn't name takes the place of its first choice. Returns none if the line
// adds another amount, which could be of anything.
pub fn answered(text: Str, food: Food, own: OwnNames) -> Reading? {
  claim if result is some(reading) { reading.food() == food }

  (said, times) = without_factor(text)
  marked = with_articles_counted(own.tokens_of(said), food.each is not none)
  choices = choices_in(marked)
  mentions = mentions_in(marked, choices, own)
  chosen = mentions.first_where(mention => mention.food == food)?.choice else 0
  if leaves_some_out(marked, choices, chosen, own) { return none }

  // A factor such as "(× 1 1/3)" is about every choice, so none is weighed without it.
  if marked is [.., :opening, :word("×"), :number(_) | :unreadable, :pause, :closing] {
    return read_as(marked, food).times(times)
  }

  read_as(lot_in(marked, choices, choices[chosen].lot), food).times(times)
}
