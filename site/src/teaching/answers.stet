// What a line that's flagged as an unknown food comes to, once the baker says what it is.
import ../reading/endings { without_factor }
import ../rules/lines { Reading }
import ../rules/pantry { Food }
import ./additions { leaves_some_out }
import ./given { read_as }
import ./lots { Lots, with_articles_counted }
import ./mentions { foods_in, mentions_in }
import ./own_names { OwnNames }

pub data Offer { food: Food, reading: Reading }

// The foods that the line names, once each and in order.
pub fn foods_on(text: Str, own: OwnNames) -> List<Food> {
  claim every later in 0..result.size {
    every earlier in 0..later { result[earlier] != result[later] }
  }

  var found = List<Food>()
  for food in foods_in(with_articles_counted(own.tokens_of(text), true), own) {
    if not found.has(food) { found.push(food) }
  }

  found
}

// Those that can be an answer, with what the line would come to as each.
pub fn offers(text: Str, own: OwnNames) -> List<Offer> {
  claim every offer in result { answered(text, offer.food, own) == offer.reading }
  claim every later in 0..result.size {
    every earlier in 0..later { result[earlier].food != result[later].food }
  }

  var found = List<Offer>()
  for food in foods_on(text, own) {
    if answered(text, food, own) is some(reading) { found.push(Offer { food, reading }) }
  }

  found
}

// Returns none if the line adds another amount, which could be of anything.
pub fn answered(text: Str, food: Food, own: OwnNames) -> Reading? {
  claim if result is some(reading) { reading.food() == food }

  (said, times) = without_factor(text)
  lots = lots_for(said, food, own)
  chosen = try choice_for(food, lots, own)

  // A factor such as "(× 1 1/3)" is about every choice, so none is weighed without it.
  if lots.marked is [.., :opening, :word("×"), :number(_) | :unreadable, :pause, :closing] {
    return read_as(lots.marked, food).times(times)
  }

  read_as(lots.tokens_for(chosen), food).times(times)
}

// With no food, it's asked of any that the line doesn't name.
pub fn takes_an_answer(text: Str, food: Food?, own: OwnNames) -> Bool {
  choice_for(food, lots_for(without_factor(text).0, food, own), own) is not none
}

fn lots_for(text: Str, food: Food?, own: OwnNames) -> Lots {
  Lots.of(with_articles_counted(own.tokens_of(text), food?.each is not none))
}

// The choice that names the food, or else the first. Returns none if that leaves an amount out.
fn choice_for(food: Food?, lots: Lots, own: OwnNames) -> Int? {
  chosen = if food is some(picked) {
    mentions_in(lots.marked, lots.choices, own).first_where(it => it.food == picked)?.choice else 0
  } else {
    0
  }

  if leaves_some_out(lots, chosen, own) { none } else { chosen }
}
