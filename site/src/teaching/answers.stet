// What a line that's flagged as an unknown food comes to, once the baker says what it is.
import ../reading/endings { Written, ends_in_another_factor }
import ../rules/lines { Line, Reading }
import ../rules/pantry { Food }
import ./additions { leaves_some_out }
import ./given { read_as }
import ./lots { Lots, with_articles_counted }
import ./mentions { foods_in, mentions_in }
import ./own_names { OwnNames }

pub data Offer { food: Food, reading: Reading }

// The foods that the line names, once each and in order. Any factor can stay on its text.
pub fn foods_on(text: Str, own: OwnNames) -> List<Food> {
  claim every later in 0..result.size {
    every earlier in 0..later { result[earlier] != result[later] }
  }

  var found = List<Food>()
  for food in foods_in(with_articles_counted(own.tokens_of(text), true), own) {
    if not found.has(food) { found.push(food) }
  }

  found
}

// Those that can be an answer, with what the line would come to as each.
pub fn offers(written: Written, own: OwnNames) -> List<Offer> {
  claim every offer in result { answered(written, offer.food, own)?.reading == offer.reading }
  claim every later in 0..result.size {
    every earlier in 0..later { result[earlier].food != result[later].food }
  }

  var found = List<Offer>()
  for food in foods_on(written.text, own) {
    if answered(written, food, own) is some(line) {
      found.push(Offer { food, reading: line.reading })
    }
  }

  found
}

// Returns none if the line adds another amount, which could be of anything.
pub fn answered(written: Written, food: Food, own: OwnNames) -> Line? {
  claim if result is some(line) {
    line.text == written.text and line.is_answered and line.reading.food() == food
  }

  lots = lots_for(written, food, own)
  chosen = try choice_for(food, lots, own)

  // A factor is about every choice, so none is weighed without it.
  marked = if ends_in_another_factor(lots.marked) { lots.marked } else { lots.tokens_for(chosen) }
  written.line(read_as(marked, food), is_answered: true)
}

// With no food, it's asked of any that the line doesn't name.
pub fn takes_an_answer(written: Written, food: Food?, own: OwnNames) -> Bool {
  choice_for(food, lots_for(written, food, own), own) is not none
}

fn lots_for(written: Written, food: Food?, own: OwnNames) -> Lots {
  Lots.of(with_articles_counted(own.tokens_of(written.said), food?.each is not none))
}

// The choice that names the food, or else the first. Returns none if that leaves an amount out.
fn choice_for(food: Food?, lots: Lots, own: OwnNames) -> Int? {
  chosen = if food is some(picked) {
    mentions_in(lots.marked, lots.choices, own).first_where(it => it.food == picked)?.choice else 0
  } else {
    0
  }

  if leaves_some_out(lots, chosen, own) { none } else { chosen }
}
