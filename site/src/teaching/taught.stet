// What the baker has taught the page, as it's saved.
import json { Json }
import ../reading/endings { Written }
import ../rules/lines { Reading }
import ../rules/pantry { Food, Staple }
import ../rules/units
import ./food_form { Refusal }
import ./lessons { Lessons }
import ./wording { wording }

// `line` is one that she answered, as it was written, and `food` is a label.
pub data Answer { line: Text, food: Text }

pub fn Answer.wording(self) -> Text { wording(Written(@line)) }

pub data Taught { foods: List<Food> = [], answers: List<Answer> = [] }
Taught is Json

pub fn Taught.food_labeled(self, label: Str) -> Food? {
  if Staple.all.first_where(staple => staple.label == label) is some(staple) {
    return staple.food()
  }

  @foods.first_where(food => food.label == label)
}

// It takes the place of any answers for the same words. An older page could save two, for a line
// with a factor and without.
pub fn Taught.answer(edit self, line: Str, food: Str) {
  if @food_labeled(food) is none { return }

  words = wording(Written(line))
  if not @answers.any(other => other.wording() == words) { @answers.push(Answer { line, food }) }

  for edit other in @answers {
    if other.wording() == words { other.food = food }
  }
}

pub fn Taught.forget(edit self, line: Str) {
  words = wording(Written(line))
  @answers.retain(other => other.wording() != words)
}

// Adds a food, or puts it in place of the one that's labeled `replaced`, whose answers it takes on.
pub fn Taught.keep_food(edit self, food: Food, replaced: Text?) {
  claim if fails { identical(self, old self) } else { @foods.has(food) }

  // No other food or answer is lost.
  claim every other in old @foods { other.label == replaced or @foods.has(other) }
  claim every other in old @answers { other.food == replaced or @answers.has(other) }

  found = @foods.find_where(other => other.label == replaced)
  if found is none or food.label != replaced {
    check_name(food, @foods.filter(other => other.label != replaced))
  }

  at = found else return @foods.push(food)
  @foods[at] = food
  @answers = @answers.map(answer => if answer.food == replaced {
    Answer { ..answer, food: food.label }
  } else {
    answer
  })
}

// A name is known if a list would be read as some food without it. It also has to be read back,
// since it's written after "=" when she gives a line grams of it.
fn check_name(food: Food, others: List<Food>) {
  row = "100 g {food.label}"
  if Lessons.of(Taught { foods: others }).read_row(row)?.food() is not none {
    fail Refusal.known_name
  }

  meant = some(Reading.weighed(food, 100 * units.gram))
  with_it = Lessons.of(Taught { foods: others + [food] })
  if with_it.read_row("some = {row}") != meant { fail Refusal.unreadable_name }
}

pub fn Taught.remove_food(edit self, label: Str) {
  claim @foods == old @foods.filter(food => food.label != label)
  claim @answers == old @answers.filter(answer => answer.food != label)

  @foods = @foods.filter(food => food.label != label)
  @answers = @answers.filter(answer => answer.food != label)
}
