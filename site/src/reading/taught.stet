// What the baker has taught the page, as it's saved.
import json { Json }
import ../rules/pantry { Food, Staple }
import ./wording { wording }

// `line` is one that she answered, as it was written, and `food` is a label.
pub data Answer { line: Text, food: Text }

pub data Taught { foods: List<Food> = [], answers: List<Answer> = [] }
Taught is Json

pub fn Taught.food_labeled(self, label: Str) -> Food? {
  if Staple.all.first_where(staple => staple.label == label) is some(staple) {
    return staple.food()
  }

  @foods.first_where(food => food.label == label)
}

// It takes the place of any answer for the same words.
pub fn Taught.answer(edit self, line: Str, food: Str) {
  if @food_labeled(food) is none { return }

  words = wording(line)
  if @answers.find_where(other => wording(other.line) == words) is some(at) {
    @answers[at].food = food
  } else {
    @answers.push(Answer { line, food })
  }
}

pub fn Taught.forget(edit self, line: Str) {
  words = wording(line)
  @answers.retain(other => wording(other.line) != words)
}
