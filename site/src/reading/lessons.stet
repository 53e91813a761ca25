// Reads a flagged line again, with what the baker has taught the page. A list is always read
// without that first, so nothing that she teaches can change any other line.
import ../rules/lines { Line }
import ../rules/pantry { Food }
import ../rules/recipes { Recipe }
import ./answers { answered }
import ./taught { Taught }
import ./wording { wording }

// What she has taught, in a form that's quick to look up. The answers are by their wording.
pub type Lessons { answers: Map<Text, Food> = Map() }

pub fn Lessons.of(taught: Taught) -> Lessons {
  var lessons = Lessons {}
  for answer in taught.answers {
    if taught.food_labeled(answer.food) is some(food) {
      lessons.answers[wording(answer.line)] = food
    }
  }

  lessons
}

pub fn Lessons.reread(self, line: Line) -> Line {
  claim result.text == line.text
  claim if not line.is_unknown() or @answers.is_empty() { result == line }

  // A line that's changed has a food, and so is never left out.
  claim result == line or result.reading.food() is not none

  if not line.is_unknown() or @answers.is_empty() { return line }
  food = @answers.get(wording(line.text)) else return line
  Line { text: line.text, reading: answered(line.text, food), is_answered: true }
}

pub fn Lessons.applied_to(self, recipe: Recipe) -> Recipe {
  if not recipe.lines.any(line => line.is_unknown()) { return recipe }
  Recipe.of(recipe.id, recipe.title, recipe.cook, recipe.lines.map(line => @reread(line)))
    else panic("The flour that was weighed still is.")
}
