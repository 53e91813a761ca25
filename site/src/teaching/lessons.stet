// Reads a flagged line again, with what the baker has taught the page. A list is always read
// without that first, so nothing that she teaches can change any other line.
import ../reading/endings { Written }
import ../reading/equals { settled_by }
import ../reading/reader { read_line }
import ../rules/lines { Line, Reading }
import ../rules/pantry { Food }
import ../rules/recipes { Recipe }
import ./answers { answered }
import ./given { read_as }
import ./own_names { OwnNames }
import ./taught { Taught }
import ./wording { wording }

// What she has taught, in a form that's quick to look up. The answers are by their wording.
pub type Lessons { pub readonly own: OwnNames, answers: Map<Text, Food> = Map() }

pub fn Lessons.of(taught: Taught) -> Lessons {
  claim if taught.foods.is_empty() and taught.answers.is_empty() { result.is_empty() }

  var lessons = Lessons { own: OwnNames.of(taught.foods) }
  for answer in taught.answers {
    if taught.food_labeled(answer.food) is some(food) { lessons.answers[answer.wording()] = food }
  }

  lessons
}

pub fn Lessons.is_empty(self) -> Bool { @own.is_empty() and @answers.is_empty() }

pub fn Lessons.reread(self, line: Line) -> Line {
  claim result.text == line.text
  claim if not line.is_unknown() or @is_empty() { result == line }

  // A line that's changed has a food, and so is never left out.
  claim result == line or result.reading.food() is not none

  // Any other that has an answer is counted as that food, and is marked. If it adds an amount that
  // the answer wouldn't count, it stays as it was.
  spec as_written = Written(line.text)
  claim if line.is_unknown()
      and @as_her_food(as_written) is none
      and @answers.get(wording(as_written)) is some(food) {
    if answered(as_written, food, @own) is none {
      result == line
    } else {
      result.is_answered and result.reading.food() == food
    }
  }

  if not line.is_unknown() or @is_empty() { return line }

  written = Written(line.text)
  if @as_her_food(written) is some(hers) { return hers }
  food = @answers.get(wording(written)) else return line
  answered(written, food, @own) else line
}

// Returns none unless the line names one of her foods, or has a weight of one after "=".
fn Lessons.as_her_food(self, written: Written) -> Line? {
  written.line(settled_by(written.said, after => @by_name(after)) else try @by_name(written.said))
}

// Returns none unless the whole line names one of her foods.
fn Lessons.by_name(self, text: Str) -> Reading? {
  marked = @own.tokens_of(text)
  read_as(marked, try @own.food_on(marked))
}

// What a row counts as, with all that she has taught. Returns none for a blank one or a heading.
pub fn Lessons.read_row(self, row: Str) -> Reading? { @reread(try read_line(row)).reading }

pub fn Lessons.applied_to(self, recipe: Recipe) -> Recipe {
  claim result.lines == recipe.lines.map(line => @reread(line))

  if not recipe.lines.any(line => line.is_unknown()) { return recipe }
  Recipe.of(recipe.id, recipe.title, recipe.cook, recipe.lines.map(line => @reread(line)))
    else panic("The flour that was weighed still is.")
}
