// Reads lines and lists, and says what came of them as a baker would see it.
import ../reading/endings { Written }
import ../reading/reader { read_line, read_list }
import ../rules/lines { Reading }
import ../rules/ratios { Measure }
import ../rules/recipes { Recipe }
import ../rules/units
import ../teaching/answers { offers }
import ../teaching/drafts { Draft }
import ../teaching/lessons { Lessons }
import ../teaching/own_names { OwnNames }
import ../teaching/taught { Taught }

pub fn summary(row: Str) -> Text {
  line = read_line(row) else return "skipped"
  label(line.reading)
}

pub fn label(reading: Reading) -> Text {
  match reading {
    :weighed(food, weight) => "{units.in_grams(weight).to_fixed(0)} g {food.label}"
    :flagged(flag) => flag.problem.name
    :left_out => "left out"
  }
}

// Whether the row is flagged in a way that leaves every ratio open.
pub fn is_wide_open(row: Str) -> Bool {
  read_line(row)?.reading is some(:flagged(flag)) and flag.food is none
}

// What each of the row's buttons would count it as.
pub fn offered(row: Str, hers: Taught = Taught {}) -> List<Text> {
  offers(Written(row), OwnNames.of(hers.foods)).map(offer => label(offer.reading))
}

pub fn recipe(rows: [Text]) -> Recipe {
  Recipe.of("", "", "", read_list(rows.join("\n"))) else panic("It has flour.")
}

// Sugar, fat and water.
pub fn ratios_of(recipe: Recipe) -> Text {
  Measure.all.map(measure => recipe.ratio(measure).label()).join(", ")
}

// Each answer is a line, and the label of the food that she says it is.
pub fn answering(answers: [(Text, Text)]) -> Taught {
  var hers = Taught {}
  for (line, food) in answers { hers.answer(line, food) }
  hers
}

pub fn summaries(taught: Taught, text: Str) -> List<Text> {
  Draft { id: "", text }.lines(Lessons.of(taught)).map(line => label(line.reading))
}

pub fn recipe_with(taught: Taught, text: Str) -> Recipe {
  Draft { id: "", text }.recipe(Lessons.of(taught)) else panic("It has flour.")
}
