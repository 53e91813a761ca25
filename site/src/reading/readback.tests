// Reads lines and lists, and says what came of them as a baker would see it.
import ../rules/lines { Reading }
import ../rules/ratios { Measure }
import ../rules/recipes { Recipe }
import ../rules/units
import ./drafts { Draft }
import ./lessons { Lessons }
import ./reader { read_line, read_list }
import ./taught { Taught }

pub fn summary(row: Str) -> Text {
  line = read_line(row) else return "skipped"
  label(line.reading)
}

pub fn label(reading: Reading) -> Text {
  match reading {
    :weighed(food, weight) => "{units.in_grams(weight).to_fixed(0)} g {food.label}"
    :flagged(flag) => flag.problem.name
    :left_out => "left out"
  }
}

pub fn recipe(rows: [Text]) -> Recipe {
  Recipe.of("", "", "", read_list(rows.join("\n"))) else panic("It has flour.")
}

// Sugar, fat and water.
pub fn ratios_of(recipe: Recipe) -> Text {
  Measure.all.map(measure => recipe.ratio(measure).label()).join(", ")
}

pub fn summaries(taught: Taught, text: Str) -> List<Text> {
  Draft { id: "", text }.lines(Lessons.of(taught)).map(line => label(line.reading))
}

pub fn recipe_with(taught: Taught, text: Str) -> Recipe {
  Draft { id: "", text }.recipe(Lessons.of(taught)) else panic("It has flour.")
}
