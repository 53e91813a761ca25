// Phrases that several views use.
import ../rules/differences { grams_label }
import ../rules/lines { Line }
import ../rules/pantry { Food }
import ../rules/ratios { Measure }
import ../rules/recipes { Recipe }
import ../rules/search { Lean, Wish }
import ../rules/units { Weight, in_grams }

pub fn lean_label(measure: Measure, lean: Lean) -> Text {
  match lean {
    :less => measure.less
    :either => "Any"
    :more => measure.more
  }
}

// As in "less sweet, richer and more moist".
pub fn wish_phrase(wish: Wish) -> Text {
  var words = wish.asked().map(measure => lean_label(measure, wish.lean(measure)).lower_ascii())
  last = words.pop() else return ""
  if words.is_empty() { last } else { "{words.join(", ")} and {last}" }
}

// Returns none if no line is left out.
pub fn left_out_note(recipe: Recipe) -> Text? {
  match recipe.left_out() {
    [] => none
    [line] => "“{line.text}” is left out, as not in the batter."
    lines => "{lines.size} lines are left out, as not in the batter."
  }
}

pub fn weight_label(food: Food, weight: Weight) -> Text {
  "{grams_label(in_grams(weight))} {food.label}"
}

// Returns none unless the line is counted on the baker's word.
pub fn her_word(line: Line) -> Text? {
  food = try line.reading.food()
  if not line.is_answered {
    return if food.staple is none { "Your food" } else { none }
  }

  if line.is_flagged() { "Your answer: {food.label}" } else { "Your answer" }
}
