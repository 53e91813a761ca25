// Phrases that several views use.
import ../rules/ratios { Measure }
import ../rules/recipes { Recipe }
import ../rules/search { Lean, Wish }

pub fn lean_label(measure: Measure, lean: Lean) -> Text {
  match lean {
    :less => measure.less
    :either => "Any"
    :more => measure.more
  }
}

// As in "less sweet, richer and more moist".
pub fn wish_phrase(wish: Wish) -> Text {
  var words = wish.asked().map(measure => lean_label(measure, wish.lean(measure)).lower_ascii())
  last = words.pop() else return ""
  if words.is_empty() { last } else { "{words.join(", ")} and {last}" }
}

// Returns none if no line is left out.
pub fn left_out_note(recipe: Recipe) -> Text? {
  match recipe.left_out() {
    [] => none
    [line] => "“{line.text}” is left out, as not in the batter."
    lines => "{lines.size} lines are left out, as not in the batter."
  }
}
