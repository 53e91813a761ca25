// Phrases that several views use.
import ../rules/ratios { Measure }
import ../rules/search { Lean, Wish }

pub fn lean_label(measure: Measure, lean: Lean) -> Text {
  match lean {
    :less => measure.less
    :either => "Any"
    :more => measure.more
  }
}

// As in "less sweet, richer and more moist".
pub fn wish_phrase(wish: Wish) -> Text {
  var words = wish.asked().map(measure => lean_label(measure, wish.lean(measure)).lower_ascii())
  last = words.pop() else return ""
  if words.is_empty() { last } else { "{words.join(", ")} and {last}" }
}
