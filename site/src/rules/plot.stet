// Lays the versions out on a map, with sugar across and one other measure up.
import ./folding { Shelf }
import ./ratios { Measure }
import ./recipes { Recipe }

// Seeds in a sunflower are this many radians apart, which packs them evenly.
const golden_angle = 2.39996
const dot_spacing = 3.4

pub table Scale | label: Str      | unit: Str {
  grams         | "By weight"     | " g"
  ratios        | "By proportion" | "%"
}

// An axis has ticks from `low` to `high`, which leave some room around its values.
pub data Axis { low: F64, high: F64, step: F64 }

fn Axis.around(values: [F64]) -> Axis {
  (least, most) = (values.min() else 0.0, values.max() else 0.0)
  var step = 25.0
  while most - least > 7.0 * step { step *= 2.0 }

  room = step / 4.0
  Axis {
    low: max(0.0, ((least - room) / step).floor() * step),
    high: ((most + room) / step).ceil() * step,
    step,
  }
}

pub fn Axis.ticks(self) -> List<F64> {
  count = ((@high - @low) / @step).round().to_int() else panic("An axis has few steps.")
  List.filled_by(count + 1, at => @low + F64(at) * @step)
}

pub fn Axis.percent_along(self, value: F64) -> F64 { 100.0 * (value - @low) / (@high - @low) }

// `nudge` moves a dot by some pixels, so that those in one spot can all be seen.
pub data Dot { key id: Text, place: Int, across: F64, up: F64, nudge: (F64, F64) }

pub data Plot { dots: List<Dot>, across: Axis, up: Axis }

// A version is left off if a flagged line leaves either measure open, since any spot would take
// that line for zero. By proportion, each version gathers round its original.
pub fn plot(shelf: Shelf, measure: Measure, scale: Scale) -> Plot {
  var dots = List<Dot>()
  for place, recipe in shelf.recipes {
    if (recipe.ratio(:sugar), recipe.ratio(measure)) is not (:exactly(_), :exactly(_)) { continue }

    shown = if scale == :ratios { shelf.original(shelf.groups[place]) } else { recipe }
    (across, up) = (value(shown, :sugar, scale), value(shown, measure, scale))
    earlier = dots.count(dot => dot.across == across and dot.up == up)
    dots.push(Dot { id: recipe.id, place, across, up, nudge: nudge(earlier) })
  }

  (across, up) = (Axis.around(dots.map(dot => dot.across)), Axis.around(dots.map(dot => dot.up)))
  Plot { dots, across, up }
}

fn value(recipe: Recipe, measure: Measure, scale: Scale) -> F64 {
  match scale {
    :grams => recipe.grams(measure.part) else panic("Only exact ratios are plotted.")
    :ratios => F64(recipe.shape.points(measure))
  }
}

fn nudge(earlier: Int) -> (F64, F64) {
  (radius, angle) = (dot_spacing * F64(earlier).sqrt(), golden_angle * F64(earlier))
  (radius * angle.cos(), radius * angle.sin())
}
