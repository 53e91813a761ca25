// The bars that show a recipe's ratios.
import ../rules/differences { ratio_change }
import ../rules/ratios { Measure }
import ../rules/recipes { Recipe }
import ../rules/sources { sources }

// The points that fill a bar, unless a recipe has more.
table usual_most(measure: Measure) -> Int {
  :sugar => 150
  :fat   => 100
  :water => 250
}

fn width(points: Int, most: Int) -> Int { 100 * points / most }

// One ratio, split by the ingredients that it comes from.
pub view SourceBar(recipe: Recipe, measure: Measure) {
  live ratio = recipe.ratio(measure)
  live parts = sources(recipe, measure)
  live most = max(usual_most(measure), recipe.shape.points(measure))

  <div class="ratio large measure-{measure.name}">
    <p class="figure"><span>"{measure.label} "</span><b>{@ratio.label()}</b></p>
    <div class="bar" class.open={@ratio is not :exactly(_)} aria-hidden="true">
      for part in @parts key part.food.label { <i style.width="{width(part.points, @most)}%"></i> }
    </div>
    <small class="sources">
      {@parts.map(part => "{part.food.label}\u{a0}{part.points}").join(" · ")}
    </small>
  </div>
}

// One of their ratios, with a tick where mine is.
pub view ChangeBar(mine: Recipe, theirs: Recipe, measure: Measure) {
  live ratio = theirs.ratio(measure)
  live from = mine.shape.points(measure)
  live to = theirs.shape.points(measure)
  live most = max(usual_most(measure), max(@from, @to))

  <div class="ratio measure-{measure.name}">
    <p class="figure">
      <span>"{measure.label} "</span>
      <b>{@ratio.label()}</b>
      <small>" {change_label(ratio_change(mine, theirs, measure))}"</small>
    </p>
    <div class="bar" class.open={@ratio is not :exactly(_)} aria-hidden="true">
      if @ratio != :unknown { <i style.width="{width(@to, @most)}%"></i> }
      if mine.ratio(measure) is :exactly(_) {
        <span class="tick" style.left="{width(@from, @most)}%"></span>
      }
    </div>
  </div>
}

fn change_label(change: Int?) -> Text {
  points = change else return "?"
  if points == 0 { "same" } else if points > 0 { "+{points}" } else { "−{-points}" }
}
