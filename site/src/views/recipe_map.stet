// A dot for each version. By weight they're scattered, and by proportion they fold into recipes.
import ../rules/plot { Dot, Plot, Scale }
import ../rules/ratios { Measure }
import ../state/asking
import ../state/library
import ../state/opened
import ./results { few }

type Role = yours | result | other

pub view RecipeMap() {
  var scale = Scale.ratios
  live measure = if asking.wish.fat != :either and asking.wish.water == :either {
    Measure.fat
  } else {
    Measure.water
  }

  live layout = plot.plot(library.shelf, @measure, @scale)
  live left_off = library.shelf.recipes.size - @layout.dots.size

  <figure class="panel map">
    <figcaption>
      <span class="key is-yours">"Yours"</span>
      <span class="key is-result">"Results"</span>
      <span class="key is-other">"Others"</span>
      <span class="muted note">
        "Each dot is a version. {@left_off} flagged ones can't be placed."
      </span>
      <div class="segmented" role="group" aria-label="Scale">
        for choice in Scale.all {
          <button aria-pressed={@scale == choice} on.click={@scale = choice}>{choice.label}</button>
        }
      </div>
    </figcaption>
    <div class="field" role="img" aria-label="A map of the versions, by sugar and {@measure.name}">
      <Grid layout={@layout} scale={@scale}/>
      <b class="axis-up measure-{@measure.name}">"↑ {@measure.label}"</b>
      <b class="axis-across measure-sugar">"Sugar →"</b>
      for dot in @layout.dots { <Mark layout={@layout} dot={dot} scale={@scale}/> }
    </div>
  </figure>
}

view Grid(layout: Plot, scale: Scale) {
  for at, tick in layout.across.ticks() key at {
    <div class="tick-across" style.left="{layout.across.percent_along(tick)}%">
      <small>"{tick.to_fixed(0)}{scale.unit}"</small>
    </div>
  }
  for at, tick in layout.up.ticks() key at {
    <div class="tick-up" style.bottom="{layout.up.percent_along(tick)}%">
      <small>"{tick.to_fixed(0)}{scale.unit}"</small>
    </div>
  }
}

// A click on a dot is only a shortcut, since the picker and the tables reach every version too.
view Mark(layout: Plot, dot: Dot, scale: Scale) {
  live title = library.shelf.recipes[dot.place].title

  <span
    class="dot is-{role(dot.place).name}"
    role="presentation"
    data-tip={@title}
    style.left="{layout.across.percent_along(dot.across)}%"
    style.bottom="{layout.up.percent_along(dot.up)}%"
    style.translate="{dot.nudge.0}px {dot.nudge.1}px"
    on.click={opened.show(dot.id)}
  >
    if dot.place == asking.start_at or (scale == :ratios and is_among_best(dot.place)) {
      <b class="name">{@title}</b>
    }
  </span>
}

fn role(place: Int) -> Role {
  group = library.shelf.groups[place]
  if group == library.shelf.groups[asking.start_at] { return :yours }
  if asking.results.has(group) { :result } else { :other }
}

fn is_among_best(place: Int) -> Bool {
  asking.results.first_items(few).any(group => library.shelf.originals[group] == place)
}
