// A dot for each version. By weight they're scattered, and by proportion they fold into recipes.
import page
import ../rules/labels { Area, Extent, Point, room_for }
import ../rules/plot { Dot, Plot, Scale }
import ../rules/ratios { Measure }
import ../state/asking
import ../state/library
import ../state/opened
import ./results { few }

type Role = yours | result | other

// No name comes within this many pixels of a dot's center.
const dot_margin = 5

// The names of the axes each take a corner of this size.
const corner = Extent { width: 72, height: 26 }

pub view RecipeMap() {
  var scale = Scale.ratios
  live measure = if asking.wish.fat != :either and asking.wish.water == :either {
    Measure.fat
  } else {
    Measure.water
  }

  live layout = plot.plot(library.shelf, @measure, @scale)
  live left_off = library.shelf.recipes.size - @layout.dots.size

  // These are as the browser has laid them out. The names are by their recipes' places.
  var field = Extent { width: 0, height: 0 }
  var names = Map<Int, Extent>()

  live named = named_places(@scale)
  live spots = spots_for(@named, @names, @layout, @field)
  live has_no_room = @layout.dots.any(dot => dot.place == asking.start_at)
    and @names.has(asking.start_at)
    and not @spots.has(asking.start_at)

  <figure class="panel map">
    <figcaption>
      <span class="key is-yours">
        "Yours"
        if @has_no_room { ": {asking.start.title}" }
      </span>
      <span class="key is-result">"Results"</span>
      <span class="key is-other">"Others"</span>
      <span class="muted note">
        "Each dot is a version. {@left_off} flagged ones can't be placed."
      </span>
      <div class="segmented" role="group" aria-label="Scale">
        for choice in Scale.all {
          <button aria-pressed={@scale == choice} on.click={@scale = choice}>{choice.label}</button>
        }
      </div>
    </figcaption>
    <div
      class="field"
      id="map-field"
      on.mount={await watch_extent("#map-field", extent => @field = extent)}
      role="img"
      aria-label="A map of the versions, by sugar and {@measure.name}"
    >
      <Grid layout={@layout} scale={@scale}/>
      <b class="axis-up measure-{@measure.name}">"↑ {@measure.label}"</b>
      <b class="axis-across measure-sugar">"Sugar →"</b>
      for dot in @layout.dots {
        <Mark layout={@layout} dot={dot}>
          if @named.has(dot.place) {
            <Name
              key={dot.place}
              place={dot.place}
              center={center_of(dot, @layout, @field)}
              spot={@spots.get(dot.place)}
              on.measure={@names[dot.place] = value}
            />
          }
        </Mark>
      }
    </div>
  </figure>
}

view Grid(layout: Plot, scale: Scale) {
  for at, tick in layout.across.ticks() key at {
    <div class="tick-across" style.left="{layout.across.percent_along(tick)}%">
      <small>"{tick.to_fixed(0)}{scale.unit}"</small>
    </div>
  }
  for at, tick in layout.up.ticks() key at {
    <div class="tick-up" style.bottom="{layout.up.percent_along(tick)}%">
      <small>"{tick.to_fixed(0)}{scale.unit}"</small>
    </div>
  }
}

// A click on a dot is only a shortcut, since the picker and the tables reach every version too.
view Mark(layout: Plot, dot: Dot, children: view()) {
  live title = library.shelf.recipes[dot.place].title

  <span
    class="dot is-{role(dot.place).name}"
    role="presentation"
    data-tip={@title}
    style.left="{layout.across.percent_along(dot.across)}%"
    style.bottom="{layout.up.percent_along(dot.up)}%"
    style.translate="{dot.nudge.0}px {dot.nudge.1}px"
    on.click={opened.show(dot.id)}
  >
    children()
  </span>
}

// A name is drawn unseen until it has a spot, so that it can be measured.
view Name(place: Int, center: Point, spot: Area?, on.measure: Extent) {
  <b
    class="name"
    id="map-name-{place}"
    class.unplaced={spot is none}
    style.left="{(spot?.left else center.x) - center.x}px"
    style.top="{(spot?.top else center.y) - center.y}px"
    on.mount={await watch_extent("#map-name-{place}", extent => { _ = on.measure(extent) })}
  >
    {library.shelf.recipes[place].title}
  </b>
  if spot?.nearest_to(center) is some(end) {
    (across, down) = (F64(end.x - center.x), F64(end.y - center.y))
    <i
      class="leader"
      style.width="{across.hypot(down)}px"
      style.rotate="{down.atan2(across)}rad"
    ></i>
  }
}

// An element's box also changes as it moves or scrolls, which is passed over.
fn watch_extent(selector: Str, on_change: fn(Extent)) {
  var last: Extent? = none
  await page.watch_rect(selector, found => {
    rect = found else return
    extent = Extent { width: pixels(rect.width), height: pixels(rect.height) }
    if replace(edit last, extent) != extent { on_change(extent) }
  })
}

fn pixels(length: F64) -> Int {
  length.round().to_int() else panic("It's a length on the screen.")
}

fn center_of(dot: Dot, layout: Plot, field: Extent) -> Point {
  across = layout.across.percent_along(dot.across) / 100.0
  down = 1.0 - layout.up.percent_along(dot.up) / 100.0
  Point {
    x: pixels(across * F64(field.width) + dot.nudge.0),
    y: pixels(down * F64(field.height) + dot.nudge.1),
  }
}

// The recipes that have their names on the map, with the baker's first.
fn named_places(scale: Scale) -> List<Int> {
  best = asking.results.first_items(if scale == :ratios { few } else { 0 })
  [asking.start_at] + best.map(group => Int(library.shelf.originals[group]))
}

// Each name keeps off every dot, and off the names before it.
fn spots_for(named: [Int], names: Map<Int, Extent>, layout: Plot, field: Extent) -> Map<Int, Area> {
  var taken = layout.dots.map(dot => center_of(dot, layout, field).with_margin(dot_margin))
  taken.push(Area { left: 0, top: 0, right: corner.width, bottom: corner.height })
  taken.push(Area {
    left: field.width - corner.width,
    top: field.height - corner.height,
    right: field.width,
    bottom: field.height,
  })

  var spots = Map<Int, Area>()
  for place in named {
    dot = layout.dots.first_where(dot => dot.place == place) else continue

    // A phone shows only her own name, and the others have no size.
    name = names.get(place) else continue
    if name.width == 0 { continue }
    spot = room_for(name, center_of(dot, layout, field), field, taken) else continue
    spots[place] = spot
    taken.push(spot)
  }

  spots
}

fn role(place: Int) -> Role {
  group = library.shelf.groups[place]
  if group == library.shelf.groups[asking.start_at] { return :yours }
  if asking.results.has(group) { :result } else { :other }
}
