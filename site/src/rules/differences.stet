// Spells out how two recipes differ, once they're brought to the same weight of flour.
import ./lines { Line }
import ./pantry { Kind }
import ./ratios { Measure }
import ./recipes { Recipe }
import ./units

// A change of less than this share of the flour's weight is a cook's rounding.
const least_change = 0.04

// How many points higher the other recipe is, or none if a flagged line leaves that open.
pub fn ratio_change(mine: Recipe, theirs: Recipe, measure: Measure) -> Int? {
  (:exactly(from), :exactly(to)) = (mine.ratio(measure), theirs.ratio(measure)) else return none
  to - from
}

pub type Portion = absent | grams(F64) | flagged | left_out

pub fn Portion.label(self) -> Text {
  match self {
    :absent => "none"
    :grams(grams) => grams_label(grams)
    :flagged => "not weighed"
    :left_out => "left out"
  }
}

// Rounding never makes a little of something look like none.
pub fn grams_label(grams: F64) -> Text {
  if 0.0 < grams < 1.0 { "under 1 g" } else { "{grams.round().to_fixed(0).with_commas()} g" }
}

pub data Pair { name: Text, kind: Kind?, mine: Portion, theirs: Portion }

// What brings theirs to the flour in mine, or none if a flagged line in either could be flour.
pub fn scale_between(mine: Recipe, theirs: Recipe) -> F64? {
  (try mine.grams(:flour)) / (try theirs.grams(:flour))
}

// Every ingredient of either recipe, with theirs multiplied by `scale`.
pub fn side_by_side(mine: Recipe, theirs: Recipe, scale: F64) -> List<Pair> {
  var pairs = List<Pair>(), seen = Set<Text>()
  for line in mine.lines + theirs.lines {
    name = name_of(line)
    if seen.has(name) { continue }
    seen.add(name)
    pairs.push(Pair {
      name: line.reading.food()?.label else "“{line.text}”",
      kind: line.reading.food()?.kind,
      mine: portion(mine, name, 1.0),
      theirs: portion(theirs, name, scale),
    })
  }

  pairs
}

fn name_of(line: Line) -> Text {
  if line.reading.food() is some(food) { return food.label }
  if line.is_left_out() { return "“{line.text}”, left out" }
  if line.reading is :flagged(flag) and flag.name != "" { flag.name } else { line.text }
}

fn portion(recipe: Recipe, name: Str, scale: F64) -> Portion {
  var grams = 0.0
  for line in recipe.lines {
    if name_of(line) != name { continue }
    if line.is_left_out() { return :left_out }
    :weighed(_, weight) = line.reading else return :flagged
    grams += units.in_grams(weight) * scale
  }

  if grams > 0.0 { :grams(grams) } else { :absent }
}

// The differences that a baker would notice, largest first.
pub fn spell_out(mine: Recipe, theirs: Recipe) -> List<Text> {
  (some(flour), some(scale)) = (mine.grams(:flour), scale_between(mine, theirs)) else {
    open = (mine.lines + theirs.lines).filter(line => line.may_hide(:flour))
    return ["The amounts can't be compared until “{open[0].text}” has a weight."]
  }

  var changes = side_by_side(mine, theirs, scale)
  changes.retain(
    pair => pair.kind != :seasoning and (pair.change() else flour) >= least_change * flour
  )
  changes.sort_by(pair => -(pair.change() else 0.0))

  var sentences = List<Text>()
  while not changes.is_empty() {
    pair = changes.remove(0)
    if changes.find_where(other => is_swap(pair, other) or is_swap(other, pair)) is some(at) {
      other = changes.remove(at)
      sentences.push(if pair.mine == :absent { swap(pair, other) } else { swap(other, pair) })
    } else {
      sentences.push(pair.sentence())
    }
  }

  sentences
}

fn Pair.change(self) -> F64? {
  match (@mine, @theirs) {
    (:flagged, _) | (_, :flagged) => none
    (:grams(from), :grams(to)) => (to - from).abs()
    (:grams(grams), :absent) | (:absent, :grams(grams)) => grams
    else => 0.0
  }
}

fn Pair.sentence(self) -> Text {
  match (@mine, @theirs) {
    (_, :absent) => "No {@name}"
    (_, :flagged) => "Has {@name}, which couldn't be converted"
    (:absent, _) => "Adds {@theirs.label()} {@name}"
    (:flagged, _) => "{@theirs.label()} {@name}, where yours isn't weighed"
    (:grams(from), :grams(to)) => {
      direction = if to > from { "up" } else { "down" }
      "{@theirs.label()} {@name}, {direction} from {@mine.label()}"
    }
    else => panic("A line that's left out is no change.")
  }
}

type Job = flour | fat | sweetener

table job(kind: Kind) -> Job? {
  :white_flour or :whole_grain or :other_flour => :flour
  :hard_fat or :oil                            => :fat
  :sugar or :syrup or :dried_fruit             => :sweetener
  else                                         => none
}

fn Pair.job(self) -> Job? { job(try @kind) }

fn is_swap(added: Pair, dropped: Pair) -> Bool {
  added.mine == :absent
    and added.theirs is :grams(_)
    and dropped.theirs == :absent
    and dropped.mine is :grams(_)
    and added.job() is not none
    and added.job() == dropped.job()
}

fn swap(added: Pair, dropped: Pair) -> Text {
  "{added.theirs.label()} {added.name} in place of {dropped.mine.label()} {dropped.name}"
}
