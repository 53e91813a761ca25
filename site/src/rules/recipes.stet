// One cook's version of a recipe.
import ./lines { Line }
import ./pantry { Part }
import ./ratios { Measure, Ratio, known_total }
import ./shapes { Shape, shape_of }
import ./units

pub type Recipe {
  pub readonly key id: Text,
  pub readonly title: Text,
  pub readonly cook: Text,
  pub readonly lines: List<Line>,
  pub readonly shape: Shape,
}
  // The shape is kept to save working it out again, so it has to be the one that the lines give.
  claim shape_of(@lines) == @shape

// Returns none if there's no flour to measure against.
pub fn Recipe.of(id: Str, title: Str, cook: Str, take lines: List<Line>) -> Recipe? {
  claim (result is none) == (known_total(lines, :part(:flour)) == 0)
  claim if result is some(recipe) { recipe.lines == lines }

  shape = try shape_of(lines)
  Recipe { id, title, cook, lines, shape }
}

pub fn Recipe.ratio(self, measure: Measure) -> Ratio { ratios.ratio(@lines, measure.part) }

pub fn Recipe.flag_count(self) -> Int { @lines.count(line => line.is_flagged()) }

pub fn Recipe.left_out(self) -> List<Line> { @lines.filter(line => line.is_left_out()) }

// Returns none if a flagged line could hold more of it.
pub fn Recipe.grams(self, part: Part) -> F64? {
  claim (result is none) == @lines.any(line => line.may_hide(part))

  if @lines.any(line => line.may_hide(part)) { return none }
  units.in_grams(known_total(@lines, :part(part))) / 100.0
}
