// One cook's version of a recipe.
import ./lines { Line }
import ./ratios { Measure, Ratio, Tally, known_total }
import ./shapes { Shape, shape_of }
import ./units

pub type Recipe {
  pub readonly key id: Text,
  pub readonly title: Text,
  pub readonly cook: Text,
  pub readonly lines: List<Line>,
  pub readonly shape: Shape,
}
  // The shape is kept to save working it out again, so it has to be the one that the lines give.
  claim shape_of(@lines) == @shape

// Returns none if there's no flour to measure against.
pub fn Recipe.of(id: Str, title: Str, cook: Str, take lines: List<Line>) -> Recipe? {
  claim (result is none) == (known_total(lines, :part(:flour)) == 0)
  claim if result is some(recipe) { recipe.lines == lines }

  shape = try shape_of(lines)
  Recipe { id, title, cook, lines, shape }
}

pub fn Recipe.ratio(self, measure: Measure) -> Ratio { ratios.ratio(@lines, measure.part) }

pub fn Recipe.flag_count(self) -> Int { @lines.count(line => line.is_flagged()) }

pub fn Recipe.known_grams(self, tally: Tally) -> F64 {
  units.in_grams(known_total(@lines, tally)) / 100.0
}

pub fn Recipe.flour_grams(self) -> F64 { @known_grams(:part(:flour)) }
