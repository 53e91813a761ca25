// Where a recipe's sugar, fat or water comes from.
import ./pantry { Food }
import ./ratios { Measure, known_total }
import ./recipes { Recipe }
import ./shapes { share_of }

pub data Source { key food: Food, points: Int }

// The largest source comes first. Each is rounded by itself, so they may not quite add up.
pub fn sources(recipe: Recipe, measure: Measure) -> List<Source> {
  if recipe.ratio(measure) == :unknown { return [] }

  flour = known_total(recipe.lines, :part(:flour))
  all = Food.all.map(food => Source {
    food,
    points: share_of(recipe.lines, :part_of(measure.part, food), flour),
  })

  all.filter(source => source.points > 0).sorted_by(source => -source.points)
}
