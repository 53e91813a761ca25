// Where a recipe's sugar, fat or water comes from.
import ./pantry { Food, Staple }
import ./ratios { Measure, known_total }
import ./recipes { Recipe }
import ./shapes { share_of }

pub data Source { food: Food, points: Int }

// The largest source comes first. Each is rounded by itself, so they may not quite add up.
pub fn sources(recipe: Recipe, measure: Measure) -> List<Source> {
  if recipe.ratio(measure) == :unknown { return [] }

  flour = known_total(recipe.lines, :part(:flour))
  var all = List<Source>()
  for line in recipe.lines {
    if line.reading is :weighed(food, _) and not all.any(source => source.food == food) {
      all.push(Source { food, points: share_of(recipe.lines, :part_of(measure.part, food), flour) })
    }
  }

  all.retain(source => source.points > 0)
  all.sorted_by(source => (-source.points, place_in_pantry(source.food)))
}

fn place_in_pantry(food: Food) -> Int {
  if food.staple is some(staple) { Int(staple) } else { Staple.all.size }
}
