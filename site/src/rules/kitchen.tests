// Builds lines and recipes for the rules' tests, without going through the reader.
import ./folding { Shelf }
import ./lines { Line, convert }
import ./pantry { Staple }
import ./recipes { Recipe }
import ./units { Amount }

pub fn grams(count: Int, food: Staple?, name: Str = "") -> Line {
  Line {
    text: name,
    reading: convert(name, food?.food(), Amount { quantity: count * units.one, unit: :gram }),
  }
}

pub fn some_of(food: Staple?) -> Line {
  name = food?.label else "mystery"
  Line { text: "some {name}", reading: convert(name, food?.food(), none) }
}

// With 100 g of flour, each gram of anything else is one point.
pub fn loaf(id: Str, rest: List<Line>, flour: Int = 100) -> Recipe {
  Recipe.of(id, id, "", [grams(flour, :white_flour)] + rest) else panic("It has flour.")
}

pub fn with_sugar(count: Int) -> Recipe { loaf("{count}", [grams(count, :white_sugar)]) }

pub fn groups_of(recipes: [Recipe]) -> List<Size> { Shelf().plus(recipes).groups }
