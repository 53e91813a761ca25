import ./pantry { Staple }

fn weight(count: Int, unit: Unit, staple: Staple) -> Weight? {
  weigh(Amount { quantity: count * one, unit }, staple.food())
}

test "cups and counts become weights" {
  expect weight(2, :cup, :white_flour) == 250 * gram
  expect weight(1, :cup, :honey) == 340 * gram
  expect weight(3, :whole, :banana) == 354 * gram
  expect weight(2, :whole, :egg).map(it => in_grams(it).to_fixed(0)) == "100"
  expect weight(1, :pound, :butter).map(it => in_grams(it).to_fixed(1)) == "453.6"
}

test "the same amount weighs exactly the same in any unit" (food: Staple) {
  expect weight(3, :teaspoon, food) == weight(1, :tablespoon, food)
  expect weight(16, :tablespoon, food) == weight(1, :cup, food)
  expect weight(8, :fluid_ounce, food) == weight(240, :milliliter, food)
  expect weight(16, :pinch, food) == weight(5, :milliliter, food)
  expect weight(10, :deciliter, food) == weight(1, :liter, food)
  expect weight(16, :ounce, food) == weight(1, :pound, food)
  expect weight(1000, :gram, food) == weight(1, :kilogram, food)
}

test "a unit that doesn't suit the food gives no weight" {
  expect weight(2, :stick, :butter) == 227 * gram
  expect weight(2, :stick, :cinnamon) is none
  expect weight(2, :whole, :white_flour) is none
  expect weight(1, :package, :pumpkin) is none
  expect weight(1001, :kilogram, :white_flour) is none
}

test "a food of the baker's own has just the weights that she gave it" {
  duck_egg = Food { label: "duck egg", kind: :egg, each: 70, fat: 14, sugar: 1, water: 71 }
  expect weigh(Amount { quantity: 2 * one, unit: :whole }, duck_egg) == 140 * gram
  expect weigh(Amount { quantity: 2 * one, unit: :gram }, duck_egg) == 2 * gram
  expect weigh(Amount { quantity: 2 * one, unit: :cup }, duck_egg) is none
}
