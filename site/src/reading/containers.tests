import ../rules/recipes { Recipe }
import ./readback { groups_of, ratios_of, recipe, summary }

test "a can with a size has that amount, times the count" {
  (row, expected) = each(
    ("1 (15 oz) can pumpkin", "425 g pumpkin purée"),
    ("1 can (15 oz) pumpkin", "425 g pumpkin purée"),
    ("1 15-oz can pumpkin", "425 g pumpkin purée"),
    ("15 oz can pumpkin", "425 g pumpkin purée"),
    ("2 cans (15 oz) pumpkin", "851 g pumpkin purée"),
    ("2 cans (15 oz each) pumpkin", "851 g pumpkin purée"),
    ("2 cans (30 oz total) pumpkin", "851 g pumpkin purée"),
    ("1 x 397g tin condensed milk", "397 g condensed milk"),
    ("1 can (400 ml) coconut milk", "377 g coconut milk"),
    ("1 can pumpkin", "unsuitable_amount"),
  )
  expect summary(row) == expected
}

fn loaf(times: Int, row: Str) -> Recipe {
  recipe(["{2 * times} cups flour", "{times} cups sugar", row])
}

test "a can folds with two of it and with one twice its size, but not with another size" {
  (food, small, large) = each(
    ("pumpkin", "85%, 1%, 165%", "90%, 1%, 308%"),
    ("jackfruit", "unknown, unknown, unknown", "unknown, unknown, unknown"),
  )
  loaves = [
    loaf(1, "1 (15 oz) can {food}"),
    loaf(2, "2 (15 oz) cans {food}"),
    loaf(2, "1 (30 oz) can {food}"),
    loaf(1, "1 (29 oz) can {food}"),
  ]
  expect groups_of(loaves) == [0, 0, 0, 1]
  expect loaves.map(loaf => ratios_of(loaf)) == [small, small, small, large]
}
