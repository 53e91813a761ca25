import ./readback { ratios_of, recipe, summary }

test "85% chocolate has little sugar" {
  row = each("200 g 85% chocolate", "200 g dark chocolate (85% cocoa)")
  expect ratios_of(recipe(["2 cups flour", row])) == "12%, 38%, 13%"
}

test "the percentage says which chocolate it is" {
  (row, expected) = each(
    ("100 g 60% chocolate", "100 g dark chocolate"),
    ("100 g 75% chocolate", "100 g dark chocolate"),
    ("100 g 50% chocolate", "100 g chocolate chips"),
    ("100 g 100% chocolate", "unknown_food"),
  )
  expect summary(row) == expected
}
