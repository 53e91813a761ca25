import ../rules/search { Wish }
import ./readback { ratios_of, recipe, summary }

test "milk that's preferably condensed isn't less sweet than half a cup of sugar" {
  milky = recipe(["2 cups flour", "1 cup milk, preferably condensed"])
  sugared = recipe(["2 cups flour", "1/2 cup sugar"])
  expect ratios_of(milky) == "66%, 12%, 45%" and ratios_of(sugared).starts_with("40%")
  expect not Wish { sugar: :less }.is_met(sugared, milky)
}

test "a preference names the food if it can, and is otherwise passed over" {
  (row, expected) = each(
    ("1 cup flour (preferably whole wheat)", "120 g whole wheat flour"),
    ("1/2 cup oil, such as coconut or canola", "109 g coconut oil"),
    ("1 cup milk, preferably condensed milk", "306 g condensed milk"),
    ("1/2 cup butter, such as Kerrygold", "114 g butter"),
    ("1 cup yogurt, preferably vanilla", "245 g yogurt"),
  )
  expect summary(row) == expected
}
