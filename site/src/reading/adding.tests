// Tries to make an answer lose one of the amounts that a line adds up.
import ../rules/search { Wish }
import ./readback { ratios_of, recipe, recipe_with }
import ./taught { Taught }

fn answering(row: Str, label: Str) -> Taught {
  var hers = Taught {}
  hers.answer(row, label)
  hers
}

test "an answer doesn't lose the second half of a line" {
  (row, label) = each(
    ("1/2 cup sugar + 100 g brown sugar", "white sugar"),
    ("100 g butter + 100 ml oil", "butter"),
    ("1/4 cup sugar, plus 4 tbsp", "white sugar"),
  )
  expect recipe_with(answering(row, label), "2 cups flour\n{row}").lines[1].is_flagged()
}

test "butter that's creamed with sugar isn't less sweet than the classic" {
  row = "1/2 cup butter, creamed with 1 1/2 cups sugar"
  creamed = recipe_with(answering(row, "butter"), "2 cups flour\n3 bananas\n{row}\n2 eggs")
  classic = recipe(["2 cups flour", "3 bananas", "1 cup sugar", "1/2 cup butter", "2 eggs"])
  expect ratios_of(creamed) == "unknown, unknown, unknown"
  expect not Wish { sugar: :less }.is_met(classic, creamed)
}

test "an answer for an amount that's said again doesn't hold for one that's added" {
  again = "1 cup mashed banana (about 2 bananas)"
  text = "2 cups flour\n{again}\n2 bananas + 1 cup mashed banana"
  lines = recipe_with(answering(again, "banana"), text).lines
  expect lines.map(line => line.is_flagged()) == [false, false, true]
}
