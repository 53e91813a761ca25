import ../reading/reader { read_line }
import ../reading/tokens { counted_tokens_of }
import ../rules/pantry { Staple }
import ../testing/cooks { Hand, Item }
import ../testing/readback { label, summary }

fn summary_as(row: Str, staple: Staple) -> Text {
  label(read_as(counted_tokens_of(row), staple.food()))
}

test "an unknown food weighs what the same line would of the food that it's said to be" (
  item: Item,
  hand: Hand,
  staple: Staple,
) {
  row = Item { ..item, food: staple }.written(1, hand)
  line = read_line(row) else panic("An ingredient is never passed over.")
  unknown = line.text.replace(staple.label, "mystery mix")
  expect (unknown, read_as(counted_tokens_of(unknown), staple.food())) == (unknown, line.reading)
}

test "cans and words that aren't understood go by the rules for the food that's given" {
  (row, staple, expected) = each(
    ("2 (12 oz) jars honey or maple syrup", Staple.honey, "680 g honey"),
    ("2 cans (30 oz total) squash", Staple.pumpkin, "851 g pumpkin purée"),
    ("2 (45 g) coconut bars", Staple.coconut, "90 g shredded coconut"),
    ("1 cup mashed banana (about 2 bananas)", Staple.banana, "225 g banana"),
    ("2 large free-range eggs", Staple.egg, "100 g egg"),
    ("2 bananas, cut into chunks", Staple.banana, "236 g banana"),
    ("1 cup banana slices", Staple.banana, "225 g banana"),
    ("1 cup half and half", Staple.milk, "244 g milk"),
    ("100 g chocolate sprinkles", Staple.chocolate_chips, "100 g chocolate chips"),
    ("100 g 95% chocolate", Staple.extra_dark_chocolate, "100 g extra-dark chocolate"),
  )
  expect summary(row) == "unknown_food" and summary_as(row, staple) == expected
}

// Bananas can be counted, weighed and measured, so any misreading would give a weight.
test "an amount that's in doubt stays flagged, as the food that's given" {
  row = each(
    "a drizzle of plantain",
    "a sprinkle plantain",
    "1 heaped cup plantain sprinkles",
    "1 can plantain",
    "2 large jars plantain",
    "3-8 oz packets plantain",
    "2 1/2 lb bags plantain",
    "16 oz (2 packets) plantain",
    "plantain, half a 200 g bag",
    "3 plantains (1 lb bag)",
    "2 (4 oz) plantains",
    "2 x 200 g plantains",
    "2 plantains (200 g each)",
    "2 plantains, 200 g per plantain",
    "1 rounded cup plantain",
    "1 quart plantains",
    "2 plantain halves",
    "a baker's dozen plantains",
    "11/2 cups plantain",
    "1 cup plantain, 2 cups sugar",
    "2 cups plantain (1 cup = 225 g plantain)",
  )
  banana = Staple.banana.food()
  expect read_as(counted_tokens_of(row), banana) is :flagged(flag) and flag.food == banana
}
