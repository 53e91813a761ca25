import ../rules/kitchen { groups_of }
import ../rules/pantry { Staple }
import ../testing/readback { ratios_of, recipe, summary }

test "85% chocolate has little sugar" {
  row = each("200 g 85% chocolate", "200 g dark chocolate (85% cocoa)")
  expect ratios_of(recipe(["2 cups flour", row])) == "12%, 38%, 13%"
}

test "the percentage says which chocolate it is" {
  (row, expected) = each(
    ("100 g 60% chocolate", "100 g dark chocolate"),
    ("100 g 75% chocolate", "100 g dark chocolate"),
    ("100 g 50% chocolate", "100 g chocolate chips"),
    ("100 g 100% chocolate", "unknown_food"),
  )
  expect summary(row) == expected
}

// In a form, # is the percentage and _ is the food.
const forms: List<Text> = [
  "100 g #% _",
  "100g #% cocoa _, chopped",
  "100 g _ (#%)",
  "100 g _ (#% cocoa)",
  "100 g _, preferably #% cocoa",
  "100 g _ (#%, or 95% carob)",
  "100 g _ (or 99% carob) [#%]",
  "2 (50 g) bars #% _",
  "#% _: 100 g",
]

fn marked(form: Str, tenths: Int, name: Str) -> Text {
  percentage = if tenths % 10 == 0 { "{tenths / 10}" } else { "{tenths / 10}.{tenths % 10}" }
  form.replace("#", percentage).replace("_", name)
}

test "plain or dark chocolate goes by its percentage from 60 up, wherever that stands" {
  set_time_limit(120s)
  (lowest, highest, expected) = each(
    (600, 750, "100 g dark chocolate"),
    (751, 900, "100 g extra-dark chocolate"),
    (901, 1000, "unknown_food"),
  )
  name = each(
    "chocolate",
    "plain chocolate",
    "dark chocolate",
    "bittersweet chocolate",
    "chocolate chips",
  )
  for tenths in lowest..=highest {
    if tenths % 10 > 1 and tenths % 10 != 9 { continue }
    for row in forms.map(form => marked(form, tenths, name)) {
      expect (row, summary(row)) == (row, expected)
    }
  }
}

type Tenths = Int where 0 <= it <= 1000

test "any other percentage changes nothing" (food: Staple, tenths: Tenths) {
  is_graded = food.kind == :chocolate and food is not :milk_chocolate | :white_chocolate
  for form in forms {
    row = marked(form, if is_graded { tenths % 600 } else { tenths }, food.label)
    expect (row, summary(row)) == (row, summary(marked(form.replace("#%", ""), 0, food.label)))
  }
}

test "chocolate is flagged if its percentage is in doubt, or there's cocoa beside it" {
  row = each(
    "100 g chocolate (70%-85%)",
    "100 g 50% chocolate (70% cocoa)",
    "100 g 1/7% chocolate",
    "100 g 85% chocolate, cocoa",
    "100 g chocolate (85% cocoa) and cocoa",
    "70-85% chocolate bars (100 g)",
    "30-40% milk chocolate bars (100 g)",
    "100 g 85% hot chocolate",
    "50 g dark chocolate, extra",
    "Extras: dark chocolate, 50 g",
  )
  expect summary(row) is "unknown_food" | "unclear_amount"
}

test "flagged chocolates of different percentages are different recipes" {
  loaves = [
    recipe(["2 cups flour", "100 g 95% chocolate"]),
    recipe(["4 cups flour", "200 g chocolate (95% cocoa)"]),
    recipe(["2 cups flour", "100 g 100% chocolate"]),
  ]
  expect groups_of(loaves) == [0, 0, 1]
}

test "a weight that the baker gave to chocolate stands" (food: Staple) {
  start = each(
    "200 g dark chocolate (85% cocoa)",
    "200 g 100% cocoa chocolate",
    "200 g extra dark chocolate",
  )
  expect summary("{start} = 180 g {food.label}") == "180 g {food.label}"
  expect summary("200 g 85% chocolate = 180 g chocolate chips") == "180 g chocolate chips"
}
