import ../rules/kitchen { groups_of }
import ../rules/pantry { Food, Staple }
import ../rules/search { Wish }
import ../teaching/taught { Taught }
import ../testing/cooks { classic, filled }
import ../testing/readback {
  answering, offered, ratios_of, recipe, recipe_with, summaries, summary,
}
import ./tokens { counted_tokens_of }
import ./vocabulary { food_named, names_of }

test "milk that's preferably condensed isn't less sweet than half a cup of sugar" {
  milky = recipe(["2 cups flour", "1 cup milk, preferably condensed"])
  sugared = recipe(["2 cups flour", "1/2 cup sugar"])
  expect ratios_of(milky) == "66%, 12%, 45%" and ratios_of(sugared).starts_with("40%")
  expect not Wish { sugar: :less }.is_met(sugared, milky)
}

test "a preference names the food if it can, and is otherwise passed over" {
  (row, expected) = each(
    ("1 cup flour (preferably whole wheat)", "120 g whole wheat flour"),
    ("1/2 cup oil, such as coconut or canola", "109 g coconut oil"),
    ("1 cup milk, preferably condensed milk", "306 g condensed milk"),
    ("1/2 cup butter, such as Kerrygold", "114 g butter"),
    ("1 cup yogurt, preferably vanilla", "245 g yogurt"),
  )
  expect summary(row) == expected
}

test "every or begins a choice, but only one that's a remark is dropped from the line's own words" {
  marked = counted_tokens_of("butter or oil (or ghee)")
  expect choices_in(marked).map(choice => words_in(choice.tokens_in(marked)).join(" "))
    == ["butter", "oil", "ghee"]
  expect own_clauses(marked).flat_map(clause => words_in(clause)) == ["butter", "or", "oil"]
}

test "a choice ends where its brackets close, however they're nested or broken" {
  (row, expected) = each(
    ("1/2 cup oil (or butter), such as coconut", "109 g coconut oil"),
    ("1/2 cup oil (or butter (unsalted)), such as coconut", "109 g coconut oil"),
    ("1/2 cup oil), such as coconut", "109 g coconut oil"),
    ("1/2 cup oil, or butter), such as coconut", "109 g coconut oil"),
    ("1/2 cup oil (or butter, such as coconut", "109 g vegetable oil"),
  )
  expect summary(row) == expected
}

// Each has a blank for the line's food, and one for what's preferred.
const preferring: List<Text> = [
  "100 g _, preferably ?",
  "100 g _ (such as ?)",
  "100 g _, sifted; preferably organic ? or any other",
  "100 g _ (or jaggery), preferably ?",
  "100 g (or 4 oz) _, such as ?",
  "100 g _, or more to taste, preferably ?",
  "_ [preferably ?]: 100 g",
]

// Here the preference is about another choice.
const offering: List<Text> = [
  "100 g _ (or jaggery, preferably ?)",
  "100 g _ (or jaggery (chopped), such as ?)",
  "100 g _, or jaggery (preferably ?)",
  "100 g _, such as Acme or ?",
]

test "any name can be split between a line and its preference, but not a choice's" {
  set_time_limit(120s)
  for food in Staple.all {
    for name in names_of(food).filter(name => not name.contains(" or ")) {
      // A line that begins with "half" begins with a number.
      words = name.replace("half", "halves").split(' ').list().map(word => "{word}")
      for at in 1..words.size {
        (start, end) = (words[..at].join(" "), words[at..].join(" "))
        for preferred in [start, name] {
          for row in preferring.map(form => filled(form, end, preferred)) {
            expect (row, summary(row)) == (row, "100 g {food.label}")
          }

          for row in offering.map(form => filled(form, end, preferred)) {
            expect (row, summary(row)) == (row, summary("100 g {end}"))
          }
        }
      }
    }
  }
}

test "a preference never swaps a food for an unrelated one" (food: Staple, other: Staple) {
  (name, preferred) = (names_of(food)[0], names_of(other)[0])
  if preferred.ends_with(" {name}") or food_named("{preferred} {name}") is not none { return }
  expect summary("100 g {name}, preferably {preferred}") == "100 g {food.label}"
}

test "a preference doesn't hide what would flag a line" {
  row = each(
    "1 cup oats, milk, preferably oat milk",
    "1 cup milk, preferably condensed and honey",
    "1 cup frozen yogurt, preferably Greek",
    "1 cup, preferably honey",
  )
  expect summary(row) == "unknown_food"
}

test "a preference for what isn't in the pantry is passed over" {
  expect summary("1 cup yogurt, preferably frozen Greek") == "245 g yogurt"
}

test "a weight that the baker gave stands, whether or not it's of the preferred food" {
  (row, expected) = each(
    ("1 cup milk, preferably condensed = 250 g milk", "250 g milk"),
    ("1 cup milk, preferably condensed = 300 g condensed milk", "300 g condensed milk"),
    ("1/4 cup syrup, preferably maple = 80 g honey", "80 g honey"),
    ("1 cup milk, preferably condensed = 300 g honey", "unknown_food"),
  )
  expect summary(row) == expected
}

test "half of a name isn't weighed as another food" {
  (row, expected) = each(
    ("1/2 cup oat (or any other milk)", "120 g oat milk"),
    ("1/2 cup melted coconut, or vegetable oil", "109 g coconut oil"),
    ("1 cup milk (or semisweet chocolate chips)", "170 g milk chocolate"),
  )
  expect summary(row) == "unknown_food" and offered(row)[0] == expected
}

test "oat milk doesn't make the classic less sweet" {
  row = "1/2 cup oat (or any other milk)"
  expect not Wish { sugar: :less }.is_met(recipe([classic]), recipe([classic, row]))
  hers = answering([(row, "oat milk")])
  expect ratios_of(recipe_with(hers, "{classic}\n{row}")) == "98%, 43%, 199%"
}

// Each has a blank for the start of a name, and one for its end.
const sharing: List<Text> = [
  "100 g _ (or any other ?)",
  "100 g _, or acme ?",
  "100 g _, sifted [or 90 g acme ?]",
  "100 g _ melted and cooled, or acme ?",
  "_ (or acme, or another ?): 100 g",
  "100 g _, plus more for the pan (or acme ?)",
  "1 (100 g) jar _ (or acme ?)",
]

test "any name can share its end with a choice, and is never weighed as its start" {
  set_time_limit(120s)
  form = sharing[each(0..sharing.size)]
  for food in Staple.all {
    for name in names_of(food).filter(name => not name.contains(" or ")) {
      words = name.split(' ').list().map(word => "{word}")
      for at in 1..words.size {
        (start, end) = (words[..at].join(" "), words[at..].join(" "))
        (row, meant) = (filled(form, start, end), "100 g {food.label}")
        is_offered = summary(row) == "unknown_food" and offered(row).has(meant)
        expect (row, is_offered or (food_named(start) == food and summary(row) == meant))
          == (row, true)

        // A plural never does.
        plural = filled(form, "{start}s", end)
        expect (plural, summary(plural)) == (plural, summary("100 g {start}s"))
      }
    }
  }
}

test "half of a name folds with the same words, and not with another end" {
  rows = ["1 cup oat (or any other milk)", "1 cup oat or milk", "1 cup oat (or rye flour)"]
  expect groups_of(rows.map(row => recipe(["2 cups flour", row]))) == [0, 0, 1]
}

test "any other choice is passed over" {
  (row, expected) = each(
    ("1/2 cup butter (or oil)", "114 g butter"),
    ("1/2 cup milk (or almond milk)", "122 g milk"),
    ("1 cup oats (or flour)", "90 g oats"),
    ("1 cup oats toasted and cooled (or almond flour)", "90 g oats"),
    ("1 egg (or egg whites)", "50 g egg"),
    ("1 cup light or dark brown sugar (or coconut sugar)", "213 g brown sugar"),
    ("1 tbsp vanilla (or almond extract)", "13 g vanilla"),
    ("1 cup agave, or maple syrup", "330 g agave syrup"),
  )
  expect summary(row) == expected
}

test "half of a name isn't weighed as a food of hers" {
  rice = Food { label: "rice", kind: :other_flour, fat: 1, sugar: 0, water: 12 }
  hers = Taught {
    foods: [rice, Food { ..rice, label: "rice milk" }, Food { ..rice, label: "soy" }],
  }

  (row, expected) = each(
    ("100 g rice (or any other milk)", "unknown_food"),
    ("100 g soy (or any other milk)", "unknown_food"),
    ("100 g rice (or pearl barley)", "100 g rice"),
  )
  expect summaries(hers, row) == [expected]
}
