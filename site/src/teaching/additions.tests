// Tries to make an answer lose one of the amounts that a line adds up.
import ../rules/pantry { Staple }
import ../rules/search { Wish }
import ../testing/cooks { Hand, Item, classic, filled }
import ../testing/readback { answering, ratios_of, recipe, recipe_with, summaries }

test "an answer doesn't lose the second half of a line" {
  (row, label) = each(
    ("1/2 cup sugar + 100 g brown sugar", "white sugar"),
    ("100 g butter + 100 ml oil", "butter"),
    ("1/4 cup sugar, plus 4 tbsp", "white sugar"),
  )
  expect recipe_with(answering([(row, label)]), "2 cups flour\n{row}").lines[1].is_flagged()
}

test "butter that's creamed with sugar isn't less sweet than the classic" {
  row = "1/2 cup butter, creamed with 1 1/2 cups sugar"
  text = classic.replace("1 cup sugar\n1/2 cup butter", row)
  creamed = recipe_with(answering([(row, "butter")]), text)
  expect ratios_of(creamed) == "unknown, unknown, unknown"
  expect not Wish { sugar: :less }.is_met(recipe([classic]), creamed)
}

test "an answer for an amount that's said again doesn't hold for one that's added" {
  again = "1 cup mashed banana (about 2 bananas)"
  text = "2 cups flour\n{again}\n2 bananas + 1 cup mashed banana"
  lines = recipe_with(answering([(again, "banana")]), text).lines
  expect lines.map(line => line.is_flagged()) == [false, false, true]
}

// Whatever she answers, the row is still flagged in a way that leaves every ratio open.
fn check_nothing_is_lost(row: Str, foods: [Staple]) {
  for food in foods {
    loaf = recipe_with(answering([(row, food.label)]), "2 cups flour\n{row}")
    expect (row, food, ratios_of(loaf)) == (row, food, "unknown, unknown, unknown")
  }
}

const joins: List<Text> = [
  "_ + ?", "_ & ?", "_ and ?", "_, plus ?", "_ (plus about ?)", "_, creamed with ?",
  "_, then another ?",
]

// These only add if what follows is another food.
const lists: List<Text> = ["_, ?", "_; ?", "_ dissolved in ?", "_ ?"]

// As water, each of these is 120 g, so any could pass for another said again.
const like_amounts: List<Text> = [
  "1/2 cup", "8 tbsp", "120 g", "120 ml", "1 (120 g) jar", "120 g (4 oz)",
]

test "no answer takes an amount that's added for the first one said again" {
  set_time_limit(120s)
  form = (joins + lists)[each(0..joins.size + lists.size)]
  for first in like_amounts {
    for second in like_amounts {
      for other in ["milk", "stout", "coconut water"] {
        row = filled(form, "{first} water", "{second} {other}")
        check_nothing_is_lost(row, [:plain_water, :milk])
      }

      if not joins.has(form) { continue }
      for rest in ["", " stout"] {
        check_nothing_is_lost(filled(form, "{first} stout", "{second}{rest}"), [:plain_water])
      }
    }
  }
}

test "no answer loses a second food, however its amount is written" {
  row = each(
    "3 eggs and a white",
    "2 eggs, a banana",
    "1 cup yogurt plus half a mango",
    "1/2 cup butter and a cup of sugar",
    "1/2 cup butter with a drizzle of honey",
    "1/2 cup butter, some sugar",
    "1/2 cup each butter and sugar",
    "butter and sugar, 100 g each",
    "butter: 1/2 cup, jaggery: 100 g",
    "butter 1/2 cup sugar 100 g",
    "1/2 cup butter, sugar (100 g)",
    "1/2 cup butter (100 g sugar)",
    "1/2 cup jaggery (100 g more)",
    "1/2 cup sugar, about 100 g jaggery",
    "1/2 cup sugar as well as 100 g",
    "1 cup raisins (soaked in 2/3 cup tea)",
    "1/2 cup brown sugar, 100 g sugar",
    "1/2 cup + 100 g jaggery",
    "1/2 cup butter + 1/7 cup sugar",
    "1/2 cup butter or oil + 1/2 cup sugar",
    "1/2 cup butter or lard, 1/2 cup sugar",
    "1/2 cup butter or oil beaten into 1/2 cup sugar",
    "1/2 cup butter or 1/3 cup oil, plus 1 cup sugar",
    "1/2 cup butter (or oil) and 100 g sugar",
    "1 cup sugar + 1/2 cup butter or 1/3 cup oil",
  )
  check_nothing_is_lost(row, [:butter, :oil, :white_sugar, :egg])
}

test "no answer loses either of any two lines that are joined into one" (
  first: Item,
  second: Item,
  hand: Hand,
  other: Staple,
  pick: u8,
) {
  set_time_limit(120s)
  if first.form == :to_taste or second.form == :to_taste { return }

  plain = Hand { ..hand, layout: :amount_first }
  form = joins[Int(pick) % joins.size]
  row = filled(form, first.written(1, plain), second.written(1, plain))
  check_nothing_is_lost(row, [first.food else other, second.food else other])
}

test "a choice, a sum and an amount that's said again can be answered" {
  (row, label, expected) = each(
    ("1 cup mashed banana (about 2 bananas)", "banana", "225 g banana"),
    ("1 cup mashed banana, 2 bananas", "banana", "225 g banana"),
    ("3 bananas (350 g without skins)", "banana", "350 g banana"),
    ("3 bananas, about 350 g of flesh", "banana", "350 g banana"),
    ("3 bananas, crushed with a potato masher", "banana", "354 g banana"),
    ("1 cup banana, cut into chunks (220 g)", "banana", "220 g banana"),
    ("Wet: 3 bananas (350 g)", "banana", "350 g banana"),
    ("1 cup (2 sticks) vegan butter, 225 g", "butter", "225 g butter"),
    ("1 cup jaggery, 200 g, crumbled", "brown sugar", "200 g brown sugar"),
    ("1 cup plus 2 tbsp jaggery", "brown sugar", "240 g brown sugar"),
    ("1 cup jaggery, plus more for dusting (see note 2)", "brown sugar", "213 g brown sugar"),
    ("1 cup jaggery = 200 g panela", "brown sugar", "200 g brown sugar"),
    ("1 cup half and half (240 ml)", "milk", "244 g milk"),
    ("1 cup vanilla yogurt (250 g)", "yogurt", "250 g yogurt"),
    ("2 cans (15 oz each) squash", "pumpkin purée", "851 g pumpkin purée"),
    ("1/2 cup butter or 1/3 cup oil", "vegetable oil", "73 g vegetable oil"),
    ("1/2 cup butter or use 1/3 cup oil", "vegetable oil", "73 g vegetable oil"),
    ("1 cup buttermilk or 1 cup milk + 1 tbsp vinegar", "buttermilk", "245 g buttermilk"),
    ("1 cup kefir (or milk + 1 tbsp vinegar)", "buttermilk", "245 g buttermilk"),
  )
  expect summaries(answering([(row, label)]), row) == [expected]
}

test "a choice that adds two amounts isn't weighed as one of them" {
  row = each("1 cup honey or 1/2 cup sugar + 100 g jaggery", "1 cup agar (or sugar + 200 g jam)")
  check_nothing_is_lost(row, [:white_sugar])
}
