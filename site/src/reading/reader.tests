import ../rules/pantry { Staple }
import ../rules/shapes { shape_of }
import ../testing/cooks { extreme_scraps, spaced_jumble }
import ../testing/readback { summary }

test "lines are read as cooks write them" {
  (row, expected) = each(
    ("2 cups all-purpose flour", "250 g white flour"),
    ("▢ 1½ c. (190g) Plain Flour, spooned & leveled", "190 g white flour"),
    ("Flour: 250 g", "250 g white flour"),
    ("140g/5oz caster sugar", "140 g white sugar"),
    ("3. 1 cup sugar, brown", "213 g brown sugar"),
    ("1/2 cup plus 2 tbsp sugar", "125 g white sugar"),
    ("2 sticks unsalted butter, plus extra for greasing", "227 g butter"),
    ("1 cup melted butter (or 3/4 cup oil)", "227 g butter"),
    ("1/2 cup peanut butter", "129 g peanut butter"),
    ("- 3 very ripe, large bananas, mashed with a fork", "402 g banana"),
    ("2-3 bananas", "295 g banana"),
    ("4 bananas (about 2 cups mashed)", "450 g banana"),
    ("two eggs, at room temperature", "100 g egg"),
    ("an extra-large egg", "56 g egg"),
    ("3 egg yolks", "51 g egg yolk"),
    ("4 fl. oz. 2% milk", "122 g milk"),
    ("1 cup all-purpose (plain) flour", "125 g white flour"),
    ("1 cup fresh or frozen blueberries", "148 g blueberries"),
    ("1 cup walnuts or pecans, toasted and chopped", "120 g mixed nuts"),
    ("1 cup (210 g) light or dark brown sugar", "210 g brown sugar"),
    ("1 lb 12 oz flour", "794 g white flour"),
    ("800 g/1 lb 12 oz flour", "800 g white flour"),
    ("1 lb (16 oz) flour", "454 g white flour"),
    ("4 oz (100 g) butter", "113 g butter"),
    ("1 cup 130 g flour", "130 g white flour"),
    ("1 cup walnuts (100 g) for the top", "100 g walnuts"),
    ("1 cup butter, melted and cooled (220 g)", "220 g butter"),
    ("1/4 tsp plus 1 cup sugar", "201 g white sugar"),
    ("1 dl plus 1 tbsp. water", "115 g water"),
    ("0 g sugar", "0 g white sugar"),
    ("a handful of walnuts = 30 g walnuts", "30 g walnuts"),
    ("3 bananas = 500 g banana", "500 g banana"),
    ("3 bananas = 350 g", "350 g banana"),
    ("2 cups flour (= 260 g)", "260 g white flour"),
    ("3 cups (190 g) flour = 190 g white flour", "190 g white flour"),
    ("140g/5oz panela = 140 g honey", "140 g honey"),
    ("1/2 cup plus 2 tbsp panela = 1/2 cup honey", "170 g honey"),
  )
  expect summary(row) == expected
}

// The drawn tests share the table of units with the reader, so these weights are worked out by
// hand.
test "each word for a unit or a size has its own weight" {
  (words, food, grams) = each(
    ("pinches", "water", 31),
    ("dashes", "water", 63),
    ("tsp, teaspoons", "water", 500),
    ("tbsp, tbs, tbl, tablespoons", "water", 1500),
    ("fl oz, fluid ounces", "water", 3000),
    ("c, cups", "water", 24_000),
    ("ml, milliliters, millilitres, g, gr, grams", "water", 100),
    ("dl", "water", 10_000),
    ("l, liters, litres, kg, kilos, kilograms", "water", 100_000),
    ("oz, ounces", "water", 2835),
    ("lb, lbs, pounds", "water", 45_360),
    ("sticks", "butter", 11_350),
    ("small", "egg", 3758),
    ("medium", "egg", 4400),
    ("large, big", "egg", 5000),
    ("extra large", "egg", 5615),
  )
  for word in words.split_text(", ") { expect summary("100 {word} {food}") == "{grams} g {food}" }
}

test "a food isn't mistaken for one that's named in it" {
  row = each(
    "1 cup apple butter",
    "1 cup banana chips",
    "1 cup chocolate milk",
    "1/2 cup maple syrup (sugar-free)",
    "1 cup milk, powdered",
    "1/2 cup butter or oil",
    "1 cup flour, honey to taste",
    "2 cups flour, 1 cup sugar",
    "100 g 砂糖",
    "1 cup oats and milk",
    "1 cup coconut or oil",
    "1 cup almonds, 200 g butter",
    "3 eggs and a white",
    "2 eggs, 2 whites",
    "1 cup butter, and peanuts",
  )
  expect summary(row) == "unknown_food"
}

test "an amount that's in doubt is flagged" {
  (row, expected) = each(
    ("a drizzle of honey", "no_amount"),
    ("honey, to taste", "no_amount"),
    ("a few bananas", "no_amount"),
    ("1 heaped cup sugar", "no_amount"),
    ("Honey:", "no_amount"),
    ("1 can pumpkin", "unsuitable_amount"),
    ("6 dates", "unsuitable_amount"),
    ("5000 kg sugar", "unsuitable_amount"),
    ("1 (4 oz) banana", "unclear_amount"),
    ("2 (4 oz) bananas", "unclear_amount"),
    ("1 cup sugar, plus 1/4 cup for dusting", "unclear_amount"),
    ("1/0 cup sugar", "unclear_amount"),
    ("3 cups (190 g) flour", "unclear_amount"),
    ("1/2 cup sugar and 1/2 cup for the top", "unclear_amount"),
    ("2 large eggs and 2 yolks", "unclear_amount"),
  )
  expect summary(row) == expected
}

test "only blank lines and headings are skipped" {
  list = read_list("Ingredients\r\n\r\nFor the batter:\r\n 1 egg \r\nMix well\r\n1 cup of this:")
  expect list.map(line => line.text) == ["1 egg", "Mix well", "1 cup of this:"]
  expect list.map(line => line.is_flagged()) == [false, true, true]
}

test "any jumble can be read" (picks: List<u8>, noise: Text) {
  _ = read_list(spaced_jumble(extreme_scraps, picks) + "\n" + noise)
}

const unit_words: List<Text> = [
  "", "large", "cups", "tbsp", "tsp", "g", "oz", "ml", "sticks", "cans", "heaped cups", "handfuls",
]

fn in_eighths(count: Int) -> Text {
  if count <= 9 {
    "{count}/8"
  } else if count % 8 == 0 {
    "{count / 8}"
  } else {
    "{count / 8} {count % 8}/8"
  }
}

// Each item is some eighths, a unit, and a food that may not be in the pantry.
fn written(items: [(u8, u8, Staple?)], times: Int) -> Text {
  rows = items.map(((eighths, unit, food)) => {
    "{in_eighths(times * eighths)} {unit_words[Int(unit) % unit_words.size]} {food?.label else "panela"}"
  })

  "{times} cups flour\n{rows.join("\n")}"
}

test "any list has the same shape when it's written out doubled" (items: List<(u8, u8, Staple?)>) {
  shape = shape_of(read_list(written(items, 1)))
  expect shape is not none and shape_of(read_list(written(items, 2))) == shape
}
