// Tries to make the reader give a line a weight or a food that the cook didn't mean.
import unicode
import ../rules/pantry { Staple }
import ../rules/search { Wish }
import ../rules/units
import ../testing/cooks { classic, filled }
import ../testing/readback { answering, is_wide_open, recipe, summaries, summary }
import ./reader { read_line }

// Returns none if the row is flagged.
fn grams_in(row: Str) -> Int? {
  line = read_line(row) else panic("An ingredient is never passed over.")
  :weighed(_, weight) = line.reading else return none
  weight / units.gram
}

test "a 1/2 cup is half a cup" {
  expect grams_in("a 1/2 cup of sugar") == 100
  expect grams_in("two 1/4 cups sugar") is none
}

// Each has its weight of water, for a cup.
const parts_of_a_cup: List<(Text, Int)> = [
  ("1/8", 30), ("¼", 60), ("1/3", 80), ("1/2", 120), ("½", 120), (".5", 120), ("0.25", 60),
  ("0,75", 180),
]

test "a count before a measure is never added to it" {
  (word, count) = each(("a", 1), ("An", 1), ("one", 1), ("two", 2), ("three", 3), ("2", 2))
  for (part, grams) in parts_of_a_cup {
    // Digits before a fraction are a mixed number.
    if word == "2" and not part.has('.') and not part.has(',') { continue }
    for form in ["_ ? cup water", "_ ?-cup water", "_-? cups water", "water: _ ? cups"] {
      row = filled(form, word, part)
      expect (row, grams_in(row) else count * grams) == (row, count * grams)
    }
  }
}

test "1-8 oz is one packet, and not four and a half ounces" {
  expect grams_in("1-8 oz cream cheese") is none
}

const packet_sizes: List<Text> = ["7 oz", "8 oz", "14 oz", "15.5 oz", "250 g", "397 g", "400 ml"]

// Bananas can be counted too, so there the size could pass for the count said again.
test "a count of packets weighs them all, or is flagged" {
  (count, food) = (each(1, 2), each("condensed milk", "bananas"))
  for size in packet_sizes {
    packet = grams_in("{size} {food}") else panic("A packet can be weighed.")
    for form in ["#-? _", "# - ? _", "#–? _", "# ? _", "_ #-?", "_: # ?"] {
      row = form.replace("#", "{count}").replace("?", size).replace("_", food)
      expect (row, grams_in(row) else count * packet) == (row, count * packet)
    }
  }
}

// Text that's copied from a PDF can have a soft hyphen for each of its hyphens.
test "a mark beside a number isn't dropped" {
  expect grams_in("1\u{ad}1/2 cups sugar") == 300
  expect grams_in("2# bananas") is none and grams_in("7\" banana") is none
}

// These are the marks of Latin-1, and Unicode's spaces, dashes and quotes. The marks that only set
// the direction of text are left out, since nobody sees them.
const mark_ranges = [
  (0x21, 0x2f), (0x3a, 0x40), (0x5b, 0x60), (0x7b, 0xbb), (0x2000, 0x200d), (0x2010, 0x2027),
  (0x202f, 0x205f),
]

fn marks() -> List<Text> {
  var found = List<Text>()
  for (first, last) in mark_ranges {
    for code in first..=last {
      found.push("{Char.of(u32(code)) else panic("It's a character.")}")
    }
  }

  found
}

test "no mark runs two numbers together, except the apostrophe of Swiss thousands" {
  expect marks().filter(mark => grams_in("2{mark}3 g sugar") == 23) == ["'", "’"]
}

test "only spaces and punctuation are passed over after a number" {
  punctuation = "!&'’()*,.:;=?[]\{}_|/\u{2044}-\u{ad}\u{2010}\u{2011}\u{2012}–—"
  passed = marks().filter(mark => grams_in("2{mark} bananas") is not none)
  expect passed.filter(mark => not punctuation.contains(unicode.trim(mark))) == []
}

test "a stick of cinnamon isn't the size of a stick of butter, even in a sum" {
  expect grams_in("1 stick plus 1 tsp cinnamon") is none
  expect grams_in("1 stick plus 2 tbsp butter") == 141
}

test "what's left over after a cup or a liter isn't taken for the same amount again" {
  expect grams_in("1 cup 14 tbsp sugar") is none
  expect grams_in("1 l 900 ml water") is none
  expect grams_in("1 cup (14 tbsp) sugar") == 200
}

fn in_twelfths(count: Int) -> Text {
  if count % 12 == 10 {
    if count < 12 { "5/6" } else { "{count / 12} 5/6" }
  } else if count < 12 {
    "{count}/12"
  } else if count % 12 == 0 {
    "{count / 12}"
  } else {
    "{count / 12} {count % 12}/12"
  }
}

test "every remainder of a larger unit is counted, or is flagged" {
  (large, small, per_large) = each(
    ("lb", "oz", 16),
    ("kg", "g", 1000),
    ("l", "ml", 1000),
    ("l", "dl", 10),
    ("dl", "ml", 100),
    ("cup", "tbsp", 16),
    ("cup", "tsp", 48),
    ("stick", "tbsp", 8),
    ("stick", "tsp", 24),
    ("tbsp", "tsp", 3),
  )
  for twelfths in 1..12 {
    rest = "{in_twelfths(per_large * twelfths)} {small}"
    sum = grams_in("{in_twelfths(per_large * (12 + twelfths))} {small} butter")
      else panic("It's plain.")
    for form in [
      "1 _ ? butter", "1 _, ? butter", "butter: 1 _ ?", "1 _ butter ?", "butter (1 _ ?)",
    ] {
      row = filled(form, large, rest)
      expect (row, grams_in(row) else sum) == (row, sum)
    }
  }
}

test "a word that usually says nothing can make another food" {
  row = each(
    "1 cup hot chocolate",
    "1 cup frozen yogurt",
    "1 cup freshly grated coconut",
    "1/2 cup cinnamon topping",
    "1/4 cup sprinkles and 1 tsp salt",
  )
  expect is_wide_open(row)
}

test "a topping isn't the food that it's named for, but a food can be for a topping" {
  for food in Staple.all {
    for form in [
      "_ topping", "_ toppings", "_ dusting", "_ drizzle", "_ sprinkles", "sprinkles, _",
    ] {
      row = "100 g {form.replace("_", food.label)}"
      expect is_wide_open(row)
    }

    for form in [
      "100 g _ for topping",
      "100 g _ (topping)",
      "Topping: 100 g _",
      "100 g _, for dusting",
    ] {
      row = form.replace("_", food.label)
      expect grams_in(row) == 100
    }

    for form in ["a drizzle of _", "_, to sprinkle", "_, a generous sprinkle"] {
      row = form.replace("_", food.label)
      expect read_line(row)?.reading is some(:flagged(flag)) and flag.food == food.food()
    }
  }
}

test "a food is only still itself when it's hot, frozen or fresh if cooks use it that way" {
  (word, same, other) = each(
    (
      "hot",
      "butter, vegetable oil, honey, milk, water, brewed coffee, heavy cream",
      "cocoa, dark chocolate",
    ),
    (
      "frozen",
      "banana, blueberries, butter, egg white, pecans",
      "yogurt, Greek yogurt, orange juice",
    ),
    ("fresh", "banana, dates, egg, lemon juice, sour cream, nutmeg", "coconut"),
  )
  for form in ["100 g ? _", "100 g _, ?", "100 g _ (?)", "100 g ? plain _"] {
    (before, some(after)) = form.replace("?", word).cut('_') else panic("It has a blank.")
    for name in same.split_text(", ") { expect grams_in("{before}{name}{after}") == 100 }
    for name in other.split_text(", ") { expect is_wide_open("{before}{name}{after}") }
  }
}

test "a mixed number that has lost its space is flagged" {
  (row, expected) = each(
    ("11/2 cups flour", "unclear_amount"),
    ("21/4 cups flour", "unclear_amount"),
    ("12/3 cups sugar", "unclear_amount"),
    ("3/2 cups flour", "188 g white flour"),
    ("11/16 cup sugar", "unclear_amount"),
  )
  expect summary(row) == expected
}

test "any mixed number without its space keeps its value, or is flagged as its food" {
  (form, bottom) = (
    each(
      "# cups water",
      "water: #c",
      "#-40 cups water",
      "1 cup plus # cups water",
      "# (1 cup) jars water",
    ),
    each(2, 3, 4, 8, 16),
  )
  for whole in 1..=30 {
    for top in 1..bottom {
      spaced = form.replace("#", "{whole} {top}/{bottom}")
      for slash in ["/", "\u{2044}"] {
        row = form.replace("#", "{whole}{top}{slash}{bottom}")
        is_flagged =
          read_line(row)?.reading is some(:flagged(flag)) and flag.food == Staple.plain_water.food()
        expect (row, is_flagged or grams_in(row) == grams_in(spaced)) == (row, true)
      }
    }
  }
}

test "a fraction of a cup is weighed just if its top is one digit" {
  for bottom in [2, 3, 4, 8, 10, 12, 16] {
    for top in 1..=max(9, bottom) {
      expected: Int? = if top <= 9 { 240 * top / bottom } else { none }
      expect grams_in("{top}/{bottom} cups water") == expected
    }
  }
}

test "a lost space doesn't let an equals sign about a portion settle the line" {
  expect grams_in("11/2 cups flour, 1 cup = 125 g flour") is none
  expect grams_in("11/2 cups flour = 190 g flour") == 190
}

test "a lost space in another choice is passed over with it" {
  expect grams_in(each("1 cup butter (or 11/2 cups oil)", "1 cup butter, or 11/2 cups oil")) == 227
}

test "a slash that means or isn't read as a fraction" {
  (row, expected) = each(
    ("250/300 g sugar", "unclear_amount"),
    ("180/200g sugar", "unclear_amount"),
    ("3/4 bananas", "unclear_amount"),
    ("2/3 eggs", "unclear_amount"),
    ("7/6 large bananas", "unclear_amount"),
    ("250-300 g sugar", "275 g white sugar"),
    ("3/4 banana", "89 g banana"),
    ("¾ bananas", "89 g banana"),
    ("1 1/2 bananas", "177 g banana"),
    ("3/4 cup sugar", "150 g white sugar"),
  )
  expect summary(row) == expected
}

test "only a slash that was typed between two counts can mean or" {
  (row, expected) = each(
    ("½ bananas", "59 g banana"),
    ("half a banana", "59 g banana"),
    ("one and a half bananas", "177 g banana"),
    ("bananas: 3/4", "89 g banana"),
    ("1/02 bananas", "59 g banana"),
    ("1/2 bananas", "unclear_amount"),
  )
  expect summary(row) == expected
}

test "250/300 g of sugar isn't less sweet than a cup" {
  rest = classic.replace("1 cup sugar\n", "")
  (with_a_cup, sweeter) = (recipe([rest, "1 cup sugar"]), recipe([rest, "250/300 g sugar"]))
  expect not Wish { sugar: :less }.is_met(with_a_cup, sweeter)
}

test "two weights with a slash between them are flagged, and double as their range does" {
  form =
    each("# g sugar", "#g sugar", "sugar: # ml", "1 cup plus # tbsp sugar", "1 (# g) bag sugar")
  for low in [10, 11, 12, 25, 60, 100, 180, 250, 999] {
    for more in [1, 2, 5, 20, 50] {
      row = form.replace("#", "{low}/{low + more}")
      expect (row, grams_in(row)) == (row, none)
      double = recipe(["2 cups flour", "{2 * low}/{2 * (low + more)} g sugar"])
      expect recipe(["1 cup flour", "{low}/{low + more} g sugar"]).shape == double.shape
    }
  }
}

const counted_forms: List<Text> = [
  "# _",
  "# large _, chopped",
  "about # very ripe, large _",
  "# large or fresh _",
  "- # _ (or tofu)",
  "# extra ripe _",
  "# dark, spotty _",
  "# free-range _",
]

// She answers the line, in case it has a word that the page doesn't know.
fn answered_as(row: Str, food: Staple) -> Text { summaries(answering([(row, food.label)]), row)[0] }

test "a typed fraction of any counted food is flagged in the plural, and only then" {
  set_time_limit(120s)
  (typed, glyph) = each(("1/2", "½"), ("2/3", "⅔"), ("3/4", "¾"), ("5/6", "⅚"))
  for food in Staple.all.filter(food => food.each is not none) {
    for form in counted_forms {
      (single, plural) = (form.replace("_", food.label), form.replace("_", "{food.label}s"))
      expect (plural, answered_as(plural.replace("#", typed), food)) == (plural, "unclear_amount")
      for (number, same) in [
        (glyph, typed),
        ("1 {typed}", "1{glyph}"),
        ("1/3-{typed}", "⅓-{glyph}"),
        ("{typed} to 1", "{glyph} to 1"),
      ] {
        found = answered_as(plural.replace("#", number), food)
        expect found.ends_with(food.label) and found == answered_as(single.replace("#", same), food)
      }
    }
  }
}

test "a fraction with a unit, or with a plural that isn't its food, is weighed" {
  (row, expected) = each(
    ("3/4 cups bananas", "169 g banana"),
    ("1/2 dozen bananas", "708 g banana"),
    ("1/2 (1 lb) bags bananas", "227 g banana"),
    ("1/2 banana, cut into rounds", "59 g banana"),
    ("1/2 banana (see notes)", "59 g banana"),
    ("1/2 banana or dates", "59 g banana"),
    ("¾ bananas (or 3/4 cup applesauce)", "89 g banana"),
    ("half bananas", "59 g banana"),
  )
  expect answered_as(row, :banana) == expected
}

test "two percentages with a slash between them aren't under one percent" {
  expect summary("100 g 60/80% chocolate") == "unknown_food"
}
