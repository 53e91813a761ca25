// Tries to make the reader lose an ingredient in each of the things that it passes over.
import ../rules/pantry { Staple }
import ../rules/units
import ../testing/cooks { filled }
import ../testing/readback { is_wide_open, summary }
import ./reader { read_line, read_list }
import ./vocabulary { food_named, names_of }

// None stands for a food that isn't in the pantry.
fn name_of(food: Staple?) -> Text { food?.label else "jaggery" }

fn pantry_and_more() -> List<Staple?> { Staple.all.map(food => some(food)) + [none] }

test "a heading is passed over" {
  row = each(
    "INGREDIENTS",
    "Wet ingredients:",
    "For the cinnamon swirl:",
    "Topping (optional):",
    "Optional:",
    "Mix-ins:",
    "You will need:",
    "To serve:",
    "Notes:",
    "- For the banana bread:",
  )
  expect read_list(row) == []
}

test "an ingredient isn't taken for a heading because it ends in a colon" {
  form = each(
    "_:",
    "Some _:",
    "_ (optional):",
    "_ for the topping:",
    "_ to serve:",
    "_ and icing:",
    "For the topping, _:",
    "Topping, or _:",
    "Honey and _:",
    "1 cup _ icing:",
    "1/7 cup _ icing:",
  )
  for food in pantry_and_more() {
    row = form.replace("_", name_of(food))
    expect read_list(row).map(line => line.is_flagged()) == [true]
  }
}

test "no two foods on a line pass for one" {
  set_time_limit(120s)
  form = each("1 cup _ and ?", "1 cup _, ?", "1 cup _ (200 g ?)", "1 cup _ with some ?")
  for first in pantry_and_more() {
    for second in pantry_and_more() {
      row = filled(form, name_of(first), name_of(second))
      expect is_wide_open(row)
    }
  }
}

const remarks: List<Text> = [
  "or oil",
  "or 3/4 cup coconut oil melted and cooled",
  "or more to taste",
  "such as Kerrygold",
  "preferably organic and unsalted",
  "see note 2",
  "see the tips below",
  "plus extra for greasing",
  "plus more for buttering the pan",
  "plus more to grease the loaf tin",
]

test "a remark that adds nothing is passed over" {
  form = each("_, ?", "_ (?)", "_ [?].", "_; ?.")
  for remark in remarks {
    row = filled(form, "1 cup butter", remark)
    expect read_line(row)?.reading == read_line("1 cup butter")?.reading
  }
}

test "all that follows an or in brackets is the other choice" {
  expect read_line("1 cup buttermilk (or 1 cup milk + 1 tbsp vinegar)")?.reading
    == read_line("1 cup buttermilk")?.reading
}

test "an ingredient can't be lost in a remark, or after one" {
  set_time_limit(120s)
  second = each(
    " and _",
    " & 2 _",
    " + _",
    " with _",
    " 1 cup _",
    " 1/7 cup _",
    " some _",
    ". _",
    ", _",
    " • 30 g _",
  )
  for remark in remarks {
    for food in pantry_and_more() {
      added = second.replace("_", name_of(food))
      expect is_wide_open("1 cup butter, {remark}{added}")
      expect is_wide_open("1 cup butter ({remark}){added}")
      expect remark.starts_with("or") or is_wide_open("1 cup butter ({remark}{added})")
    }
  }
}

test "a food isn't lost because a pan is mentioned" {
  form = each("a tin of _", "pan-toasted _", "_ for the pan", "_ for dusting", "a tin")
  for food in pantry_and_more() {
    expect is_wide_open("1 cup sugar, plus {form.replace("_", name_of(food))}")
  }
}

test "a second lot of a food isn't taken for the first one said again" {
  row = each(
    "1 cup sugar and 200 g for the top",
    "1 cup and 200 g sugar",
    "100 g and 3 oz sugar",
    "1 cup sugar, and about 14 tbsp",
    "1 cup sugar, 200 g for dusting",
    "1 cup sugar, 200 g to top",
    "1 cup sugar (for the topping 200 g)",
    "1 tbsp 2 tsp honey",
    "1/4 cup 3 tbsp honey",
    "1 lb, 15 oz flour",
    "1 kg, 900 g flour",
    "2 250 g bananas",
  )
  expect read_line(row)?.reading is some(:flagged(flag)) and flag.problem == :unclear_amount
}

test "an ingredient isn't lost to an equals sign that's about something else" {
  form = each(
    "2 cups _ (1 cup = 125 g _)",
    "2 cups _ [cup = 125 g _]",
    "2 cups _, 1/4 cup = 30 g _",
    "2 cups _, each cup = 125 g _",
    "2 cups _ and 2 eggs = 100 g egg",
    "2 cups _ = some salt",
    "2 cups _ = 1 cup panela",
  )
  for food in pantry_and_more() { expect is_wide_open(form.replace("_", name_of(food))) }
}

test "a food that can be weighed isn't swapped for the one after an equals sign" (
  written: Staple,
  other: Staple,
) {
  expect written == other or is_wide_open("1 cup {written.label} = 1 cup {other.label}")
}

test "a line that an equals sign doesn't settle keeps its own name" {
  expect read_line("1 cup jaggery = 200 g")?.reading is some(:flagged(flag))
    and flag.name == "jaggery"
}

test "a note after a portion doesn't make it stand for the whole line" {
  expect is_wide_open("3 bananas, 1 banana (peeled) = 120 g banana")
}

test "an equals sign about a portion settles nothing, whatever is noted about the portion" (
  food: Staple,
) {
  portion = each(", 1 cup", "; each cup", " - 1/4 cup", " (1 cup", ". A cup", " (sifted), 1 cup")
  for note in ["", " (packed)", ", level", " [chopped], well packed", ":"] {
    for start in ["3 cups {food.label}", "{food.label} (3 cups)"] {
      row = "{start}{portion}{note} = 125 g {food.label}"
      expect read_line(row)?.reading != some(:weighed(food.food(), 125 * units.gram))
    }
  }
}

test "butter and peanuts aren't peanut butter" {
  expect is_wide_open("1/2 cup butter, peanuts")
  expect summary("1/2 cup sugar, brown") == "107 g brown sugar"
  expect summary("1 cup walnuts, halves") == "117 g walnuts"
}

test "the start of any name can follow its end, unless it's written as a plural" {
  for food in Staple.all {
    for name in names_of(food).filter(name => not name.contains(" or ")) {
      words = name.split(' ').list()
      for at in 1..words.size {
        start = words[..at].map(word => "{word}").join(" ")
        end = words[at..].map(word => "{word}").join(" ")

        // "Confectioners" isn't a plural.
        if start == "confectioner" { continue }

        // "Milk, oat" and "dark chocolate, extra" are two lots even in the singular.
        is_two_foods = (food_named(start) is not none and food_named(end) is not none)
          or (end, start) == ("dark chocolate", "extra")
        for form in ["100 g _, ?", "100 g _ (?)", "100 g _, chopped; toasted ?"] {
          (single, plural) = (form.replace("?", start), form.replace("?", "{start}s"))
          expect (name, is_wide_open(plural.replace("_", end))) == (name, true)
          expect is_two_foods or summary(single.replace("_", end)) == "100 g {food.label}"
        }

        expect summary("100 g {end}, such as {start}s") == summary("100 g {end}")
      }
    }
  }
}

test "a plural that isn't moved in front can be in a name" {
  (row, expected) = each(
    ("100 g cranberries, dried", "100 g dried cranberries"),
    ("Topping: 100 g, oats, rolled", "100 g oats"),
    ("100 g cranberries, preferably dried cranberries", "100 g dried cranberries"),
    ("100 g milk, preferably oat (or blended oats)", "100 g oat milk"),
    ("100 g sugar, confectioners’", "100 g powdered sugar"),
    ("100 g sugar, brown, for the pans", "100 g brown sugar"),
  )
  expect summary(row) == expected
}
