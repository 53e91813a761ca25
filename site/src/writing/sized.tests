import ../exchange/exchange
import ../reading/vocabulary { spellings_of }
import ../rules/kitchen { groups_of }
import ../rules/pantry { Food, Staple }
import ../rules/sizing { weighed_banana }
import ../teaching/drafts { max_lines }
import ../teaching/taught { Taught }
import ../testing/cooks { Hand, Item, amount_scraps, classic, jumble }
import ../testing/readback { answering, recipe_with, summaries }

fn sized_text(text: Str, bananas: Bananas, hers: Taught = Taught {}) -> Text? {
  recipe = recipe_with(hers, text)
  sized(recipe, text, bananas, Lessons.of(hers), Shelf().plus([recipe]))?.text
}

fn sized_rows(rows: [Text], bananas: Bananas, hers: Taught = Taught {}) -> List<Text> {
  (sized_text(rows.join("\n"), bananas, hers: hers) else "").lines().map(row => "{row}")
}

const plantain = Food { label: "plantain", kind: :banana, each: 236, fat: 0, sugar: 15, water: 65 }

test "two lines of banana share the bananas that she has" {
  expect sized_rows(["250 g flour", "2 bananas", "100 g sugar", "1 banana, sliced"], 2)
    == ["167 g white flour", "157 g banana", "67 g white sugar", "79 g banana"]
}

test "a pinch isn't rounded to nothing" {
  expect sized_rows(["4 cups flour", "6 bananas", "a pinch of nutmeg", "1/4 tsp salt"], 1)
    == ["83 g white flour", "118 g banana", "0.02 g nutmeg", "0.3 g salt"]
}

test "headings and left-out lines are copied, and left-out banana isn't counted" {
  kept: List<Text> = ["", "For the topping:", "- 1 banana, for the top of it = not in the batter"]
  expect sized_rows(["2 cups flour", "2 bananas"] + kept + ["1 tbsp sugar"], 4)
    == ["500 g white flour", "472 g banana"] + kept + ["25 g white sugar"]
}

test "a line is written as the food that she said, and her own kind of banana counts" {
  var hers = Taught { foods: [plantain] }
  hers.answer("honey or maple syrup", "maple syrup")
  rows: List<Text> = [
    "300 g flour",
    "1 plantain",
    "1 banana",
    "1 cup honey or maple syrup",
    "a handful of nuts = 30 g walnuts",
  ]
  expect sized_rows(rows, 1, hers: hers)
    == ["100 g white flour", "79 g plantain", "39 g banana", "105 g maple syrup", "10 g walnuts"]
}

test "a recipe isn't sized while some of its banana can't be weighed" {
  row = each(
    "a few banana slices",
    "banana",
    "1 cup mashed banana (about 2 bananas)",
    "1 cup plantain",
    "2 bananas + 1 cup mashed banana",
  )
  expect sized_text("2 cups flour\n2 bananas\n{row}", 4, hers: Taught { foods: [plantain] }) is none
}

test "a flagged line that's left for her to multiply can't be counted at its old size" {
  row = each("3-8 oz packets yogurt", "1.250 g sugar", "1 cup 14 tbsp milk or 1 cup water")
  text = sized_text("2 cups flour\n3 bananas\n{row}", 4) else ""
  expect text.lines()[2] == "{row} (× 1 1/3)"
  hers = answering([(text.lines()[2], each("yogurt", "water"))])
  expect recipe_with(hers, text).lines[2].is_flagged()
}

test "a title has just its latest size" {
  expect title_for("Weekday Loaf", 1) == "Weekday Loaf for 1 banana"
  expect title_for("Mine for 1 banana", 30) == "Mine for 30 bananas"
  expect title_for("A loaf for old bananas", 2) == "A loaf for old bananas for 2 bananas"
}

// This is worked out from the ticket's words, in floating point.
fn check_sizing(text: Str, bananas: Bananas, hers: Taught) {
  before = recipe_with(hers, text).lines
  after = recipe_with(hers, sized_text(text, bananas, hers: hers) else "").lines
  of_banana =
    List.filled_by(before.size, at => at).filter(at => before[at].reading.food()?.kind == :banana)
  wanted = 118.0 * F64(bananas)
  times = wanted / of_banana.sum(at => grams_on(before[at]))
  expect after.size == before.size
  expect (of_banana.sum(at => grams_on(after[at])) - wanted).abs() <= F64(of_banana.size)
  for at, line in before {
    expect (line.text, after[at].is_flagged()) == (line.text, line.is_flagged())
    if line.is_flagged() { continue }
    expect after[at].reading.food() == line.reading.food()
    expect (grams_on(after[at]) - times * grams_on(line)).abs() < 0.500_001
    expect (grams_on(after[at]) == 0.0) == (grams_on(line) == 0.0)
  }
}

fn grams_on(line: Line) -> F64 {
  if line.reading is :weighed(_, weight) { units.in_grams(weight) } else { 0.0 }
}

test "every recipe of the exchange's can be sized" {
  set_time_limit(120s)
  for at, recipe in exchange.recipes() {
    check_sizing(recipe.lines.map(line => line.text).join("\n"), 1 + at % 30, Taught {})
  }
}

test "every food of the pantry's is read back from a sized list" {
  set_time_limit(120s)
  rows = Staple.all.map(food => "1/3 cup {food.label}")
  check_sizing(rows.join("\n"), each(1, 30), Taught {})
}

type Tenths = Int where 0 <= it <= 20_000

// With its flour and its banana, that's as long as a list can be.
type Rows = List<(Tenths, Staple?)> where it.size <= max_lines - 2

test "a sized list is read back with the bananas asked for, and all else in proportion" (
  rows: Rows,
  own: Food,
  bananas: Bananas,
) {
  set_time_limit(120s)
  hers = Taught { foods: [Food { ..own, label: "7-grain mix", staple: none }] }
  written =
    rows.map(((tenths, food)) => "{tenths / 10}.{tenths % 10} g {food?.label else "7-grain mix"}")
  check_sizing("1 cup flour\n1/3 cup banana\n{written.join("\n")}", bananas, hers)
}

// The groups of `others`, of the list, and of the list at this size. Then that size's text.
fn folded(others: [Text], text: Text, bananas: Bananas) -> (List<Size>, Text) {
  recipes = (others + [text]).map(list => recipe_with(Taught {}, list))
  list = sized(recipes[others.size], text, bananas, Lessons.of(Taught {}), Shelf().plus(recipes))
    else panic("It has banana.")
  (groups_of(recipes + [recipe_with(Taught {}, list.text)]), list.text)
}

test "a double is in whole grams if that keeps it in its group" {
  expect folded([], "1¾ cups flour\n3 bananas\n1 tsp baking soda", 6)
    == ([0, 0], "438 g white flour\n708 g banana\n9 g baking soda")
}

test "a double with a flagged amount has its flour exact, so that it folds" {
  expect folded([], "1¾ cups flour\n3 bananas\n1/2 cup jaggery\n1 tsp baking soda", 6)
    == ([0, 0], "437.5 g white flour\n708 g banana\n1 cup jaggery\n9 g baking soda")
}

test "a double at the edge of its group isn't rounded out of it" {
  first: Text = "100 g flour\n1 banana\n50 g shortening"
  (groups, text) = folded([first], "100 g flour\n1 banana\n54.4 g shortening", 2)
  expect (groups, text) == ([0, 0, 0], "200 g white flour\n236 g banana\n108.8 g shortening")
}

test "flour that can't be written exactly in grams is multiplied in its own words" {
  expect folded([], "1/8 cup flour\n3 bananas\n3/8 tsp oats\n3/8 heaped oz cookie", 9)
    == ([0, 0], "46 7/8 g white flour\n1062 g banana\n1 1/8 tsp oats\n1 1/8 heaped oz cookie")
}

test "a multiple isn't written with a fraction that would be flagged" {
  expect folded([], "1 cup flour\n1 tsp flour\n3 bananas\n5/16 cup jaggery", 9)
    == ([0, 0], "375 g white flour\n3 tsp flour\n1062 g banana\n5/16 cup jaggery (× 3)")
}

test "at the size that it already is, a flagged row is copied as it is" {
  expect sized_rows(["1 cup flour", "1 banana", "--"], 1)
    == ["125 g white flour", "118 g banana", "--"]
}

test "each of the exchange's recipes folds with its double" {
  set_time_limit(120s)
  shelf = Shelf().plus(exchange.recipes())
  lessons = Lessons.of(Taught {})
  for at, recipe in shelf.recipes {
    bananas = Bananas(2 * weighed_banana(recipe.lines) / (118 * gram))
    text = recipe.lines.map(line => line.text).join("\n")
    double = sized(recipe, text, bananas, lessons, shelf)?.text else ""
    expect (double, shelf.group_for(recipe_with(Taught {}, double).shape))
      == (double, shelf.groups[at])
  }
}

type Eighths = Int where 1 <= it <= 40
type Items = List<(Item, Hand)> where it.size <= 12

test "a list that's sized to a whole multiple folds with its original" (
  flour: Eighths,
  items: Items,
  is_tripled: Bool,
) {
  set_time_limit(120s)
  rows =
    items.filter(((item, _)) => item.food != :banana).map(((item, hand)) => item.written(1, hand))
  cups = numeral(flour * one / 8) else panic("It's in eighths.")
  text = "{cups} cups flour\n3 bananas\n{rows.join("\n")}"
  (groups, batch) = folded([], text, if is_tripled { 9 } else { 6 })

  expect (text, batch, groups) == (text, batch, [0, 0])
}

test "a double folds with its original, whether a flagged line is rewritten or ends in the factor" {
  row = each(
    "1 cup sugar, plus 1 tbsp for sprinkling",
    "3-8 oz packets yogurt",
    "1/2 cup honey or a cup of jaggery",
    "2 eggs & 1 yolk",
    "1 packet yeast dissolved in 1/4 cup warm water",
    "1 cup walnuts, toasted at 180C",
    "1/2 cup warm milk (40 C)",
    "100 g dark chocolate (70 percent cocoa)",
    "9x5 inch loaf pan",
  )
  text = "{classic}\n{row}"
  (groups, double) = folded([], text, 6)
  expect (double, groups) == (double, [0, 0])
  expect folded([text], double, 12).0 == [0, 0, 0]
}

// The list is sized by `times`, and the new list is doubled. All three are one recipe, whether or
// not she has answered the row.
fn check_multiples(row: Str, times: Int, food: Staple) {
  text = "1 1/4 cups flour\n1 banana\n{row}"
  hers = answering([(read_line(row)?.text else "", food.label)])
  for taught in [Taught {}, hers] {
    lines = recipe_with(taught, text).lines
    if weighed_banana(lines) != 118 * gram or lines.any(line => is_too_much(line, 2 * times)) {
      continue
    }

    larger = sized_text(text, Bananas(times), hers: taught) else continue
    largest = sized_text(larger, Bananas(2 * times), hers: taught) else panic("It has banana.")
    lists = [text, larger, largest]
    expect (lists, groups_of(lists.map(list => recipe_with(taught, list)))) == (lists, [0, 0, 0])
  }
}

// The reader refuses over a tonne, or a million of any unit.
fn is_too_much(line: Line, times: Int) -> Bool {
  count = if line.reading is :flagged(flag) { flag.amount?.quantity else 0 } else { 0 }
  grams_on(line) * F64(times) > 1_000_000.0 or count * times > 1_000_000 * one
}

type Times = Int where 2 <= it <= 15

test "a whole multiple folds with its original, whatever is on a line" (
  picks: List<(u8, Bool)>,
  times: Times,
  food: Staple,
) {
  set_time_limit(120s)
  check_multiples(jumble(amount_scraps, picks.first_items(12)), times, food)
}

test "a whole multiple folds with its original, however two lines are run together" (
  first: (Item, Hand),
  second: (Item, Hand),
  times: Times,
  food: Staple,
) {
  set_time_limit(120s)
  link = each(" or ", " + ", ", ", " or a cup of ")
  check_multiples(first.0.written(1, first.1) + link + second.0.written(1, second.1), times, food)
}

test "a line that ends in a whole factor takes its original's answer, at its own size" {
  row = "1/2 cup honey or an apple"
  text = "2 cups flour\n3 bananas\n{row}"
  double = sized_text(text, 6) else ""
  expect double.lines()[2] == "{row} (× 2)"
  hers = answering([(each(row, "{row} (× 2)"), "honey")])
  expect summaries(hers, double)[2] == "340 g honey"
  expect groups_of([text, double].map(list => recipe_with(hers, list))) == [0, 0]
}

test "a line that's sized again has one factor" {
  (bananas, ending) = each((12, " (× 4)"), (4, " (× 1 1/3)"), (3, ""))
  expect sized_rows(["4 cups flour", "6 bananas", "3-8 oz packets yogurt (× 2)"], bananas)[2]
    == "3-8 oz packets yogurt{ending}"
}

test "a factor that's undone leaves no ending" {
  expect sized_rows(["2 cups flour", "3 bananas", "1 cup walnuts, toasted at 180C (× 3)"], 1)
    == ["83 g white flour", "118 g banana", "1 cup walnuts, toasted at 180C"]
}

test "a note is kept after nested brackets or a stray one, and a name is kept before a factor" {
  rows: List<Text> = [
    "2 cups flour",
    "3 bananas",
    "1/2 cup butter (or oil (such as olive)), for greasing",
    "1/2 cup walnuts), for topping",
    "1 tsp ground ginger (× 2)",
  ]
  expect sized_rows(rows, 6) == [
    "500 g white flour",
    "708 g banana",
    "227 g butter, for greasing",
    "117 g walnuts, for topping",
    "8 g ground ginger",
  ]
}

test "a sized list says which spice, and what isn't for the batter" {
  rows: List<Text> = [
    "2 cups bread flour", "3 bananas", "1 tsp ground ginger", "1/2 tsp ground cloves",
    "2 tbsp sugar, for topping", "1/2 cup walnuts (optional)",
    "1/2 cup butter, plus more for greasing",
  ]
  expect sized_rows(rows, 6) == [
    "500 g bread flour", "708 g banana", "4 g ground ginger", "2 g ground cloves",
    "50 g white sugar, for topping", "117 g walnuts (optional)", "227 g butter",
  ]
  check_sizing(rows.join("\n"), 6, Taught {})
}

// Each has a blank for a name, and is followed by what its double ends in.
const noted: List<(Text, Text)> = [
  ("50 g _", ""),
  ("50 g _, chopped (or acme), plus extra for dusting", ""),
  ("50 g _ for the topping", ", for topping"),
  ("For greasing the pan: 50 g _", ", for greasing"),
  ("- 50g _ (for dusting; optional)", ", for dusting (optional)"),
  ("Optional: 50 g _ (× 1)", " (optional)"),
]

test "every name and note is kept, and is read back, however often the list is sized" {
  set_time_limit(120s)
  (form, ending) = noted[each(0..noted.size)]
  for food in Staple.all.filter(food => food != :banana) {
    for name in spellings_of(food) {
      kept = if name is "flour" | "sugar" | "oil" { "{food.label}" } else { name }
      text = "100 g rye flour\n1 banana\n{form.replace("_", name)}"
      double = sized_text(text, 2) else ""
      expect double.lines()[2] == "100 g {kept}{ending}"
      expect summaries(Taught {}, double)[2] == "100 g {food.label}"
      expect sized_text(double, 4)?.lines()[2] == "200 g {kept}{ending}"
    }
  }
}

test "a food that she didn't just name goes by its label, and a note is only kept for a whole line" {
  var hers = Taught { foods: [plantain, Food { ..plantain, label: "Fig Jam", kind: :syrup }] }
  for row in [
    "sultanas or figs", "sultanas, half for topping", "sultanas (soaking optional)",
    "sultanas and more for topping", "sultanas, extra for topping (optional)",
  ] {
    hers.answer(row, "raisins")
  }

  (row, expected) = each(
    ("50 g sugar, caster", "caster sugar"),
    ("50 g Confectioners’ Sugar", "confectioners sugar"),
    ("50 g plain flour", "white flour"),
    ("50 g flour, preferably bread", "white flour"),
    ("50 g bread flour, preferably organic", "bread flour"),
    ("50 g wheat flour, preferably whole", "whole wheat flour"),
    ("50 g chocolate (70% cocoa)", "dark chocolate"),
    ("1 (50 g) bag sultanas", "sultanas"),
    ("some sultanas = 50 g sultanas", "raisins"),
    ("50 g sultanas or figs", "raisins"),
    ("50 g fig jam, for topping", "Fig Jam, for topping"),
    ("50 g sultanas or figs (optional)", "raisins (optional)"),
    ("Butter, for greasing = 50 g butter", "butter, for greasing"),
    ("a handful of nuts for topping = 50 g pecans", "pecans, for topping"),
    ("50 g flour, for greasing and for dusting", "white flour, for greasing, for dusting"),
    ("40 g plus 10 g sugar, for topping", "white sugar, for topping"),
    ("50 g sugar, 1/4 cup, for topping", "white sugar, for topping"),
    ("50 g butter (plus more for greasing), optional", "butter (optional)"),
    ("50 g butter (or oil), for greasing", "butter, for greasing"),
    ("50 g butter (or oil, for greasing)", "butter"),
    ("50 g butter, plus more for greasing (optional)", "butter"),
    ("sugar: 40 g plus 10 g for topping", "white sugar"),
    ("40 g sugar, 2 tsp (10 g) for topping, in all = 50 g sugar", "white sugar"),
    ("50 g sultanas, half for topping", "raisins"),
    ("50 g sultanas (soaking optional)", "raisins"),
    ("50 g sultanas and more for topping", "raisins"),
    ("50 g sultanas, extra for topping (optional)", "raisins"),
  )
  expect sized_rows(["1 cup flour", "1 banana", row], 2, hers: hers)[2] == "100 g {expected}"
}
