import ../rules/pantry { Staple }
import ../rules/sizing { Bananas }
import ../teaching/taught { Taught }
import ../testing/cooks { Hand, Item, amount_scraps, jumble }
import ../testing/readback { answering }
import ./proofreading { lots_of }

fn times(row: Str, wanted: Int, had: Int) -> Text {
  line = read_line(row) else panic("It's a line.")
  expect (row, line.is_flagged()) == (row, true)
  rescaled(line, Factor { wanted, had }, Lessons.of(Taught {})) else "unscaled"
}

test "a flagged line's amounts are doubled, and its other numbers aren't" {
  (row, doubled) = each(
    ("1/2 cup jaggery", "1 cup jaggery"),
    ("1¾ cups (350g) Jaggery", "3 1/2 cups (700g) Jaggery"),
    ("Jaggery: 7.25 g", "Jaggery: 14.5 g"),
    ("½ cup honey or ⅓ cup jaggery", "1 cup honey or 2/3 cup jaggery"),
    ("1 cup jaggery (or 2 tbsp honey)", "2 cups jaggery (or 4 tbsp honey)"),
    ("1 cup ricotta or a cup of milk", "2 cups ricotta or 2 cups of milk"),
    ("1 cup lard or a neutral oil", "2 cups lard or a neutral oil"),
    ("1 cup plus 2 tbsp teff", "2 cups plus 4 tbsp teff"),
    ("1 lb 12 oz quince", "2 lb plus 24 oz quince"),
    ("2–3 tbsp stout", "5 tbsp stout"),
    ("4 fl oz stout", "8 fl oz stout"),
    ("two and a half pears", "5 pears"),
    ("half a cup of half and half", "1 cup of half and half"),
    ("a dozen figs", "24 figs"),
    ("Pinch of mace", "2 Pinches of mace"),
    ("a heaped tbsp of cocoa", "2 heaped tbsp of cocoa"),
    ("2 handfuls of walnuts", "4 handfuls of walnuts"),
    ("juice of 1 lemon", "juice of 2 lemon"),
    ("1 can pumpkin", "2 cans pumpkin"),
    ("2 (15 oz/425 g) cans jackfruit", "4 (15 oz/425 g) cans jackfruit"),
    ("2 cans jackfruit (30 oz total)", "4 cans jackfruit (60 oz total)"),
    ("400 ml can jackfruit", "800 ml can jackfruit"),
    ("1 can (15 oz) pumpkin or 2 cups squash", "2 cans (15 oz) pumpkin or 4 cups squash"),
    ("2 pears (200 g each)", "4 pears (200 g each)"),
    ("100 g 95% chocolate", "200 g 95% chocolate"),
    ("1 tsp five spice, see note 2", "2 tsp five spice, see note 2"),
    ("1 cup 7-grain cereal", "2 cups 7-grain cereal"),
    ("1 cup quince (1/2 inch cubes)", "2 cups quince (1/2 inch cubes)"),
    ("2 cups sugar (100 g)", "4 cups sugar (200 g)"),
  )
  expect times(row, 2, 1) == doubled
}

test "an amount that isn't a double is rounded as a cook would" {
  rows = ["1/2 cup jaggery", "2 cups jaggery", "100 g jaggery", "5 g yeast"]
  expect rows.map(row => times(row, 4, 3))
    == ["2/3 cup jaggery", "2 2/3 cups jaggery", "133 g jaggery", "6.7 g yeast"]
  expect rows.map(row => times(row, 2, 7))
    == ["0.14 cup jaggery", "0.57 cup jaggery", "29 g jaggery", "1.4 g yeast"]
}

test "a line whose amount is in doubt ends in the factor" {
  row = each(
    "3-8 oz packets jaggery",
    "2 1/2 lb bags sugar",
    "2 (4 oz) apples",
    "11/2 pears",
    "1/7 cup teff",
    "16 oz (2 packets) quark",
    "1 cup quince or an apple",
    "Preheat the oven to 350",
  )
  expect times(row, 4, 3) == "{row} (× 1 1/3)" and times(row, 3, 3) == "unscaled"
}

test "a line with no amount isn't scaled" {
  row = each("a handful of walnuts", "a little stout", "salt to taste", "Cooking spray", "2% milk")
  expect times(row, 2, 1) == "unscaled"
}

test "a scaled line stays flagged, and no later answer counts it at another size" (
  first: Item,
  other: Item?,
  hand: Hand,
  food: Staple,
  wanted: Bananas,
  had: Bananas,
) {
  set_time_limit(120s)
  choice: Text = if other is some(item) { " or {item.written(1, hand)}" } else { "" }
  row = Item { ..first, food: none }.written(1, hand) + choice
  check_answering(row, other?.food else food, Factor { wanted, had })
}

test "amounts that only just disagree can be rounded into agreeing" {
  check_answering("7/24 tsp quince (1/8 tbsp)", :cornstarch, Factor { wanted: 9, had: 11 })
}

fn check_answering(row: Str, food: Staple, factor: Factor) {
  line = read_line(row) else panic("It's a line.")
  text = rescaled(line, factor, Lessons.of(Taught {})) else line.text
  scaled = read_line(text) else panic("It's a line.")
  expect (text, scaled.is_flagged()) == (text, true)

  lessons = Lessons.of(answering([(line.text, food.label), (text, food.label)]))
  :weighed(_, after) = lessons.reread(scaled).reading else return
  :weighed(_, before) = lessons.reread(line).reading else {
    // Two amounts that only just disagreed may be rounded into agreeing. No other doubt is lost.
    expect lessons.reread(line).reading is :flagged(flag) and flag.problem == :unclear_amount
    expect lots_of(line.text, false).any(lot => lot.amounts.size > 1 and not lot.is_garbled)
    return
  }

  error = F64(after) * F64(factor.had) / (F64(before) * F64(factor.wanted)) - 1.0
  expect (line.text, text, error.abs() <= 0.050_001) == (line.text, text, true)
}

test "any jumble that's flagged is still flagged once it's scaled" (
  picks: List<(u8, Bool)>,
  wanted: Bananas,
) {
  set_time_limit(120s)
  row = jumble(amount_scraps, picks.first_items(12))
  line = read_line(row) else return
  text = rescaled(line, Factor { wanted, had: 3 }, Lessons.of(Taught {})) else return
  expect (row, text, read_line(text)?.is_flagged()) == (row, text, true)
}

test "a later amount isn't missed, and a temperature, a percentage or a pan isn't scaled" {
  (row, doubled) = each(
    ("2 eggs & 1 yolk", "4 eggs & 2 yolks"),
    (
      "1 packet yeast dissolved in 1/4 cup warm water",
      "2 packets yeast dissolved in 1/2 cup warm water",
    ),
    ("1 cup walnuts, toasted at 180C", "2 cups walnuts, toasted at 180C"),
    ("1/2 cup warm milk (40 C)", "1 cup warm milk (40 C)"),
    ("100 g dark chocolate (70 percent cocoa)", "200 g dark chocolate (70 percent cocoa)"),
    ("9x5 inch loaf pan", "9x5 inch loaf pan"),
  )
  check_doubling(row, doubled)
}

// It's either just as it should be, or is copied and ends in the factor.
fn check_doubling(row: Str, doubled: Str) {
  found = times(row, 2, 1)
  if found != "{row} (× 2)" { expect found == doubled }
}

// Each "#" is an amount, and no other number is.
const starts: List<Text> = [
  "# cups jaggery", "#00 g quince", "# pears", "# large duck eggs", "# packets yeast",
  "# (15 oz) cans jackfruit", "# cans jackfruit (15 oz)", "# c stout", "Jaggery: # tbsp",
  "# handfuls of figs", "# pears (200 g each)", "# pears, 200 g apiece", "a little stout", "Butter",
]

const later_amounts: List<Text> = [
  "# cups water",
  "#0 g sugar",
  "# eggs",
  "# figs",
  "# tsp",
  "# cans (15 oz) pumpkin",
  "# c milk",
]

const amount_links: List<Text> = [
  " & _", " and _", " + _", ", _", " with _", " dissolved in _", " - _", " (plus _)", " or _",
]

const other_numbers: List<Text> = [
  "180C", "180 c", "4 C", "350F", "350 degrees", "175°C", "gas 4", "350", "10 minutes", "8-10 mins",
  "8 or 9 min", "2 hrs", "1 1/2 hours", "30s", "two days old", "70%", "70 percent cocoa",
  "70 per cent", "80 proof", "9x5 inch", "9 x 5", "9 by 5 pan", "23cm", "8-inch square",
  "2 lb loaf tin", "900 g tin", "a 1 liter dish", "12-cup bundt", "1/2 inch cubes", "type 00",
]

const other_links: List<Text> = [
  " (_)", ", _", " _", ", toasted at _", " for _", " in _", ", about _", ", and _",
]

// Two is doubled, so that no noun has to change its number.
fn check_form(form: Str) {
  row = form.replace("#", "2")
  if read_line(row)?.is_flagged() != true { return }
  if not form.has('#') and times(row, 2, 1) == "unscaled" { return }

  check_doubling(row, form.replace("#", "4"))
}

test "every amount on a flagged line is scaled, or it ends in the factor" {
  set_time_limit(120s)
  link = amount_links[each(0..amount_links.size)]
  for start in starts {
    for later in later_amounts { check_form(start + link.replace("_", later)) }
  }
}

test "no other number on a flagged line is scaled, wherever it stands" {
  set_time_limit(120s)
  link = other_links[each(0..other_links.size)]
  for number in other_numbers {
    for start in starts { check_form(start + link.replace("_", number)) }
    check_form("Oven{link.replace("_", number)}")
    if number is not "4 C" | "350" { check_form(number) }
  }
}

test "an amount that's in words isn't left behind" {
  row = each(
    "2 eggs and a yolk",
    "1 pear and a half",
    "1 cup stout plus half a pear",
    "1 cup jaggery with a pinch of salt",
    "1 cup jaggery & some honey",
    "1 cup quince or a pear",
    "1 cup quince or a handful of figs",
    "1 cup stout (half a pint)",
    "1 cup quince, thirty cherries",
  )
  expect times(row, 2, 1) == "{row} (× 2)"
}
