import ../reading/reader { read_line }
import ../rules/kitchen { groups_of }
import ../rules/pantry { Kind, Staple }
import ../testing/cooks { Hand, Item }
import ../testing/readback { label, offered, ratios_of, recipe_with, summaries }
import ./drafts { Draft }
import ./lessons { Lessons }
import ./taught { Taught }

fn food(label: Str, kind: Kind = :syrup) -> Food {
  Food { label, kind, cup: 320, fat: 0, sugar: 50, water: 32 }
}

const hers = Taught {
  foods: [
    food("Apricot Jam"),
    food("vanilla yogurt", kind: :cream),
    food("frozen yogurt", kind: :cream),
    food("kefir", kind: :liquid),
    food("35% cream", kind: :cream),
    food("95% chocolate", kind: :chocolate),
    food("five-spice", kind: :seasoning),
    food("half and half", kind: :cream),
    food("sprinkles", kind: :sugar),
    Food { ..food("granola bar"), cup: none, each: 40 },
  ],
}

test "her food is read by its name, as the pantry's are" {
  (row, expected) = each(
    ("1/2 cup apricot jam", "160 g Apricot Jam"),
    ("2 (12 oz) jars of warm apricot jams (or honey)", "680 g Apricot Jam"),
    ("1/2 cup jam, apricot", "160 g Apricot Jam"),
    ("1/2 cup jam, preferably apricot", "160 g Apricot Jam"),
    ("100 g vanilla yogurt", "100 g vanilla yogurt"),
    ("100 g frozen yogurt", "100 g frozen yogurt"),
    ("100 g cream (35%)", "100 g 35% cream"),
    ("100 g chocolate (95% cocoa)", "100 g 95% chocolate"),
    ("1 tbsp five spice", "20 g five-spice"),
    ("1 cup half-and-half", "320 g half and half"),
    ("1/4 cup sprinkles", "80 g sprinkles"),
    ("2 granola bars", "80 g granola bar"),
    ("2 apricot jams", "unsuitable_amount"),
    ("1 cup granola bars", "unsuitable_amount"),
    ("a dollop of apricot jam", "no_amount"),
  )
  expect summaries(hers, row) == [expected]
}

test "her food isn't read into a line that names more, or something else" {
  row = each(
    "1 cup jam",
    "1 cup sugar-free apricot jam",
    "1 cup apricot jam or honey",
    "1 cup jam, apricots",
    "1 cup apricot jam topping",
    "1 cup vanilla, yogurt",
    "1 cup frozen kefir",
    "1 cup 10% cream",
    "100 g 100% chocolate",
    "1 tsp spice",
    "1 cup",
  )
  expect summaries(hers, row) == ["unknown_food"]
}

test "a line that was weighed without her foods still is" {
  (row, expected) = each(
    ("2 tbsp apricot jam = 30 g honey", "30 g honey"),
    ("1 cup yogurt, preferably vanilla", "245 g yogurt"),
  )
  expect summaries(hers, row) == [expected]
}

test "a copy of a pantry food is read just as that food is" (
  item: Item,
  hand: Hand,
  staple: Staple,
) {
  // Just the pantry's eggs are taken to be large.
  if staple.kind == :egg and item.measure == :pieces { return }

  twin = Food { ..staple.food(), label: "mystery mix", staple: none }
  line = read_line(Item { ..item, food: staple }.written(1, hand)) else panic("It's a line.")
  row = line.text.replace(staple.label, twin.label)
  expect (row, summaries(Taught { foods: [twin] }, row))
    == (row, [label(line.reading).replace(staple.label, twin.label)])
}

test "her food is offered, and can be an answer" {
  (row, expected) = each(
    ("1 cup kefir or vanilla yogurt", "320 g kefir; 320 g vanilla yogurt"),
    ("1/2 cup apricot or plum jam", "160 g Apricot Jam"),
    ("1 cup frozen yogurt or 1/2 cup yogurt", "320 g frozen yogurt; 123 g yogurt"),
    ("1 tbsp five spice or salt", "20 g five-spice; 18 g salt"),
  )
  expect offered(row, hers: hers).join("; ") == expected

  var answered = copy hers
  answered.answer("1 cup marmalade", "Apricot Jam")
  expect summaries(answered, "1/4 cup marmalade") == ["80 g Apricot Jam"]
}

test "a line with her food's name is that food, whatever she had answered" {
  var answered = copy hers
  answered.answer("1 cup apricot jam", "honey")
  expect summaries(answered, "1 cup apricot jam") == ["320 g Apricot Jam"]
}

test "any flagged line can be given grams of any of her foods" {
  row = each(
    "2 apricot jams",
    "3 bananas, 900 g",
    "a drizzle of honey",
    "1 cup (jaggery",
    "1 cup kefir, 9 g",
  )
  for own in hers.foods {
    var draft = Draft { id: "", text: row }
    draft.settle(0, 30, own, Lessons.of(hers))
    expect summaries(hers, draft.text) == ["30 g {own.label}"]
  }
}

test "her food after an equals sign settles no portion, and swaps no plainly given food" {
  row = each("2 cups kefir, 1 cup = 240 g kefir", "1 cup honey = 100 g kefir")
  expect summaries(hers, row) == ["unknown_food"]
}

test "her food can have a factor, follow an equals sign, or be half of a name" {
  jam = Taught { foods: [Food { ..food("apricot jam"), sugar: 60, water: 35 }] }
  (row, expected) = each(
    ("1/4 cup apricot jam (× 2)", "160 g apricot jam"),
    ("a spoonful = 30 g apricot jam (× 2)", "60 g apricot jam"),
    ("1/2 cup honey = 30 g apricot jam", "unknown_food"),
    ("1/4 cup apricot (or other jam)", "unknown_food"),
  )
  expect summaries(jam, row) == [expected]
  expect offered("1/4 cup apricot (or other jam)", hers: jam) == ["80 g apricot jam"]
}

test "a food that she has named with half of a name is read by all of it" {
  odd = Taught { foods: [food("maple (or golden syrup)"), food("oat or milk")] }
  rows = "9 g maple (or golden syrup)\n9 g maple\n9 g oat or milk\n9 g oat (or any other milk)"
  expect summaries(odd, rows)
    == ["9 g maple (or golden syrup)", "unknown_food", "9 g oat or milk", "unknown_food"]
}

test "her flour counts as flour" {
  teff = Food { label: "teff flour", kind: :whole_grain, fat: 2, sugar: 2, water: 9 }
  loaf = recipe_with(Taught { foods: [teff] }, "200 g teff flour\n100 g sugar")
  expect ratios_of(loaf) == "52%, 2%, 9%"
}

test "a flagged food of hers isn't taken for absent, even if it has no fat, sugar or water" {
  bran = Taught { foods: [Food { label: "bran", kind: :nuts, fat: 0, sugar: 0, water: 0 }] }
  lists = ["1 cup flour", "1 cup flour\n1 cup bran"]
  expect groups_of(lists.map(text => recipe_with(bran, text))) == [0, 1]
}
