import ../reading/vocabulary { names_of }
import ../rules/pantry { Kind }
import ../testing/readback { summaries }
import ./food_form { FoodForm }

const jaggery = FoodForm {
  name: "jaggery",
  kind: :sugar,
  fat: "0",
  sugar: "85",
  water: "5",
  cup: "200",
}

fn with_jaggery() -> Taught {
  var hers = Taught {}
  hers.keep_food(jaggery.food(), none)
  hers.answer("1 cup panela", "jaggery")
  hers.answer("1 cup miso", "salt")
  hers
}

// Returns none if it's kept.
fn refusal(form: FoodForm) -> Refusal? {
  var hers = copy with_jaggery()
  hers.keep_food(form.food(), none) catch e { return e }
  none
}

test "a name is refused if it's blank, is known, or couldn't be read in a list" {
  (name, expected) = each(
    (" \u{a0}", Refusal.blank_name),
    ("Caster Sugar", Refusal.known_name),
    ("ripe bananas", Refusal.known_name),
    ("sugar, brown", Refusal.known_name),
    ("2% milk", Refusal.known_name),
    ("jaggery", Refusal.known_name),
    (" Grated Jaggeries", Refusal.known_name),
    ("large", Refusal.unreadable_name),
    ("???", Refusal.unreadable_name),
    ("a handful of figs", Refusal.unreadable_name),
    ("gur = not in the batter", Refusal.unreadable_name),
  )
  expect refusal(FoodForm { ..jaggery, name }) == expected
}

test "every name that the pantry knows is refused" {
  for name in Staple.all.flat_map(staple => names_of(staple)) {
    expect (name, refusal(FoodForm { ..jaggery, name })) == (name, some(Refusal.known_name))
  }
}

test "a name that's only been answered, or that's flagged for a word in it, can be added" {
  name = each(
    "panela",
    "vanilla yogurt",
    "hot chocolate",
    "fresh coconut",
    "7-grain flour",
    "crème fraîche",
    "砂糖",
    "jam (apricot)",
    "pound cake",
    "apple butter",
  )
  var hers = copy with_jaggery()
  hers.keep_food(FoodForm { ..jaggery, name }.food(), none)
  expect summaries(hers, "1/2 cup {name}") == ["100 g {name}"]
}

test "figures are refused just when they break a rule" {
  gur = FoodForm { ..jaggery, name: "gur" }
  (form, expected) = each<(FoodForm, Refusal?)>(
    (FoodForm { ..gur, kind: none }, some(Refusal.no_kind)),
    (FoodForm { ..gur, fat: "60", sugar: "41", water: "0" }, some(Refusal.over_100)),
    (FoodForm { ..gur, fat: "60", sugar: "40", water: "0" }, none),
    (FoodForm { ..gur, fat: "" }, some(Refusal.bad_percentage)),
    (FoodForm { ..gur, sugar: "1,5" }, some(Refusal.bad_percentage)),
    (FoodForm { ..gur, water: "-1" }, some(Refusal.bad_percentage)),
    (FoodForm { ..gur, cup: "0" }, some(Refusal.bad_weight)),
    (FoodForm { ..gur, each: "1001" }, some(Refusal.bad_weight)),
    (FoodForm { ..gur, cup: "1", each: "1,000" }, none),
    (FoodForm { ..gur, cup: " " }, none),
  )
  expect refusal(form) == expected
}

test "just a sugar, a syrup or a fruit needs some sugar" {
  refused = Kind.all.filter(
    kind => refusal(FoodForm { ..jaggery, name: "gur", kind, sugar: "0" }) == some(Refusal.no_sugar)
  )
  expect refused == [:sugar, :syrup, :banana, :fresh_fruit, :dried_fruit]
}

test "a food that starts from the pantry's weighs the same" (staple: Staple) {
  var hers = Taught {}
  hers.keep_food(FoodForm.like(staple.food(), "gur").food(), none)
  for amount in ["1 cup", "1"] {
    expect summaries(hers, "{amount} gur").map(text => text.replace("gur", staple.label))
      == summaries(hers, "{amount} {staple.label}")
  }
}

test "a changed food keeps its answers, even under a new name" {
  var hers = copy with_jaggery()
  hers.keep_food(FoodForm { ..jaggery, cup: "100" }.food(), "jaggery")
  expect summaries(hers, "1 cup panela") == ["100 g jaggery"]
  hers.keep_food(FoodForm { ..jaggery, name: "gur" }.food(), "jaggery")
  expect summaries(hers, "1 cup panela\n1 cup jaggery") == ["200 g gur", "unknown_food"]
}

test "a food can be changed under its own name, whatever has been added since" {
  var hers = Taught {}
  for name in ["35% cream", "cream"] { hers.keep_food(FoodForm { ..jaggery, name }.food(), none) }
  hers.keep_food(FoodForm { ..jaggery, name: "35% cream", cup: "100" }.food(), "35% cream")
  expect summaries(hers, "1 cup 35% cream\n1 cup cream") == ["100 g 35% cream", "200 g cream"]
}

test "removing a food removes just the answers that name it, and it can't be an answer after" {
  var hers = copy with_jaggery()
  hers.remove_food("jaggery")
  hers.answer("1 cup gur", "jaggery")
  expect hers == Taught { answers: [Answer { line: "1 cup miso", food: "salt" }] }
}

test "any name that's kept is read as its food" (name: Text) {
  var hers = copy with_jaggery()
  food = FoodForm { ..jaggery, name }.food() catch _ { return }
  hers.keep_food(food, none) catch _ { return }
  expect summaries(hers, "30 g {food.label}") == ["30 g {food.label}"]
}

test "a name is kept on one line" {
  expect FoodForm { ..jaggery, name: " palm\n  sugar" }.food().label == "palm sugar"
}
