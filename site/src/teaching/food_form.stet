// A food as the baker types it in, and the reasons that it can be refused.
import unicode
import ../reading/tokens { words_of }
import ../reading/vocabulary { is_vague, size_named, unit_named }
import ../rules/pantry { Food, Grams, Kind, Percent }
import ../rules/units

pub table Refusal | reason: Str {
  blank_name      | "Give it a name."
  known_name      | "That name is already known."
  unreadable_name | "That name couldn't be told from an amount in a list. Try it in plain words."
  no_kind         | "Say what kind of food it is."
  bad_percentage  | "Give its fat, sugar and water as whole percentages, from 0 to 100."
  over_100        | "Its fat, sugar and water total over 100%."
  no_sugar        | "A sugar, a syrup or a fruit has to have some sugar."
  bad_weight      | "A cup or a piece weighs a whole number of grams from 1 to 1,000, or is left blank."
}

// The figures are kept as text, so that a cup of "2000" is refused and isn't taken for a blank.
pub data FoodForm {
  name: Text = "",
  kind: Kind? = none,
  fat: Text = "",
  sugar: Text = "",
  water: Text = "",
  cup: Text = "",
  each: Text = "",
}

pub fn FoodForm.like(food: Food, name: Str) -> FoodForm {
  // The pantry has the weight of a medium egg, but counts a plain one as large.
  piece = units.weigh(units.Amount { quantity: units.one, unit: :whole }, food)
  FoodForm {
    name,
    kind: food.kind,
    fat: "{food.fat}",
    sugar: "{food.sugar}",
    water: "{food.water}",
    cup: food.cup.map(grams => "{grams}") else "",
    each: piece.map(weight => units.in_grams(weight).to_fixed(0)) else "",
  }
}

// A first guess at the name of a line's food, as she wrote it.
pub fn name_on(line: Str) -> Text {
  pieces = line.words().list().map(piece => "{piece}")
  start = pieces.find_where(piece => not is_about_an_amount(piece)) else return ""
  pieces[start..].join(" ").cut_text(" or ").0.cut_in(ascii_set(",;:([=")).0.trim()
}

fn is_about_an_amount(piece: Str) -> Bool {
  not piece.has('%') and words_of(piece).all(word => {
    word is "a" | "an" | "of" | "plus" | "x"
      or is_vague(word)
      or unit_named(word) is not none
      or size_named(word) is not none
  })
}

test "a name is guessed from what follows the amount" {
  (line, name) = each(
    ("2 (12 oz) large jars of apricot jam, warmed", "apricot jam"),
    ("a dollop of hummus or tahini", "hummus"),
    ("100g 95% chocolate", "95% chocolate"),
    ("Jaggery: 1 cup", "Jaggery"),
    ("1 cup", ""),
  )
  expect name_on(line) == name
}

// Whether its name can be used is for `Taught.keep_food` to say.
pub fn FoodForm.food(self) -> Food {
  claim if succeeds {
    result.kind == @kind
      and result.fat == number_in(@fat)
      and result.sugar == number_in(@sugar)
      and result.water == number_in(@water)
      and result.cup == number_in(@cup)
      and result.each == number_in(@each)
      and result.staple is none
  }

  label = unicode.trim(@name).words().list().map(word => "{word}").join(" ")
  if label.is_empty() { fail Refusal.blank_name }
  kind = @kind else fail Refusal.no_kind
  (fat, sugar, water) = (percentage(@fat), percentage(@sugar), percentage(@water))
  if Int(fat) + sugar + water > 100 { fail Refusal.over_100 }
  if sugar == 0 and kind.is_sweet() { fail Refusal.no_sugar }
  Food { label, kind, cup: weight(@cup), each: weight(@each), fat, sugar, water }
}

fn number_in(text: Str) -> Int? {
  if text.trim() == "1,000" { 1000 } else { text.trim().to_int() }
}

fn percentage(text: Str) -> Percent {
  Percent.of(number_in(text) else fail Refusal.bad_percentage) else fail Refusal.bad_percentage
}

fn weight(text: Str) -> Grams? {
  if text.trim().is_empty() { return none }
  Grams.of(number_in(text) else fail Refusal.bad_weight) else fail Refusal.bad_weight
}
