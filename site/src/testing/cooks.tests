// Writes ingredients out in the many ways that cooks do, for the reader's drawn tests.
import ../rules/pantry { Staple }
import ../rules/units { Amount, Unit, one }

// The lines of Classic Banana Bread, without its seasonings. They come to 97%, 42% and 156%.
pub const classic = "2 cups flour\n3 bananas\n1 cup sugar\n1/2 cup butter\n2 eggs"

// A form has the blanks "_" and "?".
pub fn filled(form: Str, first: Str, second: Str) -> Text {
  form.replace("_", first).replace("?", second)
}

// Each measure has a larger one that a cook may change to, and a smaller one for what's left over.
pub table Measure | unit: Unit | word: Str | per_larger: Int | larger: Str | per_smaller: Int
    | smaller: Str {
  grams        | :gram       | "g"     | 1000 | "kg"          | 1  | "grams"
  milliliters  | :milliliter | "ml"    | 100  | "dl"          | 1  | "ml"
  ounces       | :ounce      | "oz"    | 16   | "lb"          | 1  | "oz."
  cups         | :cup        | "cups"  | 1    | "c."          | 16 | "tbsp"
  tablespoons  | :tablespoon | "Tbsp." | 16   | "cup"         | 3  | "tsp"
  teaspoons    | :teaspoon   | "tsp"   | 3    | "tablespoons" | 16 | "pinches"
  sticks       | :stick      | "stick" | 1    | "sticks"      | 1  | "sticks"
  boxes        | :package    | "box"   | 1    | "boxes"       | 1  | "boxes"
  pieces       | :whole      | ""      | 1    | ""            | 1  | ""
  large_pieces | :large      | "large" | 1    | "big"         | 1  | "large"
}

// These aren't in the pantry, and each makes its plural in another way.
pub table Stranger | single: Str      | plural: Str {
  plantain         | "plantain"       | "plantains"
  mango            | "mango"          | "mangoes"
  peach            | "peach"          | "peaches"
  cherry           | "cherry"         | "cherries"
  cookie           | "cookie"         | "cookies"
  glass            | "glass of stout" | "glasses of stout"
  half             | "pear half"      | "pear halves"
}

pub type Form = plain | range | sum | bracketed | slashed | heaped | handfuls | to_taste
pub type Steps = Int where 1 <= it <= 2400

// What a line says. A step is 2½ g or ml, and a 24th of any other measure.
pub data Item { food: Staple?, stranger: Stranger, measure: Measure, steps: Steps, form: Form }

pub type Notation = fraction | mixed | hyphenated | glyphs | decimal | decimal_comma | words
pub type Layout = amount_first | name_first | bulleted | numbered | remarked

// How a cook writes it, which can differ between a recipe and its double.
pub data Hand { notation: Notation, layout: Layout, marks_thousands: Bool, changes_unit: Bool }

fn Item.is_metric(self) -> Bool { @measure is :grams | :milliliters }

pub fn Item.amount(self, times: Int) -> Amount {
  step = if @is_metric() { one * 5 / 2 } else { one / 24 }
  Amount { quantity: times * @steps * step, unit: @measure.unit }
}

// The cook's own figure for its weight, if the line gives one. She doubles it as she rounded it.
pub fn Item.stated_grams(self, times: Int) -> Int? {
  if @form is not :bracketed | :slashed or @measure.unit.dimension == :mass { return none }
  weight = try units.weigh(@amount(1), try @food?.food())
  if weight < 5 * units.gram { none } else { times * (weight / units.gram) }
}

pub fn Item.written(self, times: Int, hand: Hand) -> Text {
  is_plural = @amount(times).quantity > one
  name = @food?.label else if is_plural { @stranger.plural } else { @stranger.single }
  if @form == :to_taste { return "{name}, to taste" }

  // "7/6 plantains" is flagged, since its slash could mean "or".
  if is_plural
      and @food is none
      and @measure.unit.dimension == :count
      and hand.notation == :fraction {
    return @written(times, Hand { ..hand, notation: :mixed })
  }

  // Before the name, as in "2 (240 g) bananas", the weight could be of each and would be flagged.
  if @measure == :pieces and @stated_grams(times) is some(grams) {
    return "{number(@amount(times).quantity, hand)} {name} (about {grams.with_commas()} g)"
  }

  amount = @written_amount(times, hand)
  match hand.layout {
    :amount_first => "{amount} {name}"
    :name_first => "{name}: {amount}"
    :bulleted => "  • {amount} of {name}"
    :numbered => "12. {amount} {name}, chopped"
    :remarked => "{amount} {name} (or oil), plus extra for the pan"
  }
}

fn Item.written_amount(self, times: Int, hand: Hand) -> Text {
  (quantity, measure) = (@amount(times).quantity, @measure)
  in_words = "{number(quantity, hand)} {measure.word}"
  match @form {
    :range => {
      link = if hand.changes_unit { " to " } else { "–" }
      "{number(quantity / 2, hand)}{link}{number(quantity * 3 / 2, hand)} {measure.word}"
    }
    :sum if measure.unit.dimension != :count and quantity > one => {
      whole = max(1, quantity / one / 2) * one
      rest = quantity - whole
      "{number(whole, hand)} {measure.word} plus {number(rest * measure.per_smaller, hand)} {measure.smaller}"
    }
    :bracketed if @stated_grams(times) is some(grams) =>
      "{in_words} ({number(grams * one, hand)} g)"
    :slashed if @stated_grams(times) is some(grams) => "{in_words} / {grams.with_commas()}g"
    :heaped => "{number(quantity, hand)} heaped {measure.word}"
    :handfuls => "{number(quantity, hand)} handfuls"
    :plain if hand.changes_unit and quantity >= one * measure.per_larger => {
      size = one * measure.per_larger
      if measure is :grams | :ounces {
        "{quantity / size} {measure.larger} {number(quantity % size, hand)} {measure.word}"
      } else if quantity % (measure.per_larger * one / 24) == 0 {
        "{number(quantity / measure.per_larger, hand)} {measure.larger}"
      } else {
        in_words
      }
    }
    else => in_words
  }
}

// A fraction such as 11/24 is flagged, since its slash could mean "or".
pub fn has_a_long_top(row: Str) -> Bool {
  any at in 2..row.size {
    row[at] == '/' and row[at - 1].is_digit() and row[at - 2].is_digit()
  }
}

// Scraps to make jumbles of. Each list is short, so that its own scraps often meet.
pub const amount_scraps = words_from("""
  1 2 1/2 ½ 3-8 1,000 2.5 a half two dozen pinch cup g oz lb can cans x each total or and plus to
  ( ) , = % - × é quince honey eggs handful
  """)

pub const extreme_scraps =
  words_from("1 0 999999 1/2 ½ cup kg pinch plus or - ( , = : egg flour large é")

pub const portion_scraps =
  words_from("1 2 1/2 a each cup g plus or - ( ) , = : . egg flour jaggery topping")

// Each pick is of a scrap, and says whether a space follows it.
pub fn jumble(scraps: [Text], picks: [(u8, Bool)]) -> Text {
  picks
    .map(((pick, is_spaced)) => scraps[Int(pick) % scraps.size] + if is_spaced { " " } else { "" })
    .join("")
}

pub fn spaced_jumble(scraps: [Text], picks: [u8]) -> Text {
  jumble(scraps, picks.map(pick => (pick, true))).trim_end()
}

fn words_from(text: Str) -> List<Text> { text.words().list().map(word => "{word}") }

const number_words = words_from("""
  one two three four five six seven eight nine ten eleven twelve thirteen fourteen fifteen sixteen
  seventeen eighteen nineteen twenty
  """)

const glyphs = [
  ("1/2", "½"), ("1/3", "⅓"), ("2/3", "⅔"), ("1/4", "¼"), ("3/4", "¾"), ("1/6", "⅙"), ("5/6", "⅚"),
  ("1/8", "⅛"), ("3/8", "⅜"), ("5/8", "⅝"), ("7/8", "⅞"),
]

// A notation that can't hold the number gives way to a mixed number.
fn number(quantity: Int, hand: Hand) -> Text {
  (units, rest) = (quantity / one, quantity % one)
  whole = if hand.marks_thousands { units.with_commas() } else { "{units}" }
  if hand.notation == :words and rest == 0 and 1 <= units <= 20 { return number_words[units - 1] }
  if rest == 0 { return whole }

  hundredths = "{(rest * 100 / one).zero_pad(2)}".trim_suffix("0")
  is_decimal = rest * 100 % one == 0
  match hand.notation {
    // With a longer top, as in 11/2, it could be a mixed number that has lost its space.
    :fraction if lowest_terms(quantity).find('/') == 1 => lowest_terms(quantity)
    :decimal if is_decimal => "{whole}.{hundredths}"
    :decimal_comma if is_decimal => "{units},{hundredths}"
    :glyphs if glyphs.first_where(pair => pair.0 == lowest_terms(rest)) is some(pair) => if units
        == 0 {
      pair.1
    } else {
      "{whole}{pair.1}"
    }
    _ if units == 0 => lowest_terms(rest)
    :hyphenated => "{whole}-{lowest_terms(rest)}"
    :words => "{whole} and {lowest_terms(rest)}"
    else => "{whole} {lowest_terms(rest)}"
  }
}

fn lowest_terms(quantity: Int) -> Text {
  var bottom = 1
  while quantity * bottom % one != 0 { bottom += 1 }
  "{quantity * bottom / one}/{bottom}"
}
