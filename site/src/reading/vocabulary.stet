// The words that the reader knows. A name has to match as a whole, so that "apple butter" is
// flagged and isn't quietly counted as butter.
import ../rules/pantry { Food, Staple }
import ../rules/units { Unit }
import ./tokens { singular, words_of_name }

// A food also goes by its label.
table other_names(food: Staple) -> Str {
  :white_flour       => "flour, all-purpose flour, ap flour, bread flour, cake flour, wheat flour"
  :self_rising_flour => "self-raising flour"
  :gluten_free_flour => "gluten-free flour blend, gluten-free all-purpose flour"
  :almond_flour      => "almond meal, ground almonds"
  :whole_wheat_flour => "wholemeal flour, wholewheat flour, white whole wheat flour"
  :spelt_flour       => "whole spelt flour"
  :cornmeal          => "polenta"
  :oats              => "rolled oats, quick oats, old-fashioned oats, porridge oats, oat flour"
  :oil               => "oil, canola oil, sunflower oil, rapeseed oil, neutral oil, avocado oil"
  :olive_oil         => "extra virgin olive oil"
  :white_sugar       => "sugar, caster sugar, golden caster sugar, cane sugar, demerara sugar"
  :brown_sugar       => "light brown sugar, dark brown sugar, light or dark brown sugar, muscovado sugar"
  :powdered_sugar    => "icing sugar, confectioners sugar"
  :honey             => "runny honey, clear honey"
  :agave             => "agave, agave nectar"
  :molasses          => "treacle, black treacle"
  :condensed_milk    => "sweetened condensed milk"
  :applesauce        => "apple sauce, unsweetened applesauce"
  :pumpkin           => "pumpkin"
  :zucchini          => "courgette"
  :dates             => "dried dates, medjool dates"
  :raisins           => "sultanas, golden raisins"
  :egg               => "whole egg"
  :egg_yolk          => "yolk"
  :milk              => "whole milk"
  :skim_milk         => "skimmed milk, nonfat milk"
  :almond_milk       => "unsweetened almond milk"
  :coffee            => "strong coffee, black coffee"
  :rum               => "rum, dark rum, whiskey, whisky, bourbon, brandy"
  :yogurt            => "yoghurt"
  :greek_yogurt      => "greek yoghurt"
  :sour_cream        => "soured cream"
  :heavy_cream       => "whipping cream, heavy whipping cream"
  :walnuts           => "walnut halves, walnut pieces"
  :pecans            => "pecan halves, pecan nuts"
  :mixed_nuts        => "nuts, walnuts or pecans, pecans or walnuts"
  :flaxseed          => "flaxseed, flaxseed meal, ground flax"
  :coconut           => "desiccated coconut, unsweetened coconut"
  :peanut_butter     => "creamy peanut butter, smooth peanut butter, crunchy peanut butter"
  :chocolate_chips   => "chocolate, semisweet chocolate chips, semi-sweet chocolate chips"
  :dark_chocolate    => "dark chocolate chips, bittersweet chocolate"
  :milk_chocolate    => "milk chocolate chips"
  :white_chocolate   => "white chocolate chips"
  :cocoa             => "cocoa powder, unsweetened cocoa, unsweetened cocoa powder"
  :baking_soda       => "bicarbonate of soda, bicarb, bicarb soda"
  :salt              => "sea salt, kosher salt, table salt"
  :vanilla           => "vanilla extract, vanilla essence"
  :vinegar           => "cider vinegar, apple cider vinegar, white vinegar"
  :cinnamon          => "ground cinnamon"
  :nutmeg            => "ground nutmeg"
  :spice             => "mixed spice, allspice, ground ginger, ground cloves, cardamom, ground cardamom"
  else               => ""
}

pub table unit_named(word: Str) -> Unit? {
  "pinch"                                   => :pinch
  "dash"                                    => :dash
  "tsp" or "teaspoon"                       => :teaspoon
  "tbsp" or "tb" or "tbl" or "tablespoon"   => :tablespoon
  "floz"                                    => :fluid_ounce
  "stick"                                   => :stick
  "c" or "cup"                              => :cup
  "ml" or "milliliter" or "millilitre"      => :milliliter
  "dl"                                      => :deciliter
  "l" or "liter" or "litre"                 => :liter
  "g" or "gr" or "gram"                     => :gram
  "kg" or "kilo" or "kilogram"              => :kilogram
  "oz" or "ounce"                           => :ounce
  "lb" or "pound"                           => :pound
  "can" or "tin" or "jar" or "tub" or "bag" => :package
  "bar" or "box" or "packet" or "package"   => :package
  "bottle" or "carton" or "container"       => :package
  "block" or "pack" or "pkg" or "pouch"     => :package
  else                                      => none
}

pub fn is_container(word: Str) -> Bool { unit_named(word) == :package }

pub table size_named(word: Str) -> Unit? {
  "small"          => :small
  "medium"         => :medium
  "large" or "big" => :large
  "xl"             => :extra_large
  else             => none
}

// These say how a food is bought or prepared, and don't change what's in it.
const asides = word_list("""
  a about approx approximately around at beaten boiling chilled chopped coarsely cold cooled
  crushed cubed diced divided dusting fine finely firmly for fork fresh freshly frozen granulated
  grated greasing hot level leveled lightly loosely mashed melted natural of optional organic
  overripe packed pan peeled pitted plain pure raw ripe room roughly salted shredded sifted sized
  sliced slightly soft softened spooned spotty taste temp temperature thawed the to toasted top
  topping total unbleached unsalted very warm well whisked
  """)

// These make an amount a matter of opinion.
const vague_words = word_list("""
  bit dollop drizzle few generous glug handful heaped heaping knob little scant some splash sprinkle
  """)

// These can be counted, but aren't whole ones of a food, and have no size that the page knows.
const odd_measures = word_list("""
  bowl bunch chunk dozen gallon glass half mug pint pt punnet qt quart quarter scoop slice spoon
  spoonful wedge
  """)

// A number before one of these is a temperature, a time, a percentage or a length.
const settings = word_list("""
  celsius centigrade centimeter centimetre cm day deg degree f fahrenheit fan hour hr inch min minute
  mm month night pc pct percent proof sec second time week year
  """)

// Beside one of these, even "2 lb" may be the size of a pan.
const oven_words = word_list("bundt dish gas hole loaf mold mould oven pan ramekin skillet tray")

// Before a second amount, these say that it's more.
const adding_words = word_list("add additional also and another as extra further more then with")

// These can go with an amount that's said again, and are no food.
const restating_words = word_list("""
  after all altogether drained e equals flesh from gives i ie in makes net once ones peel pulp puree
  skin weighed weighing weight when without yields
  """)

// An amount can begin after one of these words or marks. After any other, a bare number may be
// something else, as in "gas 4".
const leads = word_list("( [ , ; : = / + & ~ about and approx approximately around of or plus with")

// These say how many, but aren't read as numbers.
const unread_numbers = word_list("another couple thirty forty fifty sixty hundred")

// A heading ends in one of these.
const section_words = word_list("""
  batter bread cake crumble directions dry extras filling finish frosting garnish glaze icing
  ingredients instructions loaf method mixture muffins need notes serve serving streusel swirl top
  topping wet
  """)

fn word_list(text: Str) -> List<Text> { text.words().list().map(word => singular(word)) }

pub fn is_vague(word: Str) -> Bool { vague_words.has(word) }

pub fn is_odd_measure(word: Str) -> Bool { odd_measures.has(word) }

pub fn is_about_the_oven(word: Str) -> Bool { oven_words.has(word) }

pub fn is_for_adding(word: Str) -> Bool { adding_words.has(word) }

pub fn is_for_restating(word: Str) -> Bool { restating_words.has(word) }

// It's given "" for the start of a line.
pub fn can_lead_to_an_amount(word: Str) -> Bool { word == "" or leads.has(word) }

pub fn is_an_unread_number(word: Str) -> Bool { unread_numbers.has(word) }

pub fn is_setting(word: Str) -> Bool { settings.has(word) or word.starts_with("°") }

// "Jaggery for the topping" ends as a heading does, but begins with something else.
pub fn names_a_section(words: [Text]) -> Bool {
  if words is ["add" | "mix", "in"] { return true }
  last = words.last() else return false
  section_words.has(last)
    and not words[1..].any(
      word => word is "and" | "as" | "for" | "in" | "on" | "or" | "plus" | "to" | "with"
    )
}

// Whether the word can stand between a number and its unit, as in "1 packed cup".
pub fn describes_measure(word: Str) -> Bool { word is "level" | "packed" or is_vague(word) }

// Whether the word says nothing about which food it is.
pub fn is_filler(word: Str) -> Bool {
  asides.has(word) or is_vague(word) or size_named(word) is not none
}

// The words of a clause that usually say nothing, but here make it something other than `food`.
pub fn telling_words(words: [Text], food: Food?) -> List<Text> {
  var telling = List<Text>()
  for at, word in words {
    if names_a_topping(words, at) or (food is some(known) and makes_another_food(word, known)) {
      telling.push(word)
    }
  }

  telling
}

// "Cinnamon topping" does, but "cinnamon for topping" and "a sprinkle of cinnamon" don't.
fn names_a_topping(words: [Text], at: Int) -> Bool {
  if words[at] is not "drizzle" | "dusting" | "sprinkle" | "topping" { return false }
  if words.get(at + 1) == "of" { return false }
  if at == 0 { is_vague(words[at]) } else { not is_filler(words[at - 1]) }
}

fn makes_another_food(word: Str, food: Food) -> Bool {
  match word {
    "hot" => food.kind is :chocolate | :cocoa
    "frozen" => food.kind is :cream | :liquid
    "fresh" | "freshly" => food.staple == :coconut
    else => false
  }
}

pub fn is_link(word: Str) -> Bool { word is "and" | "or" | "with" }

// Leaves just the words that say which food it is. A link between two of them stays, so that "oats
// and milk" isn't oat milk.
pub fn name_words(words: [Text]) -> List<Text> {
  claim every word in words { is_filler(word) or is_link(word) or result.has(word) }

  kept = words.filter(word => not is_filler(word))
  first = kept.find_where(word => not is_link(word)) else return []
  last = kept.find_last_where(word => not is_link(word)) else first
  kept[first..=last]
}

fn name_in(words: [Text]) -> Text { name_words(words).join(" ") }

// As they're spelled, with its label first.
pub fn spellings_of(food: Staple) -> List<Text> {
  names = "{food.label}, {other_names(food)}"
  names.split_text(", ").filter(name => name != "").map(name => "{name}")
}

pub fn names_of(food: Staple) -> List<Text> {
  spellings_of(food).map(name => name_in(words_of_name(name)))
}

const foods_by_name = index_foods()

fn index_foods() -> Map<Text, Staple> {
  var foods = Map<Text, Staple>()
  for food in Staple.all {
    for name in names_of(food) { foods[name] = food }
  }

  foods
}

pub const longest_name = foods_by_name.keys().map(name => name.words().list().size).max() else 0

pub fn food_named(name: Str) -> Staple? { foods_by_name.get(name) }

pub fn food_called(words: [Text]) -> Staple? { food_named(words.join(" ")) }

test "no two foods share a name" {
  for food in Staple.all {
    expect not names_of(food).is_empty() and names_of(food).all(name => food_named(name) == food)
  }
}
