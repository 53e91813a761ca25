// What each ingredient weighs, and what it's made of.
import json { Json }

pub type Percent = Int where 0 <= it <= 100
pub type Grams = Int where 1 <= it <= 1000

// The things that every ingredient is broken down into.
pub type Part = flour | fat | sugar | water

// Foods of one kind do the same job, so swapping pecans for walnuts doesn't make a new recipe.
pub table Kind | label: Str {
  white_flour  | "white flour"
  whole_grain  | "whole grain"
  other_flour  | "other flour"
  hard_fat     | "hard fat"
  oil          | "oil"
  sugar        | "sugar"
  syrup        | "syrup"
  banana       | "banana"
  fresh_fruit  | "fresh fruit"
  dried_fruit  | "dried fruit"
  egg          | "egg"
  liquid       | "liquid"
  cream        | "cream"
  nuts         | "nuts"
  nut_butter   | "nut butter"
  chocolate    | "chocolate"
  cocoa        | "cocoa"
  seasoning    | "seasoning"
}

// These are typical figures, rounded. `cup` is the weight of a level cup, and `each` is the weight
// of a medium one without its peel or shell, for the foods that can be counted.
pub table Staple | label: Str | kind: Kind | cup: Grams | each: Grams? | fat: Percent
    | sugar: Percent | water: Percent {
  white_flour          | "white flour"          | :white_flour | 125 | none | 1   | 0   | 12
  self_rising_flour    | "self-rising flour"    | :white_flour | 125 | none | 1   | 0   | 11
  gluten_free_flour    | "gluten-free flour"    | :other_flour | 150 | none | 1   | 0   | 11
  cornstarch           | "cornstarch"           | :other_flour | 128 | none | 0   | 0   | 8
  almond_flour         | "almond flour"         | :other_flour | 96  | none | 50  | 4   | 4
  coconut_flour        | "coconut flour"        | :other_flour | 112 | none | 14  | 18  | 5
  whole_wheat_flour    | "whole wheat flour"    | :whole_grain | 120 | none | 2   | 0   | 11
  spelt_flour          | "spelt flour"          | :whole_grain | 120 | none | 2   | 1   | 11
  rye_flour            | "rye flour"            | :whole_grain | 102 | none | 2   | 1   | 11
  buckwheat_flour      | "buckwheat flour"      | :whole_grain | 120 | none | 3   | 3   | 11
  cornmeal             | "cornmeal"             | :whole_grain | 138 | none | 3   | 1   | 10
  oats                 | "oats"                 | :whole_grain | 90  | none | 7   | 1   | 10
  butter               | "butter"               | :hard_fat    | 227 | none | 81  | 0   | 16
  margarine            | "margarine"            | :hard_fat    | 227 | none | 80  | 0   | 17
  shortening           | "shortening"           | :hard_fat    | 205 | none | 100 | 0   | 0
  ghee                 | "ghee"                 | :hard_fat    | 205 | none | 100 | 0   | 0
  oil                  | "vegetable oil"        | :oil         | 218 | none | 100 | 0   | 0
  olive_oil            | "olive oil"            | :oil         | 216 | none | 100 | 0   | 0
  coconut_oil          | "coconut oil"          | :oil         | 218 | none | 100 | 0   | 0
  mayonnaise           | "mayonnaise"           | :oil         | 220 | none | 75  | 1   | 22
  white_sugar          | "white sugar"          | :sugar       | 200 | none | 0   | 100 | 0
  brown_sugar          | "brown sugar"          | :sugar       | 213 | none | 0   | 97  | 1
  powdered_sugar       | "powdered sugar"       | :sugar       | 120 | none | 0   | 98  | 0
  coconut_sugar        | "coconut sugar"        | :sugar       | 160 | none | 0   | 92  | 2
  honey                | "honey"                | :syrup       | 340 | none | 0   | 82  | 17
  maple_syrup          | "maple syrup"          | :syrup       | 315 | none | 0   | 60  | 32
  golden_syrup         | "golden syrup"         | :syrup       | 340 | none | 0   | 78  | 20
  agave                | "agave syrup"          | :syrup       | 330 | none | 0   | 68  | 23
  molasses             | "molasses"             | :syrup       | 337 | none | 0   | 75  | 22
  condensed_milk       | "condensed milk"       | :syrup       | 306 | none | 9   | 54  | 27
  banana               | "banana"               | :banana      | 225 | 118  | 0   | 12  | 75
  applesauce           | "applesauce"           | :fresh_fruit | 244 | none | 0   | 9   | 88
  apple                | "apple"                | :fresh_fruit | 125 | 160  | 0   | 10  | 86
  blueberries          | "blueberries"          | :fresh_fruit | 148 | none | 0   | 10  | 84
  raspberries          | "raspberries"          | :fresh_fruit | 123 | none | 1   | 4   | 86
  pineapple            | "pineapple"            | :fresh_fruit | 225 | none | 0   | 14  | 84
  pumpkin              | "pumpkin purée"        | :fresh_fruit | 245 | none | 0   | 3   | 90
  carrot               | "carrot"               | :fresh_fruit | 110 | 61   | 0   | 5   | 88
  zucchini             | "zucchini"             | :fresh_fruit | 124 | 196  | 0   | 3   | 95
  dates                | "dates"                | :dried_fruit | 147 | none | 0   | 63  | 21
  raisins              | "raisins"              | :dried_fruit | 150 | none | 0   | 65  | 15
  dried_cranberries    | "dried cranberries"    | :dried_fruit | 130 | none | 1   | 73  | 16
  dried_apricots       | "dried apricots"       | :dried_fruit | 130 | none | 1   | 53  | 31
  egg                  | "egg"                  | :egg         | 243 | 44   | 10  | 0   | 76
  egg_yolk             | "egg yolk"             | :egg         | 243 | 15   | 27  | 1   | 52
  egg_white            | "egg white"            | :egg         | 243 | 29   | 0   | 1   | 88
  milk                 | "milk"                 | :liquid      | 244 | none | 3   | 5   | 88
  skim_milk            | "skim milk"            | :liquid      | 245 | none | 0   | 5   | 91
  buttermilk           | "buttermilk"           | :liquid      | 245 | none | 1   | 5   | 90
  almond_milk          | "almond milk"          | :liquid      | 240 | none | 1   | 0   | 97
  oat_milk             | "oat milk"             | :liquid      | 240 | none | 2   | 3   | 90
  soy_milk             | "soy milk"             | :liquid      | 243 | none | 2   | 1   | 92
  plain_water          | "water"                | :liquid      | 240 | none | 0   | 0   | 100
  coffee               | "brewed coffee"        | :liquid      | 240 | none | 0   | 0   | 99
  orange_juice         | "orange juice"         | :liquid      | 248 | none | 0   | 8   | 88
  lemon_juice          | "lemon juice"          | :liquid      | 244 | none | 0   | 3   | 92
  rum                  | "rum or whiskey"       | :liquid      | 224 | none | 0   | 0   | 67
  yogurt               | "yogurt"               | :cream       | 245 | none | 3   | 5   | 88
  greek_yogurt         | "Greek yogurt"         | :cream       | 245 | none | 5   | 4   | 81
  sour_cream           | "sour cream"           | :cream       | 230 | none | 19  | 3   | 73
  heavy_cream          | "heavy cream"          | :cream       | 238 | none | 36  | 3   | 58
  cream_cheese         | "cream cheese"         | :cream       | 232 | none | 34  | 4   | 53
  coconut_milk         | "coconut milk"         | :cream       | 226 | none | 21  | 2   | 73
  walnuts              | "walnuts"              | :nuts        | 117 | none | 65  | 3   | 4
  pecans               | "pecans"               | :nuts        | 109 | none | 72  | 4   | 4
  almonds              | "almonds"              | :nuts        | 120 | none | 50  | 4   | 4
  hazelnuts            | "hazelnuts"            | :nuts        | 115 | none | 61  | 4   | 5
  mixed_nuts           | "mixed nuts"           | :nuts        | 120 | none | 60  | 4   | 4
  flaxseed             | "ground flaxseed"      | :nuts        | 112 | none | 42  | 2   | 7
  coconut              | "shredded coconut"     | :nuts        | 85  | none | 65  | 7   | 3
  peanut_butter        | "peanut butter"        | :nut_butter  | 258 | none | 51  | 10  | 1
  almond_butter        | "almond butter"        | :nut_butter  | 250 | none | 56  | 4   | 2
  tahini               | "tahini"               | :nut_butter  | 240 | none | 54  | 0   | 3
  chocolate_chips      | "chocolate chips"      | :chocolate   | 170 | none | 30  | 55  | 1
  dark_chocolate       | "dark chocolate"       | :chocolate   | 170 | none | 38  | 37  | 1
  extra_dark_chocolate | "extra-dark chocolate" | :chocolate   | 170 | none | 46  | 15  | 1
  milk_chocolate       | "milk chocolate"       | :chocolate   | 170 | none | 30  | 52  | 2
  white_chocolate      | "white chocolate"      | :chocolate   | 170 | none | 32  | 59  | 1
  cocoa                | "cocoa"                | :cocoa       | 86  | none | 14  | 2   | 3
  baking_soda          | "baking soda"          | :seasoning   | 221 | none | 0   | 0   | 0
  baking_powder        | "baking powder"        | :seasoning   | 221 | none | 0   | 0   | 5
  salt                 | "salt"                 | :seasoning   | 288 | none | 0   | 0   | 0
  vanilla              | "vanilla"              | :seasoning   | 208 | none | 0   | 13  | 53
  vinegar              | "vinegar"              | :seasoning   | 239 | none | 0   | 0   | 94
  cinnamon             | "cinnamon"             | :seasoning   | 125 | none | 1   | 2   | 11
  nutmeg               | "nutmeg"               | :seasoning   | 106 | none | 36  | 3   | 6
  spice                | "ground spice"         | :seasoning   | 96  | none | 7   | 2   | 9
}

// A food of the pantry's, or one that the baker has added, which is no `staple`. No two have the
// same label.
pub data Food {
  label: Text,
  kind: Kind,
  cup: Grams? = none,
  each: Grams? = none,
  fat: Percent,
  sugar: Percent,
  water: Percent,
  staple: Staple? = none,
} where fat + sugar + water <= 100 and (sugar > 0 or not kind.is_sweet())

// Only her own are saved.
pub Food is Json { skip staple }

pub fn Kind.is_sweet(self) -> Bool {
  self is :sugar | :syrup | :banana | :fresh_fruit | :dried_fruit
}

pub fn Staple.food(self) -> Food {
  Food {
    label: @label,
    kind: @kind,
    cup: @cup,
    each: @each,
    fat: @fat,
    sugar: @sugar,
    water: @water,
    staple: self,
  }
}

// A flour counts as flour with its whole weight, and its own fat and moisture are counted too.
pub fn Food.percent(self, part: Part) -> Percent {
  match part {
    :flour => if @kind is :white_flour | :whole_grain | :other_flour { 100 } else { 0 }
    :fat => @fat
    :sugar => @sugar
    :water => @water
  }
}

// Sugar can't hide in honey or in fruit.
claim every food: Food {
  if food.kind is :sugar | :syrup | :banana | :fresh_fruit | :dried_fruit {
    food.percent(:sugar) > 0
  }
}
