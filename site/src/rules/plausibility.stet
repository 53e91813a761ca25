// Checks the pantry's figures against what's usual for each kind of food, and against a second
// account of each food. A figure that's changed on purpose has to be changed in both.
import ./pantry { Staple, Kind }

// Nothing is more than all of itself.
claim every food: Staple { food.fat + food.sugar + food.water <= 100 }

claim every food: Staple { is_plausible(food, food.fat, food.sugar, food.water) }

// A cup is within a twentieth of four quarter cups.
claim every food: Staple {
  20 * (food.cup - 4 * account(food).quarter_cup).abs() <= food.cup
}

// Just the foods that come in pieces can be counted, and an egg is its yolk and its white.
claim every food: Staple {
  match (food.each, usual_piece(food)) {
    (some(each), some(usual)) => is_within(each, usual)
    (none, none) => true
    else => false
  }
}

claim Staple.egg.each == (Staple.egg_yolk.each else 0) + (Staple.egg_white.each else 0)

// The checks are tight enough to matter. They refuse any one figure that's off by over four points.
pub proof fn a_slipped_digit_is_caught(food: Staple, slip: Int) {
  require slip < -4 or slip > 4

  claim not is_plausible(food, food.fat + slip, food.sugar, food.water)
  claim not is_plausible(food, food.fat, food.sugar + slip, food.water)
  claim not is_plausible(food, food.fat, food.sugar, food.water + slip)
}

// They also refuse two figures that have changed places, if those are over ten points apart.
pub proof fn swapped_columns_are_caught(food: Staple) {
  spec fat = food.fat
  spec sugar = food.sugar
  spec water = food.water
  claim if (fat - sugar).abs() > 10 { not is_plausible(food, sugar, fat, water) }
  claim if (fat - water).abs() > 10 { not is_plausible(food, water, sugar, fat) }
  claim if (sugar - water).abs() > 10 { not is_plausible(food, fat, water, sugar) }
}

// The parts of a food come to all of it, give or take their rounding.
spec fn is_plausible(food: Staple, fat: Int, sugar: Int, water: Int) -> Bool {
  (usual_fat, usual_sugar, usual_water) = usual(food.kind, food)
  is_within(fat, usual_fat)
    and is_within(sugar, usual_sugar)
    and is_within(water, usual_water)
    and 98 <= fat + sugar + water + account(food).protein + account(food).rest <= 102
}

type Span = (Int, Int)

spec fn is_within(figure: Int, span: Span) -> Bool { span.0 <= figure <= span.1 }

// The least and the most fat, sugar and water.
table usual(kind: Kind, food: Staple) -> (Span, Span, Span) {
  :white_flour | _                     => ((0, 2), (0, 1), (10, 14))
  :whole_grain | _                     => ((1, 8), (0, 3), (8, 13))
  :other_flour | :almond_flour         => ((45, 55), (3, 7), (3, 6))
  :other_flour | :coconut_flour        => ((10, 16), (15, 22), (3, 7))
  :other_flour | _                     => ((0, 3), (0, 2), (7, 13))
  :hard_fat    | _                     => ((78, 100), (0, 1), (0, 18))
  :oil         | _                     => ((70, 100), (0, 2), (0, 25))
  :sugar       | _                     => ((0, 0), (90, 100), (0, 3))
  :syrup       | _                     => ((0, 10), (50, 85), (15, 35))
  :banana      | _                     => ((0, 1), (10, 18), (72, 78))
  :fresh_fruit | _                     => ((0, 1), (2, 15), (80, 96))
  :dried_fruit | _                     => ((0, 2), (50, 75), (14, 33))
  :egg         | _                     => ((0, 30), (0, 1), (50, 90))
  :liquid      | _                     => ((0, 4), (0, 10), (60, 100))
  :cream       | _                     => ((2, 40), (1, 6), (50, 90))
  :nuts        | _                     => ((40, 75), (1, 8), (2, 8))
  :nut_butter  | _                     => ((48, 60), (0, 11), (1, 4))
  :chocolate   | :extra_dark_chocolate => ((42, 52), (8, 25), (0, 2))
  :chocolate   | _                     => ((28, 45), (30, 60), (0, 2))
  :cocoa       | _                     => ((10, 24), (1, 3), (2, 5))
  :seasoning   | :vanilla or :vinegar  => ((0, 0), (0, 15), (50, 96))
  :seasoning   | :nutmeg               => ((30, 40), (1, 4), (5, 8))
  :seasoning   | _                     => ((0, 9), (0, 4), (0, 12))
}

// The grams in a medium one, without its peel or shell.
table usual_piece(food: Staple) -> Span? {
  :banana    => (110, 125)
  :apple     => (150, 175)
  :carrot    => (55, 65)
  :zucchini  => (185, 205)
  :egg       => (42, 46)
  :egg_yolk  => (14, 17)
  :egg_white => (27, 31)
  else       => none
}

// `rest` is the percentage of starch, fiber, minerals and alcohol, and `quarter_cup` is in grams.
data Account { protein: Int, rest: Int, quarter_cup: Int }

spec fn account(food: Staple) -> Account {
  (protein, rest, quarter_cup) = figures(food)
  Account { protein, rest, quarter_cup }
}

table figures(food: Staple) -> (Int, Int, Int) {
  :white_flour                       => (10, 77, 31)
  :self_rising_flour                 => (10, 78, 31)
  :gluten_free_flour                 => (6, 82, 38)
  :cornstarch                        => (0, 91, 32)
  :almond_flour                      => (21, 20, 24)
  :coconut_flour                     => (17, 46, 28)
  :whole_wheat_flour                 => (13, 73, 30)
  :spelt_flour                       => (14, 72, 30)
  :rye_flour                         => (11, 76, 26)
  :buckwheat_flour                   => (13, 71, 30)
  :cornmeal                          => (8, 78, 35)
  :oats                              => (13, 69, 22)
  :butter or :margarine              => (1, 2, 57)
  :shortening or :ghee               => (0, 0, 51)
  :oil or :olive_oil or :coconut_oil => (0, 0, 54)
  :mayonnaise                        => (1, 2, 55)
  :white_sugar                       => (0, 0, 50)
  :brown_sugar                       => (0, 1, 53)
  :powdered_sugar                    => (0, 2, 30)
  :coconut_sugar                     => (1, 5, 40)
  :honey                             => (0, 1, 85)
  :maple_syrup                       => (0, 7, 79)
  :golden_syrup                      => (0, 1, 85)
  :agave                             => (0, 8, 83)
  :molasses                          => (0, 3, 84)
  :condensed_milk                    => (8, 2, 77)
  :banana                            => (1, 11, 56)
  :applesauce                        => (0, 2, 61)
  :apple                             => (0, 4, 31)
  :blueberries                       => (1, 5, 37)
  :raspberries                       => (1, 8, 31)
  :pineapple                         => (0, 2, 56)
  :pumpkin                           => (1, 5, 61)
  :carrot                            => (1, 6, 28)
  :zucchini                          => (1, 1, 31)
  :dates                             => (2, 13, 37)
  :raisins                           => (3, 16, 37)
  :dried_cranberries                 => (0, 10, 33)
  :dried_apricots                    => (3, 12, 33)
  :egg                               => (13, 1, 61)
  :egg_yolk                          => (16, 5, 61)
  :egg_white                         => (11, 1, 61)
  :milk or :skim_milk or :buttermilk => (3, 1, 61)
  :almond_milk                       => (1, 1, 60)
  :oat_milk                          => (1, 4, 60)
  :soy_milk                          => (3, 1, 61)
  :plain_water or :coffee            => (0, 0, 59)
  :orange_juice                      => (1, 2, 62)
  :lemon_juice                       => (0, 5, 61)
  :rum                               => (0, 33, 56)
  :yogurt                            => (3, 1, 61)
  :greek_yogurt                      => (9, 1, 61)
  :sour_cream                        => (2, 2, 58)
  :heavy_cream                       => (3, 0, 60)
  :cream_cheese                      => (6, 3, 58)
  :coconut_milk                      => (2, 2, 57)
  :walnuts                           => (15, 13, 29)
  :pecans                            => (9, 11, 27)
  :almonds                           => (21, 20, 30)
  :hazelnuts                         => (15, 15, 29)
  :mixed_nuts                        => (17, 16, 30)
  :flaxseed                          => (18, 31, 28)
  :coconut                           => (7, 18, 21)
  :peanut_butter                     => (22, 15, 64)
  :almond_butter                     => (21, 18, 63)
  :tahini                            => (17, 26, 60)
  :chocolate_chips                   => (4, 10, 42)
  :dark_chocolate                    => (6, 18, 42)
  :extra_dark_chocolate              => (11, 27, 42)
  :milk_chocolate                    => (8, 9, 42)
  :white_chocolate                   => (6, 2, 42)
  :cocoa                             => (20, 62, 21)
  :baking_soda                       => (0, 100, 55)
  :baking_powder                     => (0, 95, 55)
  :salt                              => (0, 100, 73)
  :vanilla                           => (0, 35, 52)
  :vinegar                           => (0, 5, 60)
  :cinnamon                          => (4, 82, 31)
  :nutmeg                            => (6, 48, 27)
  :spice                             => (7, 75, 24)
}
