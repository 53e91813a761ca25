// Turns cups, spoons and eggs into weights. Nothing is rounded, so three teaspoons weigh exactly
// what a tablespoon does, and a doubled recipe weighs exactly double however it's written.
import ./pantry { Food }

// A quantity is counted in 12,000ths, which makes thirds, sixteenths and decimals whole numbers.
pub const one = 12_000

// Volumes are counted in drops, which makes both a milliliter and a pinch whole numbers.
const drops_per_cup = 3840

// Weights are counted finely enough for any quantity of drops of any food to be a whole number.
pub const gram = one * drops_per_cup

// These limits are far beyond any kitchen, and keep the sums from overflowing.
pub type Quantity = Int where 0 <= it <= 1_000_000 * one
pub type Weight = Int where 0 <= it <= 1_000_000 * gram

pub type Dimension = volume | mass | count | package

// A volume's size is in drops, a mass's in 3,840ths of a gram, and a count's in 3,840ths of a
// medium one. A package, such as a can or a jar, has no fixed size. Sticks and spoons are added
// up in drops of a stick.
pub table Unit    | dimension: Dimension | size: u32 {
  pinch           | :volume              | 5
  dash            | :volume              | 10
  teaspoon        | :volume              | 80
  tablespoon      | :volume              | 240
  fluid_ounce     | :volume              | 480
  stick           | :volume              | 1920
  drop_of_a_stick | :volume              | 1
  cup             | :volume              | 3840
  milliliter      | :volume              | 16
  deciliter       | :volume              | 1600
  liter           | :volume              | 16_000
  gram            | :mass                | 3840
  kilogram        | :mass                | 3_840_000
  ounce           | :mass                | 108_864
  pound           | :mass                | 1_741_824
  small           | :count               | 3280
  medium          | :count               | 3840
  large           | :count               | 4364
  extra_large     | :count               | 4900
  whole           | :count               | 3840
  package         | :package             | 3840
}

pub fn Unit.is_for_sticks(self) -> Bool { self is :stick | :drop_of_a_stick }

pub data Amount { quantity: Quantity, unit: Unit }

// The amount in its dimension's smallest steps.
pub fn Amount.size(self) -> Int { @quantity * @unit.size }

// Whether it's a number of pieces or of packages.
pub fn Amount.is_a_count(self) -> Bool { @unit.dimension is :count | :package }

pub fn Amount.is_metric(self) -> Bool { @unit is :gram | :milliliter }

// Returns none if the unit doesn't suit the food, as with a can of milk or a stick of cinnamon.
pub fn unit_weight(unit: Unit, food: Food) -> Int? {
  if unit.is_for_sticks() and food.kind != :hard_fat { return none }

  // Recipes that say just "eggs" mean large ones. A piece of the baker's own weighs what she said.
  is_large = unit == :whole and food.kind == :egg and food.staple is not none
  size = Int(if is_large { Unit.large.size } else { unit.size })
  match unit.dimension {
    :mass => size
    :volume => size * (try food.cup)
    :count => size * (try food.each)
    :package => none
  }
}

// Returns none if the unit doesn't suit the food, or if it comes to more than a tonne.
pub fn weigh(amount: Amount, food: Food) -> Weight? {
  // Some of a food never weighs nothing.
  claim if result is some(weight) { (weight == 0) == (amount.quantity == 0) }

  Weight.of(try amount.quantity.checked_mul(try unit_weight(amount.unit, food)))
}

pub fn in_grams(weight: Int) -> F64 { F64(weight) / F64(gram) }
