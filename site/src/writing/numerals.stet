// Writes a quantity out so that it's read back exactly.
import ../rules/units { one }

// Grams are written with decimals if they can be, and cups and spoons with a cook's fractions.
// Returns none if it needs a fraction such as 11/16, which would be flagged.
pub fn numeral(quantity: i128, prefers_fractions: Bool = false) -> Text? {
  (whole, rest) = (quantity / one, Int(quantity % one))
  if rest == 0 { return "{whole}" }

  // "1.125 g" could be over a kilogram, so only a number under 1 can have three decimals.
  last_place = if whole == 0 { one / 1000 } else { one / 100 }
  if rest % last_place == 0 and not (prefers_fractions and is_a_cooks_fraction(rest)) {
    return "{whole}.{(rest * 1000 / one).zero_pad(3)}".without_trailing_zeros()
  }

  var bottom = 2
  while rest * bottom % one != 0 { bottom += 1 }
  top = rest * bottom / one
  if top >= 10 { return none }
  if whole == 0 { "{top}/{bottom}" } else { "{whole} {top}/{bottom}" }
}

pub fn is_a_cooks_fraction(quantity: i128) -> Bool {
  quantity % (one / 8) == 0 or quantity % (one / 6) == 0
}
