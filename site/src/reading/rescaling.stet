// Scales a flagged line in its own words, since it has no weight to write in their place.
import ../rules/lines { Line }
import ../rules/sizing { Factor }
import ../rules/units { Quantity, one }
import ./numerals { is_a_cooks_fraction, numeral }
import ./reader { counted_tokens_of }
import ./tokens { Token }

// Returns none if it has no amount to scale, as with "a drizzle of honey".
pub fn rescaled(line: Line, factor: Factor) -> Text? {
  :flagged(flag) = line.reading else return none
  if factor.wanted == factor.had { return line.text }
  if flag.amount is none and not counted_tokens_of(line.text).has(:unreadable) { return none }
  "{line.text} (× {factor_label(factor)})"
}

// Whether the line ends as those do that are left for the baker to multiply.
pub fn is_left_to_multiply(marked: [Token]) -> Bool {
  marked is [.., :opening, :word("×"), :number(_) | :unreadable, :pause, :closing]
}

pub fn factor_label(factor: Factor) -> Text { for_a_cook(one, factor) }

fn for_a_cook(quantity: Quantity, factor: Factor) -> Text {
  exact = factor.rounded(quantity, 1, one)
  shown = if is_a_cooks_fraction(exact) { exact } else { factor.rounded(quantity, one / 100, one) }
  numeral(shown, prefers_fractions: true)
}
