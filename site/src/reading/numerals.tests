import ../rules/units { Amount, Quantity, Unit }
import ./reader { amount_in }

test "a quantity is written with decimals, or as a cook's fraction" {
  quantities = [0, 12, 2400, 1500, 8000, 18_000, 13_500, 1250 * one]
  expect quantities.map(quantity => numeral(quantity))
    == ["0", "0.001", "0.2", "0.125", "2/3", "1.5", "1 1/8", "1250"]
  expect quantities.map(quantity => numeral(quantity, prefers_fractions: true))
    == ["0", "0.001", "0.2", "1/8", "2/3", "1 1/2", "1 1/8", "1250"]
}

test "any quantity is read back as it was written" (quantity: Quantity, prefers_fractions: Bool) {
  (word, unit) = each(("g", Unit.gram), ("cups", Unit.cup))
  expect amount_in("{numeral(quantity, prefers_fractions: prefers_fractions)} {word}")
    == Amount { quantity, unit }
}
