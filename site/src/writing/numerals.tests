import ../reading/interpreting { parts_of }
import ../rules/units { Amount, Quantity, Unit }

test "a quantity is written with decimals, or as a cook's fraction" {
  quantities = [0, 12, 2400, 1500, 8000, 18_000, 13_500, 1250 * one]
  expect quantities.map(quantity => numeral(quantity) else "")
    == ["0", "0.001", "0.2", "0.125", "2/3", "1.5", "1 1/8", "1250"]
  expect quantities.map(quantity => numeral(quantity, prefers_fractions: true) else "")
    == ["0", "0.001", "0.2", "1/8", "2/3", "1 1/2", "1 1/8", "1250"]
}

test "any quantity is read back as it was written" (quantity: Quantity, prefers_fractions: Bool) {
  (word, unit) = each(("g", Unit.gram), ("cups", Unit.cup))
  written = numeral(quantity, prefers_fractions: prefers_fractions) else {
    expect quantity % (one / 100) != 0 and not is_a_cooks_fraction(quantity)
    return
  }

  parts = parts_of("{written} {word}")
  expect parts.amounts == [Amount { quantity, unit }] and not parts.is_garbled
}
