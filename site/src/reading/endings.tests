import ../testing/readback { offered, summary }

test "just the whole factors at a line's end are taken off it" {
  (text, said, times) = each(
    ("1 egg", "1 egg", 1),
    ("1 egg (× 2) (× 3)", "1 egg", 6),
    ("1 egg (× 1/2) (× 30)", "1 egg (× 1/2)", 30),
    ("1 egg (× 0)", "1 egg (× 0)", 1),
  )
  expect Written(text).said == said and Written(text).times == times
}

test "a whole factor multiplies a line, but only as sizing writes it" {
  expect summary("2 eggs (× 2) (× 3)") == "600 g egg"
  expect summary("1/2 cup sugar (x 3)") == "unknown_food"
}

test "a whole factor multiplies each choice, and any other leaves them all unweighed" {
  row = "1/2 cup butter or 1/3 cup oil"
  expect offered("{row} (× 3)") == ["341 g butter", "218 g vegetable oil"]
  for ending in ["(× 1 1/3)", "(×2)"] {
    expect offered("{row} {ending}") == ["unclear_amount", "unclear_amount"]
  }
}
