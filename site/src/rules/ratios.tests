import ./kitchen { grams, some_of }

fn labels(list: [Line]) -> List<Text> {
  Measure.all.map(measure => ratio(list, measure.part).label())
}

test "sugar, fat and water are counted from every source" {
  loaf = [
    grams(200, :white_flour), grams(50, :white_sugar), grams(100, :honey), grams(300, :banana),
    grams(100, :butter),
  ]

  // Sugar is 50 + 82 + 36 g, fat is 2 + 81 g, and water is 24 + 17 + 225 + 16 g.
  expect labels(loaf) == ["84%", "42%", "141%"]
}

test "a flagged line leaves open just the ratios that it could change" {
  base: List<Line> = [grams(200, :white_flour), grams(100, :white_sugar)]
  expect labels(base + [some_of(:oil)]) == ["50%", "at least 1%", "12%"]
  expect labels(base + [some_of(:honey)]) == ["at least 50%", "1%", "at least 12%"]
  expect labels(base + [some_of(:salt)]) == ["50%", "1%", "12%"]
  expect labels(base + [some_of(:oats)]) == ["unknown", "unknown", "unknown"]
  expect labels(base + [some_of(none)]) == ["unknown", "unknown", "unknown"]
}

test "there are no ratios without flour" {
  expect ratio([grams(100, :honey)], :sugar) == :unknown
  expect ratio([], :sugar) == :unknown
}
