import ./kitchen { grams, some_of }

// In milligrams.
fn weights(lines: [Line], bananas: Bananas) -> List<i128?> {
  factor = Factor.of(lines, bananas) else return []
  helpings(lines, factor, :whole_grams).map(helping => helping.map(it => it.weight * 1000 / gram))
}

test "the banana on all lines sets the factor, and each line is rounded to a gram" {
  lines = [grams(250, :white_flour), grams(236, :banana), some_of(:honey), grams(118, :banana)]
  expect weights(lines, 2) == [167_000, 157_000, none, 79_000]
}

test "half a gram rounds up, and less than that isn't rounded to nothing" {
  (banana, expected) = each((236, 1000), (354, 300), (3540, 30), (35_400, 3), (999_000, 1))
  expect weights([grams(banana, :banana), grams(1, :salt), grams(0, :honey)], 1)
    == [118_000, expected, 0]
}

test "there's no factor without a weight of banana" {
  line = each(grams(0, :banana), some_of(:banana), grams(100, :apple))
  expect Factor.of([line], 3) is none
}
