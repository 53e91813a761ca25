import ../reading/reader { read_list }
import ../testing/cooks { Hand, Item }

fn wording_of(row: Str) -> Text { wording(Written(row)) }

test "amounts, case, plurals and words like ripe don't change a line's wording" {
  rows = each(
    """
      ½ cup honey or maple syrup
      1 cup Honey or Maple Syrup
      2 (12 oz) jars honey or maple syrup
      2 x 340g jars of raw honey, or 1 cup plus 2 tbsp maple syrup (1 kg in total)
      2 large jars honey or half a cup of pure maple syrup
      A drizzle of honey or maple syrup
      Honey or maple syrup, to taste, plus more for the pan (see note 2)
      """,
    """
      1 cup mashed banana (about 2 bananas)
      2 cups mashed bananas (about 4 large bananas)
      120 g very ripe bananas, peeled and mashed (1 banana)
      1/4 cup mashed banana (half a banana)
      1/2 cup mashed banana (an overripe banana)
      """,
    """
      a free-range egg or an organic chili
      a dozen free range eggs or 2-3 chilies
      """,
    """
      100 g chocolate or carob
      2 bars (100 g each) chocolate or carob
      """,
  ).lines()
  for row in rows { expect (row, wording_of(row)) == (row, wording_of(rows[0])) }
}

test "other words make another wording" {
  rows = [
    "1 cup honey or maple syrup",
    "1 cup maple syrup or honey",
    "1 cup honey and maple syrup",
    "1 cup each honey and maple syrup",
    "1 cup jaggery",
    "1 cup jaggery (or honey)",
    "1 cup nut butter, such as cashew",
    "1 cup nut butter, such as macadamia",
    "1 cup yogurt or milk",
    "1 cup frozen yogurt or milk",
    "100 g 95% chocolate",
    "100 g 100% chocolate",
    "100 g hot chocolate",
    "100 g chocolate sprinkles",
    "1 cup granola",
    "1 granola bar",
  ]
  expect Set.of(rows.map(row => wording_of(row))).size == rows.size
}

test "a line has the wording of its double, however each is written" (
  item: Item,
  hand: Hand,
  other: Hand,
) {
  // One layout offers another choice, so the double keeps to the original's.
  rows = "{item.written(1, hand)}\n{item.written(2, Hand { ..other, layout: hand.layout })}"
  [row, double] = read_list(rows).map(line => line.text) else panic("Neither is passed over.")
  expect (row, double, wording_of(row)) == (row, double, wording_of(double))
}
