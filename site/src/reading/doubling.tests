// The proof of doubling begins with lines as they were read. These tests begin with the text.
import random
import ../rules/differences { side_by_side }
import ../rules/kitchen { groups_of }
import ../rules/lines { Reading }
import ../rules/pantry { Food, Staple }
import ../rules/shapes
import ../rules/units
import ../testing/cooks { Form, Hand, Item, Layout, Measure, Notation, Stranger, has_a_long_top }
import ../testing/readback { recipe, summary }
import ./reader { read_line, read_list }

const foods: List<Staple?> = [:banana, :butter, none]

type Times = Int where 2 <= it <= 4

fn read(item: Item, times: Int, hand: Hand) -> Reading {
  read_line(item.written(times, hand))?.reading else panic("An ingredient is never passed over.")
}

// Works out the weight from what the line was meant to say, without any text.
fn meant_weight(item: Item, times: Int) -> Int? {
  if item.form is :heaped | :handfuls | :to_taste { return none }
  if item.stated_grams(times) is some(grams) { return grams * units.gram }
  units.weigh(item.amount(times), try item.food?.food())
}

fn check_line(item: Item, times: Int, hand: Hand) {
  row = item.written(times, hand)
  found: (Food?, Int?) = match read(item, times, hand) {
    :weighed(food, weight) => (some(food), some(Int(weight)))
    :flagged(flag) => (flag.food, none)
    :left_out => panic("The reader leaves nothing out.")
  }

  meant = if has_a_long_top(row) { none } else { meant_weight(item, times) }
  expect (row, found) == (row, (item.food?.food(), meant))
}

test "a line weighs what it was meant to, however it's written" (
  item: Item,
  times: Times,
  hand: Hand,
) {
  check_line(item, 1, hand)
  check_line(item, times, hand)
}

fn check_list(drawn: [(Item, Hand, Hand)], times: Int, seed: u32) {
  items = drawn.filter(((item, hand, other)) => {
    not has_a_long_top(item.written(1, hand)) and not has_a_long_top(item.written(times, other))
  })

  var small: List<Text> = ["625 g flour"] + items.map(((item, hand, _)) => item.written(1, hand))
  var large: List<Text> = ["{(625 * times).with_commas()} g flour", "", "For the batter:"]
    + items.map(((item, _, hand)) => item.written(times, hand))
  var rng = random.new(seed)
  rng.shuffle(edit large)

  (original, batch) = (recipe(small), recipe(large))
  expect (small, large, groups_of([original, batch])) == (small, large, [0, 0])

  // Folding forgives a few points, and nothing here should need that.
  expect batch.shape == shapes.Shape { ..original.shape, gaps: batch.shape.gaps }
}

test "a list that's doubled by another cook, in another order, folds with its original" (
  items: List<(Item, Hand, Hand)>,
  times: Times,
  seed: u32,
) {
  check_list(items, times, seed)
}

// The steps are those at which doubling crosses one, a pound, a kilogram, or a thousand and a half.
test "every form and notation doubles, at the sizes where its writing changes" {
  set_time_limit(120s)
  (measure, form) = (Measure.all[each(0..Measure.all.size)], Form.all[each(0..Form.all.size)])
  for steps in [3, 4, 12, 18, 24, 168, 200, 250, 336, 401] {
    for at, notation in Notation.all {
      hand = Hand {
        notation,
        layout: Layout.all[(at + steps) % Layout.all.size],
        marks_thousands: true,
        changes_unit: at % 2 == 0,
      }

      other = Hand { ..hand, changes_unit: not hand.changes_unit }
      for food in foods {
        item = Item { food, stranger: Stranger.all[at], measure, steps, form }
        check_line(item, 1, hand)
        check_line(item, 2, other)
        check_list([(item, hand, other)], 2, 0)
      }
    }
  }
}

test "amounts that once read differently from their doubles now fold" {
  (small, large) = each(
    ("seven eggs", "fourteen eggs"),
    ("two or three bananas", "four or six bananas"),
    ("14 oz sugar", "1 lb 12 oz sugar"),
    ("500.25 g sugar", "1,000.5 g sugar"),
    ("0-1/2 cup sugar", "0-1 cup sugar"),
    ("1/4 tsp plus 1 cup sugar", "1/2 tsp plus 2 cups sugar"),
    ("⅙ cup sugar", "⅓ cup sugar"),
    ("1 mango", "2 mangoes"),
    ("1 box raisins", "2 boxes raisins"),
  )
  (original, batch) = (recipe(["1 cup flour", small]), recipe([large, "2 cups flour"]))
  expect batch.shape == original.shape
}

// The reader can't tell which was meant, so the doubled line waits to be given a weight.
test "a double that could be out by a thousand times is flagged" {
  row = each(
    "1.250 g sugar",
    "1.000-1.500 ml milk",
    "1 000 g sugar",
    "1 250 g sugar",
    "1,125 cups sugar",
  )
  expect read_list(row).map(line => line.is_flagged()) == [true]
}

test "one chili doubles to two chilies" {
  (original, batch) = (recipe(["1 cup flour", "1 chili"]), recipe(["2 cups flour", "2 chilies"]))
  expect groups_of([original, batch]) == [0, 0]
}

test "an unknown food is shown as the cook spelled it" {
  (plain, odd) = (recipe(["1 cup flour"]), recipe(["1 cup flour", "1 cup hummus"]))
  expect side_by_side(plain, odd, 1.0)[1].name.contains("hummus")
}

// These are all the regular ways to make a plural, and the nouns that look like one of them.
test "an unknown food folds with its double, however its plural is made" {
  (single, plural) = each(
    ("k", "ks"),
    ("a", "as"),
    ("e", "es"),
    ("ry", "ries"),
    ("ey", "eys"),
    ("i", "is"),
    ("i", "ies"),
    ("ie", "ies"),
    ("o", "os"),
    ("o", "oes"),
    ("oe", "oes"),
    ("ch", "ches"),
    ("che", "ches"),
    ("sh", "shes"),
    ("x", "xes"),
    ("ss", "sses"),
    ("sse", "sses"),
    ("se", "ses"),
    ("us", "uses"),
    ("f", "ves"),
    ("fe", "ves"),
    ("ve", "ves"),
  )
  start = each("qual", "br", "zimb")
  original = recipe(["1 cup flour", "1 {start}{single}"])
  expect recipe(["2 cups flour", "2 {start}{plural}"]).shape == original.shape
}

test "six eggs double to a dozen" {
  original = recipe(["2 cups flour", "1 cup sugar", "6 eggs"])
  expect groups_of([original, recipe(["4 cups flour", "2 cups sugar", "a dozen eggs"])]) == [0, 0]
  expect summary("a dozen eggs") == "600 g egg" and summary("Half a dozen eggs") == "300 g egg"
}

const dozens: List<(Text, Int)> = [
  ("a dozen", 12), ("One dozen", 12), ("1 dozen", 12), ("2 dozen", 24), ("two dozens", 24),
  ("half a dozen", 6), ("half dozen", 6), ("a half-dozen", 6), ("½ dozen", 6), ("1/2 a dozen", 6),
  ("1 1/2 dozen", 18), ("one and a half dozen", 18), ("1-2 dozen", 18), ("about a dozen", 12),
]

test "dozens of any food are read just as the number that they come to" (food: Staple?) {
  for form in ["# _", "- # large _, chopped", "_: #", "_ (#)", "# (4 oz) tubs of _", "# tbsp _"] {
    line = form.replace("_", food?.label else "plantains")
    for (words, count) in dozens {
      (row, plain) = (line.replace("#", words), line.replace("#", "{count}"))
      expect (row, read_line(row)?.reading) == (row, read_line(plain)?.reading)
    }
  }
}

test "a dozen with more to it is counted in full, or is flagged" {
  (row, expected) = each(
    ("Dozen eggs", "600 g egg"),
    ("a dozen and a half eggs", "unclear_amount"),
    ("a baker's dozen eggs", "unknown_food"),
    ("a few dozen eggs", "unknown_food"),
    ("dozens of eggs", "unknown_food"),
    ("999999 dozen eggs", "unknown_food"),
    ("a dozen apples = 900 g applesauce", "900 g applesauce"),
    ("For a dozen muffins:", "skipped"),
  )
  expect summary(row) == expected
}

test "flagged amounts match only in exact proportion, and vague ones aren't compared" {
  (small, large, is_folded) = each(
    ("8 oz jackfruit", "1 lb jackfruit", true),
    ("1/2 cup jackfruit", "240 ml jackfruit", true),
    ("200 g jackfruit", "401 g jackfruit", false),
    ("1 cup jackfruit", "481 ml jackfruit", false),
    ("15 oz jackfruit", "850 g jackfruit", false),
    ("100 g jackfruit", "200 ml jackfruit", false),
    ("1 handful walnuts", "5 handfuls walnuts", true),
    ("1 can jackfruit", "2 cans jackfruit", true),
    ("1 pint milk", "1 quart milk", false),
  )
  groups = groups_of([recipe(["1 cup flour", small]), recipe(["2 cups flour", large])])
  expect (groups == [0, 0]) == is_folded
}
