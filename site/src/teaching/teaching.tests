// Teaches the page things at random, and tries the rules that have to hold whatever it's taught.
import ../exchange/exchange
import ../reading/reader { read_list }
import ../rules/folding { Shelf }
import ../rules/kitchen { groups_of }
import ../rules/pantry { Food, Staple }
import ../rules/search { Wish, search }
import ../testing/cooks { Hand, Item, Layout, Stranger, has_a_long_top }
import ../testing/readback { recipe_with }
import ./drafts { Draft }
import ./lessons { Lessons }
import ./taught { Taught }

// A line with one food, or with a choice that may have its own amount.
type Row = single(Item) | choice(Item, Staple?) | two_lots(Item, Item)

fn Row.written(self, times: Int, hand: Hand) -> Text {
  match self {
    :single(item) => item.written(times, hand)
    :choice(item, other) => "{item.written(times, hand)} or {other?.label else "quince"}"
    :two_lots(item, other) => {
      // It has no bullet. After "mango: 1", it has its name first, since "1 or 2" is a range.
      layout: Layout = if hand.layout == :name_first { :name_first } else { :amount_first }

      // "1,000" is flagged if the next unit is a cup, even another choice's.
      first = item.written(times, Hand { ..hand, marks_thousands: false })
      "{first} or {other.written(times, Hand { ..hand, layout })}"
    }
  }
}

fn Row.has_cans_in_one_lot(self) -> Bool {
  self is :two_lots(item, other) and (item.measure == :boxes or other.measure == :boxes)
}

fn list_of(rows: [(Row, Hand)], times: Int) -> Text {
  "{625 * times} g flour\n" + rows.map(((row, hand)) => row.written(times, hand)).join("\n")
}

// Each answer is a pick of the list's lines, and a food, or else the first of her own.
data Teaching { foods: List<(Stranger, Food)>, answers: List<(u8, Staple?)> }

fn Teaching.taught_for(self, text: Str) -> Taught {
  var hers = Taught {}
  for (stranger, food) in @foods {
    hers.keep_food(Food { ..food, label: stranger.single, staple: none }, none) catch :known_name {}
  }

  lines = read_list(text)
  for (pick, staple) in @answers {
    hers.answer(
      lines[Int(pick) % lines.size].text,
      staple?.label else hers.foods.first()?.label else "",
    )
  }

  hers
}

test "whatever she has taught, a list that's written out doubled folds with its original" (
  drawn: List<(Row, Hand, Hand)>,
  teaching: Teaching,
) {
  rows = drawn.filter(((row, hand, other)) => {
    not has_a_long_top(row.written(1, hand)) and not has_a_long_top(row.written(2, other))
  })

  // A layout has words of its own, so the double keeps it.
  small = list_of(rows.map(((row, hand, _)) => (row, hand)), 1)
  large = list_of(rows.map(((row, hand, other)) => (row, Hand { ..other, layout: hand.layout })), 2)
  hers = teaching.taught_for(small)
  (original, batch) = (recipe_with(hers, small), recipe_with(hers, large))

  // Until it's answered, "pumpkin: 1 can or squash: 400 g" gives the size of each can, as "2 cans
  // pumpkin (4 cups)" does. That limit on cans is the one excuse for a double not to fold.
  has_cans = rows.any(((row, hand, _)) => hand.layout == :name_first and row.has_cans_in_one_lot())
  if has_cans and original.lines.any(line => line.is_unknown()) { return }
  expect (small, large, groups_of([original, batch])) == (small, large, [0, 0])
  expect (small, large, batch.shape) == (small, large, original.shape)
}

test "teaching changes only unknown lines, and removing it all puts them back" (
  rows: List<(Row, Hand)>,
  teaching: Teaching,
) {
  draft = Draft { id: "", text: list_of(rows, 1) }
  plain = read_list(draft.text)
  var hers = teaching.taught_for(draft.text)
  for at, line in draft.lines(Lessons.of(hers)) {
    expect plain[at].is_unknown() or line == plain[at]
  }

  for food in copy hers.foods { hers.remove_food(food.label) }
  for answer in copy hers.answers { hers.forget(answer.line) }
  expect hers == Taught {} and draft.lines(Lessons.of(hers)) == plain
}

test "whatever jaggery is, every less sweet result has a lower sugar ratio" (food: Food, pick: u8) {
  set_time_limit(120s)
  lessons = Lessons.of(Taught { foods: [Food { ..food, label: "jaggery", staple: none }] })
  shelf = Shelf().plus(exchange.recipes()[..26].map(recipe => lessons.applied_to(recipe)))
  start = if pick % 2 == 0 { 24 } else { Int(pick / 2) % 26 }
  for group in search(shelf, start, Wish { sugar: :less }) {
    expect shelf.original(group).ratio(:sugar) is :exactly(less)
      and less < shelf.recipes[start].shape.sugar
  }
}
