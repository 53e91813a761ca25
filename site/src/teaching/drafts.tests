import ../rules/pantry { Staple }
import ../testing/cooks { portion_scraps, spaced_jumble }
import ./taught { Taught }

const untaught = Lessons.of(Taught {})

test "a line can be settled as any food, and just that line changes" (staple: Staple) {
  var draft = Draft { id: "", text: "Batter:\n\nsomething\nsomething" }
  draft.settle(1, 30, staple.food(), untaught)
  expect draft.lines(untaught)[0].is_flagged()
  expect draft.lines(untaught)[1].reading == :weighed(staple.food(), 30 * units.gram)
}

test "any flagged line can be settled, and keeps all of the cook's words" (staple: Staple) {
  row = each(
    "2 cups flour (1 cup = 125 g flour)",
    "3 bananas, 900 g",
    "1 cup honey = 1 cup milk",
    "1 cup jaggery = 200 g",
    "1 cup (jaggery",
    "- Jaggery:",
    "2.",
    "=",
  )
  var draft = Draft { id: "", text: row }
  expect draft.lines(untaught).map(line => line.is_flagged()) == [true]
  draft.settle(0, 30, staple.food(), untaught)
  expect draft.text.starts_with(row)
  expect draft.lines(untaught).map(line => line.reading)
    == [:weighed(staple.food(), 30 * units.gram)]
}

test "any jumble that's flagged can be settled" (picks: List<u8>, staple: Staple) {
  var draft = Draft { id: "", text: spaced_jumble(portion_scraps, picks) }
  if not draft.lines(untaught).any(line => line.is_flagged()) { return }
  draft.settle(0, 30, staple.food(), untaught)
  expect draft.lines(untaught).map(line => line.reading)
    == [:weighed(staple.food(), 30 * units.gram)]
}

// A list is read afresh each time, so these have to keep their meaning.
test "a line that was settled and saved stays settled" {
  row = each(
    "1 can condensed milk (14 oz) = 30 g honey",
    "1 can pumpkin (15 oz), drained = 30 g honey",
    "3 bananas, 900 g, in all = 30 g honey",
  )
  expect read_line(row)?.reading == some(:weighed(Staple.honey.food(), 30 * units.gram))
}

test "any flagged jumble can be left out and put back, and its twin stays flagged" (
  picks: List<u8>,
) {
  row = spaced_jumble(portion_scraps, picks)
  written = Draft { id: "", text: "Batter:\n{row}\n{row}" }
  if not written.lines(untaught).any(line => line.is_flagged()) { return }
  var draft = copy written
  draft.leave_out(1)
  expect draft.lines(untaught).map(line => line.is_left_out()) == [false, true]
  expect draft.lines(untaught)[0] == written.lines(untaught)[0]
  draft.put_back(1)
  expect draft == written
}

test "a row that could pass for a bullet can be left out" {
  var draft = Draft { id: "", text: "2." }
  draft.leave_out(0)
  expect draft.lines(untaught).map(line => line.is_left_out()) == [true]
}
