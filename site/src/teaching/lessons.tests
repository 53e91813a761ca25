import ../rules/kitchen { groups_of }
import ../rules/pantry { Staple }
import ../testing/readback { answering, ratios_of, recipe_with, summaries }
import ./taught { Answer }

test "an answer holds for the same words with any amount, and for no others" {
  taught = answering([
    ("1/2 cup butter or 1/3 cup oil", "vegetable oil"),
    ("½ cup honey or maple syrup", "honey"),
  ])
  (row, expected) = each(
    ("1 cup butter or 2/3 cup oil", "145 g vegetable oil"),
    ("1 cup butter or 12 tbsp oil", "164 g vegetable oil"),
    ("1 cup butter or oil", "218 g vegetable oil"),
    ("2 (12 oz) jars honey or maple syrup", "680 g honey"),
    ("A drizzle of honey or maple syrup", "no_amount"),
    ("½ cup honey or maple syrup = 100 g maple syrup", "100 g maple syrup"),
    ("½ cup honey or maple syrup = not in the batter", "left out"),
    ("½ cup honey or agave", "unknown_food"),
  )
  expect summaries(taught, row) == [expected]
}

test "an answered line that can't be weighed is flagged as that food" {
  taught = answering([("½ cup honey or maple syrup", "honey")])
  drizzled = recipe_with(taught, "2 cups flour\n1 cup sugar\nA drizzle of honey or maple syrup")
  expect ratios_of(drizzled) == "at least 80%, 1%, at least 12%"
  plain = recipe_with(taught, "4 cups flour\n2 cups sugar\nsome honey")
  expect groups_of([drizzled, plain]) == [0, 0]
}

test "an answer is changed or forgotten by any line with its words" {
  var taught =
    answering([("1 cup panela", "honey"), ("1 lb miso", "salt"), ("9 g Panela", "agave syrup")])
  expect taught.answers.map(answer => answer.food) == ["agave syrup", "salt"]
  taught.forget("2 tbsp grated panela")
  expect taught == answering([("1 lb miso", "salt")])
}

test "any food of the pantry's can be an answer" (staple: Staple) {
  taught = answering([("1 cup panela", staple.label)])
  expect summaries(taught, "30 g panela") == ["30 g {staple.label}"]
}

test "a pint of an answered food doesn't fold with a quart of it" {
  taught = answering([("1 pint milk", "milk"), ("1 quart milk", "milk")])
  lists = ["1 cup flour\n1 pint milk", "2 cups flour\n2 pints milk", "1 cup flour\n1 quart milk"]
  expect groups_of(lists.map(text => recipe_with(taught, text))) == [0, 0, 1]
}

test "two answers that an older page saved, with a factor and without, are changed together" {
  lines: List<Text> = ["1 cup panela", "1 cup panela (× 2)"]
  var taught = Taught { answers: lines.map(line => Answer { line, food: "honey" }) }
  taught.answer("1 cup panela", "white sugar")
  expect summaries(taught, lines.join("\n")) == ["200 g white sugar", "400 g white sugar"]
}
