import test_tabs { css, open_tab, wait }
import ./baker { click_each, ingredients, paste, ratios_in, save, type_out }

with test_tabs

test "the example in README.md runs as it's shown" {
  set_time_limit(120s)
  tab = open_tab("/")
  paste(tab, """
    2 cups flour
    3 ripe bananas
    1/2 cup sugar
    1/4 cup honey
    1/2 cup butter, melted
    2 eggs
    """)
  expect tab.is_visible("250 g white flour") and tab.is_visible("85 g honey")
  expect ratios_in(tab, "dialog") == "85%, 42%, 162%"
  click_each(tab, [save, "Less sweet"])
  expect tab.texts(css(".start .sources"))[0].replace("\u{a0}", " ")
    == "white sugar 40 · honey 28 · banana 17"
  expect tab.texts(css(".results h2")) == ["15 recipes are less sweet"]
  expect tab.texts(css(".result h3")) == ["Breakfast Slice", "Weekday Loaf", "Peanut Butter Loaf"]
  for at, (ratios, difference) in [
    ("44%, 42%, 156%", "67 g white sugar, down from 100 g"),
    ("79%, 42%, 157%", "160 g brown sugar in place of 100 g white sugar"),
    ("63%, 48%, 138%", "Adds 129 g peanut butter"),
  ] {
    card = ".result:nth-child({at + 1})"
    expect ratios_in(tab, card) == ratios and tab.texts(css("{card} li")).has(difference)
  }
}

test "the classic, doubled in other words, is folded in with it" {
  set_time_limit(120s)
  tab = open_tab("/")
  type_out(tab, "4 large eggs\n2 sticks butter\n400 g sugar\nsix bananas\n½ kg plain flour")
  expect tab.is_visible("This is really Classic Banana Bread.")
  tab.click(save)
  tab.reload()
  expect tab.has_text(css(".tally"), "201 banana breads, and only 26 different")
  expect tab.texts(css(".start h2")) == ["My Banana Bread"]
}

test "a flagged line can be given a weight" {
  set_time_limit(120s)
  tab = open_tab("/")
  type_out(tab, "200 g flour\n1 cup panela")
  expect tab.texts(css("dialog .figure b")) == ["unknown", "unknown", "unknown"]
  tab.type("Grams in line 2", "100")
  expect tab.is_disabled("Count line 2")
  tab.type("Food in line 2", "honey")
  tab.click("Count line 2")
  expect tab.value(ingredients) == "200 g flour\n1 cup panela = 100 g honey"
  expect tab.texts(css(".readings b")) == ["200 g white flour", "100 g honey"]
  expect tab.texts(css("dialog .figure b")) == ["41%", "1%", "21%"]
}

test "the editor shows what cans, dozens, preferences and percentages come to" {
  set_time_limit(120s)
  tab = open_tab("/")
  paste(tab, """
    8 cups flour
    2 (15 oz) cans pumpkin
    a dozen eggs
    1 cup milk, preferably condensed
    200 g dark chocolate (85% cocoa)
    12/3 cups sugar
    """)
  expect tab.texts(css(".readings b")) == [
    "1,000 g white flour",
    "851 g pumpkin purée",
    "600 g egg",
    "306 g condensed milk",
    "200 g extra-dark chocolate",
  ]
  expect tab.texts(css("dialog .figure b")) == ["at least 22%", "19%", "143%"]
  tab.type("Grams in line 6", "333")
  tab.click("Count line 6")
  tab.click(save)
  tab.reload()
  expect tab.texts(css(".start .figure b")) == ["55%", "19%", "143%"]
}

test "a list can't be saved if it's empty, flourless or endless" {
  set_time_limit(120s)
  tab = open_tab("/")
  tab.click("Paste your recipe")
  expect tab.is_disabled(save)
  tab.type(ingredients, "3 bananas")
  expect tab.is_disabled(save) and tab.has_text(css(".verdict"), "no flour")
  tab.paste(ingredients, "1 g flour\n".repeat(201))
  expect tab.is_disabled(save) and tab.has_text(css(".verdict"), "over 200 lines")
}

test "the most lopsided list that can be saved is still drawn" {
  set_time_limit(120s)
  tab = open_tab("/")
  paste(tab, "1000 kg sugar\n".repeat(199) + "1/12000 pinch oats")
  tab.click(save)
  expect tab.texts(css(".results h2")) == ["24 recipes are less sweet"]
}

test "a half-typed list waits while another recipe is copied, until it's discarded" {
  set_time_limit(120s)
  tab = open_tab("/")
  type_out(tab, "2 cups fl")
  tab.press("escape")
  tab.click("Open the recipe")
  tab.click("Make my own copy")
  expect tab.value("Title") == "My Classic Banana Bread"
  tab.click(save)
  tab.click("Paste your recipe")
  expect tab.value(ingredients) == "2 cups fl"
  tab.click("Discard")
  tab.click("Paste your recipe")
  expect tab.value(ingredients) == ""
}

test "a recipe can be edited in place, deleted and brought back" {
  set_time_limit(120s)
  tab = open_tab("/")
  click_each(tab, ["Paste your recipe", "Try an example", save, "Open the recipe", "Edit"])
  tab.type("Title", "Gran's")
  tab.click(save)
  expect tab.has_text(css(".tally"), "201 banana breads, and only 27 different")
  tab.click("Open the recipe")
  tab.click("Delete")
  expect tab.texts(css(".start h2")) == ["Classic Banana Bread"]
  tab.click("Undo")
  expect tab.texts(css(".start h2")) == ["Gran's"] and tab.count(css("dialog")) == 0
}

test "two tabs can each paste a recipe, and one can delete what the other has open" {
  set_time_limit(120s)
  (first, second) = (open_tab("/"), open_tab("/"))
  for label in ["Paste your recipe", "Try an example", save, "Open the recipe"] {
    first.click(label)
    second.click(label)
  }

  expect first.has_text(css(".tally"), "202 banana breads, and only 27 different")
  second.click("Delete")
  expect first.has_text(css(".tally"), "201 banana breads") and first.count(css("dialog")) == 0
}

test "a saved list whose flour is now flagged can still be opened and settled" {
  set_time_limit(120s)
  tab = open_tab("/")
  type_out(tab, "1250 g flour")
  tab.click(save)
  expect not tab.is_visible("Edit My Banana Bread")
  saved = tab.stored(:local, "pasted") else panic("It has been saved.")
  tab.store(:local, "pasted", saved.replace("1250 g", "1.250 g"))
  tab.reload()
  expect tab.has_text(css(".tally"), "200 banana breads")
  tab.click("Edit My Banana Bread")
  tab.type("Grams in line 1", "1250")
  tab.type("Food in line 1", "white flour")
  tab.click("Count line 1")
  tab.click(save)
  expect tab.has_text(css(".tally"), "201 banana breads")
    and not tab.is_visible("Edit My Banana Bread")
}

test "nothing is scaled to a weight of flour that leaves out a flagged line" {
  set_time_limit(120s)
  tab = open_tab("/")
  type_out(tab, "1 cup flour\n1 heaped cup flour\n1 cup sugar")
  tab.click(save)
  tab.click("Any sugar")
  expect tab.texts(css(".results h2")) == ["Other recipes"]
  expect tab.has_text(css(".results"), "leaves your own ratios open")
  expect tab.texts(css(".result li"))
    == List.filled(3, "The amounts can't be compared until “1 heaped cup flour” has a weight.")
  tab.click("Show all 26")
  tab.click("Compare Classic Banana Bread")
  expect tab.is_visible("Each is at its own size, since a flagged line could be flour.")
  cells = tab.texts(css("dialog td")).filter(text => text != "")
  expect cells[..6] == ["white flour", "not weighed", "250 g", "white sugar", "200 g", "200 g"]
}

test "the keyboard reaches the weights of a long list" {
  set_time_limit(120s)
  tab = open_tab("/")
  paste(tab, "1 g flour\n".repeat(40))
  tab.press("tab")
  expect tab.is_focused(css(".readings"))
}

test "Tab and Page Down bring the last line of each long list into view" {
  set_time_limit(120s)
  (is_saved, last_line) =
    each((false, css(".readings li:last-child")), (true, css("dialog td", text: "7 g salt")))
  tab = open_tab("/")
  paste(tab, "1 g flour\n".repeat(39) + "7 grams salt")
  if is_saved {
    tab.click(save)
    tab.click("Open the recipe")
  }

  var is_seen = false
  for _ in 0..6 {
    tab.press("tab")
    for _ in 0..4 { tab.press("pagedown") }
    wait(1s)
    (line, dialog) = (tab.bounding_box(last_line), tab.bounding_box(css("dialog")))
    if line.y < dialog.y + dialog.height { is_seen = true }
  }

  expect is_seen
}

fn verdict_after_editing(text: Str) -> List<Text> {
  tab = open_tab("/")
  paste(tab, "100 g flour\n50 g sugar")
  click_each(tab, [save, "Open the recipe", "Edit"])
  tab.type(ingredients, text)
  tab.texts(css(".verdict"))
}

const as_saved = "The proportions are as you saved them."

test "a little less sugar isn't called the proportions that were saved" {
  set_time_limit(120s)
  expect verdict_after_editing("100 g flour\n46 g sugar")
    == ["The proportions are close to those that you saved."]
}

test "an edit is said to keep the proportions just when it does" {
  set_time_limit(120s)
  (text, is_same) = each(
    ("200 g flour\n1/2 cup sugar", true),
    ("100 g flour\n51 g sugar", false),
    ("100 g flour\n50 g sugar\n20 g oil", false),
  )
  expect (verdict_after_editing(text) == [as_saved]) == is_same
}

test "while a ratio is unknown, the editor counts the lines that keep it so" {
  set_time_limit(120s)
  (text, expected) = each(
    ("2 cups flour\n1 cup panela\n1 heaped cup oats\nsome honey", "2 lines need an answer."),
    ("2 cups flour\nsome honey", "No other recipe has these proportions."),
    (
      "200 g teff flour",
      "1 line needs an answer. There's no flour that can be weighed, and every ratio needs it.",
    ),
  )
  tab = open_tab("/")
  paste(tab, text)
  expect tab.texts(css(".verdict")) == [expected]
}

test "five flags make one notice, which leaves the buttons on the screen and opens the editor" {
  set_time_limit(120s)
  text = "2 cups flour" + "\n1 cup honey or maple syrup".repeat(5)
  tab = open_tab("/")
  tab.resize(1280, 800)
  paste(tab, text)
  tab.click(save)
  expect tab.texts(css(".start .flags")) == ["Couldn't convert 5 lines. Open the editor"]
  last = tab.bounding_box("More moist")
  expect last.y + last.height <= 800.0
  tab.click(css(".start .flags"))
  expect tab.value(ingredients) == text
}
