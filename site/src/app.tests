import test_tabs { css, open_tab }

with test_tabs

// The classic has 250 g of flour, 354 g of banana, 200 g of sugar, 113.5 g of butter and 100 g of
// egg.
test "the first screen breaks down the classic, and offers three that are less sweet" {
  set_time_limit(120s)
  tab = open_tab("/")
  expect tab.texts(css(".tally"))
    == ["200 banana breads, and only 26 different recipes among them."]
  expect tab.texts(css(".start .figure b")) == ["97%", "42%", "156%"]
  expect tab.texts(css(".start .sources"))[0].replace("\u{a0}", " ") == "white sugar 80 · banana 17"
  expect tab.texts(css(".results h2")) == ["16 recipes are less sweet"]
  expect tab.texts(css(".result h3")).first_items(2) == ["Weekday Loaf", "Breakfast Slice"]
  expect tab.count(css(".result")) == 3
  expect tab.texts(css(".result:nth-child(2) .figure b")) == ["44%", "42%", "156%"]
  expect tab.texts(css(".result:nth-child(2) .figure small")) == ["−53", "same", "same"]
  expect tab.texts(css(".result:nth-child(2) li")) == ["67 g white sugar, down from 200 g"]
  expect tab.attribute(css(".result:nth-child(2) .measure-sugar i"), "style") == "width: 29%;"
  expect tab.attribute(css(".result:nth-child(2) .measure-sugar .tick"), "style") == "left: 64%;"
  expect tab.has_text(css(".undecided"), "Jaggery Loaf, Nonna’s By-Eye Bread.")
}

test "the loaf with honey and no sugar is sweeter, and not less sweet" {
  set_time_limit(120s)
  tab = open_tab("/")
  tab.click("Show all 16")
  sugars =
    tab.texts(css(".result .measure-sugar b")).filter_map(text => text.trim_suffix("%").to_int())
  expect sugars.size == 16 and sugars.all(sugar => sugar < 97)
  expect not tab.texts(css(".result h3")).has("“No Sugar” Honey Loaf")
  tab.click("Sweeter")
  tab.click("Show all 6")
  expect tab.texts(css(".result h3")).has("“No Sugar” Honey Loaf")
}

// The proofs begin at a Wish, so this checks that each button makes the one that it names.
test "each of the six wishes gives results on its own side of the classic" {
  set_time_limit(120s)
  (label, measure, classic, direction) = each(
    ("Less sweet", "sugar", 97, -1),
    ("Sweeter", "sugar", 97, 1),
    ("Leaner", "fat", 42, -1),
    ("Richer", "fat", 42, 1),
    ("Drier", "water", 156, -1),
    ("More moist", "water", 156, 1),
  )
  tab = open_tab("/")
  tab.click("Any sugar")
  tab.click(label)
  expect tab.has_text(css(".results h2"), "are {label.lower_ascii()}")
  figures = tab.texts(css(".result .measure-{measure} b"))
    .filter_map(text => text.trim_suffix("%").to_int())
  expect figures.size == 3 and figures.all(figure => direction * (figure - classic) >= 5)
}

test "wishes combine, and can be taken back" {
  set_time_limit(120s)
  tab = open_tab("/")
  tab.click("Richer")
  tab.click("More moist")
  expect tab.texts(css(".results h2")) == ["1 recipe is less sweet, richer and more moist"]
  expect tab.texts(css(".result h3")) == ["Coconut Rum Bread"]
  for label in ["Any sugar", "Any fat", "Any water"] { tab.click(label) }
  expect tab.is_visible("The nearest recipes to yours") and tab.is_visible("Show all 25")
}

test "another starting recipe is found by typing, and is kept after a reload" {
  set_time_limit(120s)
  tab = open_tab("/")
  tab.type("Start from a version you know", "anders toddler")
  tab.press("enter")
  tab.reload()
  expect tab.texts(css(".start h2")) == ["Toddler Loaf"]
  expect tab.texts(css(".results h2")) == ["0 recipes are less sweet"]
  expect tab.has_text(css(".results"), "Try setting one back to Any.")
}

test "a recipe shows how each line was converted" {
  set_time_limit(120s)
  tab = open_tab("/")
  tab.click("Open the recipe")
  cells = tab.texts(css("dialog td")).filter(text => text != "")
  expect cells[..5] == ["2 cups flour", "250 g white flour", "0 g", "3 g", "30 g"]
  expect cells[5..10] == ["3 bananas", "354 g banana", "42 g", "0 g", "266 g"]
  tab.press("escape")
  expect tab.count(css("dialog")) == 0
}

test "a doubled version is in the same group, and gets the same results at its own size" {
  set_time_limit(120s)
  tab = open_tab("/")
  titles = tab.texts(css(".result h3"))
  tab.click("Open the recipe")
  tab.click("Its versions")
  cells = tab.texts(css("dialog td")).filter(text => text != "")
  expect cells[5..10] == ["Femi’s Two Loaves", "× 2", "97%", "42%", "156%"]
  tab.click("Femi’s Two Loaves")
  expect tab.is_visible("4 cups flour")
  tab.click("Start from this one")
  expect tab.texts(css(".result h3")) == titles
  expect tab.texts(css(".result:nth-child(2) li")) == ["133 g white sugar, down from 400 g"]
  tab.click("Compare Breakfast Slice")
  expect tab.texts(css("dialog td b")) == ["white sugar", "400 g", "133 g"]
}

test "a flagged line shows question marks, and leaves its ratios open" {
  set_time_limit(120s)
  tab = open_tab("/")
  tab.click("Nonna’s By-Eye Bread")
  expect tab.texts(css("dialog .figure b")) == ["at least 27%", "48%", "at least 149%"]
  expect tab.texts(css("dialog td .warning")) == [
    "a generous drizzle of honey",
    "Flagged. It has no amount that can be weighed.",
    "?",
    "?",
    "?",
  ]
  tab.click("Start from this one")
  tab.click("Sweeter")
  expect tab.is_visible("Couldn't convert “a generous drizzle of honey”.")
  expect tab.count(css(".result")) == 0
    and tab.has_text(css(".results"), "leaves your own ratios open")
}

test "the map puts each version at its ratios, or at its weights" {
  set_time_limit(120s)
  tab = open_tab("/")
  classic = css(`.dot[data-tip="Classic Banana Bread"]`)
  expect tab.count(css(".dot")) == 192 and tab.has_text(css(".map"), "8 flagged ones")
  expect tab.count(css(".dot.is-yours")) == 29 and tab.is_visible("29 versions")
  expect tab.texts(css(".dot.is-result .name")) == tab.texts(css(".result h3"))

  // Its 97% of sugar is on an axis from 0 to 150, and its 156% of water on one from 100 to 250.
  expect tab.texts(css(".tick-up")) == ["100%", "125%", "150%", "175%", "200%", "225%", "250%"]
  expect tab.attribute(classic, "style") is some(style)
    and style.contains("left: 64.6")
    and style.contains("bottom: 37.3")

  // Its 242 g of sugar is on an axis from 0 to 1,200.
  tab.click("By weight")
  expect tab.texts(css(".tick-across")).last() == "1200 g"
  expect tab.attribute(classic, "style") is some(moved) and moved.contains("left: 20.2")
  tab.click("Richer")
  expect tab.texts(css(".axis-up")) == ["↑ Fat"]
}

test "sorted by sugar, a flagged recipe doesn't pass for the least sweet" {
  set_time_limit(120s)
  tab = open_tab("/")
  tab.click("Browse them all")
  tab.click(css("th button", text: "Sugar"))
  cells = tab.texts(css("td")).filter(text => text != "")
  expect cells[..6] == ["Toddler Loaf", "Anders", "5", "24%", "25%", "194%"]
  tab.click("Toddler Loaf")
  tab.click("Start from this one")
  expect tab.texts(css(".start h2")) == ["Toddler Loaf"]
}

test "the page fits a phone" {
  set_time_limit(120s)
  tab = open_tab("/")
  tab.resize(360, 740)
  expect not tab.overflows_horizontally(css("html"))
  tab.click("Paste your recipe")
  tab.click("Try an example")
  expect not tab.overflows_horizontally(css("dialog"))
}

test "the page survives random use" {
  set_time_limit(120s)
  open_tab("/").run_random_steps(60)
}
