import test_tabs { BrowserTab, css, open_tab, wait }
import ./baker { paste, save, start_from }

with test_tabs

// The dots take most of a second to settle.
fn check_names(tab: BrowserTab, count: Int) {
  wait(2s)
  names = tab.bounding_boxes(css(".name"))
  others = tab.bounding_boxes(css(".dot, .axis-up, .axis-across"))
  expect names.size == count and others.size > 190
  for at, name in names {
    expect not others.any(other => name.overlaps(other))
    expect not names[..at].any(other => name.overlaps(other))
  }

  expect not tab.overflows_horizontally(css(".is-yours .name"))
}

test "no name covers a dot or another name, wherever she starts" {
  set_time_limit(120s)
  (width, count) = each((1280, 4), (700, 4), (360, 1))
  tab = open_tab("/")
  tab.resize(width, 800)
  check_names(tab, count)
  for words in ["walt church", "no sugar honey wren", "femi two loaves"] {
    start_from(tab, words)
    check_names(tab, count)
  }

  tab.click("By weight")
  check_names(tab, 1)
}

test "on a phone, a long name is wrapped, and one with no room is given in the key" {
  set_time_limit(120s)
  tab = open_tab("/")
  tab.resize(360, 740)
  paste(tab, "2 cups flour\n3 bananas\n1 cup sugar")
  tab.type("Title", "Grandmother’s Sunday Banana Bread")
  tab.click(save)
  check_names(tab, 1)
  expect tab.bounding_box(css(".is-yours .name")).height > 25.0
  expect tab.texts(css(".key.is-yours")) == ["Yours"]

  title = "Very ".repeat(60) + "Long"
  for label in ["Open the recipe", "Edit"] { tab.click(label) }
  tab.paste("Title", title)
  tab.click(save)
  wait(1s)
  expect tab.has_text(css(".key.is-yours"), title) and not tab.is_visible(css(".name"))
  expect not tab.overflows_horizontally(css("html"))
}
