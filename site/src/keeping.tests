// Tries to make the page lose something that the baker has typed.
import test_tabs { BrowserTab, css, open_tab }

with test_tabs

const ingredients = "Ingredients, one on each line"
const save = "Save and start from it"

fn click_each(tab: BrowserTab, labels: [Str]) {
  for label in labels { tab.click(label) }
}

fn stored(tab: BrowserTab, key: Str) -> Text { tab.stored(:local, key) else "" }

test "saving in one tab doesn't erase what another has saved since" {
  set_time_limit(120s)
  (first, second) = (open_tab("/"), open_tab("/"))
  click_each(first, ["Paste your recipe", "Try an example", save, "Open the recipe", "Edit"])
  click_each(second, ["Open the recipe", "Edit"])
  second.type(ingredients, "2 cups flour\n77 g honey")
  second.click(save)
  first.type("Title", "Gran's")
  first.click(save)
  expect stored(first, "pasted").contains("77 g honey")
  expect first.texts(css(".start h2")) == ["Gran's"]
  expect first.has_text(css(".tally"), "202 banana breads")
  expect first.is_visible("That recipe had been changed meanwhile, so both versions are kept.")
}

test "a list that's being typed outlasts a reload" {
  set_time_limit(120s)
  tab = open_tab("/")
  tab.click("Paste your recipe")
  tab.type(ingredients, "2 cups flour\n3 ban")
  tab.reload()
  tab.click("Paste your recipe")
  expect tab.value(ingredients) == "2 cups flour\n3 ban"
}
