// Steps that the page's tests share.
import test_tabs { BrowserTab, css }

pub const ingredients = "Ingredients, one on each line"
pub const save = "Save and start from it"
pub const keep = "Save the food"

pub fn paste(tab: BrowserTab, text: Str) {
  tab.click("Paste your recipe")
  tab.paste(ingredients, text)
}

// Unlike `paste`, this enters it a key at a time.
pub fn type_out(tab: BrowserTab, text: Str) {
  tab.click("Paste your recipe")
  tab.type(ingredients, text)
}

pub fn click_each(tab: BrowserTab, labels: [Str]) {
  for label in labels { tab.click(label) }
}

pub fn start_from(tab: BrowserTab, words: Str) {
  tab.type("Start from a version you know", words)
  tab.press("enter")
}

// The sugar, fat and water that are shown in this part of the page.
pub fn ratios_in(tab: BrowserTab, part: Str) -> Text {
  tab.texts(css("{part} .figure b")).join(", ")
}

// `figures` are the fat, sugar and water, and then any weight of a cup.
pub fn fill_in(tab: BrowserTab, kind: Str, figures: [Int]) {
  tab.type("Kind", kind)
  for at, figure in figures {
    tab.type(["Fat %", "Sugar %", "Water %", "Grams in a cup"][at], "{figure}")
  }
}

// It ends on the first screen, unless the food is refused.
pub fn add_food(tab: BrowserTab, name: Str, kind: Str, figures: [Int]) {
  tab.click("My pantry")
  tab.click("Add a food")
  tab.type("Name", name)
  fill_in(tab, kind, figures)
  tab.click(keep)
  if not tab.is_visible(keep) { tab.click("Find a recipe") }
}
