// Steps that the tests of teaching share.
import test_tabs { BrowserTab, css }

pub const ingredients = "Ingredients, one on each line"
pub const save = "Save and start from it"

pub fn paste(tab: BrowserTab, text: Str) {
  tab.click("Paste your recipe")
  tab.paste(ingredients, text)
}

pub fn start_from(tab: BrowserTab, words: Str) {
  tab.type("Start from a version you know", words)
  tab.press("enter")
}

// The sugar, fat and water that are shown in this part of the page.
pub fn ratios_in(tab: BrowserTab, part: Str) -> Text {
  tab.texts(css("{part} .figure b")).join(", ")
}
