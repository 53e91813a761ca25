import test_tabs { BrowserTab, css, open_tab }
import ./baker { add_food, fill_in, ingredients, keep, paste, ratios_in, save, start_from }
import ./testing/cooks { classic }

with test_tabs

fn remove(tab: BrowserTab, name: Str) {
  tab.click("My pantry")
  tab.click("Remove {name}")
  tab.click("Find a recipe")
}

test "jam is added from its flagged line, and the search follows its sugar" {
  set_time_limit(120s)
  tab = open_tab("/")
  paste(tab, classic.replace("1 cup sugar", "1/2 cup sugar\n1/2 cup apricot jam"))
  tab.click("Add a food for line 4")
  expect tab.value("Name") == "apricot jam"
  fill_in(tab, "syrup", [0, 50, 32, 320])
  tab.click(keep)
  expect ratios_in(tab, "dialog") == "89%, 42%, 176%"
  expect tab.texts(css(".readings .badge")) == ["Your food"]
  tab.click(save)
  expect tab.texts(css(".start .sources"))[0].replace("\u{a0}", " ")
    == "white sugar 40 · apricot jam 32 · banana 17"
  start_from(tab, "margit")
  tab.click("Show all 17")
  expect tab.is_visible("Adds 160 g apricot jam")

  tab.click("My pantry")
  tab.click("Change apricot jam")
  tab.type("Sugar %", "65")
  tab.click(keep)
  expect tab.texts(css(".foods td")).filter(text => text != "")[..7]
    == ["apricot jam", "syrup", "0%", "65%", "32%", "320 g", "–"]
  tab.click("Find a recipe")
  tab.click("Show all 16")
  expect not tab.texts(css(".result h3")).has("My Banana Bread")
  start_from(tab, "my banana you")
  expect ratios_in(tab, ".start") == "99%, 42%, 176%"
  paste(tab, "2 apricot jams")
  expect tab.has_text(css(".flagged"), "There's no telling what that much of it weighs.")
}

test "jaggery puts the exchange's loaf among the results and on the map, until it's removed" {
  set_time_limit(120s)
  tab = open_tab("/")
  add_food(tab, "jaggery", "sugar", [0, 85, 5, 200])
  tab.reload()
  expect tab.is_visible("17 recipes are less sweet") and tab.count(css(".dot")) == 196
  start_from(tab, "jaggery loaf")
  expect ratios_in(tab, ".start") == "56%, 32%, 169%" and tab.is_visible("4 versions")
  remove(tab, "jaggery")
  expect tab.is_visible("Couldn't convert “1/2 cup jaggery”.")
  start_from(tab, "margit")
  expect tab.is_visible("16 recipes are less sweet") and tab.count(css(".dot")) == 192
}

test "new foods leave a saved list's weighed lines alone" {
  set_time_limit(120s)
  tab = open_tab("/")
  paste(tab, "2 cups flour\n2 tbsp jaggery = 30 g honey\n1 cup yogurt, preferably vanilla")
  tab.click(save)
  add_food(tab, "jaggery", "sugar", [0, 85, 5, 200])
  add_food(tab, "vanilla yogurt", "cream", [3, 12, 79])
  tab.click("Open the recipe")
  tab.click("Edit")
  expect tab.texts(css(".readings b")) == ["250 g white flour", "30 g honey", "245 g yogurt"]
  tab.click("Discard")
  paste(tab, "100 g vanilla yogurt")
  expect tab.texts(css(".readings b")) == ["100 g vanilla yogurt"]
}

test "a food is refused with the reason" {
  set_time_limit(120s)
  tab = open_tab("/")
  add_food(tab, "jaggery", "sugar", [0, 85, 5, 200])
  for (name, kind, fat, sugar, reason) in [
    (" ", "sugar", 0, 99, "Give it a name."),
    ("Caster Sugar", "sugar", 0, 99, "That name is already known."),
    ("jaggery", "sugar", 0, 99, "That name is already known."),
    ("fudge", "chocolate", 60, 41, "Its fat, sugar and water total over 100%."),
    ("figs", "dried fruit", 0, 0, "A sugar, a syrup or a fruit has to have some sugar."),
  ] {
    add_food(tab, name, kind, [fat, sugar, 0])
    expect tab.texts(css("dialog .alert")) == [reason]
    tab.click("Cancel")
  }

  expect tab.count(css(".foods td button")) == 2
}

test "a list whose only flour is hers isn't lost when that's removed" {
  set_time_limit(120s)
  tab = open_tab("/")
  add_food(tab, "teff flour", "whole grain", [2, 2, 9])
  paste(tab, "1 cup teff flour")
  expect tab.count(css(".flagged")) == 1 and tab.is_disabled(save)
  tab.type("Grams in line 1", "130")
  tab.click("Count line 1")
  expect tab.texts(css(".readings b")) == ["130 g teff flour"]
  tab.click("Discard")
  paste(tab, "200 g teff flour\n100 g sugar")
  tab.click(save)
  expect ratios_in(tab, ".start") == "52%, 2%, 9%"
  remove(tab, "teff flour")
  tab.click("Edit My Banana Bread")
  expect tab.texts(css(".readings .flagged .written")) == ["200 g teff flour"]
}

test "a food starts from the pantry's figures, is an answer, and comes back with it on Undo" {
  set_time_limit(120s)
  tab = open_tab("/")
  paste(tab, "2 cups flour\n1/2 cup date syrup or honey")
  tab.click("Add a food for line 2")
  tab.type("Start from the figures of", "maple syrup")
  expect ["Name", "Kind", "Sugar %", "Grams in a cup"].map(field => tab.value(field))
    == ["date syrup", "syrup", "60", "315"]
  tab.click(keep)
  tab.click("158 g date syrup")
  tab.click(save)
  tab.click("My pantry")
  expect tab.value("Answer for 1/2 cup date syrup or honey") == "date syrup"
  tab.click("Remove date syrup")
  expect tab.count(css(".empty")) == 2 and tab.is_visible("Removed date syrup, with 1 answer.")
  tab.click("Undo")
  tab.click("Find a recipe")
  expect ratios_in(tab, ".start") == "38%, 1%, 32%"
}

test "two tabs don't lose each other's foods or answers, or add one food twice" {
  set_time_limit(120s)
  (first, second) = (open_tab("/"), open_tab("/"))
  for tab in [first, second] { tab.click("Paste your recipe") }
  for (tab, line) in [(first, "1 cup gur or honey"), (second, "1 cup panela or agave")] {
    tab.paste(ingredients, line)
    tab.click("Add a food for line 1")
    fill_in(tab, "sugar", [0, 85, 5, 200])
  }

  first.click(keep)
  second.type("Name", "gur")
  second.click(keep)
  expect second.is_visible("That name is already known.")
  second.type("Name", "panela")
  second.click(keep)
  first.click("200 g gur")
  second.click("200 g panela")
  first.reload()
  first.click("My pantry")
  expect first.count(css(".foods td button")) == 4
  expect first.value("Answer for 1 cup gur or honey") == "gur"
  expect first.value("Answer for 1 cup panela or agave") == "panela"
}

test "the pantry and a food's form fit a phone, and Escape closes just the form" {
  set_time_limit(120s)
  name = "W".repeat(80)
  tab = open_tab("/")
  tab.resize(360, 740)
  paste(tab, "2 cups flour\n1 cup {name} or honey")
  tab.click("Add a food for line 2")
  expect not tab.overflows_horizontally(css(`dialog[aria-label="Your food"]`))
  tab.press("escape")
  tab.click("Add a food for line 2")
  fill_in(tab, "sugar", [0, 85, 5, 200])
  tab.click(keep)
  expect not tab.overflows_horizontally(css(".readings"))
  tab.click("200 g {name}")
  expect not tab.overflows_horizontally(css(".readings"))
  tab.click(save)
  expect not tab.overflows_horizontally(css("html"))
  tab.click("My pantry")
  expect not tab.overflows_horizontally(css("html"))
}
