import test_tabs { BrowserTab, css, open_tab }
import ./baker { add_food, ingredients, paste, ratios_in, save, start_from }

with test_tabs

const field = "Bananas I have"
const make = "Make it that size"
const mine = "1¾ cups flour\n1½ cups mashed banana\n150 g sugar\n1/3 cup oil\n2 eggs"

fn save_mine(tab: BrowserTab, text: Str) {
  paste(tab, text)
  tab.type("Title", "Mine")
  tab.click(save)
}

// It sizes the starting recipe.
fn ask_for(tab: BrowserTab, bananas: Int) {
  tab.click("Open the recipe")
  tab.type(field, "{bananas}")
  tab.click(make)
}

fn listed(tab: BrowserTab) -> Text { tab.value(ingredients).replace("\n", ", ") }

test "the classic is sized for 4 bananas, and discarding it adds nothing" {
  set_time_limit(120s)
  tab = open_tab("/")
  ask_for(tab, 4)
  expect tab.value("Title") == "Classic Banana Bread for 4 bananas"
  expect listed(tab)
    == "333 g white flour, 472 g banana, 267 g white sugar, 151 g butter, "
      + "133 g egg, 6 g baking soda, 4 g salt"
  expect ratios_in(tab, "dialog") == "97%, 42%, 156%"
  tab.click("Discard")
  expect tab.count(css("dialog")) == 0 and tab.has_text(css(".tally"), "200 banana breads")
}

test "a sized list that's saved is the starting recipe" {
  set_time_limit(120s)
  tab = open_tab("/")
  start_from(tab, "breakfast slice")
  ask_for(tab, 2)
  expect listed(tab)
    == "167 g white flour, 236 g banana, 44 g white sugar, 76 g butter, "
      + "67 g egg, 3 g baking soda, 2 g salt"
  tab.click(save)
  expect tab.texts(css(".start h2")) == ["Breakfast Slice for 2 bananas"]
  expect tab.has_text(css(".tally"), "201 banana breads")
}

test "her own recipe stays as she wrote it, beside the sized one" {
  set_time_limit(120s)
  tab = open_tab("/")
  save_mine(tab, mine)
  ask_for(tab, 4)
  sized = "306 g white flour, 472 g banana, 210 g white sugar, 102 g vegetable oil, 140 g egg"
  expect listed(tab) == sized and ratios_in(tab, "dialog") == "87%, 39%, 162%"
  tab.click(save)
  tab.reload()
  expect tab.has_text(css(".tally"), "202 banana breads")
  tab.click("Open the recipe")
  tab.click("Edit")
  expect (tab.value("Title"), listed(tab)) == ("Mine for 4 bananas", sized)
  tab.click("Discard")
  start_from(tab, "mine you")
  tab.click("Open the recipe")
  tab.click("Edit")
  expect (tab.value("Title"), tab.value(ingredients)) == ("Mine", mine)
}

test "her own food is sized, and a left-out line stays left out" {
  set_time_limit(120s)
  tab = open_tab("/")
  add_food(tab, "apricot jam", "syrup", [0, 50, 32, 320])
  paste(tab, "2 cups flour\n3 bananas\n1/2 cup apricot jam\n2 eggs\nCooking spray")
  tab.click("Line 5 is not in the batter")
  tab.click(save)
  ask_for(tab, 2)
  expect listed(tab)
    == "167 g white flour, 236 g banana, 107 g apricot jam, 67 g egg, "
      + "Cooking spray = not in the batter"
  expect tab.texts(css(".readings li"))[4] == "Cooking spray Left out Undo"
  expect ratios_in(tab, "dialog") == "49%, 5%, 169%"
}

test "the button takes only a whole number from 1 to 30" {
  set_time_limit(120s)
  (bananas, title, line) = each(("1", "1 banana", "118 g"), ("30", "30 bananas", "3540 g"))
  tab = open_tab("/")
  tab.click("Open the recipe")
  expect tab.is_disabled(make)
  for refused in ["0", "31", "2.5", "lots", "-3", ""] {
    tab.type(field, bananas)
    tab.type(field, refused)
    tab.press("enter")
    expect tab.is_disabled(make)
  }

  tab.type(field, bananas)
  tab.click(make)
  expect tab.value("Title") == "Classic Banana Bread for {title}"
  expect tab.value(ingredients).lines()[1] == "{line} banana"
}

test "a recipe with no banana has no field and no button" {
  set_time_limit(120s)
  tab = open_tab("/")
  save_mine(tab, "2 cups flour\n1 cup sugar" + each("", "\n1 banana = not in the batter"))
  tab.click("Open the recipe")
  expect tab.is_visible("Edit") and not tab.is_visible(field) and not tab.is_visible(make)
}

test "banana that isn't weighed has to be settled first" {
  set_time_limit(120s)
  tab = open_tab("/")
  save_mine(tab, "2 cups flour\n1 cup mashed banana (about 2 bananas)" + each("", "\n1 banana"))
  tab.click("Open the recipe")
  tab.type(field, "4")
  expect tab.is_disabled(make) and tab.has_text(css(".size"), "(about 2 bananas)” may be banana")
  tab.click("Edit")
  tab.click("225 g banana")
  tab.click(save)
  ask_for(tab, 4)
  expect tab.value("Title") == "Mine for 4 bananas"
}

test "a line with no amount stays flagged, and says that it wasn't scaled" {
  set_time_limit(120s)
  tab = open_tab("/")
  start_from(tab, "nonna")
  ask_for(tab, 4)
  expect tab.texts(css(".flagged .written")) == ["a generous drizzle of honey"]
  expect tab.texts(css(".unscaled")) == ["Not scaled. Use 1 1/3 times as much."]
  tab.click("Discard")
  tab.click(css(".start .flags"))
  expect tab.count(css(".flagged")) == 1 and tab.count(css(".unscaled")) == 0
}

test "each size has its own unsaved draft, apart from an edit of the recipe" {
  set_time_limit(120s)
  tab = open_tab("/")
  save_mine(tab, mine)
  tab.click("Open the recipe")
  tab.click("Edit")
  tab.type("Title", "Half edited")
  tab.press("escape")
  ask_for(tab, 4)
  expect tab.value("Title") == "Mine for 4 bananas"
  tab.type("Title", "Sunday")
  tab.reload()
  ask_for(tab, 2)
  expect tab.value("Title") == "Mine for 2 bananas"
  tab.click("Discard")
  ask_for(tab, 4)
  expect tab.value("Title") == "Sunday"
  tab.click(save)
  start_from(tab, "mine you")
  tab.click("Open the recipe")
  tab.click("Edit")
  expect (tab.value("Title"), tab.value(ingredients)) == ("Half edited", mine)
}

test "two tabs that size one recipe at once each add their own" {
  set_time_limit(120s)
  (first, second) = (open_tab("/"), open_tab("/"))
  save_mine(first, mine)
  ask_for(first, 4)
  ask_for(second, 4)
  first.type("Title", "First")
  second.type("Title", "Second")
  first.click(save)
  second.click(save)
  first.reload()
  expect first.has_text(css(".tally"), "203 banana breads")
}

test "a flagged line is scaled in its own words, and is counted at that size once it's answered" {
  set_time_limit(120s)
  tab = open_tab("/")
  start_from(tab, "jaggery loaf")
  ask_for(tab, 4)
  expect tab.texts(css(".flagged .written")) == ["2/3 cup jaggery"]
  expect ratios_in(tab, "dialog") == "unknown, unknown, unknown"
  tab.type("Food in line 3", "brown sugar")
  tab.click("Count line 3")
  expect tab.texts(css(".readings b"))[2] == "142 g brown sugar"
  expect tab.texts(css(".verdict")) == ["This is really Jaggery Loaf."]
}

test "a sized list keeps her names and notes, and a double that ends a line in its factor folds" {
  set_time_limit(120s)
  tab = open_tab("/")
  save_mine(tab, "2 cups bread flour\n3 bananas\n2 tbsp sugar, for topping\n2 eggs & 1 yolk")
  ask_for(tab, 6)
  expect listed(tab)
    == "500 g bread flour, 708 g banana, 50 g white sugar, for topping, 2 eggs & 1 yolk (× 2)"
  expect tab.texts(css(".verdict")) == ["1 line needs an answer. This is really Mine."]
  tab.click(save)
  tab.reload()
  expect tab.is_visible("2 versions")
  ask_for(tab, 12)
  expect tab.texts(css(".flagged .written")) == ["2 eggs & 1 yolk (× 4)"]
  tab.click(save)
  expect tab.is_visible("3 versions")
}
