import test_tabs { css, open_tab }
import ./baker { ingredients, paste, save, start_from }
import ./testing/cooks { classic }

with test_tabs

test "the classic is itself once three lines are left out, in that list alone" {
  set_time_limit(120s)
  tab = open_tab("/")
  paste(tab, """
    Dry ingredients
    2 cups flour
    1 cup sugar
    1 tsp baking soda
    1/2 tsp salt
    cinnamon to taste
    3 bananas
    1/2 cup butter
    2 eggs
    Cooking spray
    """)
  for line in [1, 6, 10] { tab.click("Line {line} is not in the batter") }
  expect tab.texts(css("dialog .figure b")) == ["97%", "42%", "156%"]
  expect tab.texts(css(".verdict")) == ["This is really Classic Banana Bread."]
  tab.click(save)
  tab.reload()
  expect tab.texts(css(".start .left-out")) == ["3 lines are left out, as not in the batter."]
  expect tab.is_visible("30 versions")
  paste(tab, "2 cups flour\nCooking spray")
  expect tab.texts(css(".readings .flagged .written")) == ["Cooking spray"]
}

test "leaving a line out can be undone" {
  set_time_limit(120s)
  tab = open_tab("/")
  paste(tab, "2 cups flour\nCooking spray")
  tab.click("Line 2 is not in the batter")
  expect tab.texts(css(".readings li"))[1] == "Cooking spray Left out Undo"
  tab.click("Put back line 2")
  expect tab.value(ingredients) == "2 cups flour\nCooking spray"
  expect tab.texts(css("dialog .figure b")) == ["unknown", "unknown", "unknown"]
}

test "a card, a comparison and an opened recipe each say what's left out" {
  set_time_limit(120s)
  tab = open_tab("/")
  paste(tab, classic.replace("1 cup sugar", "170 g sugar") + "\nCooking spray")
  tab.click("Line 6 is not in the batter")
  tab.click(save)
  start_from(tab, "margit")
  expect tab.count(css(".start .left-out")) == 0
  expect tab.texts(css(".result:nth-child(1) li")) == ["170 g white sugar, down from 200 g"]
  expect tab.texts(css(".result .left-out"))
    == ["“Cooking spray” is left out, as not in the batter."]
  tab.click("Compare My Banana Bread")
  expect tab.texts(css("dialog td b")).last_items(3) == ["“Cooking spray”", "none", "left out"]
  tab.click("As written")
  expect tab.is_visible("Left out, as not in the batter.")
}
