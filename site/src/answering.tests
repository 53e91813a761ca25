import test_tabs { BrowserTab, css, open_tab }
import ./baker { ingredients, paste, ratios_in, save, start_from }
import ./testing/cooks { classic }

with test_tabs

const site_list = """
  1¾ cups whole wheat flour
  ⅓ cup melted coconut oil or olive oil
  ½ cup honey or maple syrup
  2 free-range eggs
  1 cup mashed banana (about 2 bananas)
  ¼ cup milk of choice or water
  """

const site_double = """
  3½ cups whole wheat flour
  ⅔ cup coconut oil or olive oil
  1 cup Honey or Maple Syrup
  4 free-range eggs
  2 cups mashed bananas (about 4 bananas)
  120 ml milk of choice or water
  """

fn answer_site_list(tab: BrowserTab) {
  for label in ["73 g coconut oil", "170 g honey", "100 g egg", "225 g banana", "61 g milk"] {
    tab.click(label)
  }
}

test "five lines from a recipe site are answered with a click each" {
  set_time_limit(120s)
  tab = open_tab("/")
  paste(tab, site_list)
  expect ratios_in(tab, "dialog") == "unknown, unknown, unknown"
  expect tab.texts(css(".verdict")) == ["5 lines need an answer."]
  expect tab.texts(css(".offers button")) == [
    "73 g coconut oil", "72 g olive oil", "170 g honey", "158 g maple syrup", "100 g egg",
    "225 g banana", "61 g milk", "60 g water",
  ]
  answer_site_list(tab)
  expect ratios_in(tab, "dialog") == "81%, 42%, 167%"
  expect tab.texts(css(".readings .badge")) == List.filled(5, "Your answer")
  expect tab.value(ingredients) == site_list
  tab.click(save)
  tab.click("Open the recipe")
  expect tab.texts(css("dialog td .badge")) == List.filled(5, "Your answer")
}

test "answers outlast a reload, hold for the double, and can be changed and removed" {
  set_time_limit(120s)
  tab = open_tab("/")
  paste(tab, site_list)
  tab.type("Title", "Single")
  answer_site_list(tab)
  tab.click(save)
  tab.reload()
  paste(tab, site_double)
  expect tab.count(css(".flagged")) == 0 and tab.is_visible("This is really Single.")
  tab.type("Title", "Double")
  tab.click(save)

  tab.click("My pantry")
  tab.type("Answer for ½ cup honey or maple syrup", "maple syrup")
  tab.click("Find a recipe")
  for title in ["single you", "double you"] {
    start_from(tab, title)
    expect ratios_in(tab, ".start") == "59%, 42%, 177%" and tab.is_visible("2 versions")
  }

  tab.click("My pantry")
  tab.click("Remove the answer for ½ cup honey or maple syrup")
  tab.click("Find a recipe")
  for (title, line) in [
    ("single you", "½ cup honey or maple syrup"),
    ("double you", "1 cup Honey or Maple Syrup"),
  ] {
    start_from(tab, title)
    expect tab.is_visible("Couldn't convert “{line}”.") and tab.is_visible("2 versions")
  }
}

test "any food can be picked without grams, and the answer holds in the exchange" {
  set_time_limit(120s)
  tab = open_tab("/")
  start_from(tab, "jaggery loaf")
  tab.click(css(".start .flags"))
  expect tab.texts(css(".verdict")) == ["1 line needs an answer. This is really Jaggery Loaf."]
  tab.type("Food in line 3", "brown sugar")
  expect ratios_in(tab, "dialog") == "unknown, unknown, unknown"
  tab.click("Count line 3")
  expect tab.texts(css(".readings b"))[2] == "107 g brown sugar"
  tab.click("Discard")
  expect ratios_in(tab, ".start") == "63%, 32%, 167%" and tab.is_visible("4 versions")
  expect tab.has_text(css(".map"), "4 flagged ones")
}

test "grams that can't be read aren't taken for an answer" {
  set_time_limit(120s)
  tab = open_tab("/")
  paste(tab, "2 cups flour\n1 cup panela")
  tab.type("Food in line 2", "honey")
  tab.type("Grams in line 2", each("0", "12x"))
  tab.click("Count line 2")
  expect tab.count(css(".flagged")) == 1 and tab.count(css(".readings .badge")) == 0
}

test "an answer that can't be weighed takes grams, and can be forgotten" {
  set_time_limit(120s)
  tab = open_tab("/")
  paste(tab, "2 cups flour\n1 cup sugar\nA drizzle of honey or maple syrup")
  tab.click("honey, not weighed")
  expect ratios_in(tab, "dialog") == "at least 80%, 1%, at least 12%"
  expect tab.is_visible("Your answer: honey") and tab.is_disabled("Count line 3")
  tab.click("Forget the answer for line 3")
  expect ratios_in(tab, "dialog") == "unknown, unknown, unknown"
  tab.click("maple syrup, not weighed")
  tab.type("Grams in line 3", "25")
  tab.click("Count line 3")
  expect tab.texts(css(".readings b"))[2] == "25 g maple syrup"
}

test "a line that has buttons for foods asks which it is" {
  set_time_limit(120s)
  tab = open_tab("/")
  paste(tab, "½ cup honey or maple syrup\n1/2 cup jaggery\na drizzle of honey")
  expect tab.texts(css(".settle .warning")) == [
    "Is it one of these?",
    "This ingredient isn't in the pantry.",
    "It has no amount that can be weighed.",
  ]
  expect tab.texts(css(".settle .warning + .offers button")) == ["170 g honey", "158 g maple syrup"]
}

test "a line that adds two amounts takes no answer, and can be given their weight" {
  set_time_limit(120s)
  tab = open_tab("/")
  paste(tab, classic.replace("1 cup sugar", "1/2 cup sugar + 100 g brown sugar"))
  expect tab.count(css(".offers")) == 0 and tab.has_text(css(".settle"), "add up two amounts")
  tab.type("Food in line 3", "white sugar")
  expect tab.is_disabled("Count line 3")
  expect ratios_in(tab, "dialog") == "unknown, unknown, unknown"
  tab.type("Grams in line 3", "200")
  tab.click("Count line 3")
  expect ratios_in(tab, "dialog") == "97%, 42%, 156%"
}
