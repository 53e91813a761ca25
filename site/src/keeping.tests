// Tries to make the page lose something that the baker has typed.
import test_tabs { BrowserTab, css, open_blank_tab, open_tab }
import ./baker { click_each, ingredients, ratios_in, save, type_out }

with test_tabs

fn stored(tab: BrowserTab, key: Str) -> Text { tab.stored(:local, key) else "" }

test "saving in one tab doesn't erase what another has saved since" {
  set_time_limit(120s)
  (first, second) = (open_tab("/"), open_tab("/"))
  click_each(first, ["Paste your recipe", "Try an example", save, "Open the recipe", "Edit"])
  click_each(second, ["Open the recipe", "Edit"])
  second.type(ingredients, "2 cups flour\n77 g honey")
  second.click(save)
  first.type("Title", "Gran's")
  first.click(save)
  expect stored(first, "pasted").contains("77 g honey")
  expect first.texts(css(".start h2")) == ["Gran's"]
  expect first.has_text(css(".tally"), "202 banana breads")
  expect first.is_visible("That recipe had been changed meanwhile, so both versions are kept.")
}

test "a list that's being typed outlasts a reload" {
  set_time_limit(120s)
  tab = open_tab("/")
  type_out(tab, "2 cups flour\n3 ban")
  tab.reload()
  tab.click("Paste your recipe")
  expect tab.value(ingredients) == "2 cups flour\n3 ban"
}

type Beginning = blank | copied | own
type Mishap = reload | escape_and_reload | closed_tab | full_device | other_tab_types

fn open_editor(tab: BrowserTab, beginning: Beginning) {
  match beginning {
    :blank => tab.click("Paste your recipe")
    :copied => click_each(tab, ["Open the recipe", "Make my own copy"])
    :own => click_each(tab, ["Open the recipe", "Edit"])
  }
}

// Returns the tab that she carries on in.
fn suffer(tab: BrowserTab, mishap: Mishap, beginning: Beginning) -> BrowserTab {
  match mishap {
    :reload => {}
    :escape_and_reload => tab.press("escape")
    :closed_tab => {
      tab.close()
      return open_tab("/")
    }
    :full_device => {
      tab.set_storage_full(true)
      tab.click(save)
      tab.set_storage_full(false)
    }
    :other_tab_types => {
      other = open_tab("/")
      open_editor(other, beginning)
      other.type(ingredients, "1 egg")
      tab.press("escape")
    }
  }

  tab.reload()
  tab
}

test "a title, a list and a settled line come back after any mishap" {
  set_time_limit(120s)
  beginning = Beginning.all[each(0..Beginning.all.size)]
  mishap = Mishap.all[each(0..Mishap.all.size)]
  first = open_tab("/")
  if beginning == :own {
    click_each(first, ["Paste your recipe", "Try an example", save])
  }

  open_editor(first, beginning)
  first.type("Title", "Jo")
  first.type(ingredients, "9 g oats\nhoney")
  first.type("Grams in line 2", "5")
  first.click("Count line 2")

  tab = suffer(first, mishap, beginning)
  open_editor(tab, beginning)
  expect (tab.value("Title"), tab.value(ingredients)) == ("Jo", "9 g oats\nhoney = 5 g honey")
}

test "a draft doesn't come back once it's saved or discarded" {
  set_time_limit(120s)
  tab = open_tab("/")
  click_each(tab, ["Paste your recipe", "Try an example", each(save, "Discard")])
  tab.reload()
  tab.click("Paste your recipe")
  expect tab.value(ingredients) == ""
}

// These were copied from a browser, and mustn't be changed to suit a newer page.
const stored_earlier: List<(Text, Text)> = [
  (
    "pasted",
    `{"drafts":[{"id":"771deb2b-31a4-4907-bc73-832bbb739e77","title":"Jam Loaf","text":"2 cups flour\n3 bananas\n¼ cup apricot jam (× 2)\n½ cup honey or maple syrup\na handful of walnuts = 30 g walnuts\nCooking spray = not in the batter"}]}`,
  ),
  (
    "unsaved",
    `{"works":[{"origin":"","draft":{"id":"9972e156-7894-4b42-a8ce-198e9951851d","title":"Half typed","text":"1½ cups flour\n1 cup honey or maple syrup"}}]}`,
  ),
  (
    "taught",
    `{"foods":[{"label":"apricot jam","kind":"syrup","cup":320,"fat":0,"sugar":60,"water":35}],"answers":[{"line":"½ cup honey or maple syrup","food":"maple syrup"}]}`,
  ),
  (
    "question",
    `{"start_id":"771deb2b-31a4-4907-bc73-832bbb739e77","wish":{"sugar":"less","fat":"more","water":"either"}}`,
  ),
]

test "the recipe, draft, food, answer and question that an earlier page stored all open" {
  set_time_limit(120s)
  tab = open_blank_tab()
  for (key, text) in stored_earlier { tab.store(:local, key, text) }
  tab.visit("/")
  expect tab.texts(css(".start h2")) == ["Jam Loaf"] and ratios_in(tab, ".start") == "94%, 9%, 161%"
  expect tab.texts(css(".results h2")) == ["14 recipes are less sweet and richer"]
  tab.click("Paste your recipe")
  expect tab.value("Title") == "Half typed" and ratios_in(tab, "dialog") == "101%, 1%, 66%"
}
