import ./kitchen { grams, loaf, some_of, with_sugar }
import ./pantry { Staple }

// Starts from the first recipe.
fn results(recipes: [Recipe], wish: Wish) -> List<Text> {
  shelf = Shelf().plus(recipes)
  search(shelf, 0, wish).map(group => shelf.original(group).id)
}

test "honey and dates don't make a loaf less sweet" {
  recipes = [
    with_sugar(60),
    loaf("honey", [grams(80, :honey)]),
    loaf("dates", [grams(120, :dates)]),
    with_sugar(40),
  ]
  expect results(recipes, Wish { sugar: :less }) == ["40"]
  expect results(recipes, Wish { sugar: :more }) == ["honey", "dates"]
}

test "a result has to differ by five points" {
  expect results([with_sugar(60), with_sugar(55)], Wish { sugar: :less }) == ["55"]
  expect results([with_sugar(60), loaf("56", [grams(68, :honey)])], Wish { sugar: :less }) == []
}

test "every part of a wish has to be met" {
  recipes = [
    with_sugar(60),
    with_sugar(40),
    loaf("rich", [grams(60, :white_sugar), grams(30, :oil)]),
    loaf("both", [grams(40, :white_sugar), grams(30, :oil)]),
  ]
  expect results(recipes, Wish { sugar: :less, fat: :more }) == ["both"]
  expect results(recipes, Wish {}) == ["40", "rich", "both"]
}

test "results that change little else come first, and a near repeat comes last" {
  oily = loaf("oily", [grams(50, :white_sugar), grams(50, :oil)])
  expect results([with_sugar(90), oily, with_sugar(74), with_sugar(30), with_sugar(80)], Wish {
    sugar: :less,
  }) == ["80", "30", "oily", "74"]
}

test "a recipe isn't offered as less sweet while a flagged line could be sugar" {
  recipes = [
    with_sugar(60),
    loaf("honey", [some_of(:honey)]),
    loaf("oil", [some_of(:oil)]),
    loaf("mystery", [some_of(none)]),
  ]
  expect results(recipes, Wish { sugar: :less }) == ["oil"]
  expect undecided(Shelf().plus(recipes), 0, Wish { sugar: :less }) == [1, 3]
}

test "from a start with a drizzle of honey, only less sweet is certain" {
  recipes = [
    loaf("start", [grams(60, :white_sugar), some_of(:honey)]),
    with_sugar(40),
    with_sugar(90),
  ]
  expect results(recipes, Wish { sugar: :less }) == ["40"]
  expect results(recipes, Wish { sugar: :more }) == []
}

test "a flagged line can't make a recipe leaner or drier, but a floor is enough for more" {
  start = loaf("start", [grams(30, :oil), grams(50, :plain_water)])
  recipes = [
    start,
    loaf("little", [grams(10, :oil), grams(20, :plain_water), some_of(:milk)]),
    loaf("plenty", [grams(50, :oil), grams(80, :plain_water), some_of(:milk)]),
    loaf("mystery", [grams(50, :oil), grams(80, :plain_water), some_of(none)]),
  ]
  expect results(recipes, Wish { fat: :less }) == []
    and results(recipes, Wish { water: :less }) == []
  expect results(recipes, Wish { fat: :more }) == ["plenty"]
  expect results(recipes, Wish { water: :more }) == ["plenty"]
}

test "a recipe isn't nearest because its flagged sugar was counted as none" {
  recipes = [with_sugar(0), loaf("jaggery", [grams(90, none, name: "jaggery")]), with_sugar(20)]
  expect results(recipes, Wish {}) == ["20", "jaggery"]
}

test "having less of what's flagged in the start doesn't move a recipe up" (
  food: Staple?,
  other: Staple,
) {
  if food?.kind == :seasoning { return }
  used = food else other
  recipes = [
    loaf("start", [some_of(food)]),
    loaf("much", [grams(90, used)]),
    loaf("little", [grams(10, used)]),
  ]
  expect results(recipes, Wish {}) != ["little", "much"]
}
