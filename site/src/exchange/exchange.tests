import ../rules/folding { Shelf }
import ../testing/cooks { classic }
import ../testing/readback { ratios_of, recipe }

test "folding finds exactly the originals that the versions were made from" {
  folded = Shelf().plus(recipes())
  expect folded.recipes.size == 200 and folded.originals.size == 26
  for at, version in versions() { expect folded.groups[at] == version.source }
}

test "a seasoning leaves the classic in its group, and a teaspoon of another kind doesn't" {
  shelf = Shelf().plus(recipes())
  expect shelf.original(0).title == "Classic Banana Bread"
  for row in ["2 tsp cinnamon", "salt, to taste"] {
    expect shelf.group_for(recipe([classic, row]).shape) == 0
  }

  lemony = recipe([classic, "1 tsp lemon juice"])
  expect ratios_of(lemony) == "97%, 42%, 158%" and shelf.group_for(lemony.shape) is none
}

test "every version has a title of its own, and only two recipes are flagged" {
  made = versions()
  expect Set.of(made.map(version => version.recipe.title)).size == 200
  expect made.all(version => (version.recipe.flag_count() > 0) == (version.source >= 24))
}

test "each original, written out doubled and read again, has the very same shape" {
  for version in versions()[..26] {
    text = version.recipe.lines.map(line => Retelling.doubled.retell(line)).join("\n")
    expect numbered(0, "", "", text).shape == version.recipe.shape
  }
}

test "a retelling reads as a cook would write it" {
  lines = read_list("3/4 cup brown sugar\n1 egg")
  expect lines.map(line => Retelling.doubled.retell(line)) == ["1½ cups brown sugar", "2 eggs"]
  expect lines.map(line => Retelling.metric.retell(line)) == ["160 g brown sugar", "1 egg"]
}
