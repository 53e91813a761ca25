import ./kitchen { grams, groups_of, loaf, some_of, with_sugar }
import ./pantry { Staple }

test "a batch of any size joins its original, flagged lines and all" (
  items: List<(u8, Staple?)>,
  extra: u8,
) {
  times = Int(extra) + 2
  original = loaf("original", items.map(((count, food)) => grams(count, food)))
  batch =
    loaf("batch", items.map(((count, food)) => grams(times * count, food)), flour: 100 * times)
  groups = groups_of([with_sugar(3), original, with_sugar(50), batch])
  expect groups[1] == groups[3]
}

test "small differences fold, but a chain of them doesn't" {
  shelf = Shelf().plus([50, 54, 58, 46, 45, 55].map(with_sugar))
  expect shelf.groups == [0, 0, 1, 0, 2, 1]
  expect shelf.versions(0) == [0, 1, 3] and shelf.original(1).id == "58"
}

test "the same ratios from another kind of ingredient are another recipe" {
  fats: List<Staple> = [:oil, :olive_oil, :shortening]
  expect groups_of(fats.map(fat => loaf("", [grams(40, fat)]))) == [0, 0, 1]
  expect groups_of([loaf("", []), loaf("", [grams(6, :cocoa)]), loaf("", [grams(2, :salt)])])
    == [0, 1, 0]
}

test "a flagged ingredient is neither absent nor the same as any other" {
  expect groups_of([
    loaf("plain", []),
    loaf("drizzled", [some_of(:honey)]),
    loaf("a little", [grams(10, none, name: "jaggery")]),
    loaf("a lot", [grams(90, none, name: "jaggery")]),
    loaf("something else", [grams(10, none, name: "miso")]),
  ]) == [0, 1, 2, 3, 4]
}

test "flagged lines match in any order, but not in any number" {
  (jaggery, miso) = (grams(10, none, name: "jaggery"), grams(10, none, name: "miso"))
  expect groups_of([
    loaf("first", [jaggery, jaggery, miso]),
    loaf("reordered", [miso, jaggery, jaggery]),
    loaf("more miso", [jaggery, miso, miso]),
  ]) == [0, 0, 1]
}

test "salt to taste doesn't make a new recipe" {
  expect groups_of([loaf("plain", []), loaf("salted", [some_of(:salt)])]) == [0, 0]
}
