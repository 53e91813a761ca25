import ./kitchen { grams, loaf, some_of }

test "differences are given at my size, largest first, without rounding or seasoning" {
  mine =
    loaf("mine", [grams(80, :white_sugar), grams(50, :butter), grams(40, :egg), grams(10, :milk)])
  theirs = loaf(
    "theirs",
    [grams(60, :honey), grams(60, :butter), grams(82, :egg), grams(70, :walnuts), grams(20, :salt)],
    flour: 200,
  )
  expect spell_out(mine, theirs) == [
    "30 g honey in place of 80 g white sugar",
    "Adds 35 g walnuts",
    "30 g butter, down from 50 g",
    "No milk",
  ]
  expect spell_out(mine, mine) == []
}

test "a flagged ingredient is never reported as missing, or as a smaller amount" {
  weighed = loaf("weighed", [grams(50, :honey)])
  by_eye = loaf("by eye", [grams(10, :honey), some_of(:honey)])
  expect spell_out(weighed, by_eye) == ["Has honey, which couldn't be converted"]
  expect spell_out(by_eye, weighed) == ["50 g honey, where yours isn't weighed"]
  expect ratio_change(weighed, by_eye, :sugar) is none and ratio_change(weighed, by_eye, :fat) == 0
}

test "an increase and a swap of fats are spelled out, unless an unknown food could be flour" {
  mine = loaf("mine", [grams(30, :butter), grams(40, :egg)])
  theirs = loaf("theirs", [grams(50, :oil), grams(60, :egg)])
  expect spell_out(mine, theirs)
    == ["50 g vegetable oil in place of 30 g butter", "60 g egg, up from 40 g"]

  with_miso = loaf("miso", theirs.lines[1..] + [grams(10, none, name: "miso")])
  expect spell_out(mine, with_miso) == ["The amounts can't be compared until “miso” has a weight."]
  expect side_by_side(mine, with_miso, 1.0).map(pair => pair.theirs.label())
    == ["100 g", "none", "60 g", "50 g", "not weighed"]
}

expect [0.0, 0.3, 1250.4].map(grams_label) == ["0 g", "under 1 g", "1,250 g"]

test "flagged flour isn't taken for none when the amounts are scaled" {
  mine = loaf("mine", [some_of(:white_flour), grams(100, :white_sugar)])
  theirs = loaf("theirs", [grams(100, :white_sugar)], flour: 200)
  for sentences in [spell_out(mine, theirs), spell_out(theirs, mine)] {
    expect sentences == ["The amounts can't be compared until “some white flour” has a weight."]
  }
}
