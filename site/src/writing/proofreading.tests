test "each check catches a bad double that the other two pass" {
  (before, after, expected) = each(
    ("1 cup butter or 1/3 cup oil", "2 cups butter or 2/3 cup oil", [true, true, true]),
    ("1 cup butter or 12 tbsp oil", "2 cups butter or 24 tbsp oil", [false, true, true]),
    ("1 cup jam plus a 1/2 cup stout", "2 cups jam plus 1 cup stout", [true, false, true]),
    ("100 g quince or .5 cup stout", "200 g quince or .10 cups stout", [true, true, false]),
  )
  (double, untaught) = (Factor { wanted: 2, had: 1 }, Lessons.of(Taught {}))
  passed = [
    keeps_its_flag(before, after, double, untaught),
    takes_the_same_answers(before, after),
    scales_each_choice(before, after, double, untaught.own),
  ]
  expect passed == expected
  expect is_sound(before, after, double, untaught) == not expected.has(false)
}
