// Tries to make the reader give a line a weight or a food that the cook didn't mean.
import ../rules/units
import ./reader { read_line }

// Returns none if the row is flagged.
fn grams_in(row: Str) -> Int? {
  line = read_line(row) else panic("An ingredient is never passed over.")
  :weighed(_, weight) = line.reading else return none
  weight / units.gram
}

test "a 1/2 cup is half a cup" {
  expect grams_in("a 1/2 cup of sugar") == 100
  expect grams_in("two 1/4 cups sugar") is none
}
