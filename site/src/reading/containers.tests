import ../rules/kitchen { groups_of }
import ../rules/pantry { Food, Staple }
import ../rules/recipes { Recipe }
import ../rules/units { Amount, Unit, one }
import ../testing/readback { ratios_of, recipe, summary }
import ./reader { read_line }

test "a can with a size has that amount, times the count" {
  (row, expected) = each(
    ("1 (15 oz) can pumpkin", "425 g pumpkin purée"),
    ("1 can (15 oz) pumpkin", "425 g pumpkin purée"),
    ("1 15-oz can pumpkin", "425 g pumpkin purée"),
    ("15 oz can pumpkin", "425 g pumpkin purée"),
    ("2 cans (15 oz) pumpkin", "851 g pumpkin purée"),
    ("2 cans (15 oz each) pumpkin", "851 g pumpkin purée"),
    ("2 cans (30 oz total) pumpkin", "851 g pumpkin purée"),
    ("1 x 397g tin condensed milk", "397 g condensed milk"),
    ("1 can (400 ml) coconut milk", "377 g coconut milk"),
    ("1 can pumpkin", "unsuitable_amount"),
  )
  expect summary(row) == expected
}

fn loaf(times: Int, row: Str) -> Recipe {
  recipe(["{2 * times} cups flour", "{times} cups sugar", row])
}

test "a can folds with two of it and with one twice its size, but not with another size" {
  (food, small, large) = each(
    ("pumpkin", "85%, 1%, 165%", "90%, 1%, 308%"),
    ("jackfruit", "unknown, unknown, unknown", "unknown, unknown, unknown"),
  )
  loaves = [
    loaf(1, "1 (15 oz) can {food}"),
    loaf(2, "2 (15 oz) cans {food}"),
    loaf(2, "1 (30 oz) can {food}"),
    loaf(1, "1 (29 oz) can {food}"),
  ]
  expect groups_of(loaves) == [0, 0, 0, 1]
  expect loaves.map(loaf => ratios_of(loaf)) == [small, small, small, large]
}

table Container | single: Str | plural: Str {
  can           | "can"       | "cans"
  tin           | "tin"       | "tins"
  jar           | "jar"       | "jars"
  box           | "box"       | "boxes"
  packet        | "packet"    | "packets"
  carton        | "carton"    | "cartons"
  pkg           | "pkg."      | "pkgs."
}

table Scale   | unit: Unit   | word: Str {
  ounces      | :ounce       | " oz"
  dashed      | :ounce       | "-ounce"
  grams       | :gram        | "g"
  pounds      | :pound       | " lb."
  milliliters | :milliliter  | " ml"
  fluid       | :fluid_ounce | " fl oz"
}

// The most that these come to is just under a tonne, above which any line is flagged.
type Halves = Int where 1 <= it <= 24
type Quarters = Int where 1 <= it <= 700

// What a line says. A food of none isn't in the pantry.
data Cans { count: Halves, container: Container, size: Quarters, scale: Scale, food: Staple? }

fn Cans.in_all(self) -> Amount {
  Amount { quantity: @count * @size * one / 8, unit: @scale.unit }
}

fn eighths(count: Int) -> Text {
  if count % 8 == 0 {
    "{count / 8}"
  } else {
    "{count / 8}.{count % 8 * 125}".trim_end_chars(ascii_set("0"))
  }
}

// In a form, # is the count, % the container, ? its size, @ the total and _ the food.
fn Cans.written(self, form: Str) -> Text {
  // A total in eighths has three decimals, and "1.125 g" would be flagged.
  total = eighths(@count * @size) + if @count * @size % 2 == 1 { "0" } else { "" }
  form
    .replace("#", eighths(4 * @count))
    .replace("%", if @count > 2 { @container.plural } else { @container.single })
    .replace("?", eighths(2 * @size) + @scale.word)
    .replace("@", total + @scale.word)
    .replace("_", @food?.label else "jackfruit")
}

const plain_forms: List<Text> = [
  "# (?) % _",
  "# % (?) _",
  "# ? % _",
  "# x ? % of _",
  "#×? % _",
  "# % ? _",
  "# large % _ (?)",
  "# % _, ? each",
  "# % (@ total) _",
  "# % _ (total: @)",
  "# % (@) _, in total",
  "# % _ = @",
  "# (?) % _ (@ total)",
  "# (?) % _ (about @)",
  "# % (? each, @ total) _",
  "# % (@ total, ? each) _",
  "_: # % (?)",
  "_, @ (# x ? %)",
  "# (?) % _ (or 2 cups squash), plus more for the tin",
]

// These could be read another way.
const loose_forms: List<Text> = [
  "#-? % _",
  "# - ? % _",
  "#-? _ %",
  "@ (# %) _",
  "@ (# %) _, about @",
  "? % _ x #",
  "# % (@, ? each) _",
  "# % (total @, ? each) _",
  "# % (? each) _, total",
  "# % _, each = ?",
  "# % _ (1 % = ?)",
]

// Returns none if the row is flagged.
fn weighed(row: Str) -> (Food, Int)? {
  if read_line(row)?.reading is some(:weighed(food, weight)) { (food, Int(weight)) } else { none }
}

fn meant(cans: Cans) -> (Food, Int)? {
  food = try cans.food?.food()
  (food, Int(try units.weigh(cans.in_all(), food)))
}

test "cans weigh their size times their count, however that's written" (cans: Cans) {
  for row in plain_forms.map(form => cans.written(form)) {
    expect (row, weighed(row)) == (row, meant(cans))
  }
}

test "cans that are written loosely weigh just that too, or are flagged" (cans: Cans) {
  for row in loose_forms.map(form => cans.written(form)) {
    expect (row, weighed(row) else meant(cans)) == (row, meant(cans))
  }
}

test "a double folds whether it has twice the cans or cans of twice the size" (
  cans: Cans,
  pick: u8,
) {
  original = loaf(1, cans.written(plain_forms[Int(pick) % plain_forms.size]))
  var doubles = List<Cans>()
  if Halves.of(2 * cans.count) is some(count) { doubles.push(Cans { ..cans, count }) }
  if Quarters.of(2 * cans.size) is some(size) { doubles.push(Cans { ..cans, size }) }
  for double in doubles {
    for row in plain_forms.map(form => double.written(form)) {
      expect (row, loaf(2, row).shape) == (row, original.shape)
      if cans.food is none {
        expect (row, groups_of([original, loaf(1, row)])) == (row, [0, 1])
      }
    }
  }
}

test "a size or a count can be any amount" {
  (row, grams) = each(
    ("a 15-ounce can of pumpkin", 425),
    ("can (15 oz) pumpkin", 425),
    ("two 15-oz. cans pumpkin", 851),
    ("half of a 15 oz can of pumpkin", 213),
    ("1-2 (15 oz) cans pumpkin", 638),
    ("1 (14-15 oz) can pumpkin", 411),
    ("14 1/2 oz can pumpkin", 411),
    ("4 (1 lb 13 oz) cans pumpkin", 3289),
    ("2 cans (15 oz/425 g) pumpkin", 851),
    ("2 cans (30 oz/850 g total) pumpkin", 851),
    ("2 (15 oz) cans pumpkin (about 3 1/2 cups)", 851),
    ("3/4 can (400 ml) coconut milk (283 g)", 283),
    ("2 cups coconut milk (400 ml can)", 377),
    ("1 can (14 oz) milk, preferably condensed", 397),
    ("2-8 oz packages cream cheese", 454),
    ("2 chocolate bars (100 g each)", 200),
    ("1 bag (1 lb) bananas", 454),
    ("2 (1 lb) bag bananas", 907),
    ("2 x 400g tin apples", 800),
  )
  expect summary(row).starts_with("{grams} g ")
}

test "a container is flagged if its size, its count or its food is in doubt" {
  row = each(
    "2 cans pumpkin, or 30 oz squash",
    "1 can pumpkin (or 2 cups (490 g) fresh)",
    "2 cans and 1 cup pumpkin",
    "1 cup and a can of pumpkin",
    "1 (15 oz) can plus 1 (29 oz) can pumpkin",
    "1 (15 oz) can pumpkin (29 oz)",
    "3-8 oz packages cream cheese",
    "1-3 oz package cream cheese",
    "2 1/2 lb bags sugar",
    "1/3 can (1/3 cup) pumpkin",
    "999999 (999999 g) cans pumpkin",
    "a few 15 oz cans pumpkin",
    "walnuts, half a 200 g bag",
    "3 bananas (1 lb bag)",
    "12 large (600 g box) eggs",
    "00 flour bag (1 kg)",
    "405 flour bag (1 kg)",
    "2 (45 g) coconut bars",
    "1 jar (8 oz) coconut in oil",
  )
  expect weighed(row) is none
}

test "a size with no container, or a container in a remark, is read as any other amount" {
  (row, expected) = each(
    ("3-8 oz cream cheese", "156 g cream cheese"),
    ("2 medium (6 oz) bananas", "170 g banana"),
    ("2-3 tbsp butter, plus more to grease the tin", "35 g butter"),
    ("2 cups pumpkin (or 1 can)", "490 g pumpkin purée"),
  )
  expect summary(row) == expected
}

test "a weight that the baker gave to cans stands, whatever food she chose" (
  cans: Cans,
  food: Staple,
) {
  for form in ["# (?) % _", "# % _ (?)", "# x ? % _, in all", "_ (# x ? %)"] {
    row = "{cans.written(form)} = 30 g {food.label}"
    expect (row, summary(row)) == (row, "30 g {food.label}")
  }
}
