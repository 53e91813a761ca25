// Writes a recipe out as the next cook might: at another size, or in grams.
import ../reading/parts { amount_in }
import ../rules/lines { Line }
import ../rules/units { one }

// Each size is a number of half batches.
pub table Retelling | halves: Int | is_metric: Bool | title: Str {
  copied            | 2           | false           | "Best Banana Bread"
  doubled           | 4           | false           | "Two Loaves"
  metric            | 2           | true            | "Banana Loaf"
  halved            | 1           | false           | "Little Loaf"
  tripled           | 6           | false           | "Bake Sale Batch"
  doubled_metric    | 4           | true            | "Tray Bake"
  large_metric      | 3           | true            | "Big Tin Loaf"
}

// `line` has to be written plainly, as the originals are: an amount, and then a name.
pub fn Retelling.retell(self, line: Line) -> Text {
  amount = amount_in(line.text) else return line.text
  words = line.text.words().list().filter(word => not word[0].is_digit())
  name = words[if amount.unit == :whole { 0 } else { 1 }..].join(" ")
  if @is_metric and amount.unit == :cup and line.reading is :weighed(_, weight) {
    fives = (units.in_grams(weight * @halves) / 10.0).round()
    return "{(5.0 * fives).to_fixed(0)} g {name}"
  }

  quantity = amount.quantity * @halves / 2
  if amount.unit == :whole { return counted(quantity, name.trim_suffix("s")) }
  "{counted(quantity, amount.unit.name)} {name}"
}

fn counted(quantity: Int, noun: Str) -> Text {
  whole = if quantity >= one { "{quantity / one}" } else { "" }
  plural = if quantity > one { "s" } else { "" }
  "{whole}{fraction(quantity % one * 24 / one)} {noun}{plural}"
}

table fraction(twenty_fourths: Int) -> Str {
  0    => ""
  3    => "⅛"
  4    => "1/6"
  6    => "¼"
  8    => "⅓"
  9    => "⅜"
  12   => "½"
  15   => "⅝"
  16   => "⅔"
  18   => "¾"
  else => panic("No original scales to this fraction.")
}
