// Scales a flagged line in its own words, since it has no weight to write in their place.
import ../reading/endings { Written }
import ../reading/reader { read_line }
import ../reading/tokens { counted_tokens_of, words_in }
import ../rules/lines { Line, Times }
import ../rules/sizing { Factor }
import ../rules/units { Amount, one }
import ../teaching/additions { adds_an_amount }
import ../teaching/lessons { Lessons }
import ../teaching/lots { Lots }
import ./figures { speaks_of_each }
import ./numerals { is_a_cooks_fraction, numeral }
import ./proofreading { is_sound }
import ./rewriting { with_amounts }

// Returns none if there's nothing to change, as with "a drizzle of honey". If its amounts can't be
// rewritten for sure, it ends in the factor instead.
pub fn rescaled(line: Line, factor: Factor, lessons: Lessons) -> Text? {
  :flagged(flag) = line.reading else return none
  if factor.is_one() { return none }

  written = Written(line.text)
  if in_its_words(written, flag.amount is not none, factor, lessons) is some(text) {
    if text == line.text and flag.amount is none { return none }
    if is_sound(line.text, text, factor, lessons) { return text }
  }

  ending_in(written, factor)
}

// Returns none if there's any doubt about which of its numbers are amounts.
fn in_its_words(
  written: Written,
  counts_articles: Bool,
  factor: Factor,
  lessons: Lessons,
) -> Text? {
  if written.has_a_whole_factor() { return none }

  marked = counted_tokens_of(written.said)
  if marked.any(token => token is :unreadable | :doubtful_slash) { return none }

  // The water of "1 packet yeast in 60 ml water" could pass for the size of each packet.
  if speaks_of_each(words_in(marked)) and adds_an_amount(Lots.of(marked), lessons.own) {
    return none
  }

  with_amounts(written.said, counts_articles, amount => for_a_cook(amount, factor))
}

// A line that already ends in a whole factor gets one for both.
fn ending_in(written: Written, factor: Factor) -> Text {
  row = written.with_factor(factor_label(factor, times: written.times))

  // The "2." of "- 2. eggs" mustn't become its bullet.
  if read_line(row)?.text == row { row } else { "- {row}" }
}

// A weighed line's own words, for a multiple that grams can't give exactly, as with 3/8 tsp of
// flour.
pub fn multiplied(line: Line, factor: Factor, lessons: Lessons) -> Text {
  require factor.is_whole()

  written = Written(line.text)
  if Times.of(factor.wanted / factor.had) is some(times)
      and in_its_words(written, true, factor, lessons) is some(text)
      and lessons.read_row(text) == line.reading.times(times) {
    return text
  }

  ending_in(written, factor)
}

pub fn factor_label(factor: Factor, times: Times = 1) -> Text {
  all = Amount { quantity: times * one, unit: :whole }
  numeral(for_a_cook(all, factor), prefers_fractions: true) else panic("It's rounded for a cook.")
}

// A double is exact, since a flagged line only folds with one that's in just the same proportion.
fn for_a_cook(amount: Amount, factor: Factor) -> i128 {
  exact = factor.rounded(amount.quantity, 1, one)
  if factor.is_whole() { return exact }
  if amount.is_metric() {
    return factor.rounded(amount.quantity, if exact >= 10 * one { one } else { one / 10 }, one)
  }

  if is_a_cooks_fraction(exact) { exact } else { factor.rounded(amount.quantity, one / 100, one) }
}
