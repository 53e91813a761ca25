// Tells the words that are about a line's food from those that are about its amount.
import ./containers { is_about_the_contents, is_counting }
import ./remarks { is_padding }
import ./tokens { Token, is_numeric_at, word_after, words_in }
import ./vocabulary { is_container, is_filler, unit_named }

// Returns none for a word that's about an amount or a can, or that says nothing, as "ripe" does.
pub fn food_word_at(marked: [Token], at: Int) -> Text? {
  word = try marked[at].as_word()
  earlier = marked[..at].last_where(
    token => token is not :plural | :doubtful_slash
      and not (token is :word(other) and is_filler(other))
  ) else :pause
  is_amount = match word {
    "bar" => not is_about_the_contents(earlier) or earlier == :word("chocolate")
    "an" => true
    "half" => word_after(marked, at) is "a" | "an"
    "plus" => is_numeric_at(marked, at + 1)
    "in" => word_after(marked, at) == "total"
    _ if is_counting(word) => words_in(marked).any(other => is_container(other))
    else => is_container(word) or (unit_named(word) is not none and earlier.is_numeric())
  }

  if is_amount or is_filler(word) { none } else { word }
}

// Unlike `food_word_at`, this also leaves out padding such as "and", "extra" and "more".
pub fn is_in_the_name(marked: [Token], at: Int) -> Bool {
  food_word_at(marked, at) is some(word) and not is_padding(word)
}
