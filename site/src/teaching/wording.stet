// Says when two flagged lines have the same words, so that one answer holds for both.
import ../reading/choices { choices_in }
import ../reading/endings { Written }
import ../reading/food_words { food_word_at }
import ../reading/parts { clauses_of }
import ../reading/remarks { is_remark }
import ../reading/tokens { Token, counted_tokens_of, stem, unmarked, words_in }
import ../reading/vocabulary { food_called, is_filler, is_link, name_words, telling_words }
import ./lots { with_articles_counted }

// A line's words, apart from amounts, case, plurals and words such as "ripe". It's for matching,
// and isn't shown. Unlike a flag's name, it has any other choice that the line offers.
pub fn wording(written: Written) -> Text {
  clauses = clauses_of(counted_tokens_of(written.said))
  kept = [clauses[0]] + clauses[1..].filter(clause => not is_idle(unmarked(clause)))
  marked = with_articles_counted(kept.flat_map(clause => clause + [:pause]), true)

  var words = List<Text>(), link = ""
  for at in 0..marked.size {
    word = term_at(marked, at) else continue
    if is_link(word) {
      if link != "or" and not joins_fillers(marked, at) { link = word }
    } else {
      if link != "" and not words.is_empty() { words.push(link) }
      link = ""
      words.push(stem(word))
    }
  }

  (words + telling_in(marked).map(word => stem(word))).join(" ")
}

// "Plus more for the pan" and "see note 2" say nothing of what the food is.
fn is_idle(clause: [Token]) -> Bool {
  is_remark(clause) and words_in(clause) is ["plus" | "see", ..]
}

// A percentage isn't an amount, and 95% chocolate isn't 100% chocolate.
fn term_at(marked: [Token], at: Int) -> Text? {
  if marked[at] is :percent(percentage) { "{percentage else 0}%" } else { food_word_at(marked, at) }
}

// As in "peeled and mashed".
fn joins_fillers(marked: [Token], at: Int) -> Bool {
  marked[at] != :word("or")
    and [at - 1, at + 1].all(beside => marked.get(beside) is some(:word(word)) and is_filler(word))
}

// The words that usually say nothing, but make one of its choices another food.
fn telling_in(marked: [Token]) -> List<Text> {
  choices_in(marked).flat_map(choice => {
    name = name_words(choice.places.filter_map(at => food_word_at(marked, at)))
    clauses_of(choice.tokens_in(marked))
      .flat_map(clause => telling_words(words_in(clause), food_called(name)?.food()))
  })
}
