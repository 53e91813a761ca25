// Decides which of a line's later clauses can be passed over without losing an ingredient.
import ./tokens { Token }
import ./vocabulary { is_filler, is_link, is_vague }

// A remark offers another choice, or is about more of the same food that doesn't go in the batter.
pub fn is_remark(clause: [Token]) -> Bool {
  claim if result {
    clause is [:opening, :word("or"), ..] or brings_nothing_in(clause)
  }

  match clause {
    // All that's in these brackets is the other choice, as in "(or milk and 1 tsp vinegar)".
    [:opening, :word("or"), ..] => true
    [:opening, ..] => is_plain_remark(clause[1..])
    else => is_plain_remark(clause)
  }
}

// Its only number is that of another choice or of a note, and no food follows "and" or the like.
spec fn brings_nothing_in(clause: [Token]) -> Bool {
  every at, token in clause {
    match token {
      :number(_) | :unreadable => at > 0 and clause[at - 1] is :word("or" | "note")
      :word("and" | "plus" | "with") => every later in at + 1..clause.size {
        names_nothing(clause[later])
      }
      else => true
    }
  }
}

spec fn names_nothing(token: Token) -> Bool {
  token is :word(word) and (word == "plus" or is_padding(word) or is_about_the_pan(word))
}

fn is_plain_remark(clause: [Token]) -> Bool {
  claim if result { brings_nothing_in(clause) }

  match clause {
    [:word("or"), :number(_), ..] => adds_nothing(clause[2..])
    [:word("see"), :word("note"), :number(_)] => true
    [:word("or" | "such" | "see" | "preferably"), ..] => adds_nothing(clause[1..])
    [:word("plus"), ..] => is_for_the_pan(clause[1..])
    else => false
  }
}

// "Oil, melted and cooled" is still one thing, but "oil and honey" and "oil 2 eggs" are two.
fn adds_nothing(tokens: [Token]) -> Bool {
  claim if result {
    tokens.all(token => token is :word(_)) and brings_nothing_in(tokens)
  }

  var is_after_link = false
  for at, token in tokens {
    invariant every earlier in 0..at {
      tokens[earlier] is :word(word)
        and if word is "and" | "plus" | "with" {
          is_after_link and every later in earlier + 1..at { names_nothing(tokens[later]) }
        }
    }

    :word(word) = token else return false
    if word is "and" | "plus" | "with" or is_vague(word) {
      is_after_link = true
    } else if is_after_link and not is_filler(word) and not is_link(word) {
      return false
    }
  }

  true
}

// It names no food, as "plus a tin of pineapple" does.
fn is_for_the_pan(tokens: [Token]) -> Bool {
  tokens.any(token => token is :word("for" | "to"))
    and tokens.any(token => token is :word(word) and is_about_the_pan(word))
    and tokens.all(token => token is :word(word) and (is_about_the_pan(word) or is_padding(word)))
}

fn is_about_the_pan(word: Str) -> Bool {
  word is "buttering" | "dusting" | "flouring" | "grease" | "greasing" | "pan" | "tin"
}

pub fn is_padding(word: Str) -> Bool {
  word is "additional" | "baking" | "extra" | "loaf" | "more" | "your"
    or is_filler(word)
    or is_link(word)
}
