// Works out a line's food and its weight from its own words.
import ../rules/lines { Reading }
import ../rules/pantry { Food, Staple }
import ./chocolate { graded, is_graded, percentages_in, without_cocoa }
import ./choices { own_clauses, preference_in }
import ./containers { is_about_packing, unpacked }
import ./measuring { measured }
import ./parts { Parts, clauses_of, is_measuring, take_apart }
import ./phrases { shared_end }
import ./remarks { is_remark }
import ./tokens { Token, counted_tokens_of, plurals_in, unmarked, words_in }
import ./vocabulary { food_called, is_container, is_filler, is_link, longest_name }

// Outside its remarks, each word is part of an amount, says nothing, or is in the food's name.
pub spec fn is_all_about(text: Str, food: Food) -> Bool {
  (marked, parts) = (counted_tokens_of(text), parts_of(text))
  name = parts.food_words()
  food_called(name) is some(named)
    and graded(named, parts.percentages)?.food() == food
    and not marked.has(:unreadable)
    and every index, clause in clauses_of(unmarked(marked)) {
      (index > 0 and is_remark(clause)) or every token in clause {
        if token is :word(word) {
          is_measuring(word)
            or is_filler(word)
            or is_link(word)
            or name.has(word)
            or is_spent(word, marked, named)
        }
      }
    }
}

// Whether the word is about the line's cans, or about its chocolate's percentage.
spec fn is_spent(word: Str, marked: [Token], named: Staple?) -> Bool {
  (is_about_packing(word) and words_in(marked).any(other => is_container(other)))
    or (word == "cocoa" and named is some(food) and is_graded(food))
}

pub fn read_words(text: Str) -> Reading {
  claim if result is :weighed(food, _) { is_all_about(text, food) }

  interpret(parts_of(text))
}

pub fn parts_of(text: Str) -> Parts { parts_in(counted_tokens_of(text), none) }

// A line's parts, with its cans, preferences and percentages worked out. `given` is the food that
// the baker says it is, if she has.
pub fn parts_in(marked: [Token], given: Food?) -> Parts {
  claim if marked.has(:unreadable) { result.is_garbled }
  claim every index, clause in clauses_of(unmarked(marked)) {
    (index > 0 and is_remark(clause)) or every token in clause {
      if token is :word(word) {
        is_measuring(word) or result.has_word(word) or is_spent(word, marked, result.named_food())
      }
    }
  }

  own = own_clauses(marked)
  var parts = Parts {
    ..take_apart(unmarked(marked)),
    preferences: own.filter_map(clause => preference_in(clause)),
    plurals: own.flat_map(clause => plurals_in(clause)),
    percentages: own.flat_map(clause => percentages_in(clause)),
  }

  parts = unpacked(parts, marked, given) else parts
  if own.any(clause => clause.has(:doubtful_slash)) { parts.is_garbled = true }

  // A choice is only passed over if the line's own name is whole without it.
  parts.shared_end =
    shared_end(marked, parts.plain_name(), longest_name, (name, _) => food_called(name) is not none)
  without_cocoa(parts, marked) else parts
}

pub fn interpret(parts: Parts) -> Reading {
  claim if result is :weighed(food, _) {
    parts.food() == food and not parts.is_garbled and not parts.is_vague
  }

  claim if result is :weighed(_, _) {
    parts.named_food() == food_called(parts.food_words()) and every word: Text {
      if parts.has_word(word) {
        is_filler(word) or is_link(word) or parts.food_words().has(word)
      }
    }
  }

  claim result == measured(parts, parts.name(), parts.food())

  // A flag keeps the food only if that's what the whole line names.
  claim if result is :flagged(flag) { flag.food == parts.food() }

  measured(parts, parts.name(), parts.food())
}
