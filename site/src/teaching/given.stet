// Weighs a line as the food that the baker says it is, whatever its own words name.
import ../reading/containers { is_counting }
import ../reading/interpreting { parts_in, parts_of }
import ../reading/measuring { measured }
import ../reading/parts { Parts }
import ../reading/tokens { Token, stem, words_in, words_of }
import ../reading/vocabulary { is_container, is_odd_measure, is_vague, telling_words, unit_named }
import ../rules/lines { Reading }
import ../rules/pantry { Food }

pub fn read_as(marked: [Token], food: Food) -> Reading {
  claim match result {
    :weighed(found, _) => found == food and not marked.has(:unreadable)
    :flagged(flag) => flag.food == food
    :left_out => false
  }

  var parts = parts_in(marked, food)
  strays = stray_measures(parts.without(words_of(food.label)))
  if not strays.is_empty() { parts.is_garbled = true }
  if is_a_measured_topping(parts, marked) { parts.is_vague = false }

  // A flagged line then matches one that names just that food, though a pint isn't a quart.
  name = (strays.map(word => stem(word)) + [parts_of(food.label).name()]).join(" ")
  measured(parts, name, food)
}

// "3-8 oz packets yogurt" and "1 quart apples" are flagged for a word that isn't understood. It's
// about the amount, so knowing the food doesn't settle it.
fn stray_measures(parts: Parts) -> List<Text> {
  odd = parts.clauses[0].filter(word => is_odd_measure(word) and is_counted(parts))
  odd + parts.clauses.flatten().filter(word => {
    if is_container(word) { return not parts.is_unpacked }
    unit_named(word) is not none or is_counting(word) or word == "per"
  })
}

// There's nothing vague about "100 g chocolate sprinkles".
fn is_a_measured_topping(parts: Parts, marked: [Token]) -> Bool {
  toppings = parts.clauses.flat_map(words => telling_words(words, none))
  not is_counted(parts) and words_in(marked).all(word => not is_vague(word) or toppings.has(word))
}

fn is_counted(parts: Parts) -> Bool { parts.main_amount()?.unit.dimension == :count }
