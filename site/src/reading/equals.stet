// Decides when a weight after "=" stands for all of a line.
import ../rules/lines { Reading }
import ../rules/pantry { Food }
import ./interpreting { interpret, parts_of, read_words }
import ./parts { amount_in, take_apart }
import ./tokens { Token, tokens_of }

// Straight before "=", these words make it speak for all of the line.
pub const whole_line = ", in all"

// A cook can settle a line by saying what it counts as, as in "a handful of walnuts = 30 g
// walnuts". Any other "=" is read like a comma.
pub fn settled(text: Str) -> Reading? {
  // What stands before "=" is only passed over for a weight.
  claim if result is some(reading) {
    reading is :weighed(_, _)
      and text.cut_last('=').1 is some(after)
      and reading == interpret(parts_of(after))
  }

  // A food that can be weighed is only swapped for another if it, or its amount, had to be worked
  // out, or if it's extra-dark chocolate.
  spec start = text.cut_last('=').0
  claim if result is some(:weighed(chosen, _)) and read_words(start) is :weighed(written, _) {
    written == chosen or match interpret(take_apart(tokens_of(start))) {
      :weighed(bare, _) => bare == chosen or bare.staple == :extra_dark_chocolate
      else => true
    }
  }

  settled_by(text, after => some(read_words(after)))
}

// The same for any way to `read_weight` from what follows "=".
pub fn settled_by(text: Str, read_weight: fn(Str) -> Reading?) -> Reading? {
  (before, some(after)) = text.cut_last('=') else return none
  some(:weighed(food, weight)) = read_weight(after) else return none
  if can_settle(before, after, food) { :weighed(food, weight) } else { none }
}

// Whether a weight of this food, after "=", speaks for all that's before it.
fn can_settle(before: Str, after: Str, food: Food) -> Bool {
  not (is_plainly_another(before, after, food)
    or closes_a_bracket(after)
    or ends_in_a_portion(before))
}

// Whether `before` is weighed as some other food, both with and without what `parts_of` works out.
// Saved lists have lines that were settled without that, and those weights have to stand.
fn is_plainly_another(before: Str, after: Str, food: Food) -> Bool {
  bare = interpret(take_apart(tokens_of(before)))

  // They also have extra-dark chocolate that was settled, in grams, before the pantry had it.
  is_extra_dark = bare is :weighed(written, _) and written.staple == :extra_dark_chocolate
  if is_extra_dark and amount_in(after)?.unit == :gram { return false }
  is_another(bare, food) and is_another(read_words(before), food)
}

fn is_another(reading: Reading, food: Food) -> Bool {
  reading is :weighed(written, _) and written != food
}

fn closes_a_bracket(text: Str) -> Bool {
  text.bytes.count(byte => byte is ')' | ']') > text.bytes.count(byte => byte is '(' | '[')
}

// In "3 bananas, 1 banana = 120 g banana", the "=" is about just one of them.
fn ends_in_a_portion(text: Str) -> Bool {
  if text.trim_end().ends_with(whole_line) { return false }

  tokens = tokens_of(without_last_brackets(text.replace("[", "(").replace("]", ")")))
  at = tokens.find_last_where(token => begins_a_portion(token)) else return false
  earlier = take_apart(tokens[..at])
  not earlier.amounts.is_empty() and earlier.name() is not "" | "plus"
}

fn begins_a_portion(token: Token) -> Bool {
  token.is_numeric() or token is :word("a" | "an" | "each" | "per")
}

// Brackets after the last amount are only a note about it, as in "1 can pumpkin (15 oz), drained".
fn without_last_brackets(text: Str) -> Str {
  var rest = text
  while rest.cut_last(')') is (before, some(after))
      and not tokens_of(after).any(token => begins_a_portion(token)) {
    rest = before.cut_last('(').0
  }

  rest
}
