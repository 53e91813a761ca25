// Tells an amount that a line adds from its first amount said again. An answer weighs a line by one
// amount, so it can't hold for a line that has another.
import ../reading/brackets { end_of_brackets, ends_in_brackets }
import ../reading/food_words { food_word_at, is_in_the_name }
import ../reading/parts { amount_at, clauses_of, end_of_amount, word_at }
import ../reading/remarks { is_remark }
import ../reading/tokens { Token, stem, unmarked, words_in }
import ../reading/vocabulary {
  food_named, is_filler, is_for_adding, is_for_restating, is_setting, is_vague, unit_named,
}
import ./lots { Lots }
import ./mentions { foods_in }
import ./own_names { OwnNames }

// Where an amount stands among a choice's tokens. A sum such as "1 cup plus 2 tbsp" is one.
type Span { from: Int, to: Int }

// What an amount is added to.
type Reach = its_choice | whole_line

pub fn adds_an_amount(lots: Lots, own: OwnNames) -> Bool {
  any at in 0..lots.choices.size { addition_in(lots, at, own) is not none }
}

// Whether some amount would go uncounted if the line were weighed by the choice at `chosen`.
pub fn leaves_some_out(lots: Lots, chosen: Int, own: OwnNames) -> Bool {
  any at in 0..lots.choices.size {
    addition_in(lots, at, own) is some(reach)
      and (reach == :whole_line or at == chosen or at == lots.heads[chosen])
  }
}

fn addition_in(lots: Lots, at: Int, own: OwnNames) -> Reach? {
  choice = lots.choices[at]
  tokens = without_remarks(choice.tokens_in(lots.marked))
  earlier = lots.marked[..choice.start else 0]

  // A number stands in for the amount that it shares.
  shares = shares_an_amount(tokens, earlier, own)
  added = try last_added(if shares { [:number(0)] + tokens } else { tokens }, earlier, own)

  // The vinegar of "or 1 cup milk + 1 tbsp vinegar" is only for that choice. After a comma, it
  // could be for any.
  has_its_own_amount = at > 0 and lots.heads[at] == at and not shares
  if ends_in_brackets(earlier) or (has_its_own_amount and not has_a_comma(tokens[..added])) {
    :its_choice
  } else {
    :whole_line
  }
}

// It keeps the marks of brackets and of "=", and no others.
fn without_remarks(marked: [Token]) -> List<Token> {
  var kept = List<Token>()
  for index, clause in clauses_of(marked) {
    is_said = index == 0 or not is_remark(unmarked(clause))
    if index > 0 { kept.push(:pause) }
    kept.extend(clause.filter(token => match token {
      :opening | :closing | :equals => true
      :word(_) | :number(_) | :unreadable => is_said
      else => false
    }))
  }

  kept
}

// The oil of "1/2 cup butter or oil, 1/2 cup sugar" has the butter's amount, and not the sugar's.
fn shares_an_amount(tokens: [Token], earlier: [Token], own: OwnNames) -> Bool {
  lead = tokens[..amounts_in(tokens).first()?.from else 0]
  earlier.any(token => token.is_numeric())
    and (leads_to_more(lead) or has_a_comma(lead) or not foods_in(lead, own).is_empty())
}

// Where the last amount that's added begins. `earlier` is the line before this choice.
fn last_added(tokens: [Token], earlier: [Token], own: OwnNames) -> Int? {
  amounts = amounts_in(tokens)
  var added = of_something_else(tokens, amounts, earlier, own)
  for at in 1..amounts.size {
    from = amounts[at].from
    if leads_to_more(tokens[amounts[at - 1].to..from]) { added.push(from) }
  }

  // "1/2 cup each butter and sugar" has two, and "2 plantains (200 g each)" hasn't.
  is_counted = amounts.any(span => amount_at(tokens, span.from) is some(it) and it.is_a_count())
  if tokens.find(:word("each")) is some(at) and (not is_counted or tokens.has(:word("and"))) {
    added.push(at)
  }

  added.max()
}

fn amounts_in(tokens: [Token]) -> List<Span> {
  var amounts = List<Span>(), at = 0
  while at < tokens.size {
    to = end_of_amount(tokens, at) else at + 1
    is_amount = if tokens[at].is_numeric() {
      not is_setting(word_at(tokens, at + 1))
    } else {
      is_an_amount_in_words(tokens, at)
    }

    if is_amount { amounts.push(Span { from: at, to }) }
    at = to
  }

  amounts
}

// As in "with a drizzle of honey", "and a white" and "2 eggs, a banana". Neither "chocolate
// sprinkles" nor "with a whisk" has one.
fn is_an_amount_in_words(tokens: [Token], at: Int) -> Bool {
  word = word_at(tokens, at)
  if is_vague(word) or unit_named(word) is not none {
    return at == 0
      or word_at(tokens, at - 1) is "and" | "plus" | "with" | "in"
      or not (tokens[at - 1].is_numeric() or is_in_the_name(tokens, at - 1))
  }

  if word is not "a" | "an" | "another" { return false }
  next = words_in(clauses_of(tokens[at + 1..])[0]).first_where(later => not is_filler(later))
    else return false
  word_at(tokens, at - 1) is "and" | "plus" | "half" or food_named(next)?.each is not none
}

// Whether the words between two amounts say that the second is more.
fn leads_to_more(between: [Token]) -> Bool {
  words = words_in(clauses_of(between).last() else [])
  between.has(:word("plus"))
    or words.any(word => is_for_adding(word))
    or words is [.., "in" | "into"] | [.., "in" | "into", "about"]
}

// As in "(100 g more)". The tokens are all those after an amount.
fn ends_in_more(after: [Token]) -> Bool {
  after[..after.find(:pause) else after.size] is [.., :word("more" | "extra" | "too")]
}

// Where amounts begin that are of more than the first food. Any new word may be a food that the
// page doesn't know. But in brackets it's usually a note, as in "3 bananas (you need 350 g)", so
// there it has to be a food that it does.
fn of_something_else(
  tokens: [Token],
  amounts: [Span],
  earlier: [Token],
  own: OwnNames,
) -> List<Int> {
  if amounts.size < 2 { return [] }

  from = end_of_first_food(tokens, amounts) else return []
  (had, rest) = (earlier + tokens[..from], tokens[from..])
  later = amounts.filter(span => from <= span.from < (tokens.find(:equals) else tokens.size))
  var found = later.filter(span => ends_in_more(tokens[span.to..]))

  // The last of each sort goes by all the words before it, so it speaks for the others.
  start = amounts[0].to
  if later.last_where(span => ends_in_brackets(tokens[start..span.from])) is some(span)
      and has_a_new_food(tokens[from..end_of_brackets(tokens, start, span.from)], had, own) {
    found.push(span)
  }

  if later.last_where(span => not ends_in_brackets(tokens[start..span.from])) is some(span)
      and (has_a_new_food(rest, had, own)
        or has_a_new_word(tokens[from..end_of_phrase(tokens, span.to)], had)) {
    found.push(span)
  }

  found.map(span => span.from)
}

fn has_a_new_food(tokens: [Token], had: [Token], own: OwnNames) -> Bool {
  foods = foods_in(tokens, own)
  if foods.is_empty() { return false }

  known = foods_in(had, own)
  foods.any(food => not known.has(food))
}

fn has_a_new_word(tokens: [Token], had: [Token]) -> Bool {
  known = words_in(had).map(word => stem(word))
  any at in 0..tokens.size {
    food_word_at(tokens, at) is some(word)
      and not known.has(stem(word))
      and not is_for_restating(word)
  }
}

// The first food has its name and its amount by the end of a clause, or by the next amount. In
// "butter 1/2 cup sugar 100 g", it ends with its own.
fn end_of_first_food(tokens: [Token], amounts: [Span]) -> Int? {
  named = try range_of(0, tokens.size).first_where(at => is_in_the_name(tokens, at))
  had_both = max(named, amounts[0].to)
  paused = had_both + clauses_of(tokens[had_both..])[0].size
  next = amounts.first_where(span => had_both <= span.from < paused) else return paused
  if named < amounts[0].from { had_both } else { next.from }
}

fn end_of_phrase(tokens: [Token], from: Int) -> Int {
  range_of(from, tokens.size).first_where(at => is_a_comma(tokens, at)) else tokens.size
}

// The pauses of "100 g (3.5 oz) sugar" aren't.
fn is_a_comma(tokens: [Token], at: Int) -> Bool {
  tokens[at] == :pause and tokens.get(at + 1) is not some(:opening | :closing)
}

fn has_a_comma(tokens: [Token]) -> Bool { end_of_phrase(tokens, 0) < tokens.size }

fn range_of(from: Int, to: Int) -> List<Int> { List.filled_by(to - from, step => from + step) }
