// Works out the amount of a line that says how big its cans, tins or packets are.
import ../rules/pantry { Food, Staple }
import ../rules/units { Amount, Quantity, one, weigh }
import ./choices { own_clauses }
import ./parts { Parts, amount_at, take_apart, word_at }
import ./remarks { is_remark }
import ./tokens { Token, unmarked, words_in }
import ./vocabulary { is_container, is_filler, is_link, unit_named }

// The tokens that are about a line's own food, and where three things stand among them.
type Label { tokens: List<Token>, container_at: Int, count_at: Int?, size_at: Int }

// `others` are the line's other sizes, which have to say the same thing again.
type Packing { count: Quantity, size: Amount, others: List<Amount>, basis: Basis }

// What the size is of. With `each_then_total`, the other sizes are totals.
type Basis = each | total | each_then_total

// Returns none unless the line has one container, with a size and a count that aren't in doubt.
// `given` is what the baker says is in it, if she has.
pub fn unpacked(parts: Parts, marked: [Token], given: Food?) -> Parts? {
  // Its amount is exactly the size times the count, or just the size if it speaks of a total.
  claim if result is some(cans) {
    label_of(marked) is some(found)
      and (amount_at(found.tokens, found.size_at), found.count()) is (some(size), some(count))
      and cans.amounts.first() is some(all)
      and all.unit == size.unit
      and (all.quantity * one == size.quantity * count
        or (all == size and (found.tokens.has(:word("total")) or marked.has(:equals))))
  }

  // It loses only words about its cans, and a number that can't be read still flags it.
  claim if result is some(cans) {
    words_in(marked).any(word => is_container(word))
      and every word: Text {
        if parts.has_word(word) and not is_about_packing(word) { cans.has_word(word) }
      }
      and if marked.has(:unreadable) { cans.is_garbled }
  }

  label = try label_of(marked)
  rest = parts.without(label.packing_words())
  packing = try label.packing(parts.amounts, has_late_equals(marked))
  food = if given is none { rest.food() } else { given }
  if label.is_garbled() or label.could_count_otherwise(packing, rest, food, marked) { return none }

  Parts {
    ..rest,
    amounts: try packing.amounts(food else Staple.plain_water.food()),
    is_garbled: marked.has(:unreadable),
    is_unpacked: true,
  }
}

pub spec fn is_about_packing(word: Str) -> Bool {
  is_container(word) or word is "x" | "×" | "each" | "in"
}

fn label_of(marked: [Token]) -> Label? {
  if not words_in(marked).any(word => is_container(word)) { return none }

  clauses = own_clauses(marked).map(clause => unmarked(clause))
  tokens = clauses.filter(clause => not is_remark(clause)).flat_map(clause => clause + [:pause])
  places = List.filled_by(tokens.size, at => at)
  [container_at] = places.filter(at => is_container(word_at(tokens, at))) else return none
  sizes = places.filter(at => amount_at(tokens, at) is some(amount) and is_a_size(amount))
  counts = places.filter(at => tokens[at] is :number(_) and not sizes.has(at))
  size_at = match counts {
    // In "2 cups milk (400 ml can)", the size is the one beside the can.
    [] => sizes.first_where(at => are_in_one_clause(tokens, at, container_at))
      else try sizes.first()
    // In "16 oz (2 packets)" there's none, since that isn't the size of each.
    [count_at] if count_at < container_at => try sizes.first_where(at => at > count_at)
    else => return none
  }

  Label { tokens, container_at, count_at: counts.first(), size_at }
}

fn is_a_size(amount: Amount) -> Bool { amount.unit.dimension is :mass | :volume }

fn are_in_one_clause(tokens: [Token], a: Int, b: Int) -> Bool {
  not tokens[min(a, b)..max(a, b)].has(:pause)
}

// "2 cans pumpkin = 30 oz" gives a total, and "pumpkin = 2 cans (15 oz)" doesn't.
fn has_late_equals(marked: [Token]) -> Bool {
  marked.find_where(token => token.is_numeric()) is some(at) and marked[at..].has(:equals)
}

// `amounts` are all that the line has. Returns none if some belong to another choice.
fn Label.packing(self, amounts: [Amount], has_equals: Bool) -> Packing? {
  if amounts != take_apart(@tokens).amounts { return none }

  size = try amount_at(@tokens, @size_at)
  var others = amounts.filter(amount => is_a_size(amount))
  _ = others.remove(try others.find(size))
  basis: Basis = if not has_equals and not @tokens.has(:word("total")) {
    // A size before the count, as in "30 oz (2 x 15 oz cans)", is of them all.
    is_count_first = @tokens[..@count_at else 0].all(token => not token.is_numeric())
    if is_count_first { :each } else { :each_then_total }
  } else if @is_followed_by_total() {
    :total
  } else if not others.is_empty() {
    :each_then_total
  } else if @size_at > @container_at and not @tokens.has(:word("each")) {
    :total
  } else {
    return none
  }

  Packing { count: try @count(), size, others, basis }
}

fn Label.count(self) -> Quantity? {
  if @count_at is some(at) { amount_at(@tokens, at)?.quantity } else { one }
}

// It is in "30 oz/850 g total", but not in "(15 oz), total 30 oz".
fn Label.is_followed_by_total(self) -> Bool {
  after = @tokens[@size_at..]
  at = after.find_where(
    token => token is :word(word) and word != "in" and (unit_named(word) else :package) == :package
  ) else return false
  after[at] == :word("total") and after[at - 1] != :pause
}

// The first is the amount of all the cans, and the rest are the other sizes, for checking it by.
fn Packing.amounts(self, food: Food) -> List<Amount>? {
  claim if result is some(amounts) {
    amounts.first() is some(all)
      and all.unit == @size.unit
      and all.quantity * one == @size.quantity * if @basis == :total { one } else { @count }
  }

  all = if @basis == :total { @size } else { try times(@size, @count) }
  restated = @others.map(other => {
    if @basis == :each_then_total { other } else { nearer(all, other, times(other, @count), food) }
  })

  [all] + restated.filter(other => other != all)
}

// Returns none if it can't be held exactly.
fn times(amount: Amount, count: Quantity) -> Amount? {
  product = i128(amount.quantity) * count
  if product % one != 0 { return none }
  Amount { ..amount, quantity: try Quantity.of(Int(product / one)) }
}

// A size that's said again may be of each can, as in "(15 oz/425 g)", or of them all.
fn nearer(goal: Amount, once: Amount, multiplied: Amount?, food: Food) -> Amount {
  if multiplied is some(more)
      and (weigh(goal, food), weigh(once, food), weigh(more, food)) is (some(g), some(a), some(b))
      and (b - g).abs() < (a - g).abs() {
    more
  } else {
    once
  }
}

// Whether a size isn't that of the cans, as in "2 cans and 1 cup" or "2 cans or 1 lb".
fn Label.is_garbled(self) -> Bool {
  if @size_at > @container_at
      and @tokens[@container_at..@size_at].split_where(token => token == :pause).last()
        is some(lead)
      and words_in(lead).any(word => is_link(word) or word == "plus") {
    return true
  }

  // With its count moved up to the container, the line can be checked as any other is.
  var moved = @tokens
  if @count_at is some(at) { moved[at] = :word("of") }
  moved.insert(@container_at, :number(one))
  take_apart(moved).is_garbled
}

fn Label.could_count_otherwise(
  self,
  packing: Packing,
  rest: Parts,
  food: Food?,
  marked: [Token],
) -> Bool {
  are_several = rest.plurals.has(word_at(@tokens, @container_at))

  // "Walnuts, half a bag" would pass for a bag of walnut halves.
  if @tokens.has(:word("half")) and not rest.plurals.has("half") and food is not none {
    return true
  }

  // The size in "3-8 oz packets" or "2 1/2 lb bags" could be a count and a size.
  count_at = @count_at
    else return marked.has(:dashed_range) or (are_several and packing.size.quantity % one != 0)

  // No bags are counted in "00 flour bag", "30-40% cream bags" or "3 bananas (1 lb bag)".
  if packing.count == 0 or marked.has(:percent(none)) { return true }
  name_at = @tokens[count_at..@container_at].find_where(token => is_about_the_contents(token))
  if name_at is some(at) and not are_in_one_clause(@tokens, count_at + at, @container_at) {
    return true
  }

  // Nor in "405 flour bag" or "12 (600 g bag) eggs", which each speak of just one.
  is_an_aside = are_in_one_clause(@tokens, @size_at, @container_at)
    and not are_in_one_clause(@tokens, count_at, @container_at)
  packing.count > one
    and not are_several
    and (name_at is not none or (is_an_aside and food?.each is not none))
}

// Whether it's a word about what's in a container, as "flour" is in "405 flour bag".
pub fn is_about_the_contents(token: Token) -> Bool {
  token is :word(word)
    and not is_filler(word)
    and unit_named(word) is none
    and not is_counting(word)
}

pub fn is_counting(word: Str) -> Bool { word is "x" | "×" | "each" }

// The line's words that are about its cans, and not about what's in them.
fn Label.packing_words(self) -> List<Text> {
  claim every word in result {
    is_about_packing(word) or word == word_at(@tokens, @container_at)
  }

  var words = words_in(@tokens).filter(word => is_counting(word))

  // A coconut bar isn't coconut.
  container = word_at(@tokens, @container_at)
  is_a_snack = container == "bar"
    and @tokens.get(@container_at - 1) is some(before)
    and is_about_the_contents(before)
    and before != :word("chocolate")
  if not is_a_snack { words.push(container) }
  if @tokens.find(:word("in")) is some(at)
      and word_at(@tokens, at + 1) == "total"
      and @tokens.find_last(:word("in")) == at {
    words.push("in")
  }

  words
}
