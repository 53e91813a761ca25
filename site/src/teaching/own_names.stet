// Knows the baker's own foods by their names, much as the reader knows the pantry's.
import ../reading/interpreting { parts_in }
import ../reading/parts { Parts }
import ../reading/phrases { shared_end }
import ../reading/tokens { Token, counted_tokens_of, stem }
import ../reading/vocabulary { food_called, longest_name, name_words, telling_words }
import ../rules/pantry { Food }
import ../rules/units { Quantity }

// `telling` tells "frozen yogurt" from yogurt, and `percentages` tell "95% chocolate" from
// chocolate.
type OwnName { food: Food, stems: List<Text>, telling: List<Text>, percentages: List<Quantity?> }

// `numbered` has each number in a name, with the token after it.
pub type OwnNames { names: List<OwnName> = [], numbered: List<(Token, Token)> = [] }

pub fn OwnNames.of(foods: [Food]) -> OwnNames {
  claim result.is_empty() == foods.is_empty()

  var own = OwnNames {}
  for food in foods {
    line = "1 g {food.label}"
    marked = counted_tokens_of(line)
    for at in 1..marked.size {
      if marked[at].is_numeric() and token_after(marked, at) is some(next) {
        own.numbered.push((marked[at], next))
      }
    }

    parts = parts_in(own.tokens_of(line), none)
    name = parts.plain_name()
    own.names.push(OwnName {
      food,
      stems: name.map(word => stem(word)),
      telling: telling_for(name, parts.clauses, food),
      percentages: parts.percentages,
    })
  }

  own
}

pub fn OwnNames.is_empty(self) -> Bool { @names.is_empty() }

// How many words the longest name has, of hers and the pantry's.
pub fn OwnNames.longest(self) -> Int {
  max(longest_name, @names.map(name => name.stems.size).max() else 0)
}

// The five of "1 tsp five spice" isn't an amount if she has a food of that name.
pub fn OwnNames.tokens_of(self, text: Str) -> List<Token> {
  marked = counted_tokens_of(text)
  var named = marked.list()
  first = marked.find_where(token => token.is_numeric()) else return named
  for at in first + 1..marked.size {
    if marked[at] is :number(quantity)
        and token_after(marked, at) is some(next)
        and @numbered.has((marked[at], next)) {
      named[at] = :word("#{quantity}")
    }
  }

  named
}

fn token_after(marked: [Token], at: Int) -> Token? {
  marked[at + 1..].first_where(token => token != :plural)
}

// `clauses` and `percentages` are all that stands with the name.
pub fn OwnNames.called(
  self,
  name: [Text],
  clauses: [List<Text>],
  percentages: [Quantity?],
) -> Food? {
  stems = name.map(word => stem(word))
  @names.first_where(own => {
    own.stems == stems
      and not (stems.is_empty() and own.telling.is_empty())
      and own.telling == telling_for(name, clauses, own.food)
      and (own.percentages.is_empty() or own.percentages == percentages)
  })?.food
}

fn telling_for(name: [Text], clauses: [List<Text>], own: Food) -> List<Text> {
  food = food_called(name)?.food() else own
  clauses.flat_map(words => telling_words(words, food))
}

// The food that the whole line names, if it's one of hers. "Jam, apricot" and "jam, preferably
// apricot" are both apricot jam, but "yogurt, vanilla" is two foods.
pub fn OwnNames.food_on(self, marked: [Token]) -> Food? {
  parts = parts_in(marked, none)
  food = try @food_in(parts)

  // The reader has only looked for half of a name in the pantry.
  end = shared_end(marked, parts.plain_name(), @longest(), (name, around) => {
    @called(name, around.clauses, around.percentages) is not none or food_called(name) is not none
  })

  if end is none { food } else { none }
}

fn OwnNames.food_in(self, parts: Parts) -> Food? {
  var names = parts.clauses.count(words => @is_a_name(words))
  if parts.shared_end is some(end) and @is_a_name(end) { names += 1 }
  if names > 1 { return none }

  // Half of a name only matches one of hers that has its end too, as "maple or syrup" does.
  var written: List<List<Text>> = [parts.plain_name()]
  if parts.shared_end is none { written.push(parts.written_name()) }
  preferred = parts.preferences.flat_map(
    words => written.filter_map(name => parts.with_preference(name, words))
  )

  (preferred + written).filter_map(name => @called(name, parts.clauses, parts.percentages)).first()
}

fn OwnNames.is_a_name(self, words: List<Text>) -> Bool {
  name = name_words(words)
  food_called(name) is not none or (not name.is_empty() and @called(name, [words], []) is not none)
}
