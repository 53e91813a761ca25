// Says which amount goes with each of a line's choices. The choices that share an amount are a lot.
import ../reading/choices { Choice, choices_in }
import ../reading/food_words { is_in_the_name }
import ../reading/tokens { Token, word_after }
import ../reading/vocabulary { is_filler, is_vague, unit_named }
import ../rules/units { one }

// For each choice, `heads` has the one whose amount it goes by, which is itself if it has its own.
pub type Lots {
  pub readonly marked: List<Token>,
  pub readonly choices: List<Choice>,
  pub readonly heads: List<Int>,
}

pub fn Lots.of(take marked: List<Token>) -> Lots {
  choices = choices_in(marked)
  var heads: List<Int> = [0]
  for at in 1..choices.size {
    head = heads[choices[at].follows]
    var shared = List<Int>()
    for earlier in 0..at {
      if heads[earlier] == head { shared.extend(choices[earlier].places) }
    }

    heads.push(if has_its_own_amount(marked, choices[at].places, shared) { at } else { head })
  }

  Lots { marked, choices, heads }
}

// The line with only the choices that share an amount with the one at `chosen`.
pub fn Lots.tokens_for(self, chosen: Int) -> List<Token> {
  head = @heads[chosen]
  var places = List<Int>()
  for at, choice in @choices {
    if @heads[at] != head { continue }
    if at != head and choice.start is some(start) { places.push(start) }
    places.extend(choice.places)
  }

  places.sorted().map(place => @marked[place])
}

// `own` has the places of a choice's tokens, and `shared` those of the lot that it would join.
fn has_its_own_amount(marked: [Token], own: [Int], shared: [Int]) -> Bool {
  // "1 cup or 200 g jaggery" and "2 plantains or 1 cup mashed" each say one amount twice.
  own_name = own.find_where(place => is_in_the_name(marked, place)) else return false
  shared_name = shared.find_where(place => is_in_the_name(marked, place)) else return false
  if own[..own_name].any(place => says_how_much(marked[place])) { return true }

  // An amount at the end is of both in "1/2 cup honey or syrup (170 g)", but not in "butter (113 g)
  // or oil (80 ml)" or "1/2 cup butter or oil (1/3 cup)".
  late = own.first_where(place => marked[place].is_numeric()) else return false
  shared[shared_name..].any(place => marked[place].is_numeric())
    or shared.any(
      place => marked[place].is_numeric() and unit_after(marked, place) == unit_after(marked, late)
    )
}

fn says_how_much(token: Token) -> Bool {
  token.is_numeric() or (token is :word(word) and is_vague(word))
}

fn unit_after(marked: [Token], at: Int) -> units.Unit? { unit_named(word_after(marked, at)) }

// "Or a cup of milk" has an amount, and "or a neutral oil" hasn't. "Or a banana" has one if the
// food that's wanted `comes_in_pieces`.
pub fn with_articles_counted(marked: [Token], comes_in_pieces: Bool) -> List<Token> {
  var counted = List<Token>(), at = 0
  while at < marked.size {
    counted.push(marked[at])
    at += 1
    if marked[at - 1] != :word("or") { continue }

    match marked[at..] {
      [:word("half"), :word("a" | "an"), ..] | [:word("a"), :word("half"), ..] => {
        counted.push(:number(one / 2))
        at += 2
      }
      [:word("a" | "an"), :number(_), ..] => at += 1
      [:word("a" | "an"), ..] if comes_in_pieces or begins_with_a_unit(marked[at + 1..]) => {
        counted.push(:number(one))
        at += 1
      }
      else => {}
    }
  }

  counted
}

fn begins_with_a_unit(tokens: [Token]) -> Bool {
  tokens.first_where(token => not (token is :word(word) and is_filler(word))) is some(:word(first))
    and unit_named(first) is not none
}
