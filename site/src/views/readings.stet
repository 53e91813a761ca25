// How each line in the editor is counted, and the ways to settle one that's flagged.
import icons { Icon }
import ../reading/endings { Written }
import ../rules/lines { Flag, Line }
import ../state/editing
import ../state/teaching
import ../teaching/answers { Offer, offers, takes_an_answer }
import ../teaching/food_form { name_on }
import ../writing/rescaling { factor_label }
import ./captions { her_word, weight_label }
import ./food_options { FoodOptions }

type SettledGrams = Int where 1 <= it <= 1_000_000, "Give a whole number of grams, from 1 up."

pub view Readings(lines: [Line]) {
  <ul class="readings" tabindex="0" aria-label="How each line is counted">
    for place, line in lines key place { <Reading place={place} line={line}/> }
  </ul>
}

view Reading(place: Int, line: Line) {
  <li class.flagged={line.is_flagged()}>
    <span class="written">"{line.text} "</span>
    match line.reading {
      :weighed(food, weight) => <b>{weight_label(food, weight)}</b>
      :flagged(flag) => <Settle
        key={(line.text, flag.food?.label)}
        place={place}
        line={line}
        flag={flag}
      />
      :left_out => <span>
        <b>"Left out"</b>
        " "
        <button
          class="link"
          aria-label="Put back line {place + 1}"
          on.click={editing.put_back(place)}
        >
          "Undo"
        </button>
      </span>
    }
    if her_word(line) is some(mark) {
      <span class="word">
        <span class="badge">{mark}</span>
        if line.is_answered {
          <button
            class="link"
            aria-label="Forget the answer for line {place + 1}"
            on.click={teaching.forget(line.text)}
          >
            "Forget it"
          </button>
        }
      </span>
    }
  </li>
}

view Settle(place: Int, line: Line, flag: Flag) {
  var grams: SettledGrams? = none
  var label = flag.food?.label else ""
  live food = teaching.taught.food_labeled(@label)
  live offered: List<Offer> = if line.is_unknown() {
    offers(Written(line.text), teaching.lessons.own)
  } else {
    []
  }

  live is_answerable =
    line.is_unknown() and takes_an_answer(Written(line.text), @food, teaching.lessons.own)

  live prompt: Text = if not @offered.is_empty() and (@is_answerable or @food is none) {
    "Is it one of these?"
  } else if line.is_unknown() and not @is_answerable {
    "It seems to add up two amounts. Put each on its own line, or give their weight in all."
  } else {
    flag.problem.explanation
  }

  // A food with no grams is an answer.
  fn settle() {
    chosen = @food else return
    if @grams is some(weight) {
      editing.settle(place, weight, chosen)
    } else if @is_answerable {
      teaching.answer(line.text, chosen.label)
    }
  }

  <form class="settle" on.submit={settle()}>
    if editing.factor_missed(line.text) is some(factor) {
      <p class="unscaled"><b>"Not scaled. Use {factor_label(factor)} times as much."</b></p>
    }
    <p class="warning"><Icon name={icons.flag}/>" {@prompt}"</p>
    if not @offered.is_empty() {
      <p class="row offers" role="group" aria-label="Answers for line {place + 1}">
        for offer in @offered key offer.food.label {
          <button
            type="button"
            class="small"
            on.click={teaching.answer(line.text, offer.food.label)}
          >
            {offer_label(offer)}
          </button>
        }
      </p>
    }
    <input
      inputmode="numeric"
      placeholder="grams"
      aria-label="Grams in line {place + 1}"
      value={edit @grams}
    />
    <select aria-label="Food in line {place + 1}" value={edit @label}>
      <option value="">"It's most like…"</option>
      <FoodOptions/>
    </select>
    <button
      aria-label="Count line {place + 1}"
      disabled={@food is none or (@grams is none and not @is_answerable)}
    >
      "Count"
    </button>
    if @is_answerable and @food is not none {
      <p class="muted">"Leave the grams blank, and the page weighs it and remembers."</p>
    }
    <p class="row">
      if line.is_unknown() {
        <button
          type="button"
          class="link"
          aria-label="Add a food for line {place + 1}"
          on.click={teaching.begin_food(name_on(line.text))}
        >
          "Add a food"
        </button>
      } else if flag.food is some(own) and own.staple is none {
        <button
          type="button"
          class="link"
          aria-label="Change the food in line {place + 1}"
          on.click={teaching.change_food(own)}
        >
          "Change {own.label}"
        </button>
      }
      <button
        type="button"
        class="link"
        aria-label="Line {place + 1} is not in the batter"
        on.click={editing.leave_out(place)}
      >
        "Not in the batter"
      </button>
    </p>
  </form>
}

fn offer_label(offer: Offer) -> Text {
  :weighed(food, weight) = offer.reading else return "{offer.food.label}, not weighed"
  weight_label(food, weight)
}
