// Where a baker pastes a list, sees how it's read, and settles the lines that are flagged.
import icons { Icon }
import widgets/dialog
import ../reading/drafts { max_lines }
import ../rules/differences { grams_label }
import ../rules/lines { Flag, Line }
import ../rules/pantry { Food, Staple }
import ../rules/ratios { Measure }
import ../rules/recipes { Recipe }
import ../rules/units { in_grams }
import ../state/editing
import ../state/library
import ../state/teaching
import ./ratio_bars { SourceBar }

const example = """
  1½ cups (190 g) all-purpose flour
  3 very ripe bananas, mashed
  ¾ cup packed brown sugar
  2 tbsp honey
  1 stick butter, melted
  2 large eggs
  a handful of walnuts
  1 tsp baking soda
  """

const foods_by_label: List<Staple> = Staple.all.sorted_by(food => food.label.lower_ascii())

type SettledGrams = Int where 1 <= it <= 1_000_000, "Give a whole number of grams, from 1 up."

pub view Editor() {
  live lines = editing.draft.lines(teaching.lessons)
  live recipe = editing.draft.recipe(teaching.lessons)

  <dialog.AlertDialog class="roomy" aria-label="Your recipe" on.close={editing.close()}>
    <header>
      <h2>"Your recipe"</h2>
      <button class="ghost icon" aria-label="Close" on.click={editing.close()}>
        <Icon name={icons.x}/>
      </button>
    </header>
    <div class="halves">
      <div class="stack">
        <label>
          "Title"
          <input
            placeholder="My Banana Bread"
            value={editing.draft.title}
            on.input={editing.set_title(value)}
          />
        </label>
        <label>
          "Ingredients, one on each line"
          <textarea
            autofocus
            spellcheck="false"
            value={editing.draft.text}
            on.input={editing.set_text(value)}
          ></textarea>
        </label>
      </div>
      if editing.draft.text.is_blank() {
        <div class="empty">
          <p>"Cups, spoons, sticks, ounces and grams all work. Each line's weight shows here."</p>
          <button on.click={editing.set_text(example)}>"Try an example"</button>
        </div>
      } else {
        <ul class="readings" tabindex="0" aria-label="How each line is counted">
          for place, line in @lines.first_items(max_lines) key place {
            <Reading place={place} line={line}/>
          }
        </ul>
      }
    </div>
    if @recipe is some(recipe) {
      <div class="ratios">
        for measure in Measure.all { <SourceBar recipe={recipe} measure={measure}/> }
      </div>
    }
    <footer>
      <p class="verdict" role="status">{verdict(@lines, @recipe)}</p>
      <button class="ghost" on.click={editing.discard()}>"Discard"</button>
      <button class="primary" disabled={@recipe is none} on.click={editing.save()}>
        "Save and start from it"
      </button>
    </footer>
  </dialog.AlertDialog>
}

fn verdict(lines: [Line], recipe: Recipe?) -> Text {
  if lines.is_empty() { return "" }
  if lines.size > max_lines {
    return "That's over {max_lines} lines. Paste just the ingredients."
  }

  // These are the lines that leave every ratio unknown.
  open = lines.count(line => line.may_hide(:flour))
  found = finding(recipe)
  if open == 0 { return found else "No other recipe has these proportions." }
  "{open.with_noun("line needs", "lines need")} an answer. {found else ""}".trim_end()
}

// Returns none if it's a new recipe.
fn finding(recipe: Recipe?) -> Text? {
  pasted = recipe else return "There's no flour that can be weighed, and every ratio needs it."
  group = try library.shelf.group_for(pasted.shape)
  original = library.shelf.original(group)
  if original.id != pasted.id {
    "This is really {original.title}."
  } else if original.shape == pasted.shape {
    "The proportions are as you saved them."
  } else {
    "The proportions are close to those that you saved."
  }
}

view Reading(place: Int, line: Line) {
  <li class.flagged={line.is_flagged()}>
    <span class="written">"{line.text} "</span>
    match line.reading {
      :weighed(food, weight) => <b>"{grams_label(in_grams(weight))} {food.label}"</b>
      :flagged(flag) => <Settle key={line.text} place={place} flag={flag}/>
      :left_out => <span>
        <b>"Left out"</b>
        " "
        <button
          class="link"
          aria-label="Put back line {place + 1}"
          on.click={editing.put_back(place)}
        >
          "Undo"
        </button>
      </span>
    }
  </li>
}

view Settle(place: Int, flag: Flag) {
  var grams: SettledGrams? = none
  var food = flag.food?.staple

  fn settle() {
    (some(weight), some(chosen)) = (@grams, @food) else return
    editing.settle(place, weight, chosen.food())
  }

  <form class="settle" on.submit={settle()}>
    <p class="warning"><Icon name={icons.flag}/>" {flag.problem.explanation}"</p>
    <input
      inputmode="numeric"
      placeholder="grams"
      aria-label="Grams in line {place + 1}"
      value={edit @grams}
    />
    <select aria-label="Food in line {place + 1}" value={edit @food}>
      <option value="">"It's most like…"</option>
      for choice in foods_by_label { <option value={choice.name}>{choice.label}</option> }
    </select>
    <button aria-label="Count line {place + 1}" disabled={@grams is none or @food is none}>
      "Count"
    </button>
    <p class="row">
      <button
        type="button"
        class="link"
        aria-label="Line {place + 1} is not in the batter"
        on.click={editing.leave_out(place)}
      >
        "Not in the batter"
      </button>
    </p>
  </form>
}
