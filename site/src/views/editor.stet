// Where a baker pastes a list, sees how it's read, and settles the lines that are flagged.
import icons { Icon }
import widgets/dialog
import ../rules/lines { Line }
import ../rules/ratios { Measure }
import ../rules/recipes { Recipe }
import ../state/editing
import ../state/library
import ../state/teaching
import ../teaching/drafts { max_lines }
import ./ratio_bars { SourceBar }
import ./readings { Readings }

const example = """
  1½ cups (190 g) all-purpose flour
  3 very ripe bananas, mashed
  ¾ cup packed brown sugar
  2 tbsp honey
  1 stick butter, melted
  2 large eggs
  a handful of walnuts
  1 tsp baking soda
  """

pub view Editor() {
  live lines = editing.draft.lines(teaching.lessons)
  live recipe = editing.draft.recipe(teaching.lessons)

  <dialog.AlertDialog class="roomy" aria-label="Your recipe" on.close={editing.close()}>
    <header>
      <h2>"Your recipe"</h2>
      <button class="ghost icon" aria-label="Close" on.click={editing.close()}>
        <Icon name={icons.x}/>
      </button>
    </header>
    <div class="halves">
      <div class="stack">
        <label>
          "Title"
          <input
            placeholder="My Banana Bread"
            value={editing.draft.title}
            on.input={editing.set_title(value)}
          />
        </label>
        <label>
          "Ingredients, one on each line"
          <textarea
            autofocus
            spellcheck="false"
            value={editing.draft.text}
            on.input={editing.set_text(value)}
          ></textarea>
        </label>
      </div>
      if editing.draft.text.is_blank() {
        <div class="empty">
          <p>"Cups, spoons, sticks, ounces and grams all work. Each line's weight shows here."</p>
          <button on.click={editing.set_text(example)}>"Try an example"</button>
        </div>
      } else {
        <Readings lines={@lines.first_items(max_lines)}/>
      }
    </div>
    if @recipe is some(recipe) {
      <div class="ratios">
        for measure in Measure.all { <SourceBar recipe={recipe} measure={measure}/> }
      </div>
    }
    <footer>
      <p class="verdict" role="status">{verdict(@lines, @recipe)}</p>
      <button class="ghost" on.click={editing.discard()}>"Discard"</button>
      <button class="primary" disabled={@recipe is none} on.click={editing.save()}>
        "Save and start from it"
      </button>
    </footer>
  </dialog.AlertDialog>
}

fn verdict(lines: [Line], recipe: Recipe?) -> Text {
  if lines.is_empty() { return "" }
  if lines.size > max_lines {
    return "That's over {max_lines} lines. Paste just the ingredients."
  }

  // These are the lines that leave every ratio unknown.
  open = lines.count(line => line.may_hide(:flour))
  found = finding(recipe)
  if open == 0 { return found else "No other recipe has these proportions." }
  "{open.with_noun("line needs", "lines need")} an answer. {found else ""}".trim_end()
}

// Returns none if it's a new recipe.
fn finding(recipe: Recipe?) -> Text? {
  pasted = recipe else return "There's no flour that can be weighed, and every ratio needs it."
  group = try library.shelf.group_for(pasted.shape)
  original = library.shelf.original(group)
  if original.id != pasted.id {
    "This is really {original.title}."
  } else if original.shape == pasted.shape {
    "The proportions are as you saved them."
  } else {
    "The proportions are close to those that you saved."
  }
}
