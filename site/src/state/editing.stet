// The recipe that's being pasted or changed.
import ../reading/drafts { Draft }
import ../rules/pantry { Food }
import ../rules/recipes { Recipe }
import ./asking
import ./library { new_id }

// `origin` is the id of the recipe that the draft began from, or "" for a blank one. If that's her
// own, `seen` is how it was saved then.
data Work { origin: Text, draft: Draft, seen: Draft? = none }

pub var is_open = false
var work = Work { origin: "", draft: Draft { id: "" } }
pub live draft = @work.draft

// Closing the editor by mistake loses nothing, since each draft waits here under its origin.
var set_aside = Map<Text, Work>()

pub fn begin_blank() { open(Work { origin: "", draft: Draft { id: new_id() } }) }

// Edits a recipe of her own, or a copy of anyone else's.
pub fn begin_from(recipe: Recipe) {
  if library.own(recipe.id) is some(saved) { return resume(saved) }

  text = recipe.lines.map(line => line.text).join("\n")
  open(Work { origin: recipe.id, draft: Draft { id: new_id(), title: "My {recipe.title}", text } })
}

pub fn resume(saved: Draft) { open(Work { origin: saved.id, draft: saved, seen: saved }) }

fn open(take fresh: Work) {
  @work = @set_aside.swap_remove(fresh.origin) else fresh
  @is_open = true
}

pub fn set_title(title: Str) { @work.draft.title = title }

pub fn set_text(text: Str) { @work.draft.text = text }

pub fn settle(place: Int, grams: Int, food: Food) { @work.draft.settle(place, grams, food) }

pub fn close() {
  @set_aside[@work.origin] = @work
  @is_open = false
}

pub fn discard() { @is_open = false }

pub fn save() {
  asking.start_from(library.save(@work.draft, @work.seen))
  @is_open = false
}
