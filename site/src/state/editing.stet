// The recipe that's being pasted or changed.
import uuid
import ../reading/drafts { Draft }
import ../rules/pantry { Food }
import ../rules/recipes { Recipe }
import ./asking
import ./library

pub var is_open = false
pub var draft = Draft { id: "" }

// The id of the recipe that the draft began from, or "" for a blank one.
var origin = ""

// Closing the editor by mistake loses nothing, since each draft waits here under its origin.
var set_aside = Map<Text, Draft>()

pub fn begin_blank() { open("", Draft { id: new_id() }) }

// Edits a recipe of her own, or a copy of anyone else's.
pub fn begin_from(recipe: Recipe) {
  text = recipe.lines.map(line => line.text).join("\n")
  open(recipe.id, library.own(recipe.id)
    else Draft { id: new_id(), title: "My {recipe.title}", text })
}

pub fn resume(saved: Draft) { open(saved.id, saved) }

fn new_id() -> Text { "{uuid.v4(Random.bytes(16))}" }

fn open(from: Str, take fresh: Draft) {
  @draft = @set_aside.swap_remove(from) else fresh
  @origin = from
  @is_open = true
}

pub fn set_title(title: Str) { @draft.title = title }

pub fn set_text(text: Str) { @draft.text = text }

pub fn settle(place: Int, grams: Int, food: Food) { @draft.settle(place, grams, food) }

pub fn close() {
  @set_aside[@origin] = @draft
  @is_open = false
}

pub fn discard() { @is_open = false }

pub fn save() {
  library.save(@draft)
  asking.start_from(@draft.id)
  @is_open = false
}
