// All the recipes that the page knows: the exchange's, and then the baker's own.
import json { Json }
import storage
import uuid
import widgets/toasts
import ../exchange/exchange
import ../rules/folding { Shelf }
import ../rules/recipes { Recipe }
import ../teaching/drafts { Draft, save_among }
import ./teaching

data Pasted { drafts: List<Draft> = [] }
Pasted is Json

live pasted = storage.slot("pasted", Pasted {})
live exchanged = exchange.recipes()
live exchange_shelf = Shelf().plus(@exchanged.map(recipe => teaching.lessons.applied_to(recipe)))

pub live shelf =
  @exchange_shelf.plus(@pasted.value.drafts.filter_map(draft => draft.recipe(teaching.lessons)))

// A list's only flour may come to be flagged, by a newer page or by something that she has removed.
pub live unplaced = @pasted.value.drafts.filter(draft => @shelf.find(draft.id) is none)

// Whether the latest save has only been kept in memory.
pub live has_failed = @pasted.has_failed

pub fn own(id: Str) -> Draft? { @pasted.value.drafts.first_where(draft => draft.id == id) }

// The list that a recipe was read from.
pub fn text_of(recipe: Recipe) -> Text {
  own(recipe.id)?.text else recipe.lines.map(line => line.text).join("\n")
}

pub fn new_id() -> Text { "{uuid.v4(Random.bytes(16))}" }

// `seen` is the saved recipe that the draft was edited from. Returns the id that it's saved under.
pub fn save(draft: Draft, seen: Draft?) -> Text {
  spare_id = new_id()
  id = @pasted.change(it => save_among(edit it.drafts, draft, seen, spare_id))
  if id != draft.id {
    toasts.show("That recipe had been changed meanwhile, so both versions are kept.")
  }

  id
}

pub action delete(id: Text) {
  overlap if running

  draft = own(id) else return
  @pasted.change(it => it.drafts.retain(other => other.id != id))
  if await toasts.show_with_button("Recipe deleted.", "Undo") { _ = save(draft, none) }
}
