// The recipe that's being pasted or changed.
import json { Json }
import storage
import ../rules/pantry { Food }
import ../rules/recipes { Recipe }
import ../rules/sizing { Bananas, Factor }
import ../teaching/drafts { Draft }
import ../writing/sized { Sized, sized }
import ./asking
import ./library { new_id }
import ./teaching

// `origin` is the id of the recipe that the draft began from, with any size that was asked for, or
// "" for a blank one. If it's an edit of her own, `seen` is how that was saved then.
data Work { origin: Text, draft: Draft, seen: Draft? = none }

// Each change is kept here until it's saved or discarded, with the latest last.
data Unsaved { works: List<Work> = [] }
Unsaved is Json

live unsaved = storage.slot("unsaved", Unsaved {})

pub var is_open = false
var work = Work { origin: "", draft: Draft { id: "" } }
pub live draft = @work.draft

// This tab's entry in `unsaved`. It's found by its value, so two tabs never overwrite each other.
var kept: Work? = none

// What the draft began as, if it's a recipe at another size.
var began_as: Sized? = none

pub fn begin_blank() { open(Work { origin: "", draft: Draft { id: new_id() } }) }

// Edits a recipe of her own, or a copy of anyone else's.
pub fn begin_from(recipe: Recipe) {
  if library.own(recipe.id) is some(saved) { return resume(saved) }

  text = library.text_of(recipe)
  open(Work { origin: recipe.id, draft: Draft { id: new_id(), title: "My {recipe.title}", text } })
}

// It has an id and an origin of its own, so it can't take the place of the recipe, or of an unsaved
// edit of it.
pub fn begin_sized(recipe: Recipe, bananas: Bananas) {
  list =
    sized(recipe, library.text_of(recipe), bananas, teaching.lessons, library.shelf) else return
  fresh = Draft { id: new_id(), title: list.title, text: list.text }
  open(Work { origin: "{recipe.id} for {bananas}", draft: fresh })
  @began_as = list
}

// The factor that this line is still short of, if sizing had to copy it as it was.
pub fn factor_missed(line: Str) -> Factor? {
  list = try @began_as
  if list.unscaled.has(line) { list.factor } else { none }
}

pub fn resume(saved: Draft) { open(Work { origin: saved.id, draft: saved, seen: saved }) }

fn open(take fresh: Work) {
  @kept = @unsaved.value.works.last_where(other => other.origin == fresh.origin)
  @work = @kept else fresh
  @began_as = none
  @is_open = true
}

pub fn set_title(title: Str) {
  @work.draft.title = title
  keep(@work)
}

pub fn set_text(text: Str) {
  @work.draft.text = text
  keep(@work)
}

pub fn settle(place: Int, grams: Int, food: Food) {
  @work.draft.settle(place, grams, food, teaching.lessons)
  keep(@work)
}

pub fn leave_out(place: Int) {
  @work.draft.leave_out(place)
  keep(@work)
}

pub fn put_back(place: Int) {
  @work.draft.put_back(place)
  keep(@work)
}

// Puts `latest` in place of this tab's entry.
fn keep(take latest: Work?) {
  earlier = replace(edit @kept, latest)
  @unsaved.change(it => {
    it.works.retain(other => other != earlier)
    if latest is some(added) { it.works.push(added) }
  })
}

pub fn close() {
  // Another tab may have taken up the same draft and changed it.
  if @kept is not none { keep(@work) }
  @is_open = false
}

pub fn discard() {
  keep(none)
  @is_open = false
}

pub fn save() {
  asking.start_from(library.save(@work.draft, @work.seen))
  if not library.has_failed { keep(none) }
  @is_open = false
}
