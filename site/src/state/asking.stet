// What the baker is starting from, and what she's asking for.
import json { Json }
import storage
import ../rules/ratios { Measure }
import ../rules/search { Lean, Wish }
import ./library

data Question { start_id: Text = "1", wish: Wish = Wish { sugar: :less } }
Question is Json

pub table Screen | label: Str {
  finder         | "Find a recipe"
  catalog        | "Browse them all"
  pantry         | "My pantry"
}

pub var screen = Screen.finder

live question = storage.slot("question", Question {})

// If her starting recipe has been deleted, she starts from the first one.
pub live start_at = library.shelf.find(@question.value.start_id) else 0
pub live start = library.shelf.recipes[@start_at]
pub live wish = @question.value.wish
pub live results = search.search(library.shelf, @start_at, @wish)
pub live undecided = search.undecided(library.shelf, @start_at, @wish)

pub fn go_to(wanted: Screen) { @screen = wanted }

pub fn start_from(id: Str) {
  @question.change(it => it.start_id = id)
  @screen = :finder
}

pub fn ask(measure: Measure, lean: Lean) {
  @question.change(it => match measure {
    :sugar => it.wish.sugar = lean
    :fat => it.wish.fat = lean
    :water => it.wish.water = lean
  })
}
