// The recipe whose dialog is open.
import ./library

pub table Sheet | label: Str {
  written       | "As written"
  compared      | "Against yours"
  versions      | "Its versions"
}

var id: Text? = none

pub var sheet = Sheet.written

// It's none once the recipe has been deleted, even by another tab.
pub live place = library.shelf.find(@id else "")

pub fn show(recipe_id: Str, wanted: Sheet = :written) { (@id, @sheet) = (recipe_id, wanted) }

pub fn close() { @id = none }
