// Every distinct recipe, in a table to sort and search.
import fields
import extra/data_table
import ../rules/ratios { Measure }
import ../rules/recipes { Recipe }
import ../state/library
import ../state/opened

// A ratio that's open is none here, so it sorts last in both directions and never as a low number.
pub data GroupRow {
  group: Int,
  title: Text,
  cook: Text,
  versions: Int,
  sugar: Int?,
  fat: Int?,
  water: Int?,
}

pub GroupRow is fields.Fields

fn group_row(group: Int) -> GroupRow {
  recipe = library.shelf.original(group)
  GroupRow {
    group,
    title: recipe.title,
    cook: recipe.cook,
    versions: library.shelf.versions(group).size,
    sugar: exact(recipe, :sugar),
    fat: exact(recipe, :fat),
    water: exact(recipe, :water),
  }
}

fn exact(recipe: Recipe, measure: Measure) -> Int? {
  if recipe.ratio(measure) is :exactly(points) { points } else { none }
}

pub view Catalog() {
  live rows = library.shelf.all_groups().map(group => group_row(group))
  live columns = [
    data_table.column("title", "Recipe"),
    data_table.column("cook", "First shared by"),
    data_table.column("versions", "Versions"),
    data_table.column("sugar", "Sugar"),
    data_table.column("fat", "Fat"),
    data_table.column("water", "Water"),
  ]
  live table = data_table.table(@rows, row => "{row.group}", @columns, is_paged: false)

  <section class="panel stack">
    <data_table.Search table={@table}/>
    <data_table.Table table={@table} label="All recipes" style.max-height="70vh">
      view cell(row, field) {
        recipe = library.shelf.original(row.group)
        if field == "title" {
          <button class="link" on.click={opened.show(recipe.id)}>{row.title}</button>
        } else if Measure.from_name(field) is some(measure) {
          {recipe.ratio(measure).label()}
        } else {
          {@table.cell_text(row, field)}
        }
      }
    </data_table.Table>
  </section>
}
