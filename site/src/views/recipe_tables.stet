// The tables in a recipe's dialog.
import fields
import extra/data_table { Column }
import ../rules/differences { Pair, grams_label, scale_between, side_by_side }
import ../rules/lines { Line }
import ../rules/pantry { Part }
import ../rules/recipes { Recipe }
import ../rules/shapes { ratio_tolerance }
import ../rules/units { in_grams }
import ../state/library
import ../state/opened
import ./captions { her_word, weight_label }

pub fn words(field: Str, label: Str) -> Column {
  data_table.column(field, label, sortable: false, cell_class: "wrap")
}

pub fn figures(field: Str, label: Str) -> Column {
  data_table.column(field, label, sortable: false, width: 110, numeric: true)
}

fn with_measures(take columns: List<Column>) -> List<Column> {
  columns + [figures("sugar", "Sugar"), figures("fat", "Fat"), figures("water", "Water")]
}

pub data LineRow {
  at: Int,
  written: Text,
  counted: Text,
  is_flagged: Bool = false,
  mark: Text?,
  sugar: Text,
  fat: Text,
  water: Text,
}

pub LineRow is fields.Fields

fn line_row(at: Int, line: Line) -> LineRow {
  counted = match line.reading {
    :weighed(food, weight) => weight_label(food, weight)
    :flagged(flag) => "Flagged. {flag.problem.explanation}"
    :left_out => "Left out, as not in the batter."
  }

  LineRow {
    at,
    written: line.text,
    counted,
    is_flagged: line.is_flagged(),
    mark: her_word(line),
    sugar: part_label(line, :sugar),
    fat: part_label(line, :fat),
    water: part_label(line, :water),
  }
}

fn part_label(line: Line, part: Part) -> Text {
  if line.is_left_out() { return "–" }
  :weighed(food, weight) = line.reading else return "?"
  grams_label(in_grams(weight * food.percent(part)) / 100.0)
}

pub view WrittenTable(recipe: Recipe) {
  live rows = List.filled_by(recipe.lines.size, at => line_row(at, recipe.lines[at]))
  live columns = with_measures([words("written", "The list says"), words("counted", "Counted as")])
  live table = data_table.table(@rows, row => "{row.at}", @columns, is_paged: false)

  <data_table.Table table={@table} label="Ingredients">
    view cell(row, field) {
      <span class.warning={row.is_flagged}>{@table.cell_text(row, field)}</span>
      if field == "counted" and row.mark is some(mark) { " " <span class="badge">{mark}</span> }
    }
  </data_table.Table>
}

pub data PairRow { at: Int, name: Text, mine: Text, theirs: Text }
pub PairRow is fields.Fields

fn pair_row(at: Int, pair: Pair) -> PairRow {
  PairRow { at, name: pair.name, mine: pair.mine.label(), theirs: pair.theirs.label() }
}

pub view ComparedTable(mine: Recipe, theirs: Recipe) {
  live scale = scale_between(mine, theirs)
  live pairs = side_by_side(mine, theirs, @scale else 1.0)
  live rows = List.filled_by(@pairs.size, at => pair_row(at, @pairs[at]))
  live columns = [
    words("name", "Ingredient"), figures("mine", "Yours"), figures("theirs", "This one"),
  ]
  live table = data_table.table(@rows, row => "{row.at}", @columns, is_paged: false)

  <p class="muted">
    if @scale is not none and mine.grams(:flour) is some(flour) {
      "Scaled to the {grams_label(flour)} of flour in {mine.title}."
    } else {
      "Each is at its own size, since a flagged line could be flour."
    }
  </p>
  <data_table.Table table={@table} label="Side by side" cards={false}>
    view cell(row, field) {
      text = @table.cell_text(row, field)
      if row.mine == row.theirs { <span class="muted">{text}</span> } else { <b>{text}</b> }
    }
  </data_table.Table>
}

pub data VersionRow { id: Text, title: Text, size: Text, sugar: Text, fat: Text, water: Text }
pub VersionRow is fields.Fields

fn version_row(place: Int, open: Int) -> VersionRow {
  version = library.shelf.recipes[place]
  times = library.shelf.size_against(place, open)
  VersionRow {
    id: version.id,
    title: version.title,
    size: if place == open { "this one" } else { "× {times.to_fixed(2).without_trailing_zeros()}" },
    sugar: version.ratio(:sugar).label(),
    fat: version.ratio(:fat).label(),
    water: version.ratio(:water).label(),
  }
}

pub view VersionsTable(place: Int) {
  live rows = library.shelf.versions(library.shelf.groups[place]).map(at => version_row(at, place))
  live columns = with_measures([words("title", "Version"), figures("size", "Size")])
  live table = data_table.table(@rows, row => row.id, @columns, is_paged: false)

  <p class="muted">
    "A version is folded in if it has much the same ingredients as the first, and each ratio is within {ratio_tolerance} points."
  </p>
  <data_table.Table table={@table} label="Versions" style.max-height="20rem">
    view cell(row, field) {
      if field == "title" {
        <button class="link" on.click={opened.show(row.id)}>{row.title}</button>
      } else {
        {@table.cell_text(row, field)}
      }
    }
  </data_table.Table>
}
