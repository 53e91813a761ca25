// The baker's own foods and answers, to change or remove.
import fields
import extra/data_table
import ../rules/pantry { Food, Grams }
import ../state/teaching
import ./food_options { FoodOptions }
import ./recipe_tables { figures, words }

pub view MyPantry() {
  <div class="stack"><Foods/><Answers/></div>
}

pub data FoodRow {
  name: Text,
  kind: Text,
  fat: Text,
  sugar: Text,
  water: Text,
  cup: Text,
  each: Text,
}

pub FoodRow is fields.Fields

fn food_row(food: Food) -> FoodRow {
  FoodRow {
    name: food.label,
    kind: food.kind.label,
    fat: "{food.fat}%",
    sugar: "{food.sugar}%",
    water: "{food.water}%",
    cup: optional_grams(food.cup),
    each: optional_grams(food.each),
  }
}

fn optional_grams(grams: Grams?) -> Text { grams.map(known => "{known.with_commas()} g") else "–" }

view Foods() {
  live rows = teaching.taught.foods.map(food => food_row(food))
  live columns = [
    words("name", "Food"),
    words("kind", "Kind"),
    figures("fat", "Fat"),
    figures("sugar", "Sugar"),
    figures("water", "Water"),
    figures("cup", "A cup"),
    figures("each", "A piece"),
    data_table.actions_column("Actions", width: 180),
  ]
  live table = data_table.table(@rows, row => row.name, @columns, is_paged: false)

  <section class="panel stack foods" aria-label="Your foods" tabindex="-1">
    <header>
      <hgroup>
        <h2>"Your foods"</h2>
        <p class="muted">"Each is read by its name, in every list. They stay in this browser."</p>
      </hgroup>
      <button on.click={teaching.begin_food("")}>"Add a food"</button>
    </header>
    if @rows.is_empty() {
      <p class="empty">
        "You have none yet. Add one that the page doesn't know, such as apricot jam."
      </p>
    } else {
      <data_table.Table table={@table} label="Foods" style.max-height="70vh">
        view cell(row, field) {
          if field != "actions" {
            {@table.cell_text(row, field)}
          } else if teaching.taught.food_labeled(row.name) is some(food) {
            <button
              class="small"
              aria-label="Change {row.name}"
              on.click={teaching.change_food(food)}
            >
              "Change"
            </button>
            " "
            <button
              class="small ghost"
              aria-label="Remove {row.name}"
              on.click={teaching.remove_food(food)}
            >
              "Remove"
            </button>
          }
        }
      </data_table.Table>
    }
  </section>
}

pub data AnswerRow { line: Text, food: Text }
pub AnswerRow is fields.Fields

view Answers() {
  live rows =
    teaching.taught.answers.map(answer => AnswerRow { line: answer.line, food: answer.food })
  live columns = [
    words("line", "A line such as"),
    words("food", "Counts as"),
    data_table.actions_column("Actions", width: 100),
  ]
  live table = data_table.table(@rows, row => row.line, @columns, is_paged: false)

  <section class="panel stack answers" aria-label="Your answers" tabindex="-1">
    <hgroup>
      <h2>"Your answers"</h2>
      <p class="muted">
        "Each holds for every flagged line with the same words, whatever its amount."
      </p>
    </hgroup>
    if @rows.is_empty() {
      <p class="empty">
        "You have none yet. When a line in the editor is flagged, say what it is."
      </p>
    } else {
      <data_table.Table table={@table} label="Answers" style.max-height="70vh">
        view cell(row, field) {
          match field {
            "line" => "{row.line}"
            "food" => <select
              aria-label="Answer for {row.line}"
              value={row.food}
              on.change={teaching.answer(row.line, value)}
            >
              <FoodOptions/>
            </select>
            else => <button
              class="small ghost"
              aria-label="Remove the answer for {row.line}"
              on.click={teaching.forget(row.line)}
            >
              "Remove"
            </button>
          }
        }
      </data_table.Table>
    }
  </section>
}
