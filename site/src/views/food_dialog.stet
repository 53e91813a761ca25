// The form for a food of the baker's own.
import widgets/dialog
import ../rules/pantry { Kind }
import ../state/teaching { FoodWork }
import ../teaching/food_form { FoodForm, Refusal }
import ./food_options { FoodOptions }

pub view FoodDialog(work: FoodWork) {
  var form = work.form
  var model = ""
  var refused: Refusal? = none
  live title = if work.replaced is none { "Add a food" } else { "Change your food" }

  fn start_from(label: Str) {
    @model = label
    if teaching.taught.food_labeled(label) is some(food) { @form = FoodForm.like(food, @form.name) }
  }

  fn keep() {
    teaching.keep_food(@form, work.replaced) catch refusal { @refused = refusal }
  }

  <dialog.AlertDialog aria-label="Your food" on.close={teaching.close_food()}>
    <form on.submit={keep()} on.input={@refused = none}>
      <h2>{@title}</h2>
      <label>"Name" <input autofocus autocomplete="off" value={edit @form.name}/></label>
      <label>
        "Start from the figures of"
        <select value={@model} on.change={start_from(value)}>
          <option value="">"No other food"</option>
          <FoodOptions/>
        </select>
      </label>
      <label>
        "Kind"
        <select value={edit @form.kind}>
          <option value="">"Choose one"</option>
          for kind in Kind.all { <option value={kind.name}>{kind.label}</option> }
        </select>
      </label>
      <div class="fields">
        <label>"Fat %" <input inputmode="numeric" value={edit @form.fat}/></label>
        <label>"Sugar %" <input inputmode="numeric" value={edit @form.sugar}/></label>
        <label>"Water %" <input inputmode="numeric" value={edit @form.water}/></label>
      </div>
      <div class="fields">
        <label>
          "Grams in a cup"
          <input inputmode="numeric" placeholder="optional" value={edit @form.cup}/>
        </label>
        <label>
          "Grams in one piece"
          <input inputmode="numeric" placeholder="optional" value={edit @form.each}/>
        </label>
      </div>
      if @refused is some(refusal) { <p class="alert danger" role="alert">{refusal.reason}</p> }
      <footer>
        <button type="button" class="ghost" on.click={teaching.close_food()}>"Cancel"</button>
        <button class="primary">"Save the food"</button>
      </footer>
    </form>
  </dialog.AlertDialog>
}
