// Where the baker says how many bananas she has, in an opened recipe.
import ../rules/recipes { Recipe }
import ../rules/sizing { Bananas, weighed_banana }
import ../state/editing
import ../state/opened
import ../state/teaching
import ../writing/sized { unweighed_banana }

pub view SizeForm(recipe: Recipe) {
  var typed = ""
  live bananas = Bananas.of(try @typed.trim().parse_digits(10))
  live unweighed = unweighed_banana(recipe, teaching.lessons)

  fn make() {
    editing.begin_sized(recipe, @bananas else return)
    opened.close()
  }

  if weighed_banana(recipe.lines) > 0 or @unweighed is not none {
    <form class="size" on.submit={make()}>
      <label>
        "Bananas I have"
        <input inputmode="numeric" autocomplete="off" placeholder="1 to 30" value={edit @typed}/>
      </label>
      <button disabled={@bananas is none or @unweighed is not none}>"Make it that size"</button>
      if @unweighed is some(line) {
        <p class="warning">
          "“{line.text}” may be banana, and has no weight. Settle it in the editor first."
        </p>
      }
    </form>
  }
}
