// The options of a select that picks any food by its label, with the baker's own first.
import ../rules/pantry { Staple }
import ../state/teaching

const staple_labels: List<Text> = in_order(Staple.all.map(staple => "{staple.label}"))

fn in_order(labels: [Text]) -> List<Text> { labels.sorted_by(label => label.lower_ascii()) }

pub view FoodOptions() {
  live labels = in_order(teaching.taught.foods.map(food => food.label)) + staple_labels

  for label in @labels { <option value={label}>{label}</option> }
}
