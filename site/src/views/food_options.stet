// The options of a select that picks any food by its label.
import ../rules/pantry { Staple }

const staple_labels: List<Text> =
  Staple.all.map(staple => "{staple.label}").sorted_by(label => label.lower_ascii())

pub view FoodOptions() {
  for label in staple_labels { <option value={label}>{label}</option> }
}
