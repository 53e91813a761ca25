// The baker's foods and answers. Each change is made to the newest that's saved, whichever tab
// saved it.
import storage
import widgets/toasts
import ../rules/pantry { Food }
import ../teaching/food_form { FoodForm }
import ../teaching/lessons { Lessons }
import ../teaching/taught { Taught }

live slot = storage.slot("taught", Taught {})

pub live taught = @slot.value
pub live lessons = Lessons.of(@taught)

pub fn answer(line: Str, food: Str) { @slot.change(it => it.answer(line, food)) }

pub fn forget(line: Str) { @slot.change(it => it.forget(line)) }

// The food whose form is open. `replaced` is its label, if it's one that she already has.
pub data FoodWork { form: FoodForm, replaced: Text? = none }

pub var food_work: FoodWork? = none

pub fn begin_food(name: Str) { @food_work = FoodWork { form: FoodForm { name } } }

pub fn change_food(food: Food) {
  @food_work = FoodWork { form: FoodForm.like(food, food.label), replaced: food.label }
}

pub fn close_food() { @food_work = none }

// Fails with a Refusal, and then leaves the form open.
pub fn keep_food(form: FoodForm, replaced: Text?) {
  food = form.food()
  @slot.change(it => it.keep_food(food, replaced))
  @food_work = none
}

pub action remove_food(food: Food) {
  overlap if running

  answers = @taught.answers.filter(answer => answer.food == food.label)
  @slot.change(it => it.remove_food(food.label))
  count = answers.size.with_noun("answer", "answers")
  with_answers: Text = if answers.is_empty() { "" } else { ", with {count}" }
  if not await toasts.show_with_button("Removed {food.label}{with_answers}.", "Undo") { return }

  @slot.change(it => {
    it.keep_food(food, none)
    for answer in answers { it.answer(answer.line, answer.food) }
  }) catch refusal {
    toasts.show(refusal.reason, kind: :error)
  }
}
