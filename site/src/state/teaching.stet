// The baker's answers. Each change is made to the newest that's saved, whichever tab saved it.
import storage
import ../reading/lessons { Lessons }
import ../reading/taught { Taught }

live slot = storage.slot("taught", Taught {})

pub live taught = @slot.value
pub live lessons = Lessons.of(@taught)

pub fn answer(line: Str, food: Str) { @slot.change(it => it.answer(line, food)) }

pub fn forget(line: Str) { @slot.change(it => it.forget(line)) }
