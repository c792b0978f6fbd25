// Putting another study on the desk.
import widgets/toasts
import ./attention
import ./desk
import ./map/drawing
import ./map/viewport
import ./rules/example
import ./rules/study { Study }

pub fn start_blank() {
  open(Study.blank(), "Started a new study.")
  attention.show(:routes)
  drawing.begin(:route(:main))
}

pub fn load_example() { open(example.study(), "Loaded the example.") }

fn open(study: Study, notice: Str) {
  desk.replace_study(study)
  attention.preview(none)
  drawing.finish()
  viewport.fit()
  toasts.show("{notice} Undo brings back the one before.")
}
