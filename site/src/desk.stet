// The study that's open, and what it adds up to. It's saved in the browser at every change.
import storage
import extra/undo { History }
import ./attention
import ./rules/example
import ./rules/study { Study }

live saved = storage.slot("study", example.study(), on.outside_change: follow_other_tab())

pub var history = History<Study>.new(max_steps: 200)

pub live study = @saved.value
pub live assessment = @study.assess()

// Every change to the study comes through here, and is one step to undo.
pub fn change(make_change: fn(edit Study)) {
  var changed = copy @saved.value
  make_change(edit changed)
  if changed == @saved.value { return }
  @history.record(@saved.value)
  @saved.set(changed)
}

pub fn undo() {
  var restored = copy @saved.value
  if @history.undo(edit restored) { restore(restored) }
}

pub fn redo() {
  var restored = copy @saved.value
  if @history.redo(edit restored) { restore(restored) }
}

// What was selected may not be there any more, or its number may now be another's.
fn restore(restored: Study) {
  @saved.set(restored)
  attention.clear()
}

// Undoing now would erase the other tab's work.
fn follow_other_tab() {
  @history.clear()
  attention.clear()
}
