// The study that's open, and what it adds up to. It's saved in the browser at every change.
import storage
import extra/undo { History }
import widgets/toasts
import ./attention
import ./rules/example
import ./rules/finding { Finding }
import ./rules/geometry { Point }
import ./rules/globe { too_far }
import ./rules/path { Path }
import ./rules/review { Reply }
import ./rules/study { Line, Study }

live saved = storage.slot(
  "study",
  example.study(),
  from_text: Study.read,
  on.outside_change: follow_other_tab(),
)

pub live is_unreadable = @saved.is_unreadable

pub var history = History<Study>.new(max_steps: 200)

// A stop that's being dragged. It's shown where it has got to, but nothing's saved until it's
// dropped.
data Drag { line: Line, index: Size, to: Point? = none }

var drag: Drag? = none

pub live study = dragged(@saved.value, @drag)

// While a detour is being tried out, the map and the figures show the study as it would be.
pub live preview: Study? = if attention.previewed is some(id) {
  @study.with_detour(id)
} else {
  none
}

pub live shown: Study = @preview else @study
pub live assessment = @shown.assess()

// Each change to the study is one step to undo. All but an answer come through here, so whatever
// lapses here has been redrawn.
pub fn change(make_change: fn(edit Study)) {
  changed = try_change(make_change) else return
  announce_lapses(changed.review.lapsed_count() - @saved.value.review.lapsed_count())
  keep(changed)
}

// A confirmation can make clearances lapse too, by overruling them, but that's no news to her.
pub fn answer(finding: Finding, reply: Reply) {
  keep(try_change(study => _ = study.review.answer(finding, reply)) else return)
}

// The study with the change made, or none if that's no change or is refused.
fn try_change(make_change: fn(edit Study)) -> Study? {
  @drag = none
  var changed = copy @saved.value
  make_change(edit changed)
  if changed == @saved.value { return none }
  if @saved.value.origin is some(origin) and changed.origin != origin {
    panic("a study keeps its origin")
  }

  if changed.is_within_range() { return changed }
  refuse_far_point()
  none
}

fn keep(changed: Study) {
  @history.record(@saved.value)
  @saved.set(changed)
}

pub fn refuse_far_point() { toasts.show("That's {too_far}.", kind: :warning) }

pub fn replace_study(other: Study) {
  if other != @saved.value { @history.record(@saved.value) }
  restore(other)
}

fn announce_lapses(count: Int) {
  if count <= 0 { return }
  toasts.show(
    "{count.with_noun("answer has", "answers have")} lapsed, since the route was redrawn.",
    kind: :warning,
  )
}

pub fn change_path(line: Line, make_change: fn(edit Path)) {
  var path = @saved.value.path(line) else return
  make_change(edit path)
  change(study => study.redraw(line, path))
}

pub fn bend(line: Line, segment: Size, at: Point) {
  change_path(line, path => path.bend(segment, at))
  attention.select(:stop(line, segment + 1))
}

pub fn remove_stop(line: Line, index: Size) {
  if @saved.value.is_junction(line, index) { return }
  change_path(line, path => path.remove_stop(index))
  attention.clear()
}

pub fn grab(line: Line, index: Size) { @drag = Drag { line, index } }

pub fn drag_to(point: Point) {
  if edit @drag is some(held) { held.to = point }
}

pub fn drop() {
  held = @drag.take() else return
  to = held.to else return
  change(study => study.move_stop(held.line, held.index, to))
  attention.select(:stop(held.line, held.index))
}

pub fn cancel_drag() { @drag = none }

fn dragged(take shown: Study, drag: Drag?) -> Study {
  if drag is some(held) and held.to is some(to) and shown.has_room_for(to) {
    shown.move_stop(held.line, held.index, to)
  }

  shown
}

pub fn undo() {
  var restored = copy @saved.value
  if @history.undo(edit restored) { restore(restored) }
}

pub fn redo() {
  var restored = copy @saved.value
  if @history.redo(edit restored) { restore(restored) }
}

fn restore(restored: Study) {
  @drag = none
  @saved.set(restored)
  reset_attention()
}

// Undoing now would erase the other tab's work.
fn follow_other_tab() {
  @drag = none
  @history.clear()
  reset_attention()
}

// What was selected may not be there any more, or its number may now be another's.
fn reset_attention() {
  attention.clear()
  if attention.previewed is some(id) and @saved.value.detour(id) is none { attention.preview(none) }
}
