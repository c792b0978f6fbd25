// Saving the study as a file, and putting another study on the desk.
import browser
import icons { Icon }
import json
import uploads
import widgets/dialog
import widgets/toasts
import ./attention
import ./desk
import ./map/drawing
import ./map/viewport
import ./rules/example
import ./rules/study { Study }
import ./rules/wording { file_stem }

pub action start_blank() {
  skip if running

  if not await open(Study.blank(), "Started a new study.") { return }
  attention.show(:routes)
  drawing.begin(:route(:main))
}

pub action load_example() {
  skip if running

  _ = await open(example.study(), "Loaded the example.")
}

pub fn save() {
  Files.download(File([json.encode(desk.study)], "{file_stem(desk.study)}.json"))
}

// Returns false if she'd rather keep the study that's open.
fn open(study: Study, notice: Str) -> Bool {
  if not await may_replace() { return false }
  desk.replace_study(study)
  attention.preview(none)
  drawing.finish()
  viewport.fit()
  toasts.show("{notice} Undo brings back the one before.")
  true
}

// Undo doesn't outlast a reload, so work is only replaced with her consent.
fn may_replace() -> Bool {
  if desk.study == example.study() or desk.study == Study.blank() { return true }
  await dialog.confirm(
    "Replace the study that's open?",
    detail: "This browser keeps one study. To come back to this one, first choose Study → Save as a file.",
    accept: "Replace it",
    decline: "Keep it",
    is_destructive: true,
  )
}

pub view OpenDialog(on.close) {
  var was_refused = false

  action read(files: List<File>) {
    skip if running

    text = await Files.read_text(files.first() else return)
    if Study.read(text else "") is some(study) {
      _ = await open(study, "Opened the study.")
      await on.close()
    } else {
      @was_refused = true
    }
  }

  <dialog.Dialog aria-label="Open a study" on.close={on.close()}>
    <div class="stack">
      <h2>"Open a study"</h2>
      <uploads.DropZone class="empty" on.files={read(value)}>
        <p>"Drop a saved study here. It's read in this browser, and isn't sent anywhere."</p>
        <uploads.FileButton accept=".json,application/json" multiple={false} on.files={read(value)}>
          <Icon name={icons.folder_open}/>"Choose a file"
        </uploads.FileButton>
      </uploads.DropZone>
      if @was_refused {
        <p class="alert danger" role="alert">
          "That isn't a study that this page saved, or it has been altered."
        </p>
      }
      <div class="row"><button class="end" on.click={on.close()}>"Cancel"</button></div>
    </div>
  </dialog.Dialog>
}
