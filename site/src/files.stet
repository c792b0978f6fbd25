// Saving the study as a file, and putting another study on the desk.
import browser
import icons { Icon }
import json
import uploads
import widgets/dialog
import widgets/toasts
import ./attention
import ./desk
import ./map/drawing
import ./map/viewport
import ./rules/example
import ./rules/study { Study }
import ./rules/wording { file_stem }

pub fn start_blank() {
  open(Study.blank(), "Started a new study.")
  attention.show(:routes)
  drawing.begin(:route(:main))
}

pub fn load_example() { open(example.study(), "Loaded the example.") }

pub fn save() {
  Files.download(File([json.encode(desk.study)], "{file_stem(desk.study)}.json"))
}

fn open(study: Study, notice: Str) {
  desk.replace_study(study)
  attention.preview(none)
  drawing.finish()
  viewport.fit()
  toasts.show("{notice} Undo brings back the one before.")
}

pub view OpenDialog(on.close) {
  var was_refused = false

  action read(files: List<File>) {
    skip if running

    text = await Files.read_text(files.first() else return)
    if Study.read(text else "") is some(study) {
      open(study, "Opened the study.")
      await on.close()
    } else {
      @was_refused = true
    }
  }

  <dialog.Dialog aria-label="Open a study" on.close={on.close()}>
    <div class="stack">
      <h2>"Open a study"</h2>
      <uploads.DropZone class="empty" on.files={read(value)}>
        <p>"Drop a saved study here. It's read in this browser, and isn't sent anywhere."</p>
        <uploads.FileButton accept=".json,application/json" multiple={false} on.files={read(value)}>
          <Icon name={icons.folder_open}/>"Choose a file"
        </uploads.FileButton>
      </uploads.DropZone>
      if @was_refused {
        <p class="alert danger" role="alert">
          "That isn't a study that this page saved, or it has been altered."
        </p>
      }
      <div class="row"><button class="end" on.click={on.close()}>"Cancel"</button></div>
    </div>
  </dialog.Dialog>
}
