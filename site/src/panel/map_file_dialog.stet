// Opening a carrier's map file as a route or a detour. Nothing changes until she agrees to it.
import browser
import icons { Icon }
import uploads
import widgets/dialog
import ../desk
import ../rules/detour { can_splice }
import ../rules/map_file/plan { Plan }
import ../rules/map_file/reading
import ../rules/map_file/shape { Shape }
import ../rules/refusal { Unreadable, start_afresh }
import ../rules/sides { Side }
import ../rules/study { Study }
import ./entry { Subject, enter }
import ./map_file_preview { Contents }

const on_flat_grid = "A map file is in degrees. {start_afresh}"

pub view MapFileDialog(subject: Subject, side: Side, on.close) {
  var shapes: List<Shape> = []
  var problem = ""

  action read(files: List<File>) {
    skip if running

    @problem = ""
    file = files.first() else return
    @shapes = await shapes_in(file) catch e {
      @problem = e.why
      return
    }

    Window.focus("map-file")
  }

  // A stray click outside mustn't throw away her choices.
  <dialog.AlertDialog aria-label="{side.label} {subject.name} from a file" on.close={on.close()}>
    <div class="stack">
      <h2 id="map-file" tabindex="-1">"{side.label} {subject.name} from a file"</h2>
      if @shapes.is_empty() {
        <uploads.DropZone class="empty" on.files={read(value)}>
          <p>
            "Drop a KML or GeoJSON file here. It's read in this browser, and isn't sent anywhere."
          </p>
          <uploads.FileButton
            accept=".kml,.kmz,.geojson,.json"
            multiple={false}
            autofocus
            on.files={read(value)}
          >
            <Icon name={icons.folder_open}/>"Choose a file"
          </uploads.FileButton>
        </uploads.DropZone>
        if not @problem.is_empty() { <p class="alert danger" role="alert">{@problem}</p> }
        <footer><button on.click={on.close()}>"Cancel"</button></footer>
      } else {
        <Preview subject={subject} side={side} shapes={edit @shapes} on.close={on.close()}/>
      }
    </div>
  </dialog.AlertDialog>
}

fn shapes_in(file: File) -> List<Shape> {
  bytes = await Files.read_bytes(file) else fail Unreadable { why: "This file couldn't be read." }
  shapes = reading.read(Files.name(file), bytes)
  if not desk.study.takes_degrees() { fail Unreadable { why: on_flat_grid } }
  shapes
}

// Other choices may mend a problem, so the preview stays open with one.
data Proposal { plan: Plan? = none, problem: Text? = none }

fn propose(study: Study, subject: Subject, side: Side, shapes: [Shape]) -> Proposal {
  // Another tab may have drawn something since the file was read.
  if not study.takes_degrees() { return Proposal { problem: on_flat_grid } }
  plan = Plan.of(shapes, study.origin, subject == :detour) catch e {
    return Proposal { problem: e.why }
  }

  if subject == :detour and not can_splice(study.route(side), plan.path) {
    return Proposal {
      plan,
      problem: "A detour's ends have to be two different points on its route.",
    }
  }

  Proposal { plan }
}

view Preview(subject: Subject, side: Side, edit shapes: List<Shape>, on.close) {
  live proposal = propose(desk.study, subject, side, @shapes)

  fn agree() {
    plan = @proposal.plan else return
    enter(subject, side, plan.path, plan.origin, may_turn: true)
    on.close()
  }

  <Contents shapes={edit @shapes} plan={@proposal.plan}/>
  if @proposal.problem is some(why) { <p class="alert danger" role="alert">{why}</p> }
  <footer>
    <button on.click={on.close()}>"Cancel"</button>
    <button class="primary" disabled={@proposal.problem is not none} on.click={agree()}>
      "Use this {subject.name}"
    </button>
  </footer>
}
