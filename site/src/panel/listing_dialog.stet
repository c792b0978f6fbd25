// Editing a whole route, or entering a detour, as rows of text.
import widgets/dialog
import ../attention
import ../desk
import ../map/drawing
import ../map/viewport
import ../rules/listing
import ../rules/sides { Side }

pub type Subject = route | detour

pub view ListingDialog(subject: Subject, side: Side, on.close) {
  var text = if subject == :route { listing.write(desk.study.route(side)) } else { "" }
  var problem = ""

  fn apply() {
    enter(subject, side, @text) catch e {
      @problem = e.why
      return
    }

    viewport.fit()
    on.close()
  }

  // A stray click outside mustn't throw away what has been typed.
  <dialog.AlertDialog aria-label="{side.label} {subject.name} as a list" on.close={on.close()}>
    <form on.submit={apply()}>
      <h2>"{side.label} {subject.name}"</h2>
      <p>
        "Give each point a row: metres east, metres north, and if it's a site, its name, kind and length. "
        "End a row with " <code>"undisclosed"</code> " if the way to that point isn't known."
        if subject == :detour {
          " Start where it leaves the route, and end where it rejoins."
        }
      </p>
      <textarea
        aria-label="Points"
        rows="12"
        spellcheck="false"
        placeholder="200, 300, Dock Road PoP\n520, 300\n900, 640, Old Bridge, bridge, 80\n1400, 700, undisclosed"
        value={edit @text}
        on.input={@problem = ""}
      ></textarea>
      if not @problem.is_empty() { <p class="alert danger" role="alert">{@problem}</p> }
      <footer>
        <button type="button" on.click={on.close()}>"Cancel"</button>
        <button class="primary">"Use these points"</button>
      </footer>
    </form>
  </dialog.AlertDialog>
}

fn enter(subject: Subject, side: Side, text: Str) {
  match subject {
    :route => {
      path = listing.read(text)
      desk.change(study => study.redraw(:route(side), path))
      attention.clear()
    }
    :detour => drawing.add_detour(side, listing.read_detour(text, desk.study.route(side)))
  }
}
