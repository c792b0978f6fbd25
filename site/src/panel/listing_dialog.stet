// Editing a whole route as rows of text.
import widgets/dialog
import ../attention
import ../desk
import ../map/viewport
import ../rules/listing
import ../rules/sides { Side }

pub view ListingDialog(side: Side, on.close) {
  var text = listing.write(desk.study.route(side))
  var problem = ""

  fn apply() {
    path = listing.read(@text) catch e {
      @problem = e.why
      return
    }

    desk.change(study => study.redraw(:route(side), path))
    attention.clear()
    viewport.fit()
    on.close()
  }

  // A stray click outside mustn't throw away what has been typed.
  <dialog.AlertDialog aria-label="{side.label} route as a list" on.close={on.close()}>
    <form on.submit={apply()}>
      <h2>"{side.label} route"</h2>
      <p>
        "Give each point a row: metres east, metres north, and if it's a site, its name, kind and length. "
        "End a row with " <code>"undisclosed"</code> " if the way to that point isn't known."
      </p>
      <textarea
        aria-label="Points"
        rows="12"
        spellcheck="false"
        placeholder="200, 300, Dock Road PoP\n520, 300\n900, 640, Old Bridge, bridge, 80\n1400, 700, undisclosed"
        value={edit @text}
        on.input={@problem = ""}
      ></textarea>
      if not @problem.is_empty() { <p class="alert danger" role="alert">{@problem}</p> }
      <footer>
        <button type="button" on.click={on.close()}>"Cancel"</button>
        <button class="primary">"Use these points"</button>
      </footer>
    </form>
  </dialog.AlertDialog>
}
