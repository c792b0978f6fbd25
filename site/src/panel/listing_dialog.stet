// Editing a whole route, or entering a detour, as rows of text.
import widgets/dialog
import ../desk
import ../rules/listing { Unagreed, Unclear }
import ../rules/refusal { Unreadable }
import ../rules/sides { Side }
import ./entry { Subject, enter }

const sample_in_metres =
  "200, 300, Dock Road PoP\n520, 300\n900, 640, Old Bridge, bridge, 80\n1400, 700, undisclosed"

const sample_in_degrees = "51.5, -0.1, Dock Road PoP\n51.5, -0.095\n51.503, -0.09, Old Bridge, bridge, 80\n51.504, -0.083, undisclosed"

pub view ListingDialog(subject: Subject, side: Side, on.close) {
  var text = if subject == :route {
    listing.write(desk.study.route(side), desk.study.origin)
  } else {
    ""
  }

  var problem = ""
  var unclear: List<Unclear> = []
  is_flat = desk.study.origin is none

  fn apply(agreed: [Unclear]) {
    enter_list(subject, side, @text, agreed) catch e {
      match e {
        Unreadable(mistake) => @problem = mistake.why
        Unagreed(question) => @unclear = question.names
      }

      return
    }

    on.close()
  }

  // A stray click outside mustn't throw away what has been typed.
  <dialog.AlertDialog aria-label="{side.label} {subject.name} as a list" on.close={on.close()}>
    <form on.submit={apply([])}>
      <h2>"{side.label} {subject.name}"</h2>
      <p>
        "Give each point a row: "
        if is_flat { "metres east, metres north" } else { "latitude, longitude" }
        ", and if it's a site, its name, kind and length. "
        "End a row with " <code>"undisclosed"</code> " if the way to that point isn't known."
        if subject == :detour {
          " Start where it leaves the route, and end where it rejoins."
        } else if is_flat and desk.study.takes_degrees() {
          " As nothing is drawn yet, you can give latitude and longitude in place of metres."
        }
      </p>
      <textarea
        aria-label="Points"
        rows="12"
        spellcheck="false"
        placeholder={if is_flat { sample_in_metres } else { sample_in_degrees }}
        value={edit @text}
        on.input={@problem = ""}
      ></textarea>
      if not @problem.is_empty() { <p class="alert danger" role="alert">{@problem}</p> }
      <footer>
        <button type="button" on.click={on.close()}>"Cancel"</button>
        <button class="primary">"Use these points"</button>
      </footer>
    </form>
    if not @unclear.is_empty() {
      <Question
        names={@unclear}
        on.agree={apply(replace(edit @unclear, []))}
        on.back={@unclear = []}
      />
    }
  </dialog.AlertDialog>
}

// Going back takes the focus and the place of “Use these points”, so a second press doesn't agree.
view Question(names: [Unclear], on.agree, on.back) {
  <dialog.AlertDialog aria-label="Are these buildings?" on.close={on.back()}>
    <form class="question" on.submit={on.back()}>
      <h2>"Are these buildings?"</h2>
      <p>
        "The page can't tell the kind of {names.size.with_noun("name", "names")} in this list. These will become buildings:"
      </p>
      <ul tabindex="0" aria-label="Names with no kind">
        for unclear in names { <li>"Line {unclear.line}: “{unclear.name}”"</li> }
      </ul>
      <p>
        "If one means that the way to its point isn't known, go back and end that row with "
        <code>"undisclosed"</code>
        " instead. For another kind of site, put bridge, tunnel or chamber after its name and a comma."
      </p>
      <footer>
        <button type="button" on.click={on.agree()}>"Make them buildings"</button>
        <button class="primary" autofocus>"Go back"</button>
      </footer>
    </form>
  </dialog.AlertDialog>
}

fn enter_list(subject: Subject, side: Side, text: Str, agreed: [Unclear]) {
  var origin = desk.study.origin
  if origin is none and desk.study.takes_degrees() { origin = listing.first_position(text) }
  path = match subject {
    :route => listing.read(text, agreed, origin)
    :detour => listing.read_detour(text, desk.study.route(side), agreed, origin)
  }

  enter(subject, side, path, origin)
}
