// How the page works, and how it counts.
import widgets/dialog
import widgets/shortcuts
import ./commands

pub view Help(on.close) {
  <dialog.Dialog class="help" aria-label="How it works" on.close={on.close()}>
    <h2 tabindex="-1" autofocus>"Two carriers, but are they two routes?"</h2>
    <p>
      "A backup line is no use if it lies in the same trench as the main one. This page finds where it might."
    </p>
    <ol>
      <li>
        <strong>"Enter both routes."</strong>
        " Draw them, paste their points or open the carriers' KML or GeoJSON files, and name the sites as each carrier does."
      </li>
      <li>
        <strong>"Ask about each risk."</strong>
        " Confirm it or clear it, and note what the carriers said."
      </li>
      <li><strong>"Try the detours"</strong>" that they offer, and export what's left."</li>
    </ol>
    <h3>"How it counts"</h3>
    <ul>
      <li>
        "Stretches and shared sites add to the shared length, and a metre that's in several counts once. A crossing is a risk with no length."
      </li>
      <li>"The shared and unknown figures are each for whichever route has more."</li>
      <li>
        "An undisclosed segment is never separate, and nor is the other route inside the circle round it. Undisclosed segments that follow one another share one circle, unless there's a site between them."
      </li>
      <li>
        "An answer lapses if a segment or a site that it's about is changed, and a clearance lapses if you later confirm any of its place. Only Undo brings it back. A clearance also stops counting while “close” is wider than it was."
      </li>
      <li>
        "“Thin out” removes points that are within 2 m of a straight line. It keeps sites, undisclosed segments and the segments that an answer rests on, so no answer lapses. It moves no stretch's end over 10 m, and the best offer stays the best."
      </li>
    </ul>
    <h3>"Keys"</h3>
    <shortcuts.Sheet commands={commands.all}/>
    <div class="row"><button class="primary end" on.click={on.close()}>"Got it"</button></div>
  </dialog.Dialog>
}
