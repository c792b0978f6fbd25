// Putting a route or a detour into the study, whether it came from a list or from a map file.
import ../attention
import ../desk
import ../map/drawing
import ../map/viewport
import ../rules/globe { Position }
import ../rules/path { Path }
import ../rules/sides { Side }

pub type Subject = route | detour

// `origin` is what the path is measured from, if it's in degrees. A route that `may_turn` is turned
// round if fewer answers lapse that way. Either way, the map is left in Select.
pub fn enter(subject: Subject, side: Side, path: Path, origin: Position?, may_turn: Bool = false) {
  match subject {
    :route => {
      desk.change(study => {
        if origin is some(first) { study.set_origin(first) }
        if may_turn {
          study.redraw_either_way(side, path)
        } else {
          study.redraw(:route(side), path)
        }
      })

      drawing.finish()
      attention.clear()
    }
    :detour => drawing.add_detour(side, path)
  }

  viewport.fit()
}
