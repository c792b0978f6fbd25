// The map's tools, and a line that says how to use the one in hand.
import icons { Icon }
import ../desk
import ../rules/sides { Side }
import ../rules/wording { carrier }
import ./drawing

pub view Toolbar() {
  <div class="toolbar">
    <div class="tools" role="group" aria-label="Tool">
      <button class="ghost" aria-pressed={drawing.tool == :select} on.click={drawing.finish()}>
        <Icon name={icons.mouse_pointer_2}/>"Select"
      </button>
      for side in Side.all {
        <button
          class="ghost side-{side.name}"
          aria-pressed={drawing.tool == :route(side)}
          on.click={drawing.begin(:route(side))}
        >
          <Icon name={icons.pen_line}/>"Draw {side.name}"
        </button>
      }
    </div>
    if drawing.side is some(side) {
      <div class="hint">
        <p>{instruction(side)}</p>
        <label>
          <input
            type="checkbox"
            checked={drawing.is_undisclosed}
            on.change={drawing.set_undisclosed(checked)}
          />
          "Draw as undisclosed"
        </label>
        <button class="small" on.click={drawing.finish()}>
          if drawing.tool is :detour(_) { "Cancel" } else { "Done" }
        </button>
      </div>
    } else {
      <p class="tip">"Drag a point to redraw. Click a point or a segment to edit it."</p>
    }
  </div>
}

fn instruction(side: Side) -> Text {
  name = carrier(desk.study, side)
  match (drawing.tool, drawing.loose_end) {
    (:detour(_), none) => "Click where the detour leaves {name}'s route."
    (:detour(_), _) => "Click each bend, then where it rejoins."
    (_, none) => "Click where the {side.name} route starts."
    else => "Click to extend the {side.name} route."
  }
}
