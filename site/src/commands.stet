// The keyboard's shortcuts.
import widgets/shortcuts { Command }
import ./attention
import ./desk
import ./map/drawing

pub type Action = select | draw_main | draw_backup | remove_point | undo | redo | back_out | help

pub const all: List<Command<Action>> = [
  Command { id: :select, label: "Select", keys: "v" },
  Command { id: :draw_main, label: "Draw the main route", keys: "m" },
  Command { id: :draw_backup, label: "Draw the backup route", keys: "b" },
  Command { id: :remove_point, label: "Remove the selected point", keys: "delete" },
  Command { id: :undo, label: "Undo", keys: "mod+z" },
  Command { id: :redo, label: "Redo", keys: "mod+shift+z" },
  Command { id: :back_out, label: "Stop drawing or dragging", keys: "escape" },
  Command { id: :help, label: "How it works", keys: "?" },
]

pub var shows_help = false

pub fn close_help() { @shows_help = false }

pub fn run(action: Action) {
  match action {
    :select => drawing.finish()
    :draw_main => drawing.begin(:route(:main))
    :draw_backup => drawing.begin(:route(:backup))
    :remove_point => if attention.part is some(:stop(line, index)) { desk.remove_stop(line, index) }
    :undo => drawing.undo()
    :redo => desk.redo()
    :back_out => back_out()
    :help => @shows_help = true
  }
}

fn back_out() {
  desk.cancel_drag()
  drawing.finish()
  attention.clear()
}
