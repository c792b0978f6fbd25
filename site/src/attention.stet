// What the engineer is looking at.

pub type Selection = nothing | risk(number: Int)

pub var selection = Selection.nothing

pub fn clear() { @selection = :nothing }

// Opens a risk, or closes it if it's open.
pub fn toggle_risk(number: Int) {
  @selection = if @selection == :risk(number) { :nothing } else { :risk(number) }
  Window.scroll_into_view("risk-{number}")
}
