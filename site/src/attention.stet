// What the engineer is looking at.
import ./rules/study { Part }

pub type Selection = nothing | risk(number: Int) | part(Part)

pub table Tab | label: Str {
  risks       | "Risks"
  routes      | "Routes"
}

pub var tab = Tab.risks
pub var selection = Selection.nothing

pub live part: Part? = if @selection is :part(selected) { selected } else { none }

pub fn show(chosen: Tab) {
  @tab = chosen
  if @selection is :risk(_) { clear() }
}

pub fn select(selected: Part) { @selection = :part(selected) }

pub fn clear() { @selection = :nothing }

// Opens a risk, or closes it if it's open.
pub fn toggle_risk(number: Int) {
  @tab = :risks
  @selection = if @selection == :risk(number) { :nothing } else { :risk(number) }
  Window.scroll_into_view("risk-{number}")
}
