// What the engineer is looking at.
import ./rules/study { Part }

pub type Selection = nothing | risk(number: Int) | part(Part)

pub table Tab | label: Str {
  risks       | "Risks"
  routes      | "Routes"
  detours     | "Detours"
}

pub var tab = Tab.risks
pub var selection = Selection.nothing

// The detour that's being tried out. There's only ever one on the tab for detours.
pub var previewed: Int? = none

pub live part: Part? = if @selection is :part(selected) { selected } else { none }

pub fn show(chosen: Tab) {
  @tab = chosen
  if @selection is :risk(_) or @previewed is not none { preview(none) }
}

pub fn preview(detour: Int?) {
  @previewed = detour
  clear()
}

pub fn select(selected: Part) { @selection = :part(selected) }

pub fn clear() { @selection = :nothing }

// Opens a risk, or closes it if it's open.
pub fn toggle_risk(number: Int) {
  // A preview's risks have numbers of their own, and can't be answered yet.
  if @previewed is not none { return }
  @tab = :risks
  @selection = if @selection == :risk(number) { :nothing } else { :risk(number) }
  Window.scroll_into_view("risk-{number}")
}
