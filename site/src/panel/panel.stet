// The column beside the map.
import widgets/tabs
import ../attention { Tab }
import ../desk
import ./detours { Detours }
import ./inspector { Inspector }
import ./risks { Risks }
import ./routes { Routes }
import ./summary { Summary }

pub view Panel() {
  <aside aria-label="Results">
    if desk.is_unreadable {
      <p class="alert warning unreadable" role="alert">
        "The study that this browser kept couldn't be read, so this is the example."
      </p>
    }
    <Summary/>
    <tabs.Tabs
      id="views"
      class="views"
      aria-label="Views"
      items={Tab.all}
      selected={attention.tab}
      on.select={attention.show(value)}
    >
      view label(tab) { {tab.label} }
    </tabs.Tabs>
    <tabs.Panel id="views" class="scrolls" key={attention.tab}>
      match attention.tab {
        :risks => <Risks/>
        :routes => <Routes/>
        :detours => <Detours/>
      }
    </tabs.Panel>
    if attention.part is some(part) { <Inspector key={part} part={part}/> }
  </aside>
}
