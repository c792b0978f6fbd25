import widgets/tooltips
import ./desk
import ./strip/strip { Strip }
import ./header { Header }
import ./panel/risks { Risks }
import ./map/map { RouteMap }
import ./panel/summary { Summary }

view Page() {
  <div class="app">
    <Header/>
    <main>
      <RouteMap/>
      if desk.assessment.outlook != :incomplete {
        <Strip study={desk.study} assessment={desk.assessment}/>
      }
      <aside aria-label="Results">
        <Summary assessment={desk.assessment}/>
        <div class="scrolls"><Risks/></div>
      </aside>
    </main>
    <tooltips.Tooltips/>
  </div>
}
