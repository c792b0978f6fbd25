import ./desk
import ./map/map { RouteMap }
import ./panel/summary { Summary }

view Page() {
  <div class="app">
    <header class="top">
      <h1><img src="/logo.svg" alt=""/>"Two Lines, One Trench"</h1>
    </header>
    <main>
      <RouteMap/>
      <aside aria-label="Results">
        <Summary assessment={desk.assessment}/>
      </aside>
    </main>
  </div>
}
