import widgets/toasts
import widgets/tooltips
import ./attention
import ./desk
import ./panel/inspector { Inspector }
import ./strip/strip { Strip }
import ./header { Header }
import ./panel/risks { Risks }
import ./map/drawing
import ./map/map { RouteMap }
import ./panel/summary { Summary }

view Page() {
  <div class="app" on.keydown.escape={back_out()}>
    <Header/>
    <main>
      <RouteMap/>
      <Strip study={desk.study} assessment={desk.assessment}/>
      <aside aria-label="Results">
        <Summary assessment={desk.assessment}/>
        <div class="scrolls"><Risks/></div>
        if attention.part is some(part) { <Inspector key={part} part={part}/> }
      </aside>
    </main>
    <toasts.ToastList/>
    <tooltips.Tooltips/>
  </div>
}

fn back_out() {
  desk.cancel_drag()
  drawing.finish()
  attention.clear()
}
