import widgets/toasts
import widgets/tooltips
import ./attention
import ./desk
import ./panel/panel { Panel }
import ./strip/strip { Strip }
import ./header { Header }
import ./map/drawing
import ./map/map { RouteMap }

view Page() {
  <div class="app" on.keydown.escape={back_out()}>
    <Header/>
    <main>
      <RouteMap/>
      <Strip study={desk.shown} assessment={desk.assessment}/>
      <Panel/>
    </main>
    <toasts.ToastList/>
    <tooltips.Tooltips/>
  </div>
}

fn back_out() {
  desk.cancel_drag()
  drawing.finish()
  attention.clear()
}
