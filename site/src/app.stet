import widgets/dialog
import widgets/shortcuts
import widgets/toasts
import widgets/tooltips
import ./commands
import ./desk
import ./header { Header }
import ./help { Help }
import ./map/map { RouteMap }
import ./panel/panel { Panel }
import ./strip/strip { Strip }

view Page() {
  var keys = shortcuts.Listener()

  <div
    class="app"
    on.keydown={if @keys.press(event, commands.all) is some(action) { commands.run(action) }}
  >
    <Header/>
    <main>
      <RouteMap/>
      <Strip study={desk.shown} assessment={desk.assessment}/>
      <Panel/>
    </main>
    if commands.shows_help { <Help on.close={commands.close_help()}/> }
    <dialog.ConfirmDialog/>
    <toasts.ToastList/>
    <tooltips.Tooltips/>
  </div>
}
