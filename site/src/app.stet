// A map to paint, whose climate follows from its coasts, its heights and its winds.
import widgets/dialog
import widgets/shortcuts
import widgets/toasts
import widgets/tooltips
import ./commands
import ./desk
import ./double_press
import ./views/header { Header }
import ./views/help { Help }
import ./views/legend { Legend }
import ./views/map { MapView }
import ./views/notes { Notes }
import ./views/tools { Paints }

view Page() {
  var keys = shortcuts.Listener()

  <div
    class="studio"
    on.pointerup={double_press.note_release(event)}
    on.keydown={if @keys.press(event, commands.all) is some(deed) { commands.run(deed) }}
  >
    <Header/>
    <main class="easel">
      <Paints/>
      <MapView/>
      <Legend/>
    </main>
    <Notes/>
    if desk.shows_help { <Help/> }
    <tooltips.Tooltips/>
    <toasts.ToastList/>
    <dialog.ConfirmDialog/>
  </div>
}
