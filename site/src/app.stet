// A map to paint, whose climate follows from its coasts, its heights and its winds.
import widgets/dialog
import widgets/toasts
import widgets/tooltips
import ./commands
import ./desk
import ./double_press
import ./views/header { Header }
import ./views/help { Help }
import ./views/legend { Legend }
import ./views/map { MapView }
import ./views/notes { Notes }
import ./views/tools { Paints }

view Page() {
  <div
    class="studio"
    on.pointerup={double_press.note_release(event)}
    on.keydown={commands.press(event)}
    on.beforeinput={commands.take_over_undo(event)}
  >
    <Header/>
    <main class="easel">
      <Paints/>
      <MapView/>
      <Legend/>
    </main>
    <Notes/>
    if desk.shows_help { <Help/> }
    <tooltips.Tooltips/>
    <toasts.ToastList/>
    <dialog.ConfirmDialog/>
  </div>
}
