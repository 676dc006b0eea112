import widgets/dialog
import widgets/toasts
import widgets/tooltips
import ./brush
import ./views/header { Header }
import ./views/legend { Legend }
import ./views/map { MapView }
import ./views/notes { Notes }
import ./views/tools { Paints }

view Page() {
  <div class="studio" on.keydown.escape={brush.cancel()}>
    <Header/>
    <main class="easel">
      <Paints/>
      <MapView/>
      <Legend/>
    </main>
    <Notes/>
    <tooltips.Tooltips/>
    <toasts.ToastList/>
    <dialog.ConfirmDialog/>
  </div>
}
