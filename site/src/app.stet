import widgets/tooltips
import ./brush
import ./views/header { Header }
import ./views/map { MapView }
import ./views/tools { Paints }

view Page() {
  <div class="studio" on.keydown.escape={brush.cancel()}>
    <Header/>
    <main class="easel">
      <Paints/>
      <MapView/>
    </main>
    <tooltips.Tooltips/>
  </div>
}
