import ./rules/sample
import ./rules/world { World }
import ./views/map { MapView }

var painting = sample.painting()
live world = World.of(@painting.land)

view Page() {
  <main>
    <MapView painting={@painting} world={@world}/>
  </main>
}
