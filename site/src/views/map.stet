// Draws the map. The files in map/ zoom it, and take the pointer and the keys.
import ../atlas
import ../brush
import ../desk
import ../drawing/layout
import ../drawing/picture
import ../preview
import ../rules/grid { Cell }
import ./journey { Trails }
import ./layers { Layers }
import ./locks { Fences, Padlocks }
import ./map/frame { Frame }
import ./map/pinch
import ./map/surface { Surface, cell_under }
import ./margins { Margins }
import ./previewing { Footprint }
import ./towns { TownMarks }
import ./wishes { WishMarks }

pub view MapView() {
  live layers = picture.layers(preview.shown_world, desk.lens)

  // The hex whose air is traced on the map.
  live traced: Cell? = match desk.note {
    :wishes => atlas.chosen_wish.map(it => it.witness(preview.shown_world))
    :why => desk.asked
    :skies => none
  }

  <Frame is_pinched={pinch.is_under_way}>
    // A tool that doesn't paint waits for a click, which leaves dragging free to pan the map.
    <div
      class="sheet"
      role="presentation"
      on.click={if not brush.tool.paints { brush.tap(cell_under(event)) }}
    >
      <svg
        class="picture"
        width={layout.width}
        viewBox="0 0 {layout.width} {layout.height}"
        aria-hidden="true"
      >
        <Layers layers={@layers}/>
      </svg>
      // What moves is in a picture of its own, so that the browser needn't redraw every tree.
      <Surface>
        <Margins land={preview.shown_world.land}/>
        <Fences/>
        <WishMarks world={preview.shown_world}/>
        <Padlocks/>
        if preview.current is some(shown) { <Footprint shown={shown}/> }
        if @traced is some(cell) { <Trails key={cell} cell={cell}/> }
        <TownMarks/>
      </Surface>
    </div>
  </Frame>
}
