// The map itself.
import ../drawing/layer { Layer }
import ../drawing/layout
import ../drawing/picture
import ../rules/painting { Painting }
import ../rules/world { World }

pub view MapView(painting: Painting, world: World) {
  live layers = picture.layers(world)

  <div class="map">
    <svg
      class="picture"
      viewBox="0 0 {layout.width} {layout.height}"
      role="img"
      aria-label="The map"
    >
      <Layers layers={@layers}/>
      for cell, name in painting.towns key cell {
        at = layout.center(cell)
        <g class="town">
          <circle cx={at.x} cy={at.y} r="19"/>
          <text x={at.x} y={at.y - 44}>{name}</text>
        </g>
      }
    </svg>
  </div>
}

pub view Layers(layers: [Layer]) {
  <g stroke-linecap="round" stroke-linejoin="round">
    for at, layer in layers key at {
      <path d={layer.path} fill={layer.fill} stroke={layer.stroke} stroke-width={layer.width}/>
    }
  </g>
}
