// Draws layers in SVG.
import ../drawing/colors
import ../drawing/layer { Layer }
import ../drawing/layout { Point }
import ../drawing/symbols
import ../rules/landscape { Landscape }

pub view Layers(layers: [Layer]) {
  <g stroke-linecap="round" stroke-linejoin="round">
    for at, layer in layers key at {
      <path d={layer.path} fill={layer.fill} stroke={layer.stroke} stroke-width={layer.width}/>
    }
  </g>
}

// One hex with a symbol on it, for a button or a legend. A small symbol can be enlarged by `scale`.
pub view Swatch(color: Literal, symbol: [Layer], scale: F64 = 1.0) {
  <svg class="swatch" viewBox="-60 -64 120 128" aria-hidden="true">
    <path d="M0-60l53 30v60l-53 30l-53-30v-60z" fill={color} stroke="#4a3b2a88" stroke-width="4"/>
    <g transform="translate(0 26) scale({scale})">
      <Layers layers={symbol.map(part => symbols.placed(part, [Point { x: 0, y: 0 }]))}/>
    </g>
  </svg>
}

pub view LandscapeSwatch(landscape: Landscape) {
  <Swatch
    color={colors.of_landscape(landscape)}
    symbol={symbols.of_landscape(landscape)}
    scale={1.5}
  />
}
