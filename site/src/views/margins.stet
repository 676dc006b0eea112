// What's written around the edge of the map: its latitudes and its winds.
import ../drawing/layout
import ../rules/geography { Geography, Season }
import ../rules/grid
import ../words

pub view Margins(land: Geography) {
  for row in 0..grid.rows by 9 {
    cell = row * grid.columns
    y = layout.center(cell).y
    <g class="parallel">
      <path d="M0 {y}h30"/>
      <text x="40" y={y + 16}>{words.latitude(land.latitudes.at(cell))}</text>
    </g>
  }
  for season in Season.all {
    <g
      class="vane {season.name}"
      transform="translate({340 + 250 * Int(season)} {layout.height - 210})"
    >
      <circle r="78"/>
      <path
        d="M0-52V50m-26-30L0 52l26-32"
        transform="rotate({Int(land.winds.during(season)) * 45})"
      />
      <text y="140">{season.label}</text>
    </g>
  }
}
