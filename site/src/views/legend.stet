// What's below the map: the hex under the pointer, the choice of coloring, and what the colors
// mean.
import ../atlas
import ../brush
import ../desk
import ../drawing/lens { Lens }
import ../preview
import ../rules/grid { Cell }
import ../rules/landscape { Landscape }
import ../rules/world { World }
import ../story
import ../words
import ./layers { LandscapeSwatch, Swatch }

pub view Legend() {
  live landscapes = preview.shown_world.landscapes()

  <div class="caption">
    <p class="readout" aria-live="polite">
      if brush.cursor is some(cell) {
        {readout(preview.shown_world, cell)}
        if atlas.painting.locks.ground.has(cell) { " · Locked" }
      } else {
        <span class="muted">"Paint on the map, and the climate follows."</span>
      }
    </p>
    <div class="segmented" role="group" aria-label="Color the map by">
      for lens in Lens.all {
        <button class="small" aria-pressed={desk.lens == lens} on.click={desk.look_through(lens)}>
          {lens.label}
        </button>
      }
    </div>
  </div>
  <ul class="legend" aria-label="Legend">
    if desk.lens == :landscape {
      for landscape in Landscape.all {
        count = @landscapes.count(it => it == landscape)
        <li class.absent={count == 0}>
          <LandscapeSwatch landscape={landscape}/>
          <span>"{landscape.label} " <small>"{count}"</small></span>
        </li>
      }
    }
    for band in desk.lens.bands() key band.label {
      <li><Swatch color={band.color} symbol={[]}/>{band.label}</li>
    }
  </ul>
}

fn readout(world: World, cell: Cell) -> Text {
  climate = world.climate(cell)
  [
    story.heading(world, cell),
    words.latitude(world.land.latitudes.at(cell)),
    words.celsius(climate.warmth),
    "{words.millimeters(climate.rain)} a year",
  ].join(" · ")
}
