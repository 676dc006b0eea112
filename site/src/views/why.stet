// The panel that explains one hex.
import ../atlas
import ../brush
import ../desk
import ../rules/grid { Cell }
import ../story
import ./journey { Journeys }
import ./layers { LandscapeSwatch }
import ./niches { Niches }
import ./towns { TownForm }

pub view WhyPanel() {
  if desk.asked is some(cell) {
    <Explanation cell={cell}/>
  } else {
    <div class="empty">
      <p>
        "Pick any hex, and see where its air has been and why it has the landscape that it does."
      </p>
      if brush.tool != :ask {
        <button on.click={brush.choose_tool(:ask)}>"Pick a hex"</button>
      }
    </div>
  }
}

view Explanation(cell: Cell) {
  if atlas.painting.towns.get(cell) is some(name) { <TownForm key={cell} cell={cell} name={name}/> }
  <section class="stack">
    <h2 class="titled">
      if atlas.world.landscape(cell) is some(landscape) {
        <LandscapeSwatch landscape={landscape}/>
      }
      {story.heading(atlas.world, cell)}
    </h2>
    <p class="facts">{story.of_climate(atlas.world, cell)}</p>
    <Journeys cell={cell}/>
  </section>
  if not atlas.world.land.is_sea(cell) {
    <section class="stack">
      <h2>"What grows in this climate"</h2>
      <Niches climate={atlas.world.climate(cell)}/>
    </section>
  }
}
