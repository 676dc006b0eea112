// The air's journeys to one hex: told, drawn from the side, and traced on the map.
import widgets/tabs
import ../desk
import ../drawing/layout
import ../drawing/section
import ../preview
import ../rules/geography { Season }
import ../rules/grid { Cell }
import ../rules/journey { Journey }
import ../story
import ../words
import ./logbook { Logbook }

// It keeps room for the story of each `possible` journey, which a preview may put in this one's
// place.
pub view Journeys(cell: Cell, possible: [Journey] = []) {
  live journey = Journey.to(preview.shown_world, cell, desk.season)
  var shows_logbook = false

  <div class="journeys stack">
    <tabs.Tabs
      id="seasons"
      class="seasons"
      aria-label="Season"
      items={Season.all}
      selected={desk.season}
      on.select={desk.follow(value)}
    >
      view label(season) {
        <Summary journey={Journey.to(preview.shown_world, cell, season)}/>
      }
    </tabs.Tabs>
    <tabs.Panel id="seasons" class="telling stack">
      <CrossSection key={(cell, desk.season)} journey={@journey}/>
      <div class="steady">
        <p class="story"><Story journey={@journey} on.open_logbook={@shows_logbook = true}/></p>
        for at, other in possible key at { <p class="spare"><Story journey={other}/></p> }
      </div>
    </tabs.Panel>
    if @shows_logbook {
      <Logbook journey={@journey} on.close={@shows_logbook = false}/>
    }
  </div>
}

view Story(journey: Journey, on.open_logbook) {
  <span>"{story.of_journey(journey)} "</span>
  <button class="link" on.click={on.open_logbook()}>"See its logbook"</button>
}

view Summary(journey: Journey) {
  <span class="summary {journey.season.name}">
    <b>"{journey.season.label}: {words.millimeters(journey.end().air.dropped)} "</b>
    <small>{journey.cause().label}</small>
  </span>
}

view CrossSection(journey: Journey) {
  live drawn = section.of_journey(journey)

  <svg
    class="section {journey.season.name}"
    viewBox="0 0 {section.width} {section.height}"
    role="img"
    aria-label="The journey from the side. The cloud thins as its water falls."
  >
    <rect class="water" y={section.sea_level} width={section.width} height={section.height}/>
    <path class="rain" d={@drawn.rain}/>
    <path class="land" d={@drawn.ground}/>
    <path class="cloud" d={@drawn.cloud}/>
    <text x="18" y="42">"From the {journey.wind.name} →"</text>
    <circle cx={@drawn.end.x} cy={min(@drawn.end.y, section.sea_level)} r="12"/>
  </svg>
}

// Both seasons' routes, for the map. A route's beads shrink as the air dries.
pub view Trails(cell: Cell) {
  for season in Season.all {
    journey = Journey.to(preview.shown_world, cell, season)
    path = "M" + section.rounded(journey.stops.map(stop => layout.center(stop.cell)))
    <g class="trail {season.name}" class.faint={season != desk.season}>
      <path class="bed" d={path}/>
      <path class="flow" d={path}/>
      for stop in journey.stops key stop.cell {
        at = layout.center(stop.cell)
        <circle cx={at.x} cy={at.y} r={stop.air.left_with() / 600}/>
      }
    </g>
  }
  <path class="goal" d={layout.hexagon(cell)}/>
}
