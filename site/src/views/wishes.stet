// The wishes: their list, what stands in the way of the chosen one, and their marks on the map.
import icons { Icon }
import ../atlas
import ../brush
import ../desk
import ../drawing/colors
import ../drawing/layout
import ../drawing/outline
import ../preview
import ../rules/journey as journey_rules { Journey }
import ../rules/wish { Wish }
import ../rules/world { World }
import ../verdict
import ./hint_list { HintList }
import ./journey { Journeys }
import ./layers { LandscapeSwatch }
import ./plan_card { Planning }

pub view WishesPanel() {
  if atlas.chosen_wish is some(chosen) {
    <div>
      <p class="headings"><span>"Your wishes"</span><span>"Hexes granted"</span></p>
      <ul class="wishes" aria-label="Your wishes">
        for wish in atlas.wishes key wish.cells[0] {
          <WishRow wish={wish} is_chosen={wish == chosen}/>
        }
      </ul>
    </div>
    if atlas.wishes.any(wish => not wish.is_granted(atlas.world)) { <Planning/> }
    <section class="stack">
      <div class="steady">
        <p id="verdict" class="verdict" tabindex="-1">
          {verdict.of_wish(chosen, preview.shown_world)}
        </p>
        for at, world in preview.possible_worlds key at {
          <p class="spare">{verdict.of_wish(chosen, world)}</p>
        }
      </div>
      <Journeys
        cell={chosen.witness(preview.shown_world)}
        possible={preview.possible_worlds.map(
          world => Journey.to(world, chosen.witness(world), desk.season)
        )}
      />
    </section>
    // The hints are for her own map, so they stay even if a preview grants the wish.
    if not chosen.is_granted(atlas.world) { <HintList/> }
  } else {
    <div class="empty">
      <p>
        "Does your story need a desert beside the capital? Paint it as a wish, and see whether the"
        " climate agrees, and what would persuade it."
      </p>
      if brush.tool != :wish {
        <button on.click={brush.choose_tool(:wish)}>"Paint a wish"</button>
      }
    </div>
  }
}

view WishRow(wish: Wish, is_chosen: Bool) {
  live is_granted = wish.is_granted(preview.shown_world)

  <li>
    <button class="plain" aria-pressed={is_chosen} on.click={desk.choose_wish(wish.cells[0])}>
      <LandscapeSwatch landscape={wish.landscape}/>
      <span class="name">"{verdict.name_of(wish, atlas.painting)} "</span>
      // It has room for the full count, so that a preview doesn't make the name wrap.
      <span class="count" style.width="{"{wish.cells.size} of {wish.cells.size}".size}ch">
        <span class="badge" class.success={@is_granted} class.warning={not @is_granted}>
          if @is_granted { <Icon name={icons.check}/> }
          "{wish.granted(preview.shown_world)} of {wish.cells.size}"
        </span>
      </span>
    </button>
  </li>
}

// Each wish is outlined, and each of its hexes that isn't granted has a spot of the wanted color.
pub view WishMarks(world: World) {
  for wish in atlas.wishes key wish.cells[0] {
    border = outline.around_cells(wish.cells)
    is_granted = wish.is_granted(world)
    <g class="wish" class.granted={is_granted}>
      <path class="halo" d={border}/>
      <path class="border" d={border}/>
      for cell in wish.cells key cell {
        if world.landscape(cell) != wish.landscape {
          at = layout.center(cell)
          <circle cx={at.x} cy={at.y} r="27" fill={colors.of_landscape(wish.landscape)}/>
        }
      }
      if not is_granted {
        top = wish.cells.map(cell => layout.center(cell).y).min() else 0
        question = "{wish.landscape.label}?"
        label = layout.label(question, layout.center(wish.heart()).x, max(top - 72, 52))
        <text x={label.x} y={label.y} text-anchor={label.anchor.name}>{question}</text>
      }
    </g>
  }
}
