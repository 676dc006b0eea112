// The marks on locked ground, which leave its landscape in view.
import ../atlas
import ../drawing/layout
import ../drawing/outline

// This is a value of its own so that the marks aren't worked out again for every change.
live locked_cells = atlas.painting.locks.ground.keys().sorted()

pub view Fences() {
  live border = outline.around_cells(@locked_cells)

  <path class="fence-halo" d={@border}/>
  <path class="fence" d={@border}/>
}

// From the middle of its hex.
const padlock = "m-14-26h5v-7a9 9 0 0 1 18 0v7h5v21h-28zm10 0h8v-7a4 4 0 0 0-8 0z"

pub view Padlocks() {
  <path
    class="padlocks"
    d={@locked_cells.map(cell => "M{layout.center(cell).svg()}{padlock}").join("")}
  />
}
