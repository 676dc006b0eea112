// The tool that's in hand, and what the pointer does with it.
import widgets/toasts
import ./atlas
import ./desk
import ./drawing/layout
import ./rules/geography { Ground }
import ./rules/grid { Cell }
import ./rules/landscape { Landscape }
import ./rules/names

pub table Tool | label: Str     | paints: Bool {
  land         | "Paint land"   | true
  wish         | "Paint wishes" | true
  lock         | "Locks"        | true
  town         | "Towns"        | false
  ask          | "Ask why"      | false
}

pub table BrushSize | label: Str     | radius: Int {
  fine              | "Fine brush"   | 0
  medium            | "Medium brush" | 1
  broad             | "Broad brush"  | 2
}

pub var tool = Tool.land
pub var ground = Ground.mountains
pub var size = BrushSize.fine

// The landscape to wish for, or none to rub wishes out.
pub var wanted: Landscape? = :desert

// Whether the brush for locks sets them, or takes them off.
pub var is_locking = true

// The hex that the pointer or the keyboard is on.
pub var cursor: Cell? = none

// Where the latest stroke has got to.
var stroke_end: Cell? = none

pub live covered: List<Cell> = if @cursor is some(cell) {
  grid.disc(cell, if @tool.paints { @size.radius } else { 0 })
} else {
  []
}

pub fn choose_tool(chosen: Tool) {
  atlas.end_stroke()
  @tool = chosen
}

pub fn choose_ground(chosen: Ground) { @ground = chosen }

pub fn choose_wanted(chosen: Landscape?) { @wanted = chosen }

pub fn choose_locking(chosen: Bool) { @is_locking = chosen }

pub fn choose_size(chosen: BrushSize) { @size = chosen }

// Uses the tool on one hex.
pub fn tap(cell: Cell) {
  @cursor = cell
  match @tool {
    :land | :wish | :lock => {
      begin_stroke(cell)
      atlas.end_stroke()
    }
    :town => found_town(cell)
    :ask => desk.ask_about(cell)
  }
}

// Founds a town unless there's one there already, and offers its name for editing.
fn found_town(cell: Cell) {
  if atlas.painting.land.is_sea(cell) { return toasts.show("A town needs dry land.") }
  if not atlas.painting.towns.has(cell) {
    atlas.change(it => it.name_town(cell, names.fresh(cell, it.towns.values())))
  }

  desk.ask_about(cell)
  Window.focus("town-name")
}

pub fn begin_stroke(cell: Cell) {
  @cursor = cell
  @stroke_end = cell
  atlas.begin_stroke()
  dab([cell])
}

pub fn move_to(cell: Cell) {
  @cursor = cell
  if atlas.has_stroke and @stroke_end is some(from) and from != cell {
    @stroke_end = cell
    dab(layout.cells_between(from, cell))
  }
}

pub fn leave() { @cursor = none }

fn dab(centers: [Cell]) {
  cells = centers.flat_map(center => grid.disc(center, @size.radius))
  match @tool {
    :wish => wish_on(cells)
    :lock => atlas.sketch(painting => for cell in cells { painting.lock_ground(cell, @is_locking) })
    else => atlas.sketch(painting => for cell in cells { painting.shape(cell, @ground) })
  }
}

fn wish_on(cells: [Cell]) {
  atlas.sketch(painting => for cell in cells { painting.wish(cell, @wanted) })
  if cells.first_where(cell => atlas.painting.wishes.has(cell)) is some(cell) {
    desk.choose_wish(cell)
  }
}
