// The keys that move the cursor over the map, and use the tool there.
import ../../brush
import ../../rules/grid { Cell, Compass, Hex }
import ./frame

const middle: Cell = Hex { column: grid.columns / 2, row: grid.rows / 2 }.nearest_cell()

pub fn press(event: KeyEvent) {
  match event.key {
    "ArrowUp" => move_cursor(:north)
    "ArrowDown" => move_cursor(:south)
    "ArrowLeft" => move_cursor(:west)
    "ArrowRight" => move_cursor(:east)
    "Enter" | " " => brush.tap(brush.cursor else middle)
    else => return
  }

  event.prevent_default()
  event.stop_propagation()
  show_cursor()
}

// In a short window, the part of the frame that it's in may have to be scrolled to as well.
fn show_cursor() {
  cell = brush.cursor else return
  frame.pan_to(cell)
  Window.scroll_into_view("cursor-hex")
}

fn move_cursor(direction: Compass) {
  from = brush.cursor else return brush.move_to(middle)
  brush.move_to(grid.step(from, direction) else from)
}
