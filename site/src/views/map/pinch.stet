// Zooms the map while a brush is in hand. The frame does that by itself for the other tools, but
// never hears of a brush's fingers.
import extra/gestures
import ../../atlas
import ./frame

var fingers = gestures.Pointers.new()

// From when a second finger lands, until every finger has lifted.
pub var is_under_way = false

// A second finger drops the stroke that the first began.
pub fn press(event: PointerEvent) {
  if event.touch { @fingers.press(frame.relative(event)) }
  if @fingers.count() > 1 {
    @is_under_way = true
    atlas.drop_stroke()
  }
}

pub fn slide(event: PointerEvent) {
  if not event.touch { return }
  motion = @fingers.move(frame.relative(event)) else return
  if @is_under_way { frame.follow(motion) }
}

// The finger has lifted, or its touch was interrupted.
pub fn lift(event: PointerEvent) {
  @fingers.cancel(event)
  if @fingers.count() == 0 { @is_under_way = false }
}

pub fn is_held_by(event: PointerEvent) -> Bool {
  // Pointers can't say which are down, so this tries taking one away from a copy.
  var others = copy @fingers
  others.cancel(event)
  @is_under_way and others.count() < @fingers.count()
}
