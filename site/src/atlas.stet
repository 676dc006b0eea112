// The open map: its painting, which is kept in the browser, its history and its world.
import router
import storage
import extra/undo
import widgets/toasts
import ./rules/painting { Painting }
import ./rules/sample
import ./rules/wish
import ./rules/world { World }

pub const undo_steps = 2000

live saved = storage.slot("painting", sample.painting(), on.outside_change: start_afresh())
var history = undo.History<Painting>.new(max_steps: undo_steps)

// The painting as it is partway through a stroke of the brush.
var draft: Painting? = none

// The controls that change the painting a little at a time.
pub type Field = title | town_name | latitudes

// The one whose changes are being gathered into a single step.
var adjusting: Field? = none

pub live painting = @draft else @saved.value

// The same, without a stroke that's under way and may yet be dropped.
pub live settled = @saved.value

// This is a value of its own so that the weather isn't worked out again for a wish or a name.
live land = @painting.land
pub live world = World.of(@land)
pub live wishes = wish.all_in(@painting)

pub live can_undo = @history.can_undo()
pub live can_redo = @history.can_redo()

// Makes one part of a stroke. All the parts up to the next `finish` are undone together.
pub fn sketch(change: fn(edit Painting)) {
  var changed = copy @painting
  change(edit changed)
  @draft = changed
  @adjusting = none
}

pub fn finish() {
  @adjusting = none
  finished = @draft.take() else return
  if finished == @saved.value { return }
  @history.record(@saved.value)
  @saved.set(finished)
}

pub fn abandon() { @draft = none }

// Makes a change that's one whole step.
pub fn change(make_change: fn(edit Painting)) {
  finish()
  sketch(make_change)
  finish()
}

pub fn replace(painting: Painting) { change(it => it = copy painting) }

// Makes a change that's saved at once, but undone together with the field's last few. A field may
// go while it has the focus, so its changes can't wait for it to be finished.
pub fn adjust(field: Field, make_change: fn(edit Painting)) {
  if @adjusting != field { finish() }
  var changed = copy @painting
  make_change(edit changed)
  if changed == @painting { return }
  if @adjusting != field { @history.record(@painting) }
  @adjusting = field
  @saved.set(changed)
}

// A field reports its change as the focus leaves, by when a press on the map has begun a stroke. So
// this ends the field's step, and leaves the stroke alone.
pub fn stop_adjusting() { @adjusting = none }

pub fn undo_step() {
  finish()
  var shown = copy @painting
  if @history.undo(edit shown) { @saved.set(shown) }
}

pub fn redo_step() {
  finish()
  var shown = copy @painting
  if @history.redo(edit shown) { @saved.set(shown) }
}

// Another tab has changed the map. Going back to one of this tab's versions would erase its work.
fn start_afresh() {
  @draft = none
  @adjusting = none
  @history.clear()
}

task warn_of_lost_map {
  if @saved.is_unreadable {
    news = "The map that was saved here couldn't be read, so this is the sample."
    toasts.show(news, kind: :warning, duration: 0s)
  }
}

// A stroke isn't stored until it ends.
task guard_unstored_work {
  run while @saved.has_failed or @painting != @saved.value

  await router.ask_before_leaving("Leave, and lose your latest changes to the map?")
}
