// The open map: its painting, which is kept in the browser, its world, its history and its chosen
// wish. A change is what one Undo takes back.
import router
import storage
import extra/undo as undoing { History }
import widgets/toasts
import ./rules/choice { Choice }
import ./rules/grid { Cell }
import ./rules/painting { Painting }
import ./rules/sample
import ./rules/wish { Wish }
import ./rules/world { World }

pub const changes_kept = 2000

live saved = storage.slot("painting", sample.painting(), on.outside_change: start_afresh())
var history = History<Painting>.new(max_steps: changes_kept)

// Which wish is chosen. It's kept here so that whoever paints or undoes can't lose track of it.
var choice = Choice()

// A stroke of the brush may choose another wish, which dropping it has to take back too.
type Stroke { earlier_choice: Choice }

var stroke: Stroke? = none

// The painting as it is partway through that stroke.
var draft: Painting? = none

// The controls that change the painting a little at a time.
pub type Field = title | town_name | latitudes

// The one whose adjustments are being gathered into a single change.
var adjusting: Field? = none

pub live painting = @draft else @saved.value

// The same, without a stroke that's under way and may yet be dropped.
pub live settled = @saved.value

// This is a value of its own so that the weather isn't worked out again for a wish or a name.
live land = @painting.land
pub live world = World.of(@land)
pub live wishes = wish.all_in(@painting)

pub live chosen_wish: Wish? = if @choice.cell_in(@painting) is some(cell) {
  wish_at(cell)
} else {
  @wishes.first()
}

pub live has_stroke = @stroke is not none
pub live can_undo = @history.can_undo()
pub live can_redo = @history.can_redo()

fn wish_at(cell: Cell) -> Wish? { @wishes.first_where(it => it.cells.has(cell)) }

pub fn choose_wish(cell: Cell) {
  if wish_at(cell) is some(chosen) { @choice.switch_to(chosen) }
}

pub fn forget_choice() { @choice = Choice() }

// The chosen wish is found by the hexes that it's known to have had, and it may have gained some
// since she chose it. So before a stroke, Undo or Redo can take any away, all of them are noted.
fn note_chosen_hexes() {
  if @chosen_wish is some(chosen) { @choice.include(chosen) }
}

// All that's sketched from here until the stroke ends is one change.
pub fn begin_stroke() {
  @stroke = Stroke { earlier_choice: @choice }
  note_chosen_hexes()
}

// Alters the painting that's shown, and doesn't yet store it.
pub fn sketch(change: fn(edit Painting)) {
  var changed = copy @painting
  change(edit changed)
  @draft = changed
  @adjusting = none
}

pub fn end_stroke() {
  @stroke = none
  finish()
}

// Takes back the stroke that's under way, if there is one.
pub fn drop_stroke() {
  dropped = @stroke.take() else return
  @draft = none
  @choice = dropped.earlier_choice
}

// Stores what has been sketched, as one change.
fn finish() {
  @adjusting = none
  finished = @draft.take() else return
  if finished == @saved.value { return }
  @history.record(@saved.value)
  @saved.set(finished)
}

// Makes a whole change at once.
pub fn change(make_change: fn(edit Painting)) {
  finish()
  sketch(make_change)
  finish()
}

pub fn replace(painting: Painting) { change(it => it = copy painting) }

// Makes an adjustment that's saved at once, but undone together with the field's last few. A field
// may go while it has the focus, so they can't wait for it to be finished.
pub fn adjust(field: Field, make_change: fn(edit Painting)) {
  if @adjusting != field { finish() }
  var changed = copy @painting
  make_change(edit changed)
  if changed == @painting { return }
  if @adjusting != field { @history.record(@painting) }
  @adjusting = field
  @saved.set(changed)
}

// A field reports that it's done as the focus leaves, by when a press on the map has begun a
// stroke. So this ends the field's change, and leaves the stroke alone.
pub fn stop_adjusting() { @adjusting = none }

// In the middle of a stroke, this drops just that.
pub fn undo() {
  if @has_stroke { return drop_stroke() }
  travel(it => @history.undo(edit it))
}

// In the middle of a stroke, this does nothing.
pub fn redo() {
  if not @has_stroke { travel(it => @history.redo(edit it)) }
}

// `move` puts another version of the painting in its place, or returns false if there's none.
fn travel(move: fn(edit Painting) -> Bool) {
  note_chosen_hexes()
  finish()
  var shown = copy @painting
  if move(edit shown) { @saved.set(shown) }
}

// Another tab has changed the map. Going back to one of this tab's versions would erase its work.
fn start_afresh() {
  @draft = none
  @adjusting = none
  @history.clear()
}

task warn_of_lost_map {
  if @saved.is_unreadable {
    news = "The map that was saved here couldn't be read, so this is the sample."
    toasts.show(news, kind: :warning, duration: 0s)
  }
}

// A stroke isn't stored until it ends.
task guard_unstored_work {
  run while @saved.has_failed or @painting != @saved.value

  await router.ask_before_leaving("Leave, and lose your latest changes to the map?")
}
