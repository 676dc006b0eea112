// All that the storyteller has put on her map.
import json { Json }
import ./geography { Geography, Ground, Latitudes, Winds }
import ./grid { Cell }
import ./landscape { Landscape }

// What she has settled, and no hint may change.
pub data Locks { winds: Bool = false, latitudes: Bool = false, ground: Set<Cell> = Set() }

pub Locks is Json

pub fn Locks.is_empty(self) -> Bool { not @winds and not @latitudes and @ground.is_empty() }

pub type Painting {
  pub readonly title: Text,
  pub readonly land: Geography,
  // The landscape that she would like each of these cells to have.
  pub readonly wishes: Map<Cell, Landscape>,
  // The names of her towns.
  pub readonly towns: Map<Cell, Text>,
  pub readonly locks: Locks = Locks {},
}
  // Wishes, towns and locks are always on dry land.
  claim every cell, _ in @wishes { @land.ground[cell] != :sea }
  claim every cell, _ in @towns { @land.ground[cell] != :sea }
  claim every cell in @locks.ground { @land.ground[cell] != :sea }

pub Painting is Json

pub fn Painting.new(title: Str, take land: Geography) -> Painting {
  Painting { title, land, wishes: Map(), towns: Map() }
}

pub fn Painting.retitle(edit self, title: Str) { @title = title }

pub fn Painting.set_latitudes(edit self, latitudes: Latitudes) { @land.latitudes = latitudes }

pub fn Painting.set_winds(edit self, winds: Winds) { @land.winds = winds }

// The sea washes a wish or a lock away, but flows around a town.
pub fn Painting.shape(edit self, cell: Cell, ground: Ground) {
  claim @towns == old @towns
  claim @land.ground[cell] == ground or (ground == :sea and @towns.has(cell))
  claim @wishes.get(cell) == if @land.ground[cell] == :sea { none } else { (old @wishes).get(cell) }
  claim if ground == :sea and @towns.has(cell) { @land == old @land }
  claim @title == old @title
  claim @land.winds == old @land.winds and @land.latitudes == old @land.latitudes
  claim every other in 0..grid.cell_count {
    other == cell
      or (@land.ground[other] == (old @land.ground)[other]
        and @wishes.get(other) == (old @wishes).get(other))
  }

  claim @locks.winds == old @locks.winds and @locks.latitudes == old @locks.latitudes
  claim every any_cell in 0..grid.cell_count {
    @locks.ground.has(any_cell)
      == ((old @locks.ground).has(any_cell) and @land.ground[any_cell] != :sea)
  }

  if ground == :sea {
    if @towns.has(cell) { return }
    _ = @wishes.swap_remove(cell)
    @locks.ground.swap_remove(cell)
  }

  @land.ground[cell] = ground
}

// A wish for none rubs out the one that was there.
pub fn Painting.wish(edit self, cell: Cell, wanted: Landscape?) {
  claim @land.is_sea(cell) or @wishes.get(cell) == wanted
  claim @land == old @land

  if @land.is_sea(cell) { return }
  if wanted is some(landscape) { @wishes[cell] = landscape } else { _ = @wishes.swap_remove(cell) }
}

// The sea can't be locked.
pub fn Painting.lock_ground(edit self, cell: Cell, is_locked: Bool) {
  claim @locks.ground.has(cell) == (is_locked and @land.ground[cell] != :sea)
  claim every other in 0..grid.cell_count {
    other == cell or @locks.ground.has(other) == (old @locks.ground).has(other)
  }

  claim @land == old @land

  if @land.is_sea(cell) { return }
  if is_locked { @locks.ground.add(cell) } else { @locks.ground.swap_remove(cell) }
}

pub fn Painting.lock_winds(edit self, is_locked: Bool) { @locks.winds = is_locked }

pub fn Painting.lock_latitudes(edit self, is_locked: Bool) { @locks.latitudes = is_locked }

// Founds a town, or renames the one that's there. The sea can't have one.
pub fn Painting.name_town(edit self, cell: Cell, name: Str) {
  claim @land.is_sea(cell) or @towns.get(cell) == name
  claim @land == old @land

  if not @land.is_sea(cell) { @towns[cell] = name }
}

pub fn Painting.remove_town(edit self, cell: Cell) { @towns.retain((other, _) => other != cell) }

// A town whose name has been rubbed out still has to be called something.
pub fn Painting.town_name(self, cell: Cell) -> Text {
  name = (@towns.get(cell) else "").trim()
  if name.is_empty() { "the unnamed town" } else { name }
}

pub fn Painting.shown_title(self) -> Text {
  if @title.is_blank() { "An invented world" } else { @title.trim() }
}
