import ./fixtures { at, west_coast }
import ./geography { Geography }

test "touching cells make one wish only if they want the same thing" {
  var painting = Painting("", west_coast())
  for (column, wanted) in [(13, Landscape.desert), (11, :ice), (10, :desert), (9, :desert)] {
    painting.wish(at(column, 3), wanted)
  }

  expect all_in(painting) == [
    Wish { landscape: :desert, cells: [at(9, 3), at(10, 3)] },
    Wish { landscape: :ice, cells: [at(11, 3)] },
    Wish { landscape: :desert, cells: [at(13, 3)] },
  ]
}

test "a wish is explained by the cell that's furthest off" {
  world = World.of(west_coast())
  (coast, inland, interior) = (at(6, 3), at(20, 3), at(38, 3))
  wish = Wish { landscape: :desert, cells: [inland, coast, interior] }
  expect wish.granted(world) == 1 and not wish.is_granted(world)
  expect wish.gap(world) == world.climate(coast).rain + world.climate(inland).rain - 2 * 249
  expect wish.witness(world) == coast and wish.heart() == inland
}

test "a wish counts only its own landscape, and its gap adds up warmth and rain" {
  // With no sea there's no rain, and these hexes are at 15.5°C, 16.7°C and 14.3°C.
  world = World.of(Geography { ..west_coast(), ground: Geography.all_of(:plains).ground })
  cells = [at(0, 3), at(4, 3), at(10, 3)]
  expect Wish { landscape: :desert, cells }.granted(world) == 3
  jungle = Wish { landscape: :jungle, cells }
  expect jungle.granted(world) == 0 and jungle.gap(world) == 3 * 1200 + 250 + 130 + 370
}

type Offset = Int where 0 <= it < 6
type Wanted = desert | ice

test "wished hexes are grouped as they are by merging neighbors until nothing changes" (
  dabs: List<(Offset, Offset, Wanted)>,
) {
  var painting = Painting("", west_coast())
  for (right, down, wanted) in dabs {
    painting.wish(at(34 + right, down), if wanted == :ice { :ice } else { :desert })
  }

  // Each hex ends up with the number of the first one in its patch.
  cells = painting.wishes.keys().sorted()
  var firsts = Map.of(cells, cell => (cell, cell))
  for _ in cells {
    for a in cells {
      for b in cells {
        if grid.distance(a, b) == 1 and painting.wishes[a] == painting.wishes[b] {
          firsts[a] = min(firsts[a], firsts[b])
        }
      }
    }
  }

  patches = cells
    .filter(cell => firsts[cell] == cell)
    .map(first => cells.filter(cell => firsts[cell] == first))
  expect all_in(painting).map(wish => wish.cells.sorted()) == patches
}
