// The map that the page opens with. It has three wishes: one that the wind already grants, one
// that's too wet and one that's too dry.
import ./geography { Geography, Ground, Latitudes, Winds }
import ./grid { Cell }
import ./landscape { Landscape }
import ./painting { Painting }

// A letter in capitals is a wish, on plains.
const chart = """
  ~~~~~~~~~~~~~~~~~~~~~~~~~~~~~~~~~~~~~~~~
  ~~~~~~~~~~~~~~~~~~~..11..~~~~~..~~~~~~~~
  ~~~~~~~..~~~~~~~...12321....~..11..~~~~~
  ~~~~~~.11.~~~~....1234321.....121...~~~~
  ~~~~~~.1.~~~~..1...123431......11....~~~
  ~~~~~~~~~~~...121....13431..........~~~~
  ~~~~~~~~~....1231.....13321........~~~~~
  ~~~~~~~~......121......2342.......~~~~~~
  ~~~~~~~~~.~....1.......13431.......~~~~~
  ~~~~~~~~~~~~............1332.........~~~
  ~~~~~~..~~~~.......DD....2342.........~~
  ~~~~~.....~.......DDDD...1331....FF...~~
  ~~~~~.............DDDD...1232....FFF..~~
  ~~~~~~............DD......1331...FF..~~~
  ~~~~~~~...................121.......~~~~
  ~~~~~~~~~..........~~......1.......~~~~~
  ~~~~~~~~~~~~......~~~~..............~~~~
  ~~~~~~~~~~~~~~~..~~~~~...12..........~~~
  ~~~~..~~~~~~~~~~~~~~~...1332.........~~~
  ~~~.12.~~~~~~~~~~~~~....1342........~~~~
  ~~~.1.~~~~~~~~~~~~......1331......~~~~~~
  ~~~~~~~~~~~~~~.........1232......~~~~~~~
  ~~~~~~~~~~~~.....1.....121.....~~~~~.~~~
  ~~~~~~~~~~~.....121.....1....~~~~~~.1.~~
  ~~~~~~~~~~~....1231.......~~~~~~~~~..~~~
  ~~~~~~~~~~~~JJJ.11....~~~~~~~~..~~~~~~~~
  ~~~~~~~~~~~~~~JJ....~~~~~~~~~~~~~~~~~~~~
  ~~~~~~~~~~~~~~~~~~~~~~~~~~~~~~~~~~~~~~~~
  """

const towns: List<(Int, Int, Text)> = [
  (14, 12, "Ambrath"),
  (35, 14, "Kessary"),
  (10, 6, "Gullhaven"),
  (12, 23, "Port Sel"),
]

table ground_for(mark: u8) -> Ground {
  '~'  => :sea
  '1'  => :hills
  '2'  => :highlands
  '3'  => :mountains
  '4'  => :peaks
  else => :plains
}

table wish_for(mark: u8) -> Landscape? {
  'D'  => some(:desert)
  'F'  => some(:forest)
  'J'  => some(:jungle)
  else => none
}

pub fn painting() -> Painting {
  var sample = Painting("The Realm of Ambrath", Geography.all_of(:sea))
  sample.set_latitudes(Latitudes { south: 8, north: 62 })
  sample.set_winds(Winds { summer: :southwest, winter: :west })
  for cell, mark in chart.replace("\n", "").bytes {
    sample.shape(cell, ground_for(mark))
    sample.wish(cell, wish_for(mark))
  }

  for (column, row, name) in towns { sample.name_town(row * grid.columns + column, name) }
  sample
}

expect chart.lines().map(line => line.size) == List.filled(grid.rows, grid.columns)
expect painting().towns.size == towns.size
