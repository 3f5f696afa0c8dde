// The command line.
import cli
import ./eaves
import ./estimates { AreaPerPerson }
import ./grid { CellArea, CellSize, Coordinate, Grid }
import ./utm { Zone }

// What the arguments ask for, once they're checked and in the program's own units.
pub data Options {
  path: Path?,  // Of the input, unless that's standard input.
  folder: Path,
  grid: Grid,
  window: Window?,
  max_width: Size,
  zone: Zone?,
  area_per_person: AreaPerPerson?,
  eave_limit: CellArea,
}

// Shares each building's residents among the grid cells that its roof covers. FILE is GeoJSON, or
// CSV with the columns id, residents and wkt. It's in degrees with --utm, and otherwise in metres.
data Arguments {
  file: cli.FileOrDash,
  out: cli.File,                 // the folder to write to
  cell: Text,                    // the length of a cell's side
  origin: Origin?,               // a corner of the grid, if it isn't 0,0
  window: Window?,               // what the images show, if it isn't every roof
  max_width: WidthMetres = 500,  // list an outline that spans more than this
  utm: Zone?,                    // read degrees, and project them to this zone, such as 37S
  m2_per_person: M2PerPerson?,   // estimate blank residents, at this much roof each
  eave: EaveSquareMetres?,       // put nobody where a building has less roof than this
}

Arguments is cli.Cli {
  file as "FILE",
  out as "--out FOLDER",
  cell as "--cell METRES",
  origin as "--origin X,Y",
  window as "--window W,S,E,N",
  max_width as "--max-width METRES",
  utm as "--utm ZONE",
  m2_per_person as "--m2-per-person AREA",
  eave as "--eave AREA"
}

pub fn read() -> Options {
  given = cli.read<Arguments>("roof-area")
  origin = given.origin else Origin { x: 0, y: 0 }
  cell_size = read_cell_size(given.cell, given.utm)
  Options {
    path: given.file.path(),
    folder: given.out.path(),
    grid: Grid { cell_size, origin_x: origin.x.units, origin_y: origin.y.units },
    window: given.window,
    max_width: given.max_width.units,
    zone: given.utm,
    area_per_person: given.m2_per_person?.units,
    eave_limit: given.eave.map(cell_area_of) else eaves.no_limit,
  }
}

// This is read from its text, and with the zone in hand. A size in degrees, such as 0.0001, often
// has too many places to be read as metres, and its user most needs to be told the unit.
fn read_cell_size(text: Str, zone: Zone?) -> CellSize {
  if zone is not none and text.to_float() is some(side) and side < 0.1 {
    fail invalid("--cell is in metres, and not degrees. With --utm it must be at least 0.1")
  }

  metres =
    Metres.read(text) else fail invalid("--cell has to be a number with at most 3 decimal places")
  CellSize.of(metres.units) else fail invalid("--cell: must be from 0.001 to 10000")
}

fn invalid(message: LogLine) -> cli.Error { cli.invalid("roof-area", message) }

fn cell_area_of(area: SquareMetres) -> CellArea {
  square_mm = area.units * 1000
  i128(square_mm) * grid.area_per_square_mm
}

pub type Metres = Decimal(3)
type SquareMetres = Decimal(3)

type WidthMetres = Metres where 1 <= it.units <= grid.max_width, "must be from 0.001 to 200000000"

type M2PerPerson = SquareMetres
  where AreaPerPerson.of(it.units) is not none, "must be from 0.1 to 10000"

type EaveSquareMetres = SquareMetres
  where 1 <= it.units <= 10_000_000, "must be from 0.001 to 10000"

data Origin { x: Metres, y: Metres }

Origin is Shown {
  fn text(self) -> Text { "{@x},{@y}" }
}

Origin is FromText {
  misfit = "must be X,Y in metres, with at most three decimal places"

  fn read(text: Str) -> Origin? {
    [x, y] = text.split(',').map(read_coordinate) else return none
    Origin { x: try x, y: try y }
  }
}

pub data Window { west: Metres, south: Metres, east: Metres, north: Metres }

pub Window is Shown {
  fn text(self) -> Text { "{@west},{@south},{@east},{@north}" }
}

pub Window is FromText {
  misfit = "must be WEST,SOUTH,EAST,NORTH in metres, with at most three decimal places"

  fn read(text: Str) -> Window? {
    [west, south, east, north] = text.split(',').map(read_coordinate) else return none
    window = Window { west: try west, south: try south, east: try east, north: try north }
    if window.west < window.east and window.south < window.north { window } else { none }
  }
}

fn read_coordinate(text: Str) -> Metres? {
  metres = try Metres.read(text)
  if Coordinate.of(metres.units) is none { none } else { metres }
}
