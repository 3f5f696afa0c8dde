// The command line.
import cli
import ./grid { Coordinate, Grid }

// Shares each building's residents among the grid cells that its roof covers. FILE is CSV with the
// columns id, residents and wkt, and its coordinates are in metres.
pub data Options {
  file: cli.FileOrDash,
  out: cli.File,     // the folder to write to
  cell: CellMetres,  // the length of a cell's side
  origin: Origin?,   // a corner of the grid, if it isn't 0,0
}

pub Options is cli.Cli {
  file as "FILE", out as "--out FOLDER", cell as "--cell METRES", origin as "--origin X,Y"
}

pub fn Options.grid(self) -> Grid {
  origin = @origin else Origin { x: 0, y: 0 }
  Grid { cell_size: @cell.units, origin_x: origin.x.units, origin_y: origin.y.units }
}

pub type Metres = Decimal(3)

pub type CellMetres = Metres
  where 1 <= it.units <= grid.max_cell_size, "must be from 0.001 to 10000"

pub data Origin { x: Metres, y: Metres }

pub Origin is Shown {
  fn text(self) -> Text { "{@x},{@y}" }
}

pub Origin is FromText {
  misfit = "must be X,Y in metres, with at most three decimal places"

  fn read(text: Str) -> Origin? {
    [x, y] = text.split(',').list() else return none
    Origin { x: try read_coordinate(x), y: try read_coordinate(y) }
  }
}

fn read_coordinate(text: Str) -> Metres? {
  metres = try Metres.read(text)
  if Coordinate.of(metres.units) is none { none } else { metres }
}
