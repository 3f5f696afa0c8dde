// Draws the density images, with north at the top.
import ./grid { Frame, Grid }
import ./png { Span }
import ./survey { Survey }
import ./tables { add_decimal }
import ./tally { Tally, Totals }
import ./utm { Zone }

// The smallest frame that shows every roof. If there's none, it's the cell at the origin.
pub fn frame_around(cells: Tally) -> Frame {
  var frame: Frame? = none
  cells.each_cell((column, row, _) => {
    frame = Frame { west: column, south: row, east: column, north: row }.join(frame)
  })

  frame else Frame { west: 0, south: 0, east: 0, north: 0 }
}

// The pixels along a cell's side. A small map is enlarged, so that it can be seen without a GIS.
fn Picture.zoom(self) -> Int { (1024 / max(@frame.columns(), @frame.rows())).clamp(1, 32) }

const darkest = 255

pub type Layer = residents | roof

// Colours from light to dark. The shades in between are blended.
table ramp(layer: Layer) -> [Int; 4] {
  :residents => [0xfde9a9, 0xfd8d3c, 0xd7191c, 0x4d0026]
  :roof      => [0xd5ecc2, 0x41b6c4, 0x225ea8, 0x081d58]
}

pub type Picture { frame: Frame, most_residents: Int }

pub fn Picture.new(frame: Frame, cells: Tally) -> Picture {
  var most_residents = 1
  cells.each_cell((column, row, totals) => {
    if frame.has(column, row) { most_residents = max(most_residents, totals.residents) }
  })

  Picture { frame, most_residents }
}

pub fn Picture.write_png<E>(self, layer: Layer, survey: Survey, write: fn([u8]) fails E) {
  zoom = @zoom()
  var encoder = png.start(@frame.columns() * zoom, @frame.rows() * zoom, palette(layer), write)
  var spans = List<Span>(), current_row = @frame.north
  survey.cells.each_cell((column, row, totals) => {
    if not @frame.has(column, row) { return }
    while current_row > row {
      for _ in 0..zoom { encoder.add_row(spans, write) }
      spans.clear()
      current_row -= 1
    }

    colour = @shade(layer, survey.grid, totals)
    spans.push(Span { start: (column - @frame.west) * zoom, length: zoom, colour })
  })

  for _ in 0..zoom { encoder.add_row(spans, write) }
  encoder.finish(write)
}

// A cell with any roof gets at least shade 1, so that it isn't transparent. Buildings that overlap
// each other can cover more than the whole cell.
fn Picture.shade(self, layer: Layer, grid: Grid, totals: Totals) -> u8 {
  match layer {
    :residents =>
      u8(darkest - i128(@most_residents - totals.residents) * (darkest - 1) / @most_residents)
    :roof => u8(min(grid.parts_covered(totals.area, darkest), darkest))
  }
}

fn palette(layer: Layer) -> List<u8> {
  stops = ramp(layer)
  var bytes: List<u8> = [255, 255, 255]
  for shade in 0..darkest {
    position = shade * (stops.size - 1)
    (stop, blend) = (position / darkest, position % darkest)
    for shift in [16, 8, 0] {
      (light, dark) = ((stops[stop] >> shift) & 255, (stops[stop + 1] >> shift) & 255)
      bytes.push(u8(light + (dark - light) * blend / darkest))
    }
  }

  bytes
}

// A world file tells a GIS the size of a pixel, and where the centre of the first one is.
pub fn Picture.world_file(self, grid: Grid) -> Text {
  picometres_per_mm: i128 = 1_000_000_000
  pixel = grid.cell_size * picometres_per_mm / @zoom()
  x = grid.west_of(@frame.west) * picometres_per_mm + pixel / 2
  y = grid.south_of(@frame.north + 1) * picometres_per_mm - pixel / 2
  var text = ""
  for picometres in [pixel, 0, 0, -pixel, x, y] {
    add_decimal(edit text, picometres, 12)
    text.push('\n')
  }

  text
}

// This tells a GIS which zone the world file's metres are in.
pub fn zone_file(zone: Zone) -> Text {
  "<PAMDataset><SRS>EPSG:{zone.hemisphere.epsg_base + zone.number}</SRS></PAMDataset>\n"
}

pub fn Picture.legend(self) -> Text {
  """
    residents.png: residents in a cell, from 0 (pale yellow) to {@most_residents} (dark red)
    roof.png: how much of a cell is roof, from a sliver (pale green) to all of it (dark blue)
    A cell with no roof is transparent. North is at the top.
    The images show columns {@frame.west} to {@frame.east}, and rows {@frame.south} to {@frame.north}.
    A cell is {@zoom().with_noun("pixel", "pixels")} across.

    """
}
