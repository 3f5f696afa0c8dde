// Counts buildings one at a time. Each is either added to the cells, or listed as left out.
import ./faults { Fault, Sweep }
import ./grid { Grid, Run }
import ./outline { Outline }
import ./raster { Rasterizer }
import ./shares { Residents }
import ./tally { Tally, Totals }

// `line` is where the building is in the input.
pub data Building { id: Str, line: Int, residents: Residents }

pub data LeftOut { id: Text, line: Int, residents: Residents, fault: Fault }

pub type Survey {
  pub readonly grid: Grid,
  pub readonly cells: Tally,
  pub readonly counted: Totals = Totals {},
  pub readonly left_out: List<LeftOut> = [],
  sweep: Sweep,
  rasterizer: Rasterizer,
}

pub fn Survey.new(grid: Grid) -> Survey {
  Survey { grid, cells: Tally(), sweep: Sweep(), rasterizer: Rasterizer(grid) }
}

pub fn Survey.add(edit self, building: Building, outline: Outline) {
  Building { id, line, residents } = building
  if @sweep.find_fault(outline) is some(fault) {
    @left_out.push(LeftOut { id, line, residents, fault })
    return
  }

  @rasterizer.rasterize(outline)
  add_roof(edit @cells, @rasterizer.runs, residents)
  @counted.add(Totals { buildings: 1, residents, area: outline.area() })
}

fn add_roof(edit cells: Tally, runs: [Run], residents: Residents) {
  for i, people in shares.share_out(residents, runs) {
    run = runs[i]
    for position in 0..run.length {
      share = shares.cell_share(people, run.length, position)
      totals = Totals { buildings: 1, residents: share, area: run.area }
      cells.add(run.column + position, run.row, totals)
    }
  }
}
