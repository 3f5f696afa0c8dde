// Counts buildings one at a time. Each is either added to the cells, or listed as left out.
// Each gets its own scratch space, so that a large one's isn't kept.
import ./buildings { Building }
import ./eaves
import ./estimates { AreaPerPerson }
import ./faults { Fault }
import ./grid { CellArea, Frame, Grid }
import ./inspection { Verdict, inspect }
import ./outline { Outline }
import ./overlap { Cell }
import ./placement { Sharing, has_its_share, marked, marks_gains }
import ./shares { Residents }
import ./sweep
import ./tally { Tally, Totals, one_building }
import ./tracing { Tracing }

pub data LeftOut { id: Text, line: Int, residents: Residents?, fault: Fault }

spec fn LeftOut.describes(self, building: Building, fault: Fault) -> Bool {
  @id == building.id
    and @line == building.line
    and @residents == building.residents
    and @fault == fault
}

// With the building on this line, the counted outlines would span too many cells.
pub data TooWide { line: Int, span: Frame }

pub table Problem | message: Str {
  blank           | "residents are blank. Fill them in, or estimate them with --m2-per-person"
  large_estimate  | "the estimate is over 1,000,000,000,000 residents"
  large_total     | "there are too many residents to add up"
}

pub data BadResidents { line: Int, problem: Problem }

pub type Survey {
  pub readonly grid: Grid,
  pub readonly max_width: Size,  // Of one outline, in millimetres.
  pub readonly area_per_person: AreaPerPerson?,
  pub readonly eave_limit: CellArea,  // Less roof than this in a cell is an eave.
  pub readonly cells: Tally,
  pub readonly counted: Totals = Totals {},
  pub readonly buildings_estimated: Int = 0,
  pub readonly eaves_passed_over: Int = 0,
  pub readonly left_out: List<LeftOut> = [],
  span: Frame? = none,     // Around the outlines that were counted.
  max_span: Int?,          // In cells.
  all_residents: Int = 0,  // If this fits, then so does every total that's made from it.
}
  // The residents of all the cells are those of the buildings that were counted.
  claim @cells.residents() == @counted.residents
  claim @cells.estimated() == @counted.estimated
  claim @all_residents == @counted.residents + @left_out.sum(row => row.residents else 0)

pub fn Survey.new(
  grid: Grid,
  max_span: Int? = none,
  max_width: Size = grid.max_width,
  area_per_person: AreaPerPerson? = none,
  eave_limit: CellArea = eaves.no_limit,
) -> Survey {
  claim result.eave_limit == eave_limit and result.eaves_passed_over == 0
  claim result.max_width == max_width and result.area_per_person == area_per_person
  claim result.grid == grid and result.counted == Totals {} and result.left_out.is_empty()
  claim every cell: Cell { result.cells.at(cell) == Totals {} }

  Survey { grid, max_width, area_per_person, eave_limit, cells: Tally(), max_span }
}

// Whether some building was estimated, and no row gave a count, even one that was listed.
pub fn Survey.has_only_estimates(self) -> Bool {
  0 < @buildings_estimated == @counted.buildings and @left_out.all(row => row.residents is none)
}

// The residents of all the rows so far.
spec fn Survey.everyone(self) -> Int {
  @counted.residents + @left_out.sum(row => row.residents else 0)
}

spec fn Survey.is_too_many(self, residents: Int) -> Bool {
  residents > shares.max_residents or @everyone() + residents > Int.max_value()
}

// Counts or lists a building, whose outline may be unreadable or outside the zone.
pub fn Survey.add(edit self, building: Building, traced: Tracing) {
  claim @grid == old @grid and @max_width == old @max_width
  claim @area_per_person == old @area_per_person and @eave_limit == old @eave_limit

  spec given = building.residents else 0
  spec is_estimate = building.residents is none

  // For these claims, a tracing that's unusable is an outline with a fault and no rings.
  spec outline = if traced is :in_metres(usable) { usable } else { Outline() }
  spec verdict = if traced is :unusable(fault) {
    Verdict.faulty(fault)
  } else {
    inspect(outline, old @max_width)
  }

  spec roof = if verdict is :bent(bent) { bent } else { outline }
  spec is_counted = succeeds and verdict is not :faulty(_)

  // Whatever was traced, the building is counted or listed once, unless it's refused.
  claim if succeeds {
    @counted.buildings + @left_out.size == old @counted.buildings + old @left_out.size + 1
      and @everyone() == (old self).everyone() + given + @counted.estimated - old @counted.estimated
  }

  // Blanks that can't be estimated are refused. Any other refusal is for going over a limit.
  spec is_unknown = is_estimate and old @area_per_person is none
  spec has_bad_count = is_unknown or (old self).is_too_many(given)
  claim if is_unknown { fails BadResidents { problem: :blank, .. } }
  claim if fails and not has_bad_count {
    verdict is not :faulty(_)
      and (is_too_wide(roof.frame(@grid).join(old @span), old @max_span)
        or (is_estimate
          and @area_per_person is some(per_person)
          and (old self).is_too_many(estimates.residents_under(roof.twice_area, per_person))))
  }

  // A building with a fault is listed, unless it's refused.
  claim if succeeds and verdict is :faulty(fault) {
    @left_out.size == old @left_out.size + 1
      and (old @left_out).is_prefix_of(@left_out)
      and @left_out[@left_out.size - 1].describes(building, fault)
  } else {
    @left_out == old @left_out
  }

  spec is_too_large = outline.spans_over(old @max_width)
  claim if (is_too_large or sweep.is_tangled(outline)) and not has_bad_count {
    @left_out.size > old @left_out.size
  }

  claim if sweep.is_ordinary(outline) and not is_too_large { @left_out == old @left_out }

  // One that's listed or refused adds nothing to any cell or total.
  claim if not is_counted { identical(@cells, old @cells) and @counted == old @counted }

  // Any other is counted once, with all of its roof.
  claim if is_counted {
    @counted.buildings == old @counted.buildings + 1
      and @counted.area == old @counted.area + roof.twice_area * 500_000
  }

  // A given count is kept, and only a blank one is estimated.
  claim if is_counted {
    match building.residents {
      some(_) => @counted.residents == old @counted.residents + given
      none => @area_per_person is some(per_person)
        and @counted.residents
          == old @counted.residents + estimates.residents_under(roof.twice_area, per_person)
    }
  }

  claim @counted.estimated
    == old @counted.estimated + marked(@counted.residents - old @counted.residents, is_estimate)
  claim @buildings_estimated
    == old @buildings_estimated + marked(@counted.buildings - old @counted.buildings, is_estimate)
  claim marks_gains(old @cells, @cells, is_estimate)

  spec asked = old @eave_limit
  spec limit = eaves.limit_for(roof.edges, old @grid, asked)

  // Its shares reach their own cells once, and a cell that it doesn't overlap gets nothing.
  claim if is_counted {
    every cell: Cell {
      has_its_share(
        (old @cells).at(cell),
        @cells.at(cell),
        overlap.roof_in(roof.edges, @grid, cell),
        Sharing {
          residents: @counted.residents - old @counted.residents,
          roof: eaves.shared_roof(roof.edges, @grid, limit),
          limit,
        },
      )
    }
  }

  // Nobody is put under an eave, if the building has any other cell.
  claim if any cell: Cell { overlap.roof_in(roof.edges, @grid, cell) >= asked } {
    every cell: Cell {
      overlap.roof_in(roof.edges, @grid, cell) >= asked
        or @cells.at(cell).residents == (old @cells).at(cell).residents
    }
  }

  // Each of a counted building's eaves is counted once, unless they have to hold its residents.
  claim @eaves_passed_over - old @eaves_passed_over
    == if is_counted {
      eaves.eaves_of(roof.edges, @grid, if building.residents == 0 { asked } else { limit })
    } else {
      0
    }

  headcount = @headcount_of(building)
  match traced {
    :unusable(fault) => @leave_out(building, fault)
    :in_metres(usable) => match inspect(usable, @max_width) {
      :sound => @count(building.line, headcount, usable)
      :bent(bent) => @count(building.line, headcount, bent)
      :faulty(fault) => @leave_out(building, fault)
    }
  }
}

// An estimate has to wait until it's known that the building is counted, and with which roof.
type Headcount = given(Residents) | estimated(AreaPerPerson)

// What's refused here is refused even in a building that would be listed.
fn Survey.headcount_of(self, building: Building) -> Headcount {
  Building { line, residents, .. } = building
  match residents {
    some(given) => :given(@within_total(line, given))
    none => :estimated(@area_per_person else fail BadResidents { line, problem: :blank })
  }
}

fn Survey.estimate(self, line: Int, roof: Outline, per_person: AreaPerPerson) -> Residents {
  residents = Residents.of(estimates.residents_under(roof.twice_area, per_person))
    else fail BadResidents { line, problem: :large_estimate }
  @within_total(line, residents)
}

// Returns the residents, if the total has room for them.
fn Survey.within_total(self, line: Int, residents: Residents) -> Residents {
  if @all_residents > Int.max_value() - residents {
    fail BadResidents { line, problem: :large_total }
  }

  residents
}

fn Survey.leave_out(edit self, building: Building, fault: Fault) {
  Building { id, line, residents } = building
  @left_out.push(LeftOut { id, line, residents, fault })
  if residents is some(given) { @all_residents += given }
}

fn Survey.count(edit self, line: Int, headcount: Headcount, roof: Outline) {
  proved require roof.twice_area > 0

  residents = match headcount {
    :given(given) => given
    :estimated(per_person) => @estimate(line, roof, per_person)
  }

  // This comes before the walk, which a stray corner could make fill the memory.
  span = roof.frame(@grid).join(@span)
  if is_too_wide(span, @max_span) { fail TooWide { line, span } }
  @span = span

  is_estimate = headcount is :estimated(_)
  @eaves_passed_over += placement.add_roof(
    edit @cells,
    roof,
    @grid,
    residents,
    is_estimate,
    @eave_limit,
  )
  @counted.add(one_building(residents, roof.area(), is_estimate))
  @buildings_estimated += Int(is_estimate)
  @all_residents += residents
}

fn is_too_wide(span: Frame, max_span: Int?) -> Bool {
  max_span is some(most) and i128(span.columns()) * span.rows() > most
}
