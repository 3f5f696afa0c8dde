import ./shares { Residents }
import ./wkt

// Returns each building's id, line, residents and area in square metres.
fn buildings_in(text: Str) -> List<(Text, Int, Residents?, i128)> {
  var reader = BuildingReader(), found = List<(Text, Int, Residents?, i128)>()
  for line in text.lines() {
    reader.add_line(line, (building, outline) => {
      traced = wkt.parse(outline) catch e { panic("{e.message()}") }
      found.push((building.id, building.line, building.residents, traced.twice_area / 2_000_000))
    })
  }

  reader.finish()
  found
}

const header = "id,residents,wkt\n"
const roof = `"POLYGON ((0 0,4 0,4 3,0 0))"`

test "columns are found by name, in any order and case" {
  expect buildings_in("WKT,roof,Residents,ID\n{roof},iron,4.00,\"a, b\"\n\n{roof},,0,c")
    == [("a, b", 2, 4, 6), ("c", 4, 0, 6)]
  expect buildings_in(header).is_empty()
}

test "only the columns that are read need names of their own" {
  expect buildings_in("note,id,note,residents,note,wkt\n7,a,8,4,9,{roof}") == [("a", 2, 4, 6)]
  name = each("id", "residents", "wkt")
  expect mistake_in("{name},{header}") == "1: two columns are named {name}"
}

test "an outline may take several lines, or a very long one" {
  expect buildings_in("{header}a,1,\"POLYGON ((0 0,4\n0,4 3,\n0 0))\"") == [("a", 2, 1, 6)]
  expect buildings_in("{header}a,1,\"POLYGON ((0 0,{"4 0,".repeat(300_000)}4 3,0 0))\"")
    == [("a", 2, 1, 6)]
}

test "blank residents aren't 0" {
  expect buildings_in("{header}a,{each("", " ", `""`)},{roof}") == [("a", 2, none, 6)]
}

test "bad residents are never guessed" {
  residents = each(".", "-1", "2.5", "many", "1000000000001")
  message = "residents must be a whole number from 0 to 1,000,000,000,000"
  expect mistake_in("{header}a,{residents},{roof}") == "2: {message}"
}

fn mistake_in(text: Str) -> Text {
  _ = buildings_in(text) catch e { return "{e.line}: {e.message}" }
  "none"
}

test "a mistake is reported with its line" {
  expect mistake_in("") == "1: there's no header"
  expect mistake_in("id,wkt")
    == "1: no column is named residents. Add one, or estimate them with --m2-per-person"
  expect mistake_in("id,ID,residents,wkt") == "1: two columns are named id"
  expect mistake_in("{header}a,1,{roof}\nb,1,\"POLYGON ((0 0,") == "3: a quote isn't closed"
  expect mistake_in("{header}a,1").starts_with("2: ")
}
