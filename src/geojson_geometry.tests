import ./wkt

const nairobi = Zone { number: 37, hemisphere: :south }

fn rings_in(text: Str) -> List<Ring> {
  document = json.parse(text) catch e { panic("{e}") }
  rings_of(document.root(), nairobi)
}

fn polygon(coordinates: Str, shape: Str = "Polygon") -> List<Ring> {
  rings_in("\{\"coordinates\":{coordinates},\"bbox\":[],\"type\":\"{shape}\"}")
}

test "a geometry has the rings that its WKT has" {
  (shape, coordinates, text) = each(
    ("Polygon", "[[[1,2],[3,4],[1,2]],[[5,6]]]", "((1 2,3 4,1 2),(5 6))"),
    (
      "Polygon",
      "[[[3.6e1,-2E-5,1795.5],[37,0,null],[36,-0.00002,0,7]]]",
      "((36 -.00002,37 0,36 -.00002))",
    ),
    ("MultiPolygon", "[[[[1,2]],[[3,4]]],[[[5,6]]]]", "(((1 2),(3 4)),((5 6)))"),
    ("Polygon", "[]", "EMPTY"),
    ("MultiPolygon", "[]", "EMPTY"),
  )
  expect polygon(coordinates, shape) == wkt.parse_degrees("{shape} {text}", nairobi)
}

test "a huge number is readable, and outside the zone" {
  expect nairobi.outline_of(polygon("[[[39,-1e999],[39,0],[39,-1e999]]]")) is none
  expect nairobi.outline_of(polygon("[[[39,1e-999]]]")) is not none
}

test "anything else is unreadable" {
  expect rings_in("null") fails :no_geometry
  expect rings_in(each("7", "[]", `{}`)) fails :other_geometry
  expect polygon("[[[1,2]]]", each("Point", "MultiLineString", "polygon")) fails :other_geometry
  expect rings_in(`{"type":"Polygon"}`) fails :no_array
  for text in ["null", "[1,2]", "[[1,2]]"] { expect polygon(text) fails :no_array }
  expect polygon("[[]]", each("Polygon", "MultiPolygon")) fails :empty
  for position in ["[]", "[1]", `["1",2]`, "[1,null]", "[1,2,[3]]", "[[1,2],[1,2]]"] {
    expect polygon("[[{position}]]") fails :bad_position
  }

  expect polygon("[[[39,0],[39,1]]]") fails :open_ring
}
