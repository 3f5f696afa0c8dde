// Reads a GeoJSON Polygon or MultiPolygon.
import json { Node }
import ./faults { Mistake }
import ./outline { RingKind }
import ./utm { Degrees, Ring, Zone }

pub fn rings_of(geometry: Node, zone: Zone) -> List<Ring> {
  if not geometry.has_value() { fail Mistake.no_geometry }
  shape = geometry.at("type").as_text()
  if shape is not some("Polygon" | "MultiPolygon") { fail Mistake.other_geometry }

  var rings = List<Ring>()
  coordinates = geometry.at("coordinates").as_list() else fail Mistake.no_array
  if shape is some("Polygon") {
    add_polygon(edit rings, coordinates, zone)
  } else {
    for polygon in coordinates { add_polygon(edit rings, items_of(polygon), zone) }
  }

  rings
}

fn add_polygon(edit rings: List<Ring>, polygon: json.Items, zone: Zone) {
  var kind = RingKind.roof
  for positions in polygon {
    ring = Ring { corners: items_of(positions).map(corner_at), kind }
    if not zone.closes(ring) { fail Mistake.open_ring }
    rings.push(ring)
    kind = :courtyard
  }
}

fn items_of(array: Node) -> json.Items {
  items = array.as_list() else fail Mistake.no_array
  if items.count() == 0 { fail Mistake.empty }
  items
}

fn corner_at(position: Node) -> Degrees {
  var numbers = position.as_list() else fail Mistake.no_array
  corner = Degrees { longitude: angle_in(numbers.next()), latitude: angle_in(numbers.next()) }

  // JSON has no nan, so a height that isn't known is null.
  if not numbers.all(height => height.value() is :number(_) | :null) { fail Mistake.bad_position }
  corner
}

fn angle_in(item: Node?) -> F64 {
  some(:number(text)) = item?.value() else fail Mistake.bad_position
  utm.read_angle(text)
}
