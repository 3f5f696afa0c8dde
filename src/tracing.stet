// What comes of reading a building's outline, whatever its format and its units.
import json
import ./faults { Fault, Unreadable }
import ./geojson_geometry
import ./outline { Outline }
import ./utm { Zone }
import ./wkt

pub type Tracing = in_metres(Outline) | unusable(Fault)

// With a zone, the corners are in degrees.
pub fn from_wkt(text: Str, zone: Zone? = none) -> Tracing {
  match zone {
    some(given) => project(wkt.parse_degrees(text, given), given)
    none => Tracing.in_metres(wkt.parse(text))
  } catch e {
    :unusable(:unreadable(e))
  }
}

pub fn from_geojson(shape: json.Node, zone: Zone) -> Tracing {
  project(geojson_geometry.rings_of(shape, zone), zone) catch mistake {
    :unusable(:unreadable(Unreadable { mistake }))
  }
}

fn project(rings: [utm.Ring], zone: Zone) -> Tracing {
  outline = zone.outline_of(rings) else return :unusable(:outside_zone)
  :in_metres(outline)
}
