// Reads buildings from a FeatureCollection, so that only one feature is ever in memory.
import io
import json { Node }
import ./buildings { BadInput, Building, bad_residents, is_named, read_residents }
import ./json_stream { BrokenJson, JsonStream }
import ./shares { Residents }

// The JSON is sound so far, but it isn't a collection that can be mapped.
pub table BadCollection | message: Str {
  wrong_members         | "expected a FeatureCollection, with one array of features"
  wrong_crs             | "the collection's crs doesn't name WGS 84. Export it as WGS 84 (EPSG:4326)"
}

// Calls `visit` with each building and its geometry. The collection's type or crs may come last,
// so nothing is certain until this returns.
pub fn each_feature<E>(take source: io.Reader, visit: fn(Building, Node) fails E) {
  var document = JsonStream(source), has_type = false, has_features = false
  document.each_member((edit stream, name) => match name {
    "type" => {
      has_type = stream.read_value().root().as_text() is some("FeatureCollection")
      if not has_type { fail BadCollection.wrong_members }
    }
    "features" => {
      if has_features { fail BadCollection.wrong_members }
      has_features = true
      read_features(edit stream, visit)
    }
    "crs" => check_crs(edit stream)
    else => stream.skip_value()
  })

  document.finish()
  if not (has_type and has_features) { fail BadCollection.wrong_members }
}

// Degrees in another datum would be projected without a fault, but to the wrong place.
fn check_crs(edit stream: JsonStream) {
  if stream.skip_null() { return }
  if stream.read_text_at(["properties", "name"]) is some(name) and names_wgs_84(name) { return }
  fail BadCollection.wrong_crs
}

const crs_separators = ascii_set(":/")

fn names_wgs_84(name: Str) -> Bool {
  name.split_in(crs_separators).last() is some(code)
    and code.upper_ascii() is "CRS84" | "4326" | "4979"
}

fn read_features<E>(edit features: JsonStream, visit: fn(Building, Node) fails E) {
  var line = 0
  features.each_item((edit stream) => {
    line += 1
    feature = stream.read_value() catch BrokenJson(e) { fail BadInput { line, message: e.message } }
    if feature.at("type").as_text() is not some("Feature") {
      fail BadInput { line, message: "expected a Feature" }
    }

    properties = feature.at("properties")
    if properties.has_value() and properties.as_object() is none {
      fail BadInput { line, message: "properties must be an object or null" }
    }

    id = id_text(values_named(properties, "id").first() else feature.at("id"))
    visit(Building { id, line, residents: residents_in(properties, line) }, feature.at("geometry"))
  })
}

// A property that's null is as good as absent.
fn values_named(properties: Node, name: Str) -> List<Node> {
  var values = List<Node>()
  for member in properties.as_object() else json.no_members {
    if is_named(member.name, name) and member.value.has_value() { values.push(member.value) }
  }

  values
}

fn id_text(id: Node) -> Text {
  if id.as_text() is some(text) { text } else if id.has_value() { id.json() } else { "" }
}

fn residents_in(properties: Node, line: Int) -> Residents? {
  values = values_named(properties, "residents")
  if values.size > 1 {
    fail BadInput { line, message: "two properties are named residents" }
  }

  value = try values.first()
  if value.as_text() is some(text) { return read_residents(text, line) }
  value.decimal(0, shares.max_residents, places: 0) catch _ { fail bad_residents(line) }
}
