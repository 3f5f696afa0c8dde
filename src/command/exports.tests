// Writes GeoJSON exports for the other tests in this folder.
import server/scenarios { CommandResult, run_command, write_file }

// Four geometries in Nairobi, which is in the zone 37S.
pub const house = `
  {"type":"Polygon","coordinates":[
    [[36.789,-1.313],[36.78904,-1.313],[36.78904,-1.31296],[36.789,-1.31296],[36.789,-1.313]]]}
  `
pub const compound = `
  {"type":"Polygon","coordinates":[
    [[36.7892,-1.313],[36.7893,-1.313],[36.7893,-1.3129],[36.7892,-1.3129],[36.7892,-1.313]],
    [[36.78923,-1.31297],[36.78927,-1.31297],[36.78927,-1.31293],[36.78923,-1.31293],
      [36.78923,-1.31297]]]}
  `
pub const two_parts = `
  {"type":"MultiPolygon","coordinates":[
    [[[36.7895,-1.313],[36.78953,-1.313],[36.78953,-1.31297],[36.7895,-1.31297],[36.7895,-1.313]]],
    [[[36.78955,-1.313],[36.78957,-1.313],[36.78957,-1.31297],[36.78955,-1.31297],
      [36.78955,-1.313]]]]}
  `
pub const bow_tie = `
  {"type":"Polygon","coordinates":[
    [[36.78984,-1.313],[36.7898,-1.313],[36.78984,-1.31296],[36.7898,-1.31296],[36.78984,-1.313]]]}
  `

// Each feature is its properties and its geometry.
pub fn export(features: [(Str, Str)]) -> Text {
  texts = features.map(((properties, shape)) => {
    "\{\"type\":\"Feature\",\"id\":\"way/1\",\"properties\":{properties},\"geometry\":{shape}}"
  })

  "\{\"type\":\"FeatureCollection\",\"features\":[{texts.join(",")}]}"
}

pub fn run_export(text: Str, options: Str = "") -> CommandResult {
  write_file("export", text)
  run_command("export --cell 10 --out map --utm 37S {options}")
}

pub fn bracketed(brackets: Str, items: [Text]) -> Text {
  "{brackets[..1]}{items.join(",")}{brackets[1..]}"
}
