import system { FakeStdin }

// Each building's number, id and residents, or else the mistake.
fn outcome_of(text: Str) -> Text {
  var found = List<Text>()
  with Stdin = FakeStdin.new(text) {
    each_feature(io.stdin(), (building, _) => {
      residents = if building.residents is some(given) { "{given}" } else { "" }
      found.push("{building.line},{building.id},{residents}")
    }) catch e {
      return match e {
        BadInput(bad) => "{bad.line}: {bad.message}"
        BadCollection(bad) => bad.message
        BrokenJson(broken) => broken.message
        io.Error(error) => panic("{error}")
      }
    }
  }

  found.join(" ")
}

fn collection(features: Str) -> Text {
  `{"type":"FeatureCollection","features":[` + features + "]}"
}

fn with_members(members: Str) -> Text {
  outcome_of(collection(`{"type":"Feature",` + members + "}"))
}

fn with_residents(value: Str) -> Text { with_members(`"properties":{"residents":` + value + "}") }

test "the id is the property, or else the feature's, or else blank" {
  expect with_members(`"id":"way/1","properties":{"residents":1,"ID":"caf\u00e9"}`) == "1,café,1"
  expect with_members(`"id":"way/1","properties":{"residents":1,"id":""}`) == "1,,1"
  expect with_members(`"id":"way/1","properties":{"residents":1,"id":null}`) == "1,way/1,1"
  expect with_members(`"properties":{"residents":1,"@id":"a"},"id":1.50E+30`) == "1,1.50E+30,1"
  expect with_members(`"properties":{"residents":1,"Id":null,"id":[true],"ID":2}`) == "1,[true],1"
  expect with_members(`"properties":{"residents":1},"id":null`) == "1,,1"
}

test "residents are a whole value, or a string that's read as in CSV" {
  for twelve in ["12", "12.000", "1.2e1", "1200E-2", `" 12.0 "`, `null,"RESIDENTS":12`] {
    expect with_residents(twelve) == "1,,12"
  }

  for zero in ["0", "-0.0", "0e99999999999999999999"] { expect with_residents(zero) == "1,,0" }
  expect with_residents("1e12") == "1,,1000000000000"
  expect with_residents("12.{"0".repeat(400)}") == "1,,12"
}

test "residents that are null or absent are blank" {
  for value in ["null", `""`, `" "`] { expect with_residents(value) == "1,," }
  for members in [`"properties":{}`, `"properties":null`, `"residents":4`] {
    expect with_members(members) == "1,,"
  }
}

test "other residents stop the run" {
  value = each(
    "-1",
    "2.5",
    "1.00000000000000000001",
    "1e-999",
    "1e999",
    "1000000000001",
    `"1e1"`,
    "true",
    "[1]",
  )
  expect with_residents(value) == "1: residents must be a whole number from 0 to 1,000,000,000,000"
  expect with_residents(`1,"Residents":2`) == "1: two properties are named residents"
}

const home = `{"type":"Feature","properties":{"residents":4}}`

test "members come in any order, and unused ones are ignored" {
  deep = "{"[".repeat(500)}{"]".repeat(500)}"
  unused = `"a":{"type":7,"features":[1],"residents":9},"a":` + deep
  feature = "\{{unused},\"properties\":\{{unused},\"residents\":2},\"type\":\"Feature\"}"
  expect outcome_of(
    "\{\"features\":[{home},{feature}],{unused}," + `"t\u0079pe":"FeatureCollection"}`
  ) == "1,,4 2,,2"
  expect outcome_of(collection("")) == ""
}

test "only a FeatureCollection is read" {
  text = each(
    `{}`,
    home,
    `{"features":[]}`,
    `{"type":"FeatureCollection"}`,
    `{"features":[],"type":"Feature"}`,
    `{"features":[],"features":[],"type":"FeatureCollection"}`,
  )
  expect outcome_of(text) == "expected a FeatureCollection, with one array of features"
  expect outcome_of(`{"features":null}`) == "expected an array, at byte 13 of the JSON"
  expect outcome_of(collection("") + ",") == "expected the end of the input, at byte 43 of the JSON"
}

test "a mistake in a feature has its number" {
  for other in ["null", "[]", `{"type":"Polygon"}`, `{"properties":{"residents":4}}`] {
    expect outcome_of(collection("{home},{other}")) == "2: expected a Feature"
  }

  expect outcome_of(collection("{home},")) == "2: expected a value, at byte 89 of the JSON"
  expect with_members(`"properties":"residents=4"`) == "1: properties must be an object or null"
}

test "a collection that's cut short is refused" {
  text = collection("{home},{home}")
  expect outcome_of(text[..each(0..text.size)]).ends_with("of the JSON")
}
