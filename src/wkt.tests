fn twice_area(text: [u8]) -> i128 { parse(text).twice_area }

fn millimetres(text: Str) -> Int {
  var parser = Parser { text: text.bytes }
  parser.coordinate()
}

test "a courtyard is subtracted, whichever way the rings were traced" {
  roof = each("0 0,4 0,4 4,0 4,0 0", "0 0,0 4,4 4,4 0,0 0")
  courtyard = each("1 1,2 1,2 2,1 2,1 1", "1 1,1 2,2 2,2 1,1 1")
  expect twice_area("POLYGON (({roof}),({courtyard}))") == 30_000_000
}

test "each way of writing a polygon" {
  expect twice_area(" polygon( ( 0 0 , 1 0,\n1 0, 1 1, 0 0 ) ) ") == 1_000_000
  expect twice_area("POLYGON Z ((0 0 1700,1 0 1700,1 1 1702.5,0 0 1700))") == 1_000_000
  expect twice_area("MULTIPOLYGON (((0 0,1 0,1 1,0 0)),((5 5,5 6,6 6,5 5)))") == 2_000_000
  expect twice_area(each("POLYGON EMPTY", "MultiPolygon EMPTY")) == 0
}

test "only a height may be nan, and only as a whole word" {
  nan = each("nan", "NAN", "NaN")
  expect twice_area("POLYGON Z ((0 0 {nan},1 0 {nan} ,1 1 5,0 0  {nan}))") == 1_000_000
  expect twice_area("POLYGON Z ((0 0 {nan}1))") fails Unreadable { mistake: :no_number, offset: 16 }
  expect twice_area("POLYGON Z ((0 {nan} 1))") fails Unreadable { mistake: :no_number, offset: 14 }
}

test "coordinates are rounded to the millimetre" {
  expect millimetres("9854321.123499999999999999999999") == 9_854_321_123
  expect millimetres("0.9995") == 1000
  expect millimetres("-.0005") == -1
  expect millimetres("+7.") == 7000
  expect millimetres("-100000000") == -grid.max_coordinate
  expect millimetres(each("100000000.001", "99999999999999999999999")) fails Unreadable {
    mistake: :too_far,
    ..,
  }

  expect millimetres(each("", "-", ".", "1e3", "1.2.3", "1-2", "NaN")) fails Unreadable {
    mistake: :no_number,
    ..,
  }
}

test "a coordinate reads back as it was written" (mm: Coordinate) {
  sign = if mm < 0 { "-" } else { "" }
  expect millimetres("{sign}{mm.abs() / 1000}.{(mm.abs() % 1000).zero_pad(3)}") == mm
}

test "a mistake is reported where it is" {
  expect twice_area("POINT (1 2)") fails Unreadable { mistake: :not_a_polygon, offset: 0 }
  expect twice_area("POLYGON (0 0)") fails Unreadable { mistake: :no_opening, offset: 9 }
  expect twice_area("POLYGON ((0 0 0))") fails Unreadable { mistake: :no_closing, offset: 14 }
  expect twice_area("POLYGON ((0 0,1 0,1 1))") fails Unreadable { mistake: :open_ring, offset: 22 }
  expect twice_area("POLYGON EMPTY x") fails Unreadable { mistake: :trailing_text, offset: 14 }
}

const sample = "MULTIPOLYGON Z (((0 0 1,-9.5 0 1,9 9 1,0 0 1),(1 1 1,2 1 1,2 2 1,1 1 1)),((5 5 0)))"

test "an outline that's cut short is refused" {
  expect twice_area(sample.bytes[..each(0..sample.size)]) fails Unreadable { .. }
}

test "a damaged outline doesn't cause a panic" (damage: List<(u8, u8)>) {
  var text = copy sample.bytes
  for (position, byte) in damage {
    text[Int(position) % text.size] = byte
    _ = twice_area(text) catch e { expect e.offset is some(at) and at <= text.size }
  }
}

const nairobi = Zone { number: 37, hemisphere: :south }

test "degrees keep all their places" {
  rings =
    parse_degrees("POLYGON Z ((+36.123456789012 -.5 nan,37. 0 9,36.123456789012 -0.5 1))", nairobi)
  first = Degrees { longitude: 36.123456789012, latitude: -0.5 }
  expect rings == [
    utm.Ring { corners: [first, Degrees { longitude: 37.0, latitude: 0.0 }, first], kind: :roof },
  ]
}

test "a mistake in the grammar is the same in degrees as in metres" {
  at = each(0..sample.size)
  text =
    "{sample[..at]}{each("", " ", ".", "-", "+", "e3", "nan", ",", "(", ")")}{sample[at + 1..]}"
  in_metres = ("{parse(text).traced.map(ring => (ring.corners.size, ring.kind))}") catch e {
    e.message()
  }

  in_degrees = ("{parse_degrees(text, nairobi).map(ring => (ring.corners.size, ring.kind))}") catch e {
    e.message()
  }

  expect in_degrees == in_metres
}
