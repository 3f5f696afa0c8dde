import ./png_reader

fn expect_round_trip(width: Side, rows: [List<Span>]) {
  var file = List<u8>(), expected = List.filled(rows.size + 1, List.filled(width, u8(0)))
  var encoder = start(width, rows.size + 1, [u8(0); 768], bytes => file.extend(bytes))
  for y, spans in rows {
    encoder.add_row(spans, bytes => file.extend(bytes))
    for span in spans {
      expected[y][span.start..span.start + span.length].fill(span.colour)
    }
  }

  encoder.finish(bytes => file.extend(bytes))
  expect png_reader.pixels(file) == expected
}

test "spans of every colour and length read back" {
  rows: List<List<Span>> =
    List.filled_by(600, n => [Span { start: n % 3, length: n, colour: u8.wrap(n) }])
  expect_round_trip(601, rows)
}

test "an image that takes several chunks reads back" {
  row = List.filled_by(400, x => Span { start: x, length: 1, colour: u8.wrap(7 * x) })
  expect_round_trip(400, List.filled(400, row))
}
