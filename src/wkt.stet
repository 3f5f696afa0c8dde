// Reads a POLYGON or a MULTIPOLYGON in well-known text (WKT), in metres or in degrees.
import ./faults { Mistake, Unreadable }
import ./grid { Coordinate }
import ./outline { Outline, Point, RingKind }
import ./utm { Degrees, Zone }

type Parser { text: [u8], at: Size = 0, has_heights: Bool = false }

pub fn parse(text: [u8]) -> Outline {
  var outline = Outline()
  each_ring(text, (edit parser, kind) => {
    corners = parser.corners((edit rest) => Point { x: rest.coordinate(), y: rest.coordinate() })
    if corners[0] != corners[corners.size - 1] { fail parser.error(:open_ring) }
    outline.add_ring(corners, kind)
  })

  outline
}

pub fn parse_degrees(text: [u8], zone: Zone) -> List<utm.Ring> {
  var rings = List<utm.Ring>()
  each_ring(text, (edit parser, kind) => {
    corners =
      parser.corners((edit rest) => Degrees { longitude: rest.degrees(), latitude: rest.degrees() })
    ring = utm.Ring { corners, kind }
    if not zone.closes(ring) { fail parser.error(:open_ring) }
    rings.push(ring)
  })

  rings
}

fn each_ring(text: [u8], read_ring: fn(edit Parser, RingKind) fails Unreadable) {
  var parser = Parser { text }
  is_multiple = parser.eat_word("MULTIPOLYGON")
  if not is_multiple and not parser.eat_word("POLYGON") { fail parser.error(:not_a_polygon) }

  parser.has_heights = parser.eat_word("Z")
  if not parser.eat_word("EMPTY") {
    if is_multiple { parser.open_list() }
    loop {
      parser.polygon(read_ring)
      if not is_multiple or parser.ends_list() { break }
    }
  }

  parser.skip_spaces()
  if parser.at < text.size { fail parser.error(:trailing_text) }
}

fn Parser.polygon(edit self, read_ring: fn(edit Parser, RingKind) fails Unreadable) {
  @open_list()
  var kind = RingKind.roof
  loop {
    read_ring(edit self, kind)
    if @ends_list() { break }
    kind = :courtyard
  }
}

// Reads one ring. `read_corner` takes the two numbers that come before any height.
fn Parser.corners<T>(edit self, read_corner: fn(edit Parser) -> T fails Unreadable) -> List<T> {
  var corners = List<T>()
  corners.reserve(8)  // Most rings then never have to grow.
  @open_list()
  loop {
    corner = read_corner(edit self)
    if @has_heights { @skip_height() }
    corners.push(corner)
    if @ends_list() { return corners }
  }
}

const decimal_digits = ascii_set("0123456789")

fn Parser.degrees(edit self) -> F64 {
  @skip_spaces()
  start = if @text.get(@at) is some('-' | '+') { @at + 1 } else { @at }
  point = @text.skip(start, decimal_digits)
  end = if @text.get(point) == '.' { @text.skip(point + 1, decimal_digits) } else { point }
  has_digits = point > start or end > point + 1
  if not has_digits or not ends_number(@text, end) { fail @error(:no_number) }

  degrees = utm.read_angle(@text[@at..end])
  @at = end
  degrees
}

// A GIS writes a height that it doesn't know as nan.
fn Parser.skip_height(edit self) {
  @skip_spaces()
  start = @at
  if @eat_word("nan") and ends_number(@text, @at) { return }
  @at = start
  _ = @coordinate()
}

// Reads metres as the nearest number of millimetres. Halves round away from zero.
fn Parser.coordinate(edit self) -> Coordinate {
  @skip_spaces()
  text = @text
  var at: Int = @at, digits = 0, metres = 0
  is_negative = text.get(at) == '-'
  if is_negative or text.get(at) == '+' { at += 1 }

  while at < text.size and text[at].is_digit() {
    metres = metres * 10 + Int(text[at] - '0')
    if metres > grid.max_coordinate / 1000 { fail @error(:too_far) }
    digits += 1
    at += 1
  }

  // Only four decimal places can affect the rounding.
  var tenths_of_mm = metres * 10_000
  if text.get(at) == '.' {
    at += 1
    var place = 1000
    while at < text.size and text[at].is_digit() {
      tenths_of_mm += place * Int(text[at] - '0')
      place /= 10
      digits += 1
      at += 1
    }
  }

  if digits == 0 or not ends_number(text, at) { fail @error(:no_number) }

  mm = (tenths_of_mm + 5) / 10
  coordinate = Coordinate.of(if is_negative { -mm } else { mm }) else fail @error(:too_far)
  @at = at
  coordinate
}

fn ends_number(text: [u8], at: Int) -> Bool {
  at >= text.size or text[at].is_space() or text[at] is ',' | ')'
}

fn Parser.open_list(edit self) {
  if not @eat('(') { fail @error(:no_opening) }
}

// Consumes the comma or the bracket that follows an item, and returns true for the bracket.
fn Parser.ends_list(edit self) -> Bool {
  if @eat(',') { return false }
  if not @eat(')') { fail @error(:no_closing) }
  true
}

fn Parser.eat(edit self, mark: u8) -> Bool {
  @skip_spaces()
  if @text.get(@at) != mark { return false }
  @at += 1
  true
}

fn Parser.eat_word(edit self, word: Str) -> Bool {
  @skip_spaces()
  if not @text[@at..].first_items(word.size).equals_no_case_ascii(word) { return false }
  @at += word.size
  true
}

fn Parser.skip_spaces(edit self) {
  while @at < @text.size and @text[@at].is_space() { @at += 1 }
}

fn Parser.error(self, mistake: Mistake) -> Unreadable { Unreadable { mistake, offset: @at } }
