// Reads back the PNGs that the program writes, a bit at a time, by the tables in RFC 1951.
import crc

const length_bases = [
  3, 4, 5, 6, 7, 8, 9, 10, 11, 13, 15, 17, 19, 23, 27, 31, 35, 43, 51, 59, 67, 83, 99, 115, 131,
  163, 195, 227, 258,
]

const length_bits = [
  0, 0, 0, 0, 0, 0, 0, 0, 1, 1, 1, 1, 2, 2, 2, 2, 3, 3, 3, 3, 4, 4, 4, 4, 5, 5, 5, 5, 0,
]

type Bits { bytes: [u8], at: Int }

fn Bits.next(edit self, count: Int = 1) -> Int {
  var value = 0
  for place in 0..count {
    value |= ((Int(@bytes[@at / 8]) >> (@at % 8)) & 1) << place
    @at += 1
  }

  value
}

fn Bits.symbol(edit self) -> Int {
  var code = 0
  for _ in 0..7 { code = 2 * code + @next() }
  if code <= 0b0010111 { return 256 + code }
  code = 2 * code + @next()
  if code <= 0b10111111 { return code - 0b00110000 }
  if code <= 0b11000111 { return 280 + code - 0b11000000 }
  144 + 2 * code + @next() - 0b110010000
}

fn inflate(stream: [u8]) -> List<u8> {
  var bits = Bits { bytes: stream, at: 19 }, bytes = List<u8>()
  loop {
    symbol = bits.symbol()
    if symbol == 256 { break }
    if symbol < 256 {
      bytes.push(u8(symbol))
      continue
    }

    length = length_bases[symbol - 257] + bits.next(length_bits[symbol - 257])
    expect bits.next(5) == 0
    bytes.grow_by(length, bytes[bytes.size - 1])
  }

  var a = 1, b = 0
  for byte in bytes {
    a = (a + byte) % 65_521
    b = (b + a) % 65_521
  }

  expect stream[bits.at.ceil_div(8)..] == u32(b * 65_536 + a).be_bytes()
  bytes
}

// Returns each row's colours, from the top.
pub fn pixels(file: [u8]) -> List<List<u8>> {
  var stream = List<u8>(), at = 8
  while at < file.size {
    end = at + 8 + file.load_be32(at)
    expect crc.crc32(0, file[at + 4..end]) == file.load_be32(end)
    if file[at + 4..].starts_with("IDAT") { stream.extend(file[at + 8..end]) }
    at = end + 4
  }

  bytes = inflate(stream)
  stride = Int(file.load_be32(16)) + 1
  expect bytes.size == stride * file.load_be32(20)
  bytes.chunks(stride).map(row => copy row[1..])
}
