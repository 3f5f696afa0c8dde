// Writes a PNG with a palette, a row at a time, without ever holding its pixels.
import crc
import ./zlib { Compressor }

// The format's own limit on the width and the height.
pub const max_side = 0x7fff_ffff
pub type Side = Int where 1 <= it <= max_side

// Pixels of one colour in a row. Those in no span have colour 0, which is transparent.
pub data Span { start: Size, length: Size, colour: u8 }

const chunk_size = 65_536

pub type Encoder { width: Side, rows_left: Size, compressor: Compressor }

// `palette` has the red, green and blue of each colour.
pub fn start<E>(width: Side, height: Side, palette: [u8], write: fn([u8]) fails E) -> Encoder {
  require palette.size == 3 * 256

  var header = List<u8>()
  header.put_be32(u32(width))
  header.put_be32(u32(height))
  header.extend([8, 3, 0, 0, 0])  // Eight bits to a pixel, from a palette, and not interlaced.

  write([0x89, 'P', 'N', 'G', '\r', '\n', 0x1a, '\n'])
  write(chunk("IHDR", header))
  write(chunk("PLTE", palette))
  write(chunk("tRNS", [0]))
  Encoder { width, rows_left: height, compressor: Compressor() }
}

// The spans go from left to right, and don't overlap.
pub fn Encoder.add_row<E>(edit self, spans: [Span], write: fn([u8]) fails E) {
  @rows_left -= 1
  @compressor.add_run(0, 1)  // The row isn't filtered.
  var x = 0
  for span in spans {
    @compressor.add_run(0, span.start - x)
    @compressor.add_run(span.colour, span.length)
    x = span.start + span.length
  }

  @compressor.add_run(0, @width - x)
  if @compressor.output.size >= chunk_size {
    write(chunk("IDAT", @compressor.output))
    @compressor.output.clear()
  }
}

// Any rows that haven't been added are transparent.
pub fn Encoder.finish<E>(edit self, write: fn([u8]) fails E) {
  while @rows_left > 0 { @add_row([], write) }
  @compressor.finish()
  write(chunk("IDAT", @compressor.output))
  write(chunk("IEND", []))
}

fn chunk(name: Str, body: [u8]) -> List<u8> {
  var bytes = List<u8>()
  bytes.put_be32(u32(body.size))
  bytes.extend(name)
  bytes.extend(body)
  bytes.put_be32(crc.crc32(0, bytes[4..]))
  bytes
}
