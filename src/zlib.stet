// Writes a zlib stream (RFC 1950 and 1951) from runs of equal bytes.
//
// Most of a map is empty, so repeating the last byte is all the compression that it needs. The
// stream is one block, in DEFLATE's fixed codes.

const end_of_block = 256
const longest_repeat = 258
const adler_modulus = 65_521

pub type Compressor {
  // The caller may take bytes out of this at any time.
  pub output: List<u8> = [0x78, 0x01],
  bits: Int = 0,
  bit_count: Int = 0,
  sum: Int = 1,
  sum_of_sums: Int = 0,
}

pub fn Compressor.new() -> Compressor {
  var compressor = Compressor {}
  compressor.put_bits(0b011, 3)  // This is the last block, and has fixed codes.
  compressor
}

pub fn Compressor.add_run(edit self, byte: u8, count: Size) {
  if count == 0 { return }
  @put_symbol(byte)
  @add_to_checksum(byte, 1)

  var remaining = count - 1
  while remaining > 0 {
    length = if remaining < 3 { 1 } else { min(remaining, longest_repeat) }
    if length == 1 { @put_symbol(byte) } else { @put_repeat(length) }
    @add_to_checksum(byte, length)
    remaining -= length
  }
}

pub fn Compressor.finish(edit self) {
  @put_symbol(end_of_block)
  @put_bits(0, (8 - @bit_count) % 8)
  @output.put_be16(u16(@sum_of_sums))
  @output.put_be16(u16(@sum))
}

// Adler-32, for `count` equal bytes at once.
fn Compressor.add_to_checksum(edit self, byte: Int, count: Int) {
  @sum_of_sums = (@sum_of_sums + count * @sum + byte * count * (count + 1) / 2) % adler_modulus
  @sum = (@sum + count * byte) % adler_modulus
}

fn Compressor.put_repeat(edit self, length: Int) {
  require 3 <= length <= longest_repeat

  if length == longest_repeat {
    @put_symbol(285)
  } else {
    // A symbol gives the top three bits of `excess`, and the others follow it.
    excess = length - 3
    extra_bits = max(Int(u8(excess).bit_width()) - 3, 0)
    @put_symbol(257 + 4 * extra_bits + (excess >> extra_bits))
    @put_bits(excess % (1 << extra_bits), extra_bits)
  }

  @put_bits(0, 5)  // The code for a distance of one byte.
}

fn Compressor.put_symbol(edit self, symbol: Int) {
  (code, width) = match symbol {
    0..=143 => (0x30 + symbol, 8)
    144..=255 => (0x190 + symbol - 144, 9)
    256..=279 => (symbol - 256, 7)
    else => (0xc0 + symbol - 280, 8)
  }

  // Unlike everything else, a code is written from its highest bit down.
  @put_bits(Int(u16(code).reverse_bits()) >> (16 - width), width)
}

fn Compressor.put_bits(edit self, value: Int, width: Int) {
  @bits |= value << @bit_count
  @bit_count += width
  while @bit_count >= 8 {
    @output.push(u8.wrap(@bits))
    @bits >>= 8
    @bit_count -= 8
  }
}

test "short streams are the same as zlib's own" {
  var empty = Compressor(), letter = Compressor()
  letter.add_run('a', 1)
  empty.finish()
  letter.finish()
  expect empty.output == [0x78, 0x01, 0x03, 0x00, 0x00, 0x00, 0x00, 0x01]
  expect letter.output == [0x78, 0x01, 0x4b, 0x04, 0x00, 0x00, 0x62, 0x00, 0x62]
}
