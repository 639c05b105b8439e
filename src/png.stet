// Encodes a PNG with a palette, a row at a time.
//
// A map is mostly flat color, so the compressor only looks for two kinds of match: a run of one
// byte, and a stretch that's the same as the row above. It uses DEFLATE's fixed codes (RFC 1951).
import crc

pub type Side = Int where 1 <= it < 1 << 31

const min_match = 3
const max_match = 258
const max_distance = 32_768
const end_of_block = 256
const chunk_size = 1 << 16

// - `above`: the last row, with its filter byte. It's empty at first.
// - `compressed`: what's not yet in a chunk of `file`.
// - `rows`: the pixels that it has been given.
pub type Encoder {
  width: Side,
  rows_left: Size,
  file: List<u8>,
  above: List<u8> = [],
  compressed: Bits = Bits {},
  checksum: Adler = Adler {},
  pub readonly rows: ProofOnly<List<List<u8>>> = proof_only([]),
}

pub fn Encoder.new(width: Side, height: Side, palette: [u32]) -> Encoder {
  claim result.rows.size == 0

  var file: List<u8> = [0x89, 'P', 'N', 'G', '\r', '\n', 0x1a, '\n']
  format: [u8; 5] = [8, 3, 0, 0, 0]  // 8 bits for each pixel, which are an index into the palette
  add_chunk(edit file, "IHDR", concat([u32(width).be_bytes(), u32(height).be_bytes(), format]))
  add_chunk(edit file, "PLTE", palette.flat_map(rgb => copy rgb.be_bytes()[1..]))

  var encoder = Encoder { width, rows_left: height, file }
  encoder.compressed.add(0x0178, 16)  // zlib's header
  encoder.compressed.add(0b011, 3)    // the only block, with fixed codes
  encoder
}

pub fn Encoder.add_row(edit self, pixels: [u8]) {
  require pixels.size == @width, @rows_left > 0
  claim @rows == old @rows + [pixels]

  @rows = proof_only(@rows + [pixels])
  row = concat([[u8(0)], pixels])
  @checksum.add(row)
  @compressed.add_row(row, if row.size <= max_distance { @above } else { [] })
  @above = row
  @rows_left -= 1

  if @compressed.bytes.size >= chunk_size {
    add_chunk(edit @file, "IDAT", @compressed.bytes)
    @compressed.bytes.clear()
  }
}

pub fn Encoder.finish(take self) -> List<u8> {
  require @rows_left == 0

  @compressed.add_symbol(end_of_block)
  @compressed.add(0, (8 - @compressed.count) % 8)
  add_chunk(edit @file, "IDAT", concat([@compressed.bytes, @checksum.value().be_bytes()]))
  add_chunk(edit @file, "IEND", [])
  @file
}

fn add_chunk(edit file: List<u8>, kind: Str, contents: [u8]) {
  file.put_be32(u32(contents.size))
  file.extend(kind)
  file.extend(contents)
  file.put_be32(crc.crc32(crc.crc32(0, kind), contents))
}

// Whole bytes, and then `count` more bits in `pending`, lowest first.
type Bits { bytes: List<u8> = [], pending: Int = 0, count: Int = 0 }

inline fn Bits.add(edit self, bits: Int, count: Int) {
  @pending |= bits << @count
  @count += count
  while @count >= 8 {
    @bytes.push(u8(@pending & 0xff))
    (@pending, @count) = (@pending >> 8, @count - 8)
  }
}

// Unlike other fields, a Huffman code is sent from its highest bit.
inline fn Bits.add_code(edit self, code: Int, count: Int) {
  @add(Int(u16(code).reverse_bits()) >> (16 - count), count)
}

inline fn Bits.add_symbol(edit self, symbol: Int) {
  match symbol {
    0..=143 => @add_code(0x30 + symbol, 8)
    144..=255 => @add_code(0x190 + symbol - 144, 9)
    256..=279 => @add_code(symbol - 256, 7)
    else => @add_code(0xc0 + symbol - 280, 8)
  }
}

// A length or a distance is a code for its highest few bits, followed by the rest as they are.
fn Bits.add_match(edit self, length: Int, distance: Int) {
  if length == max_match {
    @add_symbol(285)
  } else {
    extra = max(u32(length - min_match).bit_width() - 3, 0)
    @add_symbol(257 + 4 * extra + ((length - min_match) >> extra))
    @add((length - min_match) & ((1 << extra) - 1), extra)
  }

  extra = max(u32(distance - 1).bit_width() - 2, 0)
  @add_code(2 * extra + ((distance - 1) >> extra), 5)
  @add((distance - 1) & ((1 << extra) - 1), extra)
}

// `above` is empty if it can't be referred to.
fn Bits.add_row(edit self, row: [u8], above: [u8]) {
  var at = 0
  while at < row.size {
    ahead = row[at..].first_items(max_match)
    run = if at == 0 { 0 } else { ahead.common_prefix(row[at - 1..]).size }
    same = if above.is_empty() { 0 } else { ahead.common_prefix(above[at..]).size }
    length = max(run, same)
    if length < min_match {
      @add_symbol(row[at])
      at += 1
    } else {
      @add_match(length, if run >= same { 1 } else { row.size })
      at += length
    }
  }
}

// The checksum of a zlib stream (RFC 1950).
type Adler { sum: Int = 1, sum_of_sums: Int = 0 }

// Each lane adds up every sixteenth byte.
simd fn Adler.add(edit self, bytes: [u8]) {
  for part in bytes.chunks(4096) {
    var sums = [u32(0); 16], earlier = [u32(0); 16]
    whole = part.size / 16 * 16
    for at in 0..whole by 16 {
      // A part is short enough that no lane's sums overflow.
      invariant every k in 0..16 { sums[k] <= 16 * at and earlier[k] <= 4096 * at }

      for k in 0..16 {
        (earlier[k], sums[k]) = (earlier[k] + sums[k], sums[k] + u32(part[at + k]))
      }
    }

    var sum = @sum, sum_of_sums = @sum_of_sums + whole * @sum
    for k in 0..16 {
      sum += sums[k]
      sum_of_sums += 16 * Int(earlier[k]) + (16 - k) * Int(sums[k])
    }

    for byte in part[whole..] {
      sum += byte
      sum_of_sums += sum
    }

    (@sum, @sum_of_sums) = (sum % 65_521, sum_of_sums % 65_521)
  }
}

fn Adler.value(self) -> u32 { u32((@sum_of_sums << 16) + @sum) }
