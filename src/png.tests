import random

// A reader for the fixed codes, written from the tables in RFC 1951. test/ also tries the built
// program's pictures on zlib.
const length_bases = [
  3, 4, 5, 6, 7, 8, 9, 10, 11, 13, 15, 17, 19, 23, 27, 31, 35, 43, 51, 59, 67, 83, 99, 115, 131,
  163, 195, 227, 258,
]

const distance_bases = [
  1, 2, 3, 4, 5, 7, 9, 13, 17, 25, 33, 49, 65, 97, 129, 193, 257, 385, 513, 769, 1025, 1537, 2049,
  3073, 4097, 6145, 8193, 12_289, 16_385, 24_577,
]

type Reader { bytes: List<u8>, at: Int }

fn Reader.number(edit self, count: Int) -> Int {
  var number = 0
  for bit in 0..count {
    number |= ((Int(@bytes[@at / 8]) >> (@at % 8)) & 1) << bit
    @at += 1
  }

  number
}

fn Reader.code(edit self, count: Int, start: Int = 0) -> Int {
  var code = start
  for _ in 0..count { code = 2 * code + @number(1) }
  code
}

fn Reader.symbol(edit self) -> Int {
  short = @code(7)
  if short < 24 { return 256 + short }
  longer = @code(1, short)
  if longer < 192 { return longer - 48 }
  if longer < 200 { 280 + longer - 192 } else { 144 + @code(1, longer) - 400 }
}

fn inflate(file: [u8]) -> List<u8> {
  var reader = Reader { bytes: [], at: 19 }, at = 8, out = List<u8>()
  while at < file.size {
    size = Int(file.load_be32(at))
    if file[at + 4..].starts_with("IDAT") { reader.bytes.extend(file[at + 8..][..size]) }
    at += size + 12
  }

  loop {
    symbol = reader.symbol()
    if symbol == 256 { return out }
    if symbol < 256 {
      out.push(u8(symbol))
      continue
    }

    extra = if symbol < 265 or symbol == 285 { 0 } else { (symbol - 261) / 4 }
    length = length_bases[symbol - 257] + reader.number(extra)
    code = reader.code(5)
    distance = distance_bases[code] + reader.number(max(code / 2 - 1, 0))
    for _ in 0..length { out.push(out[out.size - distance]) }
  }
}

fn check_round_trip(width: Side, height: Side, longest_run: Int, seed: Int) {
  var rng = random.new(seed), row = List.filled(width, u8(0)), expected = List<u8>()
  var encoder = Encoder.new(width, height, [0xffffff])
  for _ in 0..height {
    for _ in 0..1 + width / longest_run {
      from = rng.below(width)
      row[from..min(from + rng.below(longest_run), width)].fill(u8(rng.below(256)))
    }

    encoder.add_row(row)
    expected.push(0)
    expected.extend(row)
  }

  expect inflate(encoder.finish()) == expected
}

test "a picture reads back as it was written" (width: u8, longest_run: u8, seed: u16) {
  check_round_trip(3 * Int(width) + 1, 4, 2 * Int(longest_run) + 1, seed)
}

test "so does one with several chunks, or with rows too long to refer back to" {
  check_round_trip(each(32_767, 32_768), 6, 4, 1)
}

test "the checksum is the one in zlib" {
  var adler = Adler {}
  adler.add("Wikipedia")
  expect adler.value() == 0x11e6_0398
}

test "the checksum of a long row is the one that a byte at a time gives" (size: u16, seed: u16) {
  var rng = random.new(seed), adler = Adler {}, sum = 1, sum_of_sums = 0
  bytes = List.filled_by(size % 10_000, _ => u8(255 - rng.below(1 + seed % 256)))
  for byte in bytes {
    sum = (sum + byte) % 65_521
    sum_of_sums = (sum_of_sums + sum) % 65_521
  }

  adler.add(bytes)
  expect adler == Adler { sum, sum_of_sums }
}
