// Reads the kind of PNG that a canvas saves, so that a test can look at a downloaded chart. This
// copy of Stet has no library for that. The formats are in RFC 2083 and RFC 1951.
import test_tabs { TestColor }
import cursor/low_bits { Reader }

// Each of `rows` has four bytes to a pixel.
pub data Bitmap { width: Int, rows: List<List<u8>> }

pub fn Bitmap.color_at(self, x: Int, y: Int) -> TestColor {
  pixel = @rows[y][4 * x..]
  TestColor { r: pixel[0], g: pixel[1], b: pixel[2], a: pixel[3] }
}

pub fn read_png(file: [u8]) -> Bitmap {
  // It has eight bits each of red, green, blue and alpha, and isn't interlaced.
  expect file[1..4] == "PNG".bytes and file[24..29] == [8, 6, 0, 0, 0]

  var packed = List<u8>(), at = 8
  while at < file.size {
    size = number_at(file, at)
    if file[at + 4..at + 8] == "IDAT".bytes { packed.extend(file[at + 8..at + 8 + size]) }
    at += size + 12
  }

  width = number_at(file, 16)
  var rows = List<List<u8>>(), above = List.filled(4 * width, u8(0))
  for line in inflate(packed[2..]).chunks(4 * width + 1) {
    above = unfilter(line[0], line[1..], above)
    rows.push(above)
  }

  expect rows.size == number_at(file, 20)
  Bitmap { width, rows }
}

fn number_at(file: [u8], at: Int) -> Int { file.be32(at) else panic("the file is cut short") }

// Each byte is saved as its difference from a guess, which the filter makes from its neighbors.
fn unfilter(filter: u8, differences: [u8], above: [u8]) -> List<u8> {
  var row = List<u8>()
  for at, difference in differences {
    up = Int(above[at])
    (left, corner) = if at < 4 { (0, 0) } else { (Int(row[at - 4]), Int(above[at - 4])) }
    guess = match filter {
      0 => 0
      1 => left
      2 => up
      3 => (left + up) / 2
      else => [left, up, corner].min_by(near => (left + up - corner - near).abs()) else 0
    }

    row.push(u8.wrap(guess + difference))
  }

  row
}

// A Huffman code, as the symbols that have each length, from the shortest.
data Code { by_length: List<List<Int>> }

fn Code.new(lengths: [Int]) -> Code {
  var by_length = List.filled(15, List<Int>())
  for symbol, length in lengths {
    if length > 0 { by_length[length - 1].push(symbol) }
  }

  Code { by_length }
}

fn Code.next(self, edit bits: Reader) -> Int {
  var rank = 0
  for symbols in @by_length {
    rank = 2 * rank + bits.unsigned(1)
    if rank < symbols.size { return symbols[rank] }
    rank -= symbols.size
  }

  panic("no symbol has these bits")
}

fn inflate(packed: [u8]) -> List<u8> {
  var bits = low_bits.reader(packed), bytes = List<u8>()
  loop {
    is_last = bits.unsigned(1) == 1
    match bits.unsigned(2) {
      0 => {
        _ = bits.align()
        size = bits.unsigned(16)
        bits.skip(16)
        for _ in 0..size { bytes.push(u8(bits.unsigned(8))) }
      }
      1 => {
        lengths = List.filled(144, 8) + List.filled(112, 9) + List.filled(24, 7) + List.filled(8, 8)
        inflate_block(edit bits, edit bytes, Code(lengths), Code(List.filled(30, 5)))
      }
      else => {
        (literals, distances) = read_codes(edit bits)
        inflate_block(edit bits, edit bytes, literals, distances)
      }
    }

    if is_last { return bytes }
  }
}

fn read_codes(edit bits: Reader) -> (Code, Code) {
  literal_count = bits.unsigned(5) + 257
  count = literal_count + bits.unsigned(5) + 1
  order = [16, 17, 18, 0, 8, 7, 9, 6, 10, 5, 11, 4, 12, 3, 13, 2, 14, 1, 15]
  var length_lengths = List.filled(19, 0), lengths = List<Int>()
  for symbol in order[..bits.unsigned(4) + 4] { length_lengths[symbol] = bits.unsigned(3) }

  code = Code(length_lengths)
  while lengths.size < count {
    (length, times) = match code.next(edit bits) {
      16 => (lengths[lengths.size - 1], 3 + bits.unsigned(2))
      17 => (0, 3 + bits.unsigned(3))
      18 => (0, 11 + bits.unsigned(7))
      plain => (plain, 1)
    }

    lengths.grow_by(times, length)
  }

  (Code(lengths[..literal_count]), Code(lengths[literal_count..]))
}

fn inflate_block(edit bits: Reader, edit bytes: List<u8>, literals: Code, distances: Code) {
  loop {
    symbol = literals.next(edit bits)
    if symbol == 256 { return }
    if symbol < 256 {
      bytes.push(u8(symbol))
      continue
    }

    length = if symbol == 285 { 258 } else { 3 + widen(edit bits, symbol - 257, 4) }
    far = distances.next(edit bits)
    distance = 1 + widen(edit bits, far, 2)
    for _ in 0..length { bytes.push(bytes[bytes.size - distance]) }
  }
}

// Each `group` of symbols, after the first two, takes one more bit to say just what it stands for.
fn widen(edit bits: Reader, symbol: Int, group: Int) -> Int {
  if symbol < 2 * group { return symbol }
  extra = symbol / group - 1
  ((group + symbol % group) << extra) + bits.unsigned(extra)
}

// Python's zlib packed this, with each of the five filters and each of the three kinds of block.
const pattern: [u8] = embed "golden/pattern.png"

test "a PNG is read back pixel for pixel" {
  bitmap = read_png(pattern)
  expect bitmap.width == 16 and bitmap.rows.size == 10
  for y in 0..10 {
    for x in 0..16 {
      (r, g, b) = ((x * x + 7 * y) % 4 * 60, (x + y) % 3 * 100, if x < y { 200 } else { 30 })
      expect bitmap.color_at(x, y) == TestColor { r, g, b, a: 255 }
    }
  }
}
