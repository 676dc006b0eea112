// Reads the PNG files that a canvas writes, so that a test can look at a saved picture.
import cursor/low_bits { Reader }

// `rows` has a filter's number before each row's pixels, as in the file.
pub type Image { pub readonly width: Int, pub readonly height: Int, rows: List<u8> }

const pixel_size = 4

// As in "#9fc3c6".
pub fn Image.color_at(self, x: Int, y: Int) -> Text {
  at = y * (1 + @width * pixel_size) + 1 + x * pixel_size
  "#{@rows[at].hex(2)}{@rows[at + 1].hex(2)}{@rows[at + 2].hex(2)}"
}

pub fn decode(file: [u8]) -> Image {
  if file[24..29] != [8, 6, 0, 0, 0] { panic("it should be 8-bit RGBA, and not interlaced") }
  var packed = List<u8>(), at = 8
  while file.be32(at) is some(size) {
    if file[at + 4..at + 8] == "IDAT".bytes { packed.extend(file[at + 8..at + 8 + size]) }
    at += size + 12
  }

  (width, height) = (file.be32(16) else panic("no width"), file.be32(20) else panic("no height"))
  var rows = inflate(packed[2..]) catch e { panic("its pixels are cut short: {e}") }
  unfilter(edit rows, 1 + width * pixel_size)
  Image { width, height, rows }
}

// Each byte is stored as its difference from a guess that's made from those left of and above it.
fn unfilter(edit rows: List<u8>, stride: Int) {
  for start in 0..rows.size by stride {
    filter = rows[start]
    for at in start + 1..start + stride {
      has_left = at > start + pixel_size
      left = if has_left { Int(rows[at - pixel_size]) } else { 0 }
      above = if start > 0 { Int(rows[at - stride]) } else { 0 }
      guess = match filter {
        0 => 0
        1 => left
        2 => above
        3 => (left + above) / 2
        else => paeth(
          left,
          above,
          if has_left and start > 0 { rows[at - stride - pixel_size] } else { 0 },
        )
      }

      rows[at] = u8.wrap(guess + rows[at])
    }
  }
}

fn paeth(left: Int, above: Int, corner: Int) -> Int {
  sum = left + above - corner
  (to_left, to_above, to_corner) = ((sum - left).abs(), (sum - above).abs(), (sum - corner).abs())
  if to_left <= min(to_above, to_corner) { return left }
  if to_above <= to_corner { above } else { corner }
}

// The rest is DEFLATE, as in RFC 1951.
fn inflate(packed: [u8]) -> List<u8> {
  var bits = low_bits.reader(packed), out = List<u8>()
  loop {
    is_last = bits.unsigned(1) == 1
    match bits.unsigned(2) {
      0 => {
        _ = bits.align()
        size = bits.unsigned(32) % 65_536
        for _ in 0..size { out.push(u8(bits.unsigned(8))) }
      }
      1 => inflate_block(edit bits, edit out, Code(fixed_lengths), Code(List.filled(30, 5)))
      else => {
        (literals, distances) = read_codes(edit bits)
        inflate_block(edit bits, edit out, literals, distances)
      }
    }

    if is_last { return out }
  }
}

const fixed_lengths: List<Int> =
  List.filled(144, 8) + List.filled(112, 9) + List.filled(24, 7) + List.filled(8, 8)

// A Huffman code: how many symbols have each length, and the symbols in the order of their codes.
type Code { counts: List<Int>, symbols: List<Int> }

fn Code.new(lengths: [Int]) -> Code {
  used = List.filled_by(lengths.size, at => at).filter(at => lengths[at] > 0)
  Code {
    counts: List.filled_by(16, length => lengths.count(it => it == length)),
    symbols: used.sorted_by(at => lengths[at]),
  }
}

fn Code.read(self, edit bits: Reader) -> Int {
  var code = 0, shorter = 0
  for length in 1..16 {
    code = code * 2 + bits.unsigned(1)
    if code < @counts[length] { return @symbols[shorter + code] }
    code -= @counts[length]
    shorter += @counts[length]
  }

  panic("no symbol has that code")
}

const length_order = [16, 17, 18, 0, 8, 7, 9, 6, 10, 5, 11, 4, 12, 3, 13, 2, 14, 1, 15]

fn read_codes(edit bits: Reader) -> (Code, Code) {
  literals = bits.unsigned(5) + 257
  distances = bits.unsigned(5) + 1
  given = bits.unsigned(4) + 4
  var meta = List.filled(length_order.size, 0)
  for at in length_order[..given] { meta[at] = bits.unsigned(3) }

  code = Code(meta)
  var lengths = List<Int>()
  while lengths.size < literals + distances {
    match code.read(edit bits) {
      16 => lengths.grow_by(3 + bits.unsigned(2), lengths[lengths.size - 1])
      17 => lengths.grow_by(3 + bits.unsigned(3), 0)
      18 => lengths.grow_by(11 + bits.unsigned(7), 0)
      length => lengths.push(length)
    }
  }

  (Code(lengths[..literals]), Code(lengths[literals..]))
}

fn inflate_block(edit bits: Reader, edit out: List<u8>, literals: Code, distances: Code) {
  loop {
    match literals.read(edit bits) {
      256 => return
      byte if byte < 256 => out.push(u8(byte))
      symbol => {
        length = if symbol == 285 { 258 } else { 3 + read_amount(edit bits, symbol - 257, 4) }
        back = 1 + read_amount(edit bits, distances.read(edit bits), 2)
        for _ in 0..length { out.push(out[out.size - back]) }
      }
    }
  }
}

// After the first two groups of symbols, each group has one more extra bit than the last.
fn read_amount(edit bits: Reader, symbol: Int, group: Int) -> Int {
  if symbol < 2 * group { return symbol }
  extra = symbol / group - 1
  ((group + symbol % group) << extra) + bits.unsigned(extra)
}
