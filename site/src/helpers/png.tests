// Reads the pictures that the page saves, so that tests can look at them. It knows only the PNGs
// that a canvas makes, with four bytes for each pixel, and keeps only the green.

pub data Picture { width: Int, height: Int, greens: List<u8> }

pub fn Picture.green_at(self, x: Int, y: Int) -> Int { @greens[y * @width + x] }

pub fn decode(file: [u8]) -> Picture {
  expect file[1..4] == "PNG" and file[24..29] == [8, 6, 0, 0, 0]
  (width, height) = (number_at(file, 16), number_at(file, 20))
  var packed = List<u8>(), at = 8
  while at < file.size {
    size = number_at(file, at)
    if file[at + 4..at + 8] == "IDAT" { packed.extend(file[at + 8..at + 8 + size]) }
    at += size + 12
  }

  Picture { width, height, greens: greens_of(inflate(packed[2..]), width) }
}

fn number_at(file: [u8], at: Int) -> Int { file.be32(at) else panic("the file is cut short") }

// Each row starts with a byte that says how to guess the rest from their neighbors.
fn greens_of(rows: [u8], width: Int) -> List<u8> {
  var greens = List<u8>()
  for row in rows.chunks(1 + 4 * width) {
    is_top = greens.is_empty()
    for x in 0..width {
      at = greens.size
      left: Int = if x == 0 { 0 } else { greens[at - 1] }
      above: Int = if is_top { 0 } else { greens[at - width] }
      corner: Int = if x == 0 or is_top { 0 } else { greens[at - width - 1] }
      greens.push(u8.wrap(guess(row[0], left, above, corner) + row[2 + 4 * x]))
    }
  }

  greens
}

fn guess(filter: u8, left: Int, above: Int, corner: Int) -> Int {
  (from_left, from_above) = ((above - corner).abs(), (left - corner).abs())
  from_corner = (left + above - 2 * corner).abs()
  match filter {
    0 => 0
    1 => left
    2 => above
    3 => (left + above) / 2
    _ if from_left <= min(from_above, from_corner) => left
    _ if from_above <= from_corner => above
    else => corner
  }
}

// The rest undoes DEFLATE, which is RFC 1951.
type Bits { bytes: List<u8>, done: Int = 0 }

fn Bits.next(edit self, count: Int) -> Int {
  var number = 0
  for place in 0..count {
    number += ((Int(@bytes[@done / 8]) >> (@done % 8)) & 1) << place
    @done += 1
  }

  number
}

// A Huffman code, as the symbols that have each length of code.
type Code { by_length: List<List<Int>> }

fn Code.new(lengths: [Int]) -> Code {
  var by_length = List.filled(16, List<Int>())
  for symbol, length in lengths { by_length[length].push(symbol) }
  Code { by_length }
}

fn Bits.symbol(edit self, code: Code) -> Int {
  var rank = 0
  for symbols in code.by_length[1..] {
    rank = 2 * rank + @next(1)
    if rank < symbols.size { return symbols[rank] }
    rank -= symbols.size
  }

  panic("no symbol has that code")
}

// A block's code for bytes and lengths, and its code for distances.
fn Bits.codes(edit self, is_fixed: Bool) -> (Code, Code) {
  if is_fixed {
    fixed = List.filled(144, 8) + List.filled(112, 9) + List.filled(24, 7) + List.filled(8, 8)
    return (Code(fixed), Code(List.filled(30, 5)))
  }

  (literals, distances, listed) = (@next(5) + 257, @next(5) + 1, @next(4) + 4)
  order = [16, 17, 18, 0, 8, 7, 9, 6, 10, 5, 11, 4, 12, 3, 13, 2, 14, 1, 15]
  var first_lengths = List.filled(19, 0), lengths = List<Int>()
  for symbol in order[..listed] { first_lengths[symbol] = @next(3) }
  code = Code(first_lengths)
  while lengths.size < literals + distances {
    lengths.append(match @symbol(code) {
      16 => List.filled(3 + @next(2), lengths[lengths.size - 1])
      17 => List.filled(3 + @next(3), 0)
      18 => List.filled(11 + @next(7), 0)
      length => List.filled(1, length)
    })
  }

  (Code(lengths[..literals]), Code(lengths[literals..]))
}

// A length or a distance, above its least. Each `group` of symbols takes one more extra bit.
fn Bits.amount(edit self, symbol: Int, group: Int) -> Int {
  if symbol < group { return symbol }
  extra = symbol / group - 1
  ((group + symbol % group) << extra) + @next(extra)
}

fn Bits.read_coded(edit self, edit output: List<u8>, is_fixed: Bool) {
  (literals, distances) = @codes(is_fixed)
  loop {
    symbol = @symbol(literals)
    if symbol == 256 { return }
    if symbol < 256 {
      output.push(u8(symbol))
      continue
    }

    length = if symbol == 285 { 258 } else { 3 + @amount(symbol - 257, 4) }
    far = @symbol(distances)
    distance = 1 + @amount(far, 2)
    for _ in 0..length { output.push(output[output.size - distance]) }
  }
}

fn Bits.read_plain(edit self, edit output: List<u8>) {
  @done = 8 * @done.ceil_div(8)
  size = @next(32) & 0xffff
  for _ in 0..size { output.push(u8(@next(8))) }
}

fn inflate(packed: [u8]) -> List<u8> {
  var bits = Bits { bytes: packed }, output = List<u8>()
  loop {
    (is_last, kind) = (bits.next(1) == 1, bits.next(2))
    if kind == 0 { bits.read_plain(edit output) } else { bits.read_coded(edit output, kind == 1) }
    if is_last { return output }
  }
}
