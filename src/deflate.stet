// As much of DEFLATE (RFC 1951) as a plan needs. Once each row is given as its difference from the
// one above, a plan is runs of zeros among small numbers, so the only match is a repeated byte.
import cursor/low_bits { Writer }

const end_of_block = 256
const symbol_count = 286
const max_code_length = 15
const min_run = 3
const max_run = 258

// The order in which a block's header gives the lengths of its own codes.
const header_order = [16, 17, 18, 0, 8, 7, 9, 6, 10, 5, 11, 4, 12, 3, 13, 2, 14, 1, 15]

// An empty stored block that's marked as the last.
pub const last_block: [u8; 5] = [1, 0, 0, 0xff, 0xff]

// Compresses a piece of a stream. The result ends on a whole byte and refers to nothing before it,
// so pieces can be made side by side and joined. `last_block` has to follow them.
pub fn compress_piece(bytes: [u8]) -> List<u8> {
  require bytes.size > 0

  var counts = List.filled(symbol_count, 0)
  counts[end_of_block] = 1
  each_symbol(bytes, (symbol, _, _) => { counts[symbol] += 1 })
  lengths = code_lengths(counts)
  codes = codes_of(lengths)

  var writer = Writer.new()
  write_header(edit writer, lengths)
  each_symbol(bytes, (symbol, extra, extra_bits) => {
    writer.put(codes[symbol] | (extra << lengths[symbol]), lengths[symbol] + extra_bits)
  })

  writer.put(codes[end_of_block], lengths[end_of_block])

  // An empty stored block pads the piece to a byte.
  writer.put(0, 3)
  writer.finish() + [0, 0, 0xff, 0xff]
}

// Passes on each symbol, with the value and the number of the bits that follow its code. A run's
// bits end with a 0, which is the code for a distance of 1.
inline fn each_symbol(bytes: [u8], visit: fn(Int, Int, Int)) {
  var at = 0
  while at < bytes.size {
    byte = bytes[at]
    visit(Int(byte), 0, 0)
    at += 1

    loop {
      ahead = bytes[at..min(at + max_run, bytes.size)]
      run = ahead.find_where(next => next != byte) else ahead.size
      if run < min_run { break }
      over = run - min_run
      extra_bits = if run == max_run { 0 } else { max(u64(over).bit_width() - 3, 0) }
      symbol = if run == max_run { 285 } else { 257 + 4 * extra_bits + (over >> extra_bits) }
      visit(symbol, over & ((1 << extra_bits) - 1), extra_bits + 1)
      at += run
    }
  }
}

// Huffman's code lengths. If they come out too long, the counts are evened out until they don't.
fn code_lengths(counts: [Int]) -> List<Int> {
  var weights = copy counts
  loop {
    var lengths = List.filled(weights.size, 0), trees = List<(Int, List<Int>)>()
    for symbol, weight in weights {
      if weight > 0 { trees.push((weight, [symbol])) }
    }

    trees.sort_by(tree => -tree.0)
    while trees.pop() is some(lightest) and trees.pop() is some(next) {
      (weight, symbols) = (lightest.0 + next.0, lightest.1 + next.1)
      for symbol in symbols { lengths[symbol] += 1 }
      trees.insert(trees.partition_point(tree => tree.0 > weight), (weight, symbols))
    }

    if lengths.all(length => length <= max_code_length) { return lengths }
    for edit weight in weights { weight = weight.ceil_div(2) }
  }
}

// The canonical codes, with their bits in the order in which they're written.
fn codes_of(lengths: [Int]) -> List<Int> {
  var codes = List.filled(lengths.size, 0), next = 0
  for wanted in 1..=max_code_length {
    for symbol, length in lengths {
      if length != wanted { continue }
      codes[symbol] = reversed_bits(next, length)
      next += 1
    }

    next *= 2
  }

  codes
}

fn reversed_bits(code: Int, length: Int) -> Int {
  var reversed = 0
  for bit in 0..length { reversed = 2 * reversed + ((code >> bit) & 1) }
  reversed
}

fn write_header(edit writer: Writer, lengths: [Int]) {
  writer.put(0b100, 3)  // a block with its own codes, and not the last
  writer.put(symbol_count - 257, 5)
  writer.put(0, 5)  // one distance
  writer.put(header_order.size - 4, 4)

  // Each length from 0 to 15 is simply written in four bits.
  for symbol in header_order {
    writer.put(if symbol <= max_code_length { 4 } else { 0 }, 3)
  }

  for length in lengths { writer.put(reversed_bits(length, 4), 4) }
  writer.put(reversed_bits(1, 4), 4)
}
