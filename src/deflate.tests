import cursor/low_bits { Reader }

// From RFC 1951, section 3.2.5.
const run_bases = [
  3, 4, 5, 6, 7, 8, 9, 10, 11, 13, 15, 17, 19, 23, 27, 31, 35, 43, 51, 59, 67, 83, 99, 115, 131,
  163, 195, 227, 258,
]

const run_extras = [
  0, 0, 0, 0, 0, 0, 0, 0, 1, 1, 1, 1, 2, 2, 2, 2, 3, 3, 3, 3, 4, 4, 4, 4, 5, 5, 5, 5, 0,
]

fn read_symbol(edit reader: Reader, lengths: [Int]) -> Int {
  var rank = 0
  for wanted in 1..=15 {
    rank = 2 * rank + reader.unsigned(1)
    for symbol, length in lengths {
      if length != wanted { continue }
      if rank == 0 { return symbol }
      rank -= 1
    }
  }

  panic("no such code")
}

// A plain reader for one piece.
fn inflate(piece: [u8]) -> List<u8> {
  var reader = low_bits.reader(piece), header = List.filled(19, 0), lengths = List<Int>()
  expect reader.unsigned(3) == 4
  literals = reader.unsigned(5) + 257
  distances = reader.unsigned(5) + 1
  for symbol in header_order[..reader.unsigned(4) + 4] { header[symbol] = reader.unsigned(3) }
  for _ in 0..literals + distances { lengths.push(read_symbol(edit reader, header)) }

  var bytes = List<u8>()
  loop {
    symbol = read_symbol(edit reader, lengths[..literals])
    if symbol == 256 { break }
    if symbol < 256 {
      bytes.push(u8(symbol))
    } else {
      run = run_bases[symbol - 257] + reader.unsigned(run_extras[symbol - 257])
      expect read_symbol(edit reader, lengths[literals..]) == 0
      bytes.grow_by(run, bytes[bytes.size - 1])
    }
  }

  expect reader.unsigned(3) == 0
  _ = reader.align()
  expect reader.unsigned(32) == 0xffff_0000 and reader.remaining() == 0
  bytes
}

type Runs = List<(u8, u8)> where it.size <= 20

test "a piece reads back" (first: u8, runs: Runs) {
  var bytes: List<u8> = [first]
  for (byte, run) in runs { bytes.grow_by(run, byte) }
  expect inflate(compress_piece(bytes)) == bytes
}

test "so does a run of every length" {
  for size in 1..=520 {
    bytes = List.filled(size, u8(7))
    expect inflate(compress_piece(bytes)) == bytes
  }
}

test "lopsided counts still give a complete code of at most 15 bits" {
  lengths = code_lengths(List.filled_by(30, i => 1 << i))
  expect lengths.all(length => 1 <= length <= 15)
  expect lengths.sum(length => 1 << (15 - length)) == 1 << 15
}
