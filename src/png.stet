// Writes a PNG file, with 8 bits each of red, green and blue.
import crc
import parallel
import ./deflate

// Bands of this many rows are compressed side by side.
const band_height = 64

const adler_modulus = 65_521

data Band { compressed: List<u8>, sums: Adler }

// The two sums of zlib's checksum over `size` bytes, both starting from 0.
data Adler { plain: Int, weighted: Int, size: Int }

pub fn encode(width: Size, height: Size, pixels: [u8]) -> List<u8> {
  require width > 0, height > 0, pixels.size == 3 * width * height

  bands = parallel.filled_by(height.ceil_div(band_height), index => {
    top = index * band_height
    rows = differences(pixels, 3 * width, top, min(top + band_height, height))
    Band { compressed: deflate.compress_piece(rows), sums: adler_of(rows) }
  })

  var file: List<u8> = [0x89, 'P', 'N', 'G', '\r', '\n', 0x1a, '\n']
  add_chunk(edit file, "IHDR", concat([
    u32(width).be_bytes(),
    u32(height).be_bytes(),
    [8, 2, 0, 0, 0],
  ]))
  add_chunk(edit file, "IDAT", [0x78, 0x01])

  var plain = 1, weighted = 0
  for band in bands {
    add_chunk(edit file, "IDAT", band.compressed)
    weighted = (weighted + plain * band.sums.size + band.sums.weighted) % adler_modulus
    plain = (plain + band.sums.plain) % adler_modulus
  }

  add_chunk(edit file, "IDAT", concat([
    deflate.last_block,
    u32((weighted << 16) | plain).be_bytes(),
  ]))
  add_chunk(edit file, "IEND", [])
  file
}

// Applies PNG's "up" filter to the rows from `top` to just before `bottom`.
simd fn differences(pixels: [u8], stride: Size, top: Int, bottom: Int) -> List<u8> {
  var rows = List<u8>()
  for y in top..bottom {
    rows.push(2)
    start = rows.size
    rows.extend(pixels[y * stride..(y + 1) * stride])
    if y == 0 { continue }
    edit row = rows[start..start + stride]
    for i, above in pixels[(y - 1) * stride..y * stride] { row[i] = row[i] -% above }
  }

  rows
}

fn adler_of(bytes: [u8]) -> Adler {
  var plain = 0, weighted = 0
  for chunk in bytes.chunks(1 << 20) {
    for byte in chunk {
      plain += byte
      weighted += plain
    }

    (plain, weighted) = (plain % adler_modulus, weighted % adler_modulus)
  }

  Adler { plain, weighted, size: bytes.size }
}

fn add_chunk(edit file: List<u8>, kind: Str, contents: [u8]) {
  file.put_be32(u32(contents.size))
  file.extend(kind)
  file.extend(contents)
  file.put_be32(crc.crc32(crc.crc32(0, kind), contents))
}
