// Writes a PNG with a palette. Its pixels aren't compressed.
import crc

pub type Color = (u8, u8, u8)

const signature: [u8; 8] = [0x89, 'P', 'N', 'G', '\r', '\n', 0x1a, '\n']
const max_stored_block = 65_535

fn adler32(bytes: [u8]) -> u32 {
  var sum: u32 = 1, sum_of_sums: u32 = 0

  // This is the most bytes that can't overflow the sums.
  for part in bytes.chunks(5552) {
    for byte in part {
      sum += u32(byte)
      sum_of_sums += sum
    }

    sum %= 65_521
    sum_of_sums %= 65_521
  }

  (sum_of_sums << 16) | sum
}

// A zlib stream of stored blocks.
fn stored(bytes: [u8]) -> List<u8> {
  require bytes.size > 0

  var stream: List<u8> = [0x78, 0x01]
  for start in 0..bytes.size by max_stored_block {
    end = min(start + max_stored_block, bytes.size)
    stream.push(if end == bytes.size { 1 } else { 0 })
    stream.put_le16(u16(end - start))
    stream.put_le16(~u16(end - start))
    stream.extend(bytes[start..end])
  }

  stream.put_be32(adler32(bytes))
  stream
}

fn add_chunk(edit file: List<u8>, kind: [u8], contents: [u8]) {
  file.put_be32(u32(contents.size))
  file.extend(kind)
  file.extend(contents)
  file.put_be32(crc.crc32(crc.crc32(0, kind), contents))
}

// Each pixel is a position in the palette.
pub fn encode(pixels: [u8], width: Size, palette: [Color]) -> List<u8> {
  require width > 0, pixels.size > 0, pixels.size % width == 0

  var header = List<u8>()
  header.put_be32(u32(width))
  header.put_be32(u32(pixels.size / width))
  header.extend([8, 3, 0, 0, 0])  // 8 bits a pixel, with a palette, and not interlaced

  var colors = List<u8>()
  for (red, green, blue) in palette { colors.extend([red, green, blue]) }

  var lines = List<u8>()
  for line in pixels.chunks(width) {
    lines.push(0)  // no filter
    lines.extend(line)
  }

  var file = List<u8>()
  file.extend(signature)
  add_chunk(edit file, "IHDR", header)
  add_chunk(edit file, "PLTE", colors)
  add_chunk(edit file, "IDAT", stored(lines))
  add_chunk(edit file, "IEND", "")
  file
}

test "the checksum matches zlib's" {
  expect adler32("Wikipedia") == 0x11e6_0398
  expect adler32(List.filled(100_000, u8(255))) == 0x149a_302c
}
