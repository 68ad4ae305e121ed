// Writes a PNG with a palette. Its pixels aren't compressed.
import crc

pub type Color = (u8, u8, u8)

const signature: [u8; 8] = [0x89, 'P', 'N', 'G', '\r', '\n', 0x1a, '\n']
const max_stored_block = 65_535

const adler_modulus = 65_521

// Continues a checksum, which starts at 1. Each byte adds to the second sum once for every byte
// from it to the end, so a run of bytes can be added up in any order.
simd fn adler32(checksum: u32, bytes: [u8]) -> u32 {
  var sum = Int(checksum & 0xffff), sum_of_sums = Int(checksum >> 16)
  for start in 0..bytes.size by 2048 {
    part = bytes[start..min(start + 2048, bytes.size)]
    var plain: u32 = 0, weighted: u32 = 0
    for i, byte in part {
      plain += u32(byte)
      weighted += u32(byte) * u32(part.size - i)
    }

    sum_of_sums = (sum_of_sums + sum * part.size + Int(weighted)) % adler_modulus
    sum = (sum + Int(plain)) % adler_modulus
  }

  u32((sum_of_sums << 16) | sum)
}

fn chunk(kind: [u8], contents: [u8]) -> List<u8> {
  checksum = crc.crc32(crc.crc32(0, kind), contents)
  concat([u32(contents.size).be_bytes(), kind, contents, checksum.be_bytes()])
}

// The chunk of pixels, which is a zlib stream of stored blocks. `left` is the bytes yet to be
// stored.
type Stream { left: Size, block: List<u8> = [], adler: u32 = 1, crc: u32 = 0 }

fn Stream.emit<E>(edit self, bytes: [u8], add: fn([u8]) fails E) {
  @crc = crc.crc32(@crc, bytes)
  add(bytes)
}

fn Stream.start<E>(size: Size, add: fn([u8]) fails E) -> Stream {
  var stream = Stream { left: size }
  add(u32(2 + 5 * size.ceil_div(max_stored_block) + size + 4).be_bytes())
  stream.emit("IDAT", add)
  stream.emit([0x78, 0x01], add)
  stream
}

fn Stream.store<E>(edit self, bytes: [u8], add: fn([u8]) fails E) {
  require bytes.size <= @left

  var rest = bytes
  while not rest.is_empty() {
    count = min(rest.size, max_stored_block - @block.size)
    @block.extend(rest[..count])
    @left -= count
    rest = rest[count..]
    if @left == 0 or @block.size == max_stored_block {
      var block = replace(edit @block, [])
      size = u16(block.size)
      @emit(concat([[u8(Int(@left == 0))], size.le_bytes(), (~size).le_bytes()]), add)
      @emit(block, add)
      @adler = adler32(@adler, block)
      block.clear()
      @block = block
    }
  }
}

fn Stream.finish<E>(take self, add: fn([u8]) fails E) {
  @emit(@adler.be_bytes(), add)
  add(@crc.be_bytes())
}

// Gives a file's bytes to `add` as they're ready. `column` is that of the next pixel.
pub type Encoder { width: Size, column: Size = 0, stream: Stream }

pub fn Encoder.start<E>(
  width: Size,
  height: Size,
  palette: [Color],
  add: fn([u8]) fails E,
) -> Encoder {
  require width > 0, height > 0

  var header = List<u8>()
  header.put_be32(u32(width))
  header.put_be32(u32(height))
  header.extend([8, 3, 0, 0, 0])  // 8 bits a pixel, with a palette, and not interlaced

  var colors = List<u8>()
  for (red, green, blue) in palette { colors.extend([red, green, blue]) }

  add(signature)
  add(chunk("IHDR", header))
  add(chunk("PLTE", colors))
  Encoder { width, stream: Stream.start((1 + width) * height, add) }
}

// Each pixel is a position in the palette. They come in reading order, in pieces of any size.
pub fn Encoder.add_pixels<E>(edit self, pixels: [u8], add: fn([u8]) fails E) {
  var rest = pixels
  while not rest.is_empty() {
    if @column == 0 { @stream.store([0], add) }  // The line has no filter.
    count = min(rest.size, @width - @column)
    @stream.store(rest[..count], add)
    @column = (@column + count) % @width
    rest = rest[count..]
  }
}

pub fn Encoder.finish<E>(take self, add: fn([u8]) fails E) {
  if @stream.left > 0 { panic("every pixel was added") }
  (take @stream).finish(add)
  add(chunk("IEND", ""))
}

test "the checksum matches zlib's" {
  expect adler32(1, "Wikipedia") == 0x11e6_0398
  expect adler32(adler32(1, "Wiki"), "pedia") == 0x11e6_0398
  expect adler32(1, List.filled(100_000, u8(255))) == 0x149a_302c
}
