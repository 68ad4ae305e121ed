// One row of a scene, as the bytes that were read. Vector loops take it a group of pixels at a
// time.
import masks
import ./grid { bytes_per_pixel }
import ./surface { Pixel }

pub const group_size = 16

// A mask has a bit for each pixel of a word.
pub const word_size = 64

// The columns from `start` up to `end`.
pub data Span { start: Size, end: Size } where start <= end

// The grids hold little-endian floats, in which any that isn't in its range is missing.
//
// `span` is whole words. The pixels outside it are missing, whatever bytes an earlier row left
// there. Zeros, which are missing too, follow the last column, so that a group can start at any
// pixel.
pub data Line { temperature: List<u8>, greenness: List<u8>, reflectance: List<u8>, span: Span }
  where greenness.size == temperature.size and reflectance.size == temperature.size

pub fn Line.new(columns: Size) -> Line {
  size = (columns.round_up(word_size) + group_size) * bytes_per_pixel
  Line {
    temperature: List.filled(size, u8(0)),
    greenness: List.filled(size, u8(0)),
    reflectance: List.filled(size, u8(0)),
    span: Span { start: 0, end: 0 },
  }
}

pub inline fn number_at(bytes: [u8], column: Int) -> F32 {
  F32.from_bits(bytes.load_le32(column * bytes_per_pixel))
}

pub inline fn Line.pixel(self, column: Int) -> Pixel {
  Pixel {
    temperature: number_at(@temperature, column),
    greenness: number_at(@greenness, column),
    reflectance: number_at(@reflectance, column),
  }
}

pub data Group {
  temperature: [F32; group_size],
  greenness: [F32; group_size],
  reflectance: [F32; group_size],
}

inline fn numbers_at(bytes: [u8], column: Int) -> [F32; group_size] {
  claim 0 <= column and (column + group_size) * bytes_per_pixel <= bytes.size
  claim every k in 0..group_size { identical(result[k], number_at(bytes, column + k)) }

  part = bytes[column * bytes_per_pixel..][..group_size * bytes_per_pixel]
  var numbers = [F32(0); group_size]
  for k in 0..group_size {
    numbers[k] = F32.from_bits(part.load_le32(k * bytes_per_pixel))
  }

  numbers
}

pub inline fn Line.group(self, column: Int) -> Group {
  Group {
    temperature: numbers_at(@temperature, column),
    greenness: numbers_at(@greenness, column),
    reflectance: numbers_at(@reflectance, column),
  }
}

pub inline fn Group.pixel(self, lane: Int) -> Pixel {
  require 0 <= lane < group_size

  Pixel {
    temperature: @temperature[lane],
    greenness: @greenness[lane],
    reflectance: @reflectance[lane],
  }
}

inline fn has_temperature(bytes: [u8], word: Int) -> Bool {
  var found: u16 = 0
  for part in 0..word_size by group_size {
    temperatures = numbers_at(bytes, word + part)
    found |= masks.bitmask_x16(k => surface.is_temperature(temperatures[k]))
  }

  found != 0
}

// Sets the span from a whole row of temperatures, to leave out the missing words at each end.
pub simd fn Line.trim(edit self, columns: Size) {
  var start = 0, end = columns.round_up(word_size)
  while start < end and not has_temperature(@temperature, start) { start += word_size }
  while start < end and not has_temperature(@temperature, end - word_size) { end -= word_size }
  @span = Span { start, end }
}
