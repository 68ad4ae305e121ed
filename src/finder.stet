// Scans a scene's rows for the candidates for its references, and takes a census of its pixels.
import masks
import cpu/simd512
import ./candidates { Candidates, Extremes }
import ./grid { Rows }
import ./line { Group, Line, group_size, word_size }
import ./pool { Place }
import ./surface { Census }

// In pixels. A candidate has land this far around it, since a pixel at the edge of a cloud or a
// canal is partly that too.
const margin = 2

// A bit for each pixel of a word, with the westernmost lowest. The lush and bare pixels are divided
// into the `extreme` ones, which go in bins, and the `mild`, which are only counted.
data Marks { land: u64 = 0, bare: u64 = 0, extreme: u64 = 0, mild: u64 = 0 }

// A bit for each pixel of a group that's measured, for each that's cool enough to be extreme if
// it's lush, and for each that's hot enough if it's bare.
inline fn temperature_marks(group: Group, extremes: Extremes) -> (u16, u16, u16) {
  claim if extremes.is_all() { result.0 & ~(result.1 & result.2) == 0 }

  measured = masks.bitmask_x16(k => group.pixel(k).is_measured())
  cool = masks.bitmask_x16(k => group.temperature[k] < extremes.wet_below)
  hot = masks.bitmask_x16(k => group.temperature[k] >= extremes.dry_from)

  (measured, cool, hot)
}

// Sets the marks of a row, and counts its pixels. A cloud may look like water too, and counts as
// cloud.
simd fn mark(
  pixels: Line,
  columns: Size,
  air_temperature: F32,
  extremes: Extremes,
  edit marks: [Marks],
) -> Census {
  claim if extremes.is_all() {
    every word in marks { word.mild == 0 }
  }

  simd512.enable()
  (first, end) = (pixels.span.start / word_size, pixels.span.end / word_size)
  marks[..first].fill(Marks {})
  marks[end..].fill(Marks {})
  var measured_count = 0, seen_count = 0, land_count = 0
  for word in first..end {
    var measured: u64 = 0, obscured: u64 = 0, water: u64 = 0, lush: u64 = 0, bare: u64 = 0
    var cool: u64 = 0, hot: u64 = 0
    for part in 0..word_size / group_size {
      invariant if extremes.is_all() { measured & ~(cool & hot) == 0 }

      shift = part * group_size
      group = pixels.group(word * word_size + shift)
      (is_measured, is_cool, is_hot) = temperature_marks(group, extremes)
      measured |= u64(is_measured) << shift
      cool |= u64(is_cool) << shift
      hot |= u64(is_hot) << shift
      obscured |= u64(masks.bitmask_x16(k => group.pixel(k).is_obscured(air_temperature))) << shift
      water |= u64(masks.bitmask_x16(k => group.pixel(k).is_water())) << shift
      lush |= u64(masks.bitmask_x16(k => group.pixel(k).is_lush())) << shift
      bare |= u64(masks.bitmask_x16(k => group.pixel(k).is_bare())) << shift
    }

    seen = measured & ~obscured
    land = seen & ~water
    extreme = (lush & cool) | (bare & hot)
    marks[word] = Marks { land, bare, extreme, mild: land & (lush | bare) & ~extreme }
    measured_count += measured.count_ones()
    seen_count += seen.count_ones()
    land_count += land.count_ones()
  }

  Census {
    land: land_count,
    water: seen_count - land_count,
    cloud: measured_count - seen_count,
    missing: columns - measured_count,
  }
}

// The rows in the square around a candidate.
const square_rows = 2 * margin + 1

// Each core has its own.
pub type Finder {
  columns: Size,
  rows: Size,
  pub readonly extremes: Extremes,
  lines: List<Line>,         // the last `margin + 1` rows that were read, by their remainders
  marks: List<List<Marks>>,  // likewise for the last `square_rows`, with a spare word at the end
  tall: List<u64>,           // scratch space for the pixels that are land in all of those rows
  pub readonly census: Census = Census {},
  pub readonly candidates: Candidates,
}
  // A search that isn't limited leaves no candidate out.
  claim if @extremes.is_all() {
    @candidates.is_complete() and every row in @marks {
      every word in row { word.mild == 0 }
    }
  }

pub fn Finder.new(columns: Size, rows: Size, air_temperature: F32, extremes: Extremes) -> Finder {
  Finder {
    columns,
    rows,
    extremes,
    lines: List.filled_by(min(margin + 1, rows), _ => Line.new(columns)),
    marks: List.filled(square_rows, List.filled(columns.ceil_div(word_size) + 1, Marks {})),
    tall: List.filled(columns.ceil_div(word_size) + 1, 0),
    candidates: Candidates.empty(air_temperature),
  }
}

// Keeps the bits of `here` that have `margin` set bits on each side.
inline fn eroded(west: u64, here: u64, east: u64) -> u64 {
  var kept = here
  for shift in 1..=margin {
    kept &= (here <<% shift) | (west >> (word_size - shift))
    kept &= (here >> shift) | (east <<% (word_size - shift))
  }

  kept
}

// Counts the candidates in a row, once the `margin` rows after it have been marked.
simd fn Finder.count_row(edit self, row: Size) {
  claim identical(@candidates.air_temperature, old @candidates.air_temperature)
  claim identical(@extremes, old @extremes)

  simd512.enable()
  pixels = @lines[row % (margin + 1)]
  marks = @marks[row % square_rows]
  (first, end) = (pixels.span.start / word_size, pixels.span.end / word_size)
  edit tall = @tall[first..=end]
  tall.fill(~u64(0))
  for near in @marks {
    for i, marks_near in near[first..=end] { tall[i] &= marks_near.land }
  }

  var west: u64 = 0, wet_count = 0, dry_count = 0
  for i, word in marks[first..end] {
    invariant if @extremes.is_all() {
      @candidates.is_complete() and wet_count == 0 and dry_count == 0
    }

    inland = eroded(west, tall[i], tall[i + 1])
    west = tall[i]
    wet_count += (inland & word.mild & ~word.bare).count_ones()
    dry_count += (inland & word.mild & word.bare).count_ones()
    var found = inland & word.extreme
    while found != 0 {
      bit = masks.first_set_bit(found)
      is_dry = (word.bare >> bit) & 1 == 1
      of_kind = u16.wrap((found & if is_dry { word.bare } else { ~word.bare }) >> bit)
      place = Place { column: (first + i) * word_size + bit, row }
      put = @candidates.put_in_bin(pixels.group(place.column), of_kind, place, is_dry)
      found &= ~(u64(put) <<% bit)
    }
  }

  @candidates.count_mild(wet_count, dry_count)
}

// Searches some rows, which have to be south of those that this finder has searched before. It
// also reads the `margin` rows on each side of them.
pub fn Finder.search<E>(edit self, rows: Rows, read_row: fn(Size, edit Line) fails E) {
  claim identical(@candidates.air_temperature, old @candidates.air_temperature)
  claim identical(@extremes, old @extremes)

  air_temperature = @candidates.air_temperature
  top = max(rows.start - margin, 0)
  for row in top..min(rows.end + margin, @rows) {
    edit pixels = @lines[row % (margin + 1)]
    read_row(row, edit pixels)
    census = mark(pixels, @columns, air_temperature, @extremes, edit @marks[row % square_rows])
    if rows.start <= row < rows.end { @census = @census.plus(census) }
    if row >= top + 2 * margin { @count_row(row - margin) }
  }
}
