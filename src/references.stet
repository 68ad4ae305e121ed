// Picks a very wet and a very dry reference, which set the scale for all the pixels.
//
// The wet one is the mean of the lush crops in one of the coolest steps of temperature, and the dry
// one of the bare ground in one of the hottest. Each kind of candidate is pooled by its step, so a
// scene can be surveyed a part at a time. Only the extremes matter, so a search may be limited to a
// guess at them, which is then checked.
//
// The user may give the wet one instead, as the land of a watered area.
import masks
import cpu/simd512
import ./grid { Rows }
import ./line { Group, Line, group_size, word_size }
import ./pool { Place, Pool }
import ./surface { Census, Pixel }
import ./watered { Area }

// In pixels. A candidate has land this far around it, since a pixel at the edge of a cloud or a
// canal is partly that too.
const margin = 2

// In kelvins. With less between the references, a sensor's noise would swamp the estimates.
pub const min_contrast: F32 = 5.0

// One candidate in this many, rounded up, is passed over as too extreme to trust.
const outlier_ratio = 50

// A guess at the extremes takes in one of this many of a sample's candidates. That's three times as
// many as are needed, since a sample may be unlike the rest.
const guess_ratio = 16

// With fewer candidates than this of either kind, a few odd pixels could set the scale.
pub const min_candidates = 20

// Temperatures are counted in steps of 1/16 K, from `surface.min_temperature` to the maximum.
const steps_per_kelvin: F32 = 16.0
const step_count = 4000

// Each kind of candidate has a bin for every step, from cool to hot.
const first_wet_bin = 0
const first_dry_bin = first_wet_bin + step_count
const bin_count = first_dry_bin + step_count

// `given` is the watered area, if the user named one.
pub type References { pub readonly wet: Pool, pub readonly dry: Pool, pub readonly given: Area? }
  claim @wet.count > 0 and @dry.count > 0
  claim @dry.mean().temperature - @wet.mean().temperature >= 5.0
  claim if @given is some(area) { identical(@wet, area.land) and area.is_fit() }

pub type Refusal = too_few_wet(Int) | too_few_dry(Int) | low_contrast(F32)

Refusal is Shown {
  fn text(self) -> Text {
    match self {
      :too_few_wet(count) =>
        "it has {count} clear pixels of lush crop, and a wet reference needs {min_candidates}"
      :too_few_dry(count) =>
        "it has {count} clear pixels of bare ground, and a dry reference needs {min_candidates}"
      :low_contrast(contrast) => {
        // It's rounded down, so that it never seems to be enough.
        shown = (100.0 * F64(contrast)).floor() / 100.0
        "it has too little contrast: dry minus wet is {shown.to_fixed(2)} K, "
          + "and must be at least {min_contrast}"
      }
    }
  }
}

spec fn count_in(bins: [Pool]) -> Int { bins.sum(bin => bin.count) }

// The candidates that are put in bins, by their kelvins. Each limit is at the edge of a step, so
// that a bin has all of its candidates or none.
pub type Extremes { wet_below: F32, dry_from: F32 }

pub spec fn Extremes.is_all(self) -> Bool {
  @wet_below == surface.max_temperature and @dry_from == surface.min_temperature
}

pub fn Extremes.all() -> Extremes {
  claim result.is_all()

  Extremes { wet_below: surface.max_temperature, dry_from: surface.min_temperature }
}

// The counts include the candidates that are in no bin.
pub type Candidates {
  pub readonly air_temperature: F32,
  bins: List<Pool>,
  wet_count: Int = 0,
  dry_count: Int = 0,
} where bins.size == bin_count
  claim @wet_left_out() >= 0 and @dry_left_out() >= 0

  // All of them were told from cloud by the same air.
  claim every bin in @bins { identical(bin.air_temperature, @air_temperature) }

spec fn Candidates.wet_left_out(self) -> Int { @wet_count - count_in(@bins[..first_dry_bin]) }
spec fn Candidates.dry_left_out(self) -> Int { @dry_count - count_in(@bins[first_dry_bin..]) }

// Whether every candidate is in a bin.
pub spec fn Candidates.is_complete(self) -> Bool { @wet_left_out() == 0 and @dry_left_out() == 0 }

pub fn Candidates.empty(air_temperature: F32) -> Candidates {
  claim result.is_complete()

  Candidates { air_temperature, bins: List.filled(bin_count, Pool.empty(air_temperature)) }
}

// Adds the candidates of another part of the scene.
pub fn Candidates.add(edit self, other: Candidates) {
  proved require identical(other.air_temperature, @air_temperature)
  claim identical(@air_temperature, old @air_temperature)
  claim if (old self).is_complete() and other.is_complete() { @is_complete() }

  @wet_count += other.wet_count
  @dry_count += other.dry_count
  for index, bin in other.bins {
    invariant count_in(@bins[..first_dry_bin])
      == count_in((old @bins)[..first_dry_bin]) + count_in(other.bins[..min(index, first_dry_bin)])
    invariant count_in(@bins[first_dry_bin..])
      == count_in((old @bins)[first_dry_bin..])
        + count_in(other.bins[first_dry_bin..max(index, first_dry_bin)])

    @bins[index].add(bin)
  }
}

inline fn step_of(temperature: F32) -> Int {
  ((temperature - surface.min_temperature) * steps_per_kelvin).to_int_clamped(0, step_count - 1)
}

// `lanes` has a bit for each of a group's candidates of one kind, and the first is at `place`.
// Those in the same step as that one go in its bin together, and their bits are returned.
inline fn Candidates.put_in_bin(
  edit self,
  group: Group,
  lanes: u16,
  place: Place,
  is_dry: Bool,
) -> u16 {
  claim identical(@air_temperature, old @air_temperature)
  claim @wet_left_out() == (old self).wet_left_out()
    and @dry_left_out() == (old self).dry_left_out()

  step = step_of(group.temperature[0])
  alike = lanes & masks.bitmask_x16(k => i32(step_of(group.temperature[k])) == i32(step))
  @wet_count += Int(not is_dry) * alike.count_ones()
  @dry_count += Int(is_dry) * alike.count_ones()
  first_bin = first_wet_bin + Int(is_dry) * (first_dry_bin - first_wet_bin)
  @bins[first_bin + step].put(group, alike, place)
  alike
}

// A bit for each pixel of a word, with the westernmost lowest. The lush and bare pixels are divided
// into the `extreme` ones, which go in bins, and the `mild`, which are only counted.
data Marks { land: u64 = 0, bare: u64 = 0, extreme: u64 = 0, mild: u64 = 0 }

// A bit for each pixel of a group that's measured, for each that's cool enough to be extreme if
// it's lush, and for each that's hot enough if it's bare.
inline fn temperature_marks(group: Group, extremes: Extremes) -> (u16, u16, u16) {
  claim if extremes.is_all() { result.0 & ~(result.1 & result.2) == 0 }

  measured = masks.bitmask_x16(k => group.pixel(k).is_measured())
  cool = masks.bitmask_x16(k => group.temperature[k] < extremes.wet_below)
  hot = masks.bitmask_x16(k => group.temperature[k] >= extremes.dry_from)

  (measured, cool, hot)
}

// Sets the marks of a row, and counts its pixels. A cloud may look like water too, and counts as
// cloud.
simd fn mark(
  pixels: Line,
  columns: Size,
  air_temperature: F32,
  extremes: Extremes,
  edit marks: [Marks],
) -> Census {
  claim if extremes.is_all() {
    every word in marks { word.mild == 0 }
  }

  simd512.enable()
  (first, end) = (pixels.span.start / word_size, pixels.span.end / word_size)
  marks[..first].fill(Marks {})
  marks[end..].fill(Marks {})
  var measured_count = 0, seen_count = 0, land_count = 0
  for word in first..end {
    var measured: u64 = 0, obscured: u64 = 0, water: u64 = 0, lush: u64 = 0, bare: u64 = 0
    var cool: u64 = 0, hot: u64 = 0
    for part in 0..word_size / group_size {
      invariant if extremes.is_all() { measured & ~(cool & hot) == 0 }

      shift = part * group_size
      group = pixels.group(word * word_size + shift)
      (is_measured, is_cool, is_hot) = temperature_marks(group, extremes)
      measured |= u64(is_measured) << shift
      cool |= u64(is_cool) << shift
      hot |= u64(is_hot) << shift
      obscured |= u64(masks.bitmask_x16(k => group.pixel(k).is_obscured(air_temperature))) << shift
      water |= u64(masks.bitmask_x16(k => group.pixel(k).is_water())) << shift
      lush |= u64(masks.bitmask_x16(k => group.pixel(k).is_lush())) << shift
      bare |= u64(masks.bitmask_x16(k => group.pixel(k).is_bare())) << shift
    }

    seen = measured & ~obscured
    land = seen & ~water
    extreme = (lush & cool) | (bare & hot)
    marks[word] = Marks { land, bare, extreme, mild: land & (lush | bare) & ~extreme }
    measured_count += measured.count_ones()
    seen_count += seen.count_ones()
    land_count += land.count_ones()
  }

  Census {
    land: land_count,
    water: seen_count - land_count,
    cloud: measured_count - seen_count,
    missing: columns - measured_count,
  }
}

// The rows in the square around a candidate.
const square_rows = 2 * margin + 1

// Looks through a scene's rows for candidates, and takes a census as it goes.
pub type Finder {
  columns: Size,
  rows: Size,
  pub readonly extremes: Extremes,
  lines: List<Line>,         // the last `margin + 1` rows that were read, by their remainders
  marks: List<List<Marks>>,  // likewise for the last `square_rows`, with a spare word at the end
  tall: List<u64>,           // scratch space for the pixels that are land in all of those rows
  pub readonly census: Census = Census {},
  pub readonly candidates: Candidates,
}
  // A search that isn't limited leaves no candidate out.
  claim if @extremes.is_all() {
    @candidates.is_complete() and every row in @marks {
      every word in row { word.mild == 0 }
    }
  }

pub fn Finder.new(columns: Size, rows: Size, air_temperature: F32, extremes: Extremes) -> Finder {
  Finder {
    columns,
    rows,
    extremes,
    lines: List.filled_by(min(margin + 1, rows), _ => Line.new(columns)),
    marks: List.filled(square_rows, List.filled(columns.ceil_div(word_size) + 1, Marks {})),
    tall: List.filled(columns.ceil_div(word_size) + 1, 0),
    candidates: Candidates.empty(air_temperature),
  }
}

// Keeps the bits of `here` that have `margin` set bits on each side.
inline fn eroded(west: u64, here: u64, east: u64) -> u64 {
  var kept = here
  for shift in 1..=margin {
    kept &= (here <<% shift) | (west >> (word_size - shift))
    kept &= (here >> shift) | (east <<% (word_size - shift))
  }

  kept
}

// Counts the candidates in a row, once the `margin` rows after it have been marked.
simd fn Finder.count_row(edit self, row: Size) {
  claim identical(@candidates.air_temperature, old @candidates.air_temperature)
  claim identical(@extremes, old @extremes)

  simd512.enable()
  pixels = @lines[row % (margin + 1)]
  marks = @marks[row % square_rows]
  (first, end) = (pixels.span.start / word_size, pixels.span.end / word_size)
  edit tall = @tall[first..=end]
  tall.fill(~u64(0))
  for near in @marks {
    for i, marks_near in near[first..=end] { tall[i] &= marks_near.land }
  }

  var west: u64 = 0, wet_count = 0, dry_count = 0
  for i, word in marks[first..end] {
    inland = eroded(west, tall[i], tall[i + 1])
    west = tall[i]
    wet_count += (inland & word.mild & ~word.bare).count_ones()
    dry_count += (inland & word.mild & word.bare).count_ones()
    var found = inland & word.extreme
    while found != 0 {
      bit = masks.first_set_bit(found)
      is_dry = (word.bare >> bit) & 1 == 1
      of_kind = u16.wrap((found & if is_dry { word.bare } else { ~word.bare }) >> bit)
      place = Place { column: (first + i) * word_size + bit, row }
      put = @candidates.put_in_bin(pixels.group(place.column), of_kind, place, is_dry)
      found &= ~(u64(put) <<% bit)
    }
  }

  @candidates.wet_count += wet_count
  @candidates.dry_count += dry_count
}

// Searches some rows, which have to be south of those that this finder has searched before. It
// also reads the `margin` rows on each side of them.
pub fn Finder.search<E>(edit self, rows: Rows, read_row: fn(Size, edit Line) fails E) {
  claim identical(@candidates.air_temperature, old @candidates.air_temperature)
  claim identical(@extremes, old @extremes)

  air_temperature = @candidates.air_temperature
  top = max(rows.start - margin, 0)
  for row in top..min(rows.end + margin, @rows) {
    edit pixels = @lines[row % (margin + 1)]
    read_row(row, edit pixels)
    census = mark(pixels, @columns, air_temperature, @extremes, edit @marks[row % square_rows])
    if rows.start <= row < rows.end { @census = @census.plus(census) }
    if row >= top + 2 * margin { @count_row(row - margin) }
  }
}

// The step of the wet candidate at `rank`, where the coolest is at 0, if it's in a bin.
fn Candidates.wet_step(self, rank: Int) -> Int? {
  proved require rank >= 0
  claim if result is some(step) {
    0 <= step < step_count and count_in(@bins[..step]) <= rank < count_in(@bins[..step + 1])
  } else {
    count_in(@bins[..first_dry_bin]) <= rank
  }

  var passed = 0
  for step in 0..step_count {
    invariant passed == count_in(@bins[..step]) and passed <= rank

    passed += @bins[first_wet_bin + step].count
    if passed > rank { return step }
  }

  none
}

// Likewise for the dry ones, where the hottest is at 0.
fn Candidates.dry_step(self, rank: Int) -> Int? {
  proved require rank >= 0
  claim if result is some(step) {
    0 <= step < step_count
      and count_in(@bins[first_dry_bin + step + 1..])
        <= rank
        < count_in(@bins[first_dry_bin + step..])
  } else {
    count_in(@bins[first_dry_bin..]) <= rank
  }

  var passed = 0
  for step in reverse 0..step_count {
    invariant passed == count_in(@bins[first_dry_bin + step..]) and passed <= rank

    passed += @bins[first_dry_bin + step].count
    if passed > rank { return step }
  }

  none
}

fn kelvins_at(step: Int) -> F32 { surface.min_temperature + F32(step) / steps_per_kelvin }

// From the candidates of a sample of a scene. A kind that the sample lacks isn't limited.
pub fn Candidates.guess_extremes(self) -> Extremes {
  Extremes {
    wet_below: kelvins_at((@wet_step(@wet_count / guess_ratio) else step_count - 1) + 1),
    dry_from: kelvins_at(@dry_step(@dry_count / guess_ratio) else 0),
  }
}

fn Candidates.wet_reference(self) -> Pool? {
  @bins[first_wet_bin + try @wet_step(@wet_count.ceil_div(outlier_ratio))]
}

fn Candidates.dry_reference(self) -> Pool? {
  @bins[first_dry_bin + try @dry_step(@dry_count.ceil_div(outlier_ratio))]
}

// The watered area's land, or else the scene's own choice.
fn wet_of(found: Candidates, given: Area?) -> Pool? { given?.land else found.wet_reference() }

// False if the extremes that were searched for left out a reference that has to be chosen.
pub fn can_choose(found: Candidates, given: Area?) -> Bool {
  claim if found.is_complete() { result }

  lacks_wet = given is none and found.wet_count < min_candidates
  lacks_wet
    or found.dry_count < min_candidates
    or (wet_of(found, given) is not none and found.dry_reference() is not none)
}

// `given` is the watered area, if the user named one.
pub fn choose(found: Candidates, given: Area?) -> References {
  proved require can_choose(found, given)
  proved require if given is some(area) {
    identical(area.land.air_temperature, found.air_temperature)
  }

  claim never panics

  // It refuses only for too few candidates, a given reference that won't do or too little contrast.
  spec has_wet = if given is some(area) { area.is_fit() } else { found.wet_count >= 20 }
  claim succeeds
    == (has_wet
      and found.dry_count >= 20
      and (given?.land else found.wet_reference()) is some(cool)
      and found.dry_reference() is some(hot)
      and hot.mean().temperature - cool.mean().temperature >= 5.0)

  claim if succeeds {
    identical(result.wet.air_temperature, found.air_temperature)
      and identical(result.dry.air_temperature, found.air_temperature)
  }

  // A given reference is never replaced, and has no say in the dry one.
  claim if succeeds {
    identical(result.given, given)
      and (if given is some(area) { identical(result.wet, area.land) })
      and found.dry_reference() is some(hot)
      and identical(result.dry, hot)
  }

  if given is some(area) {
    area.check()
  } else if found.wet_count < min_candidates {
    fail Refusal.too_few_wet(found.wet_count)
  }

  if found.dry_count < min_candidates { fail Refusal.too_few_dry(found.dry_count) }

  wet = wet_of(found, given) else panic("the search took in the wet reference")
  dry = found.dry_reference() else panic("the search took in the dry reference")
  contrast = dry.mean().temperature - wet.mean().temperature
  if contrast >= min_contrast {
    References { wet, dry, given }
  } else {
    fail Refusal.low_contrast(contrast)
  }
}
