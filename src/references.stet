// Picks a very wet and a very dry pixel, which set the scale for all the others.
//
// The wet one is among the coolest lush crops, and the dry one among the hottest bare ground. Each
// kind of candidate is counted by its temperature, so a scene can be surveyed a band at a time.
import ./surface { Band, Pixel }

// In pixels. A reference has land this far around it, since a pixel at the edge of a cloud or a
// canal is partly that too.
pub const margin = 2

// In kelvins. With less between the references, a sensor's noise would swamp the estimates.
pub const min_contrast: F32 = 5.0

// One candidate in this many, rounded up, is passed over as too extreme to trust.
const outlier_ratio = 50

// With fewer candidates than this of either kind, a few odd pixels could set the scale.
pub const min_candidates = 20

// Temperatures are counted in steps of 1/16 K, from `surface.min_temperature` to the maximum.
const steps_per_kelvin: F32 = 16.0
const step_count = 4000

// Each kind of candidate has a bin for every step, from cool to hot. Bin 0 means "no candidate".
const first_wet_bin = 1
const first_dry_bin = first_wet_bin + step_count
const bin_count = first_dry_bin + step_count

// A pixel that may be a reference, and where it is, counting from 0 at the northwest corner.
pub type Reference {
  pub readonly pixel: Pixel,
  pub readonly column: Int,
  pub readonly row: Int,
  air_temperature: F32,
}
  claim @pixel.is_measured() and not @pixel.is_cloud(@air_temperature) and not @pixel.is_water()

  // Whatever those tests say, it doesn't have water's NDVI, or a cloud's brightness or chill.
  claim @pixel.greenness >= 0.0 and @pixel.reflectance < 0.45
  claim not @pixel.temperature <= @air_temperature - 15.0

pub type References { pub readonly wet: Reference, pub readonly dry: Reference }
  claim @dry.pixel.temperature - @wet.pixel.temperature >= 5.0

pub type Refusal = too_few_wet(Int) | too_few_dry(Int) | low_contrast(F32)

Refusal is Shown {
  fn text(self) -> Text {
    match self {
      :too_few_wet(count) =>
        "it has {count} clear pixels of lush crop, and a wet reference needs {min_candidates}"
      :too_few_dry(count) =>
        "it has {count} clear pixels of bare ground, and a dry reference needs {min_candidates}"
      :low_contrast(contrast) =>
        "it has too little contrast: dry minus wet is {contrast.to_fixed(2)} K, "
          + "and must be at least {min_contrast}"
    }
  }
}

// A crop that's darker than this may be in a faint shadow, and cool whether or not it's watered.
inline fn is_lush(pixel: Pixel) -> Bool { (pixel.greenness >= 0.65) & (pixel.reflectance >= 0.12) }

// Ground that's darker than this is asphalt, a burn or mud.
inline fn is_bare(pixel: Pixel) -> Bool { (pixel.greenness <= 0.25) & (pixel.reflectance >= 0.12) }

// Returns 1 for each pixel that has nothing but land in the square `margin` around it. Nothing is
// known of what lies beyond the band, so its outer rows and columns get 0.
simd fn inland_mask(land: [u8], columns: Size) -> List<u8> {
  var inland = List.filled(land.size, u8(0)), tall = List.filled(columns, u8(0))
  if columns <= 2 * margin { return inland }

  width = columns - 2 * margin
  for row in margin..land.size / columns - margin {
    tall.fill(1)
    for near in row - margin..=row + margin {
      keep_common(edit tall, land[near * columns..][..columns])
    }

    edit middle = inland[row * columns + margin..][..width]
    middle.fill(1)
    for shift in 0..=2 * margin { keep_common(edit middle, tall[shift..][..width]) }
  }

  inland
}

inline fn keep_common(edit mask: [u8], other: [u8]) {
  require mask.size == other.size

  for i in 0..mask.size { mask[i] &= other[i] }
}

// Returns each pixel's bin.
simd fn bins_of(band: Band, inland: [u8]) -> List<u16> {
  require inland.size == band.temperature.size

  var bins = List.filled(band.size(), u16(0))
  for i in 0..band.size() {
    pixel = band.pixel(i)
    steps = (pixel.temperature - surface.min_temperature) * steps_per_kelvin
    step = u16(steps.to_int_clamped(0, step_count - 1))
    bin = if is_lush(pixel) {
      first_wet_bin + step
    } else if is_bare(pixel) {
      first_dry_bin + step
    } else {
      0
    }

    bins[i] = if inland[i] == 1 { bin } else { 0 }
  }

  bins
}

// How many candidates have one temperature, and the first of them in reading order.
type Bin { count: Int = 0, first: Reference? = none }

pub type Candidates { bins: List<Bin> } where bins.size == bin_count

pub fn Candidates.empty() -> Candidates { Candidates { bins: List.filled(bin_count, Bin {}) } }

// Finds the candidates in a band whose first row is the scene's row `top`. Its first and last
// `margin` rows only serve as surroundings, so bands have to overlap by twice that.
pub fn Candidates.of(band: Band, columns: Size, top: Size, air_temperature: F32) -> Candidates {
  require columns > 0

  var bins = List.filled(bin_count, Bin {})
  for at, index in bins_of(band, inland_mask(band.land_mask(air_temperature), columns)) {
    if index == 0 { continue }
    edit bin = bins[Int(index)]
    bin.count += 1
    if bin.first is none {
      pixel = band.pixel(at)
      if not pixel.is_land(air_temperature) { panic("only land is given a bin") }
      bin.first = Reference {
        pixel,
        column: at % columns,
        row: top + at / columns,
        air_temperature,
      }
    }
  }

  Candidates { bins }
}

// Adds the candidates of a band that lies further south.
pub fn Candidates.add(edit self, later: Candidates) {
  for index, bin in later.bins {
    @bins[index].count += bin.count
    if @bins[index].first is none { @bins[index].first = bin.first }
  }
}

// Returns a candidate with the temperature of the one at `rank`, where the coolest is at 0.
fn candidate_at(bins: [Bin], rank: Int) -> Reference {
  var passed = 0
  for bin in bins {
    passed += bin.count
    if passed > rank {
      return bin.first else panic("a bin that was counted has a candidate")
    }
  }

  panic("the rank is below the number of candidates")
}

pub fn Candidates.choose(self) -> References {
  wet_bins = @bins[first_wet_bin..first_dry_bin]
  dry_bins = @bins[first_dry_bin..]
  wet_count = wet_bins.sum(bin => bin.count)
  dry_count = dry_bins.sum(bin => bin.count)
  if wet_count < min_candidates { fail Refusal.too_few_wet(wet_count) }
  if dry_count < min_candidates { fail Refusal.too_few_dry(dry_count) }

  wet = candidate_at(wet_bins, wet_count.ceil_div(outlier_ratio))
  dry = candidate_at(dry_bins, dry_count - 1 - dry_count.ceil_div(outlier_ratio))
  contrast = dry.pixel.temperature - wet.pixel.temperature
  if contrast >= min_contrast {
    References { wet, dry }
  } else {
    fail Refusal.low_contrast(contrast)
  }
}
