// The pixels that a reference is the mean of. Their sums are whole numbers, so the mean doesn't
// depend on the order that they were found in, or on how the cores shared them out.
import masks
import ./line { Group, group_size }
import ./surface { Pixel }

// Every F32 temperature is a whole number of these units, and so is every greenness or reflectance
// from 1/16 up. A group's sum of them fits a u32.
const units_per_kelvin = F32(1 << 16)
const units_per_one = F32(1 << 27)

// The column and the row count from 0 at the northwest corner.
pub data Place { column: Int, row: Int }

// Whether a pixel may have a part in a reference.
pub spec fn is_clear(pixel: Pixel, air_temperature: F32) -> Bool {
  pixel.is_measured()
    and not pixel.is_cloud(air_temperature)
    and not pixel.is_water()
    // Whatever those tests say, it doesn't have water's NDVI, or a cloud's brightness or chill.
    and pixel.greenness >= 0.0
    and pixel.reflectance < 0.45
    and not pixel.temperature <= air_temperature - 15.0
    // Nor is it thin cloud, muddy water or a crop in shadow.
    and not (pixel.reflectance >= 0.3 and pixel.temperature <= air_temperature)
    and (pixel.reflectance >= 0.1 or 0.1 <= pixel.greenness < 0.4)
}

// `first` is in reading order, and means nothing while the pool is empty.
pub type Pool {
  pub readonly air_temperature: F32,
  pub readonly count: Int = 0,
  pub readonly first: Place = Place { column: 0, row: 0 },
  temperature: i128 = 0,
  greenness: i128 = 0,
  reflectance: i128 = 0,
  pub readonly members: ProofOnly<List<Pixel>> = proof_only([]),
}
  claim every pixel in @members { is_clear(pixel, @air_temperature) }

  // Nothing else has any part in the mean.
  claim @count == @members.size
  claim @temperature == @members.sum(pixel => units(pixel.temperature, units_per_kelvin))
  claim @greenness == @members.sum(pixel => units(pixel.greenness, units_per_one))
  claim @reflectance == @members.sum(pixel => units(pixel.reflectance, units_per_one))

// All of land's numbers are in range. The clamp is for the other lanes of a vector.
inline fn units(number: F32, per_one: F32) -> u32 {
  u32((number * per_one).to_int_clamped(0, 1 << 27))
}

pub fn Pool.empty(air_temperature: F32) -> Pool { Pool { air_temperature } }

inline fn Pool.comes_after(self, place: Place) -> Bool {
  @count == 0 or (place.row, place.column) < (@first.row, @first.column)
}

// The pixels in a group's first `count` lanes that have a bit in `lanes`.
pub spec fn picked(group: Group, lanes: u16, count: Int) -> [Pixel] {
  if not (0 < count <= group_size) { return [] }
  picked(group, lanes, count - 1)
    + if lanes & (1 << (count - 1)) != 0 { [group.pixel(count - 1)] } else { [] }
}

// Puts in the pixels of a group that have a bit in `lanes`. The first of them is at `place`.
pub inline fn Pool.put(edit self, group: Group, lanes: u16, place: Place) {
  claim identical(@air_temperature, old @air_temperature)
  claim @count == old @count + lanes.count_ones()
  claim identical(@members, old @members + picked(group, lanes, group_size))

  air_temperature = @air_temperature
  land = masks.bitmask_x16(k => group.pixel(k).is_land(air_temperature))
  if lanes & ~land != 0 { panic("only land is put in a pool") }

  if @comes_after(place) { @first = place }
  var temperature: u32 = 0, greenness: u32 = 0, reflectance: u32 = 0
  spec var added: [Pixel] = []
  for k in 0..group_size {
    invariant identical(added, picked(group, lanes, k))
    invariant every pixel in added { is_clear(pixel, air_temperature) }
    invariant added.size == (u32(lanes) & ((1 << k) - 1)).count_ones()
    invariant temperature == added.sum(pixel => units(pixel.temperature, units_per_kelvin))
    invariant greenness == added.sum(pixel => units(pixel.greenness, units_per_one))
    invariant reflectance == added.sum(pixel => units(pixel.reflectance, units_per_one))

    pixel = group.pixel(k)
    is_in = lanes & (1 << k) != 0
    temperature += if is_in { units(pixel.temperature, units_per_kelvin) } else { 0 }
    greenness += if is_in { units(pixel.greenness, units_per_one) } else { 0 }
    reflectance += if is_in { units(pixel.reflectance, units_per_one) } else { 0 }
    spec added = if is_in { added + [pixel] } else { added }
  }

  @count += lanes.count_ones()
  @temperature += temperature
  @greenness += greenness
  @reflectance += reflectance
  @members = proof_only(@members + added)
}

pub fn Pool.add(edit self, other: Pool) {
  proved require identical(other.air_temperature, @air_temperature)
  claim identical(@members, old @members + other.members)
  claim identical(@air_temperature, old @air_temperature)

  if other.count > 0 and @comes_after(other.first) { @first = other.first }
  @count += other.count
  @temperature += other.temperature
  @greenness += other.greenness
  @reflectance += other.reflectance
  @members = proof_only(@members + other.members)
}

fn mean_of(sum: i128, count: Int, per_one: F32) -> F32 { F32(F64(sum) / F64(count) / F64(per_one)) }

// It isn't a pixel of the scene, and may pass for cloud though none of the members does.
pub fn Pool.mean(self) -> Pixel {
  proved require @count > 0

  Pixel {
    temperature: mean_of(@temperature, @count, units_per_kelvin),
    greenness: mean_of(@greenness, @count, units_per_one),
    reflectance: mean_of(@reflectance, @count, units_per_one),
  }
}

pub proof fn order_is_ignored(one: Pool, other: Pool) {
  require one.count > 0, is_permutation(one.members, other.members)
  claim one.count == other.count and identical(one.mean(), other.mean())
}
