// What each pixel shows: land, open water, cloud, or nothing that can be used.

// In kelvins. A reading outside this range is a fault, or is in other units.
pub const min_temperature: F32 = 150.0
pub const max_temperature: F32 = 400.0

// A crop is lush from this greenness, and ground is bare up to the second.
pub const lush_greenness: F32 = 0.65
const bare_greenness: F32 = 0.25

// Darker land is neither. Such a crop may be in a faint shadow, and cool whether or not it's
// watered, and such ground is asphalt, a burn or mud.
const min_reflectance: F32 = 0.12

// `temperature` is in kelvins, `greenness` is NDVI and `reflectance` is albedo.
pub data Pixel { temperature: F32, greenness: F32, reflectance: F32 }

// These tests use `&` and `|` so that vector loops can call them without branching.

// A missing number is NaN, which is in no range.
pub inline fn is_temperature(kelvins: F32) -> Bool {
  (kelvins >= min_temperature) & (kelvins < max_temperature)
}

// Whether a number is in the range of any of the three grids.
pub fn could_be_measured(number: F32) -> Bool { number.abs() <= 1.0 or is_temperature(number) }

pub inline fn Pixel.is_measured(self) -> Bool {
  is_temperature(@temperature)
    & (@greenness.abs() <= 1.0)
    & (@reflectance >= 0.0)
    & (@reflectance <= 1.0)
}

// A cloud is very bright, or far colder than the air, or fairly bright and no warmer than the air.
// Pale dry ground is fairly bright too, but it's hot.
pub inline fn Pixel.is_cloud(self, air_temperature: F32) -> Bool {
  (@reflectance >= 0.45)
    | (@temperature <= air_temperature - 15.0)
    | ((@reflectance >= 0.3) & (@temperature <= air_temperature))
}

// Clear water has a negative NDVI. Muddy water's is just above zero, but it's darker than soil.
pub inline fn Pixel.is_water(self) -> Bool {
  (@greenness < 0.0) | ((@greenness < 0.1) & (@reflectance < 0.1))
}

// No crop this leafy is this dark in sunlight. Its coolness would pass for heavy watering.
pub inline fn Pixel.is_shadow(self) -> Bool { (@greenness >= 0.4) & (@reflectance < 0.1) }

pub inline fn Pixel.is_obscured(self, air_temperature: F32) -> Bool {
  @is_cloud(air_temperature) | @is_shadow()
}

pub inline fn Pixel.is_seen(self, air_temperature: F32) -> Bool {
  @is_measured() & (not @is_obscured(air_temperature))
}

pub inline fn Pixel.is_land(self, air_temperature: F32) -> Bool {
  @is_seen(air_temperature) & (not @is_water())
}

// A cloud that looks like water isn't.
pub inline fn Pixel.is_open_water(self, air_temperature: F32) -> Bool {
  claim result == (@is_seen(air_temperature) and not @is_land(air_temperature))

  @is_seen(air_temperature) & @is_water()
}

// The wet reference is chosen from land that's lush, and the dry one from land that's bare.
pub inline fn Pixel.is_lush(self) -> Bool {
  (@greenness >= lush_greenness) & (@reflectance >= min_reflectance)
}

pub inline fn Pixel.is_bare(self) -> Bool {
  (@greenness <= bare_greenness) & (@reflectance >= min_reflectance)
}

// How many pixels show each thing. `cloud` includes shadow.
pub data Census { land: Int = 0, water: Int = 0, cloud: Int = 0, missing: Int = 0 }

pub fn Census.plus(self, other: Census) -> Census {
  Census {
    land: @land + other.land,
    water: @water + other.water,
    cloud: @cloud + other.cloud,
    missing: @missing + other.missing,
  }
}
