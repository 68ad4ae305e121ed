// Divides each pixel's incoming energy between heating the air and evaporating water, in the way
// of SEBAL (Bastiaanssen and others, 1998).
//
// The air just above a pixel is warmer than the air at 2 m by an amount, its gradient, that's taken
// to be linear in the pixel's temperature. It's zero at the wet reference. At the dry one, it's
// what carries off all the available energy. Whatever doesn't heat the air evaporates water, and
// that share is taken to hold all day.
//
// What a crop needs is what it would use at its watered temperature. That lies on the line between
// the references, by its leaf cover, since dry soil shows between the leaves of a thin crop.
//
// plain.tests has the same physics in its textbook form, and estimator.stet applies it to rows.
import cpu/simd512
import ./fit { Fit, Ground }
import ./surface { Pixel }
import ./vector_math { atan, ln }
import ./weather { Weather }

const von_karman: F32 = 0.41
const gravity: F32 = 9.81
const latent_heat = 2.45  // MJ/kg, which is also MJ/m² for a millimeter of water
const stefan_boltzmann = F32(weather.stefan_boltzmann)
const freezing = F32(weather.freezing)
const blending_height = F32(weather.blending_height)

// In meters. The gradient is between these heights.
const lower_height: F32 = 0.1
const upper_height: F32 = 2.0

// The NDVI of bare soil, of the thinnest crop that needs water, and of a closed canopy.
const bare_greenness: F32 = 0.15
const crop_greenness: F32 = 0.3
const full_greenness: F32 = 0.85

// In W/m². A pixel's evaporation is a share of at least this much, so that the share doesn't jump
// about as its available energy nears zero.
pub const min_pixel_energy: F32 = 10.0

// In W/m². With less at the dry reference, it isn't the sun that makes it hot.
const min_dry_energy: F32 = 50.0

// The air is settled over this many pixels at a time.
const block_size = 64

// The heating is fitted up to this many times the dry reference's warmth. Hardly any land that's
// hotter evaporates anything.
const fitted_contrasts: F32 = 1.5

// The heating of watered crops is tabled at this many steps from the wet reference to the dry.
const table_steps = 1024

// A day's water, in thousandths of a millimeter. These are whole numbers so that sums are exact.
pub type Micrometers = u16

// These stand for the water use of pixels that have no estimate. They're over 65 mm, and the most
// sunlight that the weather may give evaporates about 21.
pub const open_water: Micrometers = 65_534
pub const unseen: Micrometers = 65_535  // cloud, shadow or a missing pixel

// This stands for the need of a pixel where no crop is seen. A crop's own need may be 0.
pub const not_crop: Micrometers = 65_535

pub data TooLittleSun { available: F32 }

TooLittleSun is Shown {
  fn text(self) -> Text {
    // It's rounded down, so that it never seems to be enough.
    "it has too little sun: the dry reference has {@available.floor().to_fixed(0)} W/m2 to heat "
      + "the air with, and needs {min_dry_energy}"
  }
}

// All that the estimate for a pixel needs to know of the scene.
pub type Balance {
  pub readonly air_temperature: F32,
  sunlight: F32,        // W/m²
  sky_longwave: F32,    // W/m²
  heat_transfer: F32,   // the air's heat capacity, times the wind and von Kármán's constant squared
  buoyancy: F32,        // gravity over the wind squared
  daily_sunlight: F32,  // as the micrometers that it could evaporate
  daily_loss: F32,      // likewise
  wet_temperature: F32,
  contrast: F32,
  wet_cover: F32,
  dry_cover: F32,
  gradient_per_kelvin: F32 = 0.0,
  watered_heating: [F32; table_steps + 1] = [0.0; table_steps + 1],
}

// `min`, `max` and `clamp` take several vector instructions, to pass on a NaN. These take one.
pub inline fn at_least(x: F32, low: F32) -> F32 {
  if x > low { x } else { low }
}

pub inline fn at_most(x: F32, high: F32) -> F32 {
  if x < high { x } else { high }
}

// The share of the ground that leaves cover.
pub inline fn cover_at(greenness: F32) -> F32 {
  share = (greenness - bare_greenness) * (1.0 / (full_greenness - bare_greenness))
  at_most(at_least(share, 0.0), 1.0)
}

inline fn cover(pixel: Pixel) -> F32 { cover_at(pixel.greenness) }

// In meters, from that of bare soil to that of a crop a meter tall.
pub inline fn roughness(leaves: F32) -> F32 { 0.005 + 0.115 * leaves }

// The net radiation, less what goes into the soil (Bastiaanssen 2000), in W/m².
pub inline fn Balance.available_energy(self, pixel: Pixel) -> F32 {
  emissivity = 0.95 + 0.03 * cover(pixel)
  temperature_squared = pixel.temperature * pixel.temperature
  radiated = stefan_boltzmann * temperature_squared * temperature_squared
  net = (1.0 - pixel.reflectance) * @sunlight + emissivity * (@sky_longwave - radiated)

  greenness_squared = pixel.greenness * pixel.greenness
  into_soil = (pixel.temperature - freezing) * (0.0038 + 0.0074 * pixel.reflectance)
    * (1.0 - 0.98 * greenness_squared * greenness_squared)
  at_least(net, 0.0) * (1.0 - at_most(at_least(into_soil, 0.0), 0.5))
}

// These two are the Businger-Dyer profiles of wind and temperature, integrated over height, with
// their logarithms and arctangents merged. `instability` is -1 over the Obukhov length. Unlike
// SEBAL's, the first keeps its term for the ground, so it stays positive in a light wind.
inline fn wind_profile(instability: F32, roughness_length: F32) -> F32 {
  top_squared = (1.0 + 16.0 * blending_height * instability).sqrt()
  ground_squared = (1.0 + 16.0 * roughness_length * instability).sqrt()
  top = top_squared.sqrt()
  ground = ground_squared.sqrt()
  above = blending_height * (1.0 + ground) * (1.0 + ground) * (1.0 + ground_squared)
  below = roughness_length * (1.0 + top) * (1.0 + top) * (1.0 + top_squared)
  ln(above / below) + 2.0 * atan((top - ground) / (1.0 + top * ground))
}

inline fn temperature_profile(instability: F32) -> F32 {
  lower = 1.0 + (1.0 + 16.0 * lower_height * instability).sqrt()
  upper = 1.0 + (1.0 + 16.0 * upper_height * instability).sqrt()
  ratio = lower / upper
  ln(upper_height / lower_height * ratio * ratio)
}

// The air over each pixel of a block, as the heating is worked out.
type Air {
  gradient: [F32; block_size] = [0.0; block_size],
  roughness: [F32; block_size] = [0.0; block_size],
  richardson: [F32; block_size] = [0.0; block_size],
  instability: [F32; block_size] = [0.0; block_size],
  wind: [F32; block_size] = [0.0; block_size],
  temperature: [F32; block_size] = [0.0; block_size],
}

// The first guess at the instability is a fit to the roughness alone.
inline fn Air.start(
  edit self,
  lane: Int,
  temperature: F32,
  roughness_length: F32,
  gradient: F32,
  buoyancy: F32,
) {
  require 0 <= lane < block_size

  @gradient[lane] = gradient
  @roughness[lane] = roughness_length
  @richardson[lane] = buoyancy * gradient / temperature
  @instability[lane] = @richardson[lane] * (-5.0 - 7.0 * ln(@roughness[lane]))
}

// Heating stirs the air, which carries off more heat, so the instability and the profiles depend
// on each other. Each round leaves a tenth of the error. Four leave 0.01% of the heating, and three
// would miss the tolerance.
//
// Each profile is a long chain of roots and divisions. In a short loop of its own, the processor
// overlaps the chains of several vectors, so don't merge these loops.
simd fn Air.settle(edit self) {
  simd512.enable()
  for _ in 0..4 {
    for k in 0..block_size { @wind[k] = wind_profile(@instability[k], @roughness[k]) }
    for k in 0..block_size {
      @temperature[k] = temperature_profile(@instability[k])
      @instability[k] = @richardson[k] * @wind[k] * @wind[k] / @temperature[k]
    }
  }
}

// The energy that heats the air, in W/m², once it has settled.
inline fn Balance.heating(self, air: Air, lane: Int) -> F32 {
  require 0 <= lane < block_size

  @heat_transfer * air.gradient[lane] / (air.wind[lane] * air.temperature[lane])
}

// The gradient at which a pixel evaporates nothing. Heating rises with the gradient, so this halves
// a range that holds the answer in any weather.
fn Balance.dry_gradient(self, pixel: Pixel) -> F32 {
  available = @available_energy(pixel)
  if available < min_dry_energy { fail TooLittleSun { available } }

  var low: F32 = 0.0, high: F32 = 1024.0, air = Air {}
  for _ in 0..40 {
    middle = (low + high) / 2.0
    air.start(0, pixel.temperature, roughness(cover(pixel)), middle, @buoyancy)
    air.settle()
    if @heating(air, 0) < available { low = middle } else { high = middle }
  }

  high
}

fn Balance.table_watered_heating(self) -> [F32; table_steps + 1] {
  var heatings = [F32(0); table_steps + 1], air = Air {}
  for first in 0..=table_steps by block_size {
    lanes = min(block_size, table_steps + 1 - first)
    for lane in 0..lanes {
      bareness = F32(first + lane) / F32(table_steps)
      temperature = @watered_temperature(bareness)
      leaves = @wet_cover - bareness * (@wet_cover - @dry_cover)
      air.start(lane, temperature, roughness(leaves), @gradient(temperature), @buoyancy)
    }

    air.settle()
    for lane in 0..lanes { heatings[first + lane] = @heating(air, lane) }
  }

  heatings
}

pub fn Balance.calibrate(day: Weather, wet: Pixel, dry: Pixel) -> Balance {
  require dry.temperature > wet.temperature, cover(wet) > cover(dry)

  // The estimates tell cloud by the same air as the references did.
  claim if succeeds {
    identical(result.air_temperature, F32(day.air_temperature()))
  }

  wind = F32(day.wind_at_blending_height())
  var balance = Balance {
    air_temperature: F32(day.air_temperature()),
    sunlight: F32(day.overpass.sunlight_w_m2),
    sky_longwave: F32(day.sky_longwave()),
    heat_transfer: F32(day.air_heat_capacity()) * wind * von_karman * von_karman,
    buoyancy: gravity / (wind * wind),
    daily_sunlight: F32(1000.0 * day.day.sunlight_mj_m2 / latent_heat),
    daily_loss: F32(1000.0 * day.daily_longwave_loss() / latent_heat),
    wet_temperature: wet.temperature,
    contrast: dry.temperature - wet.temperature,
    wet_cover: cover(wet),
    dry_cover: cover(dry),
  }

  balance.gradient_per_kelvin = balance.dry_gradient(dry) / balance.contrast
  balance.watered_heating = balance.table_watered_heating()
  balance
}

// In kelvins above the wet reference.
pub inline fn Balance.warmth(self, temperature: F32) -> F32 {
  at_least(temperature - @wet_temperature, 0.0)
}

inline fn Balance.gradient(self, temperature: F32) -> F32 {
  @gradient_per_kelvin * @warmth(temperature)
}

// The share of a pixel's available energy that evaporates water.
inline fn evaporative_fraction(available: F32, heating: F32) -> F32 {
  at_least(available - heating, 0.0) / at_least(available, min_pixel_energy)
}

// `bareness` is 0 for the wet reference's leaf cover, and 1 for the dry one's.
inline fn Balance.watered_temperature(self, bareness: F32) -> F32 {
  @wet_temperature + bareness * @contrast
}

// The share that would evaporate water if the pixel's crop were well watered.
inline fn Balance.watered_fraction(self, pixel: Pixel) -> F32 {
  bareness = at_most(at_least((@wet_cover - cover(pixel)) / (@wet_cover - @dry_cover), 0.0), 1.0)
  position = bareness * F32(table_steps)
  step = i32(position.to_int_clamped(0, table_steps - 1))
  (below, above) = (@watered_heating[Int(step)], @watered_heating[Int(step) + 1])
  heating = below + (above - below) * (position - F32(step))
  watered = Pixel { ..pixel, temperature: @watered_temperature(bareness) }
  evaporative_fraction(@available_energy(watered), heating)
}

// The day's net radiation, as the micrometers that it could evaporate.
pub inline fn Balance.daily_energy(self, pixel: Pixel) -> F32 {
  at_least((1.0 - pixel.reflectance) * @daily_sunlight - @daily_loss, 0.0)
}

pub inline fn is_crop(land: Pixel) -> Bool { land.greenness >= crop_greenness }

// The whole micrometers that a crop would use if it were well watered.
pub inline fn Balance.need(self, crop: Pixel) -> F32 {
  (@daily_energy(crop) * @watered_fraction(crop) + 0.5).floor()
}

// The last step of the full sum, from a pixel's energy and its settled heating.
pub inline fn use_from(daily: F32, available: F32, heating: F32) -> Micrometers {
  micrometers = daily * evaporative_fraction(available, heating)
  u16((micrometers + 0.5).to_int_clamped(0, Int(open_water) - 1))
}

// The pixels of a block, laid out for vectors.
type Block {
  temperature: [F32; block_size] = [0.0; block_size],
  greenness: [F32; block_size] = [0.0; block_size],
  reflectance: [F32; block_size] = [0.0; block_size],
}

inline fn Block.pixel(self, lane: Int) -> Pixel {
  require 0 <= lane < block_size

  Pixel {
    temperature: @temperature[lane],
    greenness: @greenness[lane],
    reflectance: @reflectance[lane],
  }
}

// What each pixel of land used. This is the slow way, which `Estimator` has to agree with. The
// lanes that are left over do the sum too, and their answers are thrown away.
pub simd fn Balance.settled_use(self, land: [Pixel]) -> List<Micrometers> {
  simd512.enable()
  var used = List<Micrometers>(), air = Air {}, block = Block {}, depths = [u16(0); block_size]
  for pixels in land.chunks(block_size) {
    for lane, pixel in pixels {
      block.temperature[lane] = pixel.temperature
      block.greenness[lane] = pixel.greenness
      block.reflectance[lane] = pixel.reflectance
    }

    for k in 0..block_size {
      pixel = block.pixel(k)
      air.start(
        k,
        pixel.temperature,
        roughness(cover(pixel)),
        @gradient(pixel.temperature),
        @buoyancy,
      )
    }

    air.settle()
    for k in 0..block_size {
      pixel = block.pixel(k)
      depths[k] = use_from(@daily_energy(pixel), @available_energy(pixel), @heating(air, k))
    }

    used.extend(depths[..pixels.size])
  }

  used
}

fn Balance.heatings(self, grounds: [Ground]) -> List<F32> {
  var heatings = List<F32>(), air = Air {}
  for block in grounds.chunks(block_size) {
    for lane, ground in block {
      gradient = @gradient_per_kelvin * ground.warmth
      air.start(lane, @wet_temperature + ground.warmth, ground.roughness, gradient, @buoyancy)
    }

    air.settle()
    for lane in 0..block.size { heatings.push(@heating(air, lane)) }
  }

  heatings
}

pub fn Balance.fit_heating(self) -> Fit {
  most = Ground { warmth: fitted_contrasts * @contrast, roughness: roughness(1.0) }
  Fit.of(roughness(0.0), most, grounds => @heatings(grounds))
}
