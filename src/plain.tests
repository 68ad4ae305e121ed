// The plain version of the energy balance: one pixel at a time, in F64, with the library's
// functions, and iterated until it settles. It shares no code or constant with energy.stet.
import math { pi }
import ./surface { Pixel }
import ./weather { Weather }

const k = 0.41

fn cover(pixel: Pixel) -> F64 { ((F64(pixel.greenness) - 0.15) / 0.7).clamp(0.0, 1.0) }

pub fn available_energy(day: Weather, pixel: Pixel) -> F64 {
  temperature = F64(pixel.temperature)
  albedo = F64(pixel.reflectance)
  emissivity = 0.95 + 0.03 * cover(pixel)
  absorbed = (1.0 - albedo) * day.overpass.sunlight_w_m2 + emissivity * day.sky_longwave()
  net = max(absorbed - emissivity * 5.670374e-8 * temperature.powi(4), 0.0)
  soil_share = (temperature - 273.15) * (0.0038 + 0.0074 * albedo)
    * (1.0 - 0.98 * F64(pixel.greenness).powi(4))
  net - net * soil_share.clamp(0.0, 0.5)
}

// Paulson's corrections for unstable air, at a height over the Obukhov length.
fn psi_momentum(zeta: F64) -> F64 {
  x = (1.0 - 16.0 * zeta).pow(0.25)
  2.0 * ((1.0 + x) / 2.0).ln() + ((1.0 + x * x) / 2.0).ln() - 2.0 * x.atan() + pi / 2.0
}

fn psi_heat(zeta: F64) -> F64 { 2.0 * ((1.0 + (1.0 - 16.0 * zeta).sqrt()) / 2.0).ln() }

fn sensible_heat(day: Weather, pixel: Pixel, gradient: F64) -> F64 {
  if gradient <= 0.0 { return 0.0 }

  roughness = 0.005 + 0.115 * cover(pixel)
  capacity = day.air_heat_capacity()
  wind = day.wind_at_blending_height()
  var obukhov = -F64.infinity(), last_heat = 0.0
  for _ in 0..100 {
    friction_velocity = k * wind / (
      (200.0 / roughness).ln() - psi_momentum(200.0 / obukhov) + psi_momentum(roughness / obukhov)
    )
    resistance = ((2.0 / 0.1).ln() - psi_heat(2.0 / obukhov) + psi_heat(0.1 / obukhov))
      / (k * friction_velocity)
    heat = capacity * gradient / resistance
    if (heat - last_heat).abs() <= 1e-8 * heat { return heat }
    last_heat = heat
    obukhov = -capacity * friction_velocity.powi(3) * F64(pixel.temperature) / (k * 9.81 * heat)
  }

  panic("the stability correction settles")
}

pub type Model { day: Weather, wet: Pixel, dry: Pixel, slope: F64 }

pub fn Model.new(day: Weather, wet: Pixel, dry: Pixel) -> Model {
  target = available_energy(day, dry)
  var low = 0.0, high = 1.0
  while sensible_heat(day, dry, high) < target { high *= 2.0 }
  while high - low > 1e-7 * high {
    middle = (low + high) / 2.0
    if sensible_heat(day, dry, middle) < target { low = middle } else { high = middle }
  }

  Model { day, wet, dry, slope: high / (F64(dry.temperature) - F64(wet.temperature)) }
}

// The day's net radiation, as millimeters of water.
fn Model.daily_energy(self, pixel: Pixel) -> F64 {
  absorbed = (1.0 - F64(pixel.reflectance)) * @day.day.sunlight_mj_m2
  max(absorbed - @day.daily_longwave_loss(), 0.0) / 2.45
}

// In millimeters, for a pixel of land.
pub fn Model.used(self, pixel: Pixel) -> F64 {
  available = available_energy(@day, pixel)
  heat = sensible_heat(@day, pixel, @slope * (F64(pixel.temperature) - F64(@wet.temperature)))
  max(available - heat, 0.0) / max(available, 10.0) * @daily_energy(pixel)
}

pub fn Model.needed(self, pixel: Pixel) -> F64 {
  if pixel.greenness < 0.3 { return 0.0 }

  leafiness = min((cover(pixel) - cover(@dry)) / (cover(@wet) - cover(@dry)), 1.0)
  watered = leafiness * F64(@wet.temperature) + (1.0 - leafiness) * F64(@dry.temperature)
  @used(Pixel { ..pixel, temperature: F32(watered) })
}
