// The day's weather, and what follows from it for the whole scene. Equation numbers are those of
// FAO Irrigation and Drainage Paper 56.
import json { Json }
import math { pi }
import time

pub const freezing = 273.15               // K
pub const stefan_boltzmann = 5.670374e-8  // W/m²/K⁴

const specific_heat_of_air = 1013.0  // J/kg/K
const gas_constant_of_air = 287.0    // J/kg/K
const seconds_per_day = 86_400.0
const solar_constant = 0.0820  // MJ/m²/min

// In meters. This high up, the wind is the same over every field.
pub const blending_height = 200.0

// In meters. The station measures the wind above clipped grass.
const station_height = 2.0
const station_roughness = 0.0148

// In m/s. Warm ground stirs the air this much even on a calm day, as the paper advises.
const min_wind = 0.5

// These ranges are wide enough for any farm, and catch numbers in other units.
pub type Latitude = F64 where -90.0 <= it <= 90.0, "must be from -90 to 90 degrees"
pub type Elevation = F64 where -500.0 <= it <= 9000.0, "must be from -500 to 9000 m"
pub type Celsius = F64 where -60.0 <= it <= 60.0, "must be from -60 to 60 degrees Celsius"
pub type VaporPressure = F64 where 0.0 < it <= 8.0, "must be above 0 and at most 8 kPa"
pub type Wind = F64 where 0.0 <= it <= 60.0, "must be from 0 to 60 m/s"
pub type Irradiance = F64 where 0.0 <= it <= 1500.0, "must be from 0 to 1500 W/m2"
pub type DailySunlight = F64 where 0.0 < it <= 50.0, "must be above 0 and at most 50 MJ/m2"

// The moment when the images were taken.
pub data Overpass is Json { air_c: Celsius, wind_m_s: Wind, sunlight_w_m2: Irradiance }

pub data Day is Json { min_c: Celsius, max_c: Celsius, sunlight_mj_m2: DailySunlight }
  where min_c <= max_c, "min_c is above max_c"

pub data Weather is Json {
  date: time.Date,
  latitude: Latitude,
  elevation_m: Elevation,
  vapor_pressure_kpa: VaporPressure,
  overpass: Overpass,
  day: Day,
}

pub data TooMuchSunlight { possible: F64 }

TooMuchSunlight is Shown {
  fn text(self) -> Text {
    "day.sunlight_mj_m2 is more than the {@possible.to_fixed(1)} that reach the top of the "
      + "atmosphere on that date at that latitude"
  }
}

pub fn Weather.parse(text: [u8]) -> Weather {
  weather = json.decode<Weather>(text)
  possible = weather.sunlight_above_atmosphere()
  if weather.day.sunlight_mj_m2 > possible { fail TooMuchSunlight { possible } }
  weather
}

// In kelvins, at the overpass.
pub fn Weather.air_temperature(self) -> F64 { @overpass.air_c + freezing }

// In kPa (equation 7).
fn Weather.pressure(self) -> F64 { 101.3 * ((293.0 - 0.0065 * @elevation_m) / 293.0).pow(5.26) }

// In J/m³/K (equation 3-5).
pub fn Weather.air_heat_capacity(self) -> F64 {
  density = 1000.0 * @pressure() / (1.01 * @air_temperature() * gas_constant_of_air)
  density * specific_heat_of_air
}

// In m/s, by the logarithmic wind profile.
pub fn Weather.wind_at_blending_height(self) -> F64 {
  gain = (blending_height / station_roughness).ln() / (station_height / station_roughness).ln()
  max(@overpass.wind_m_s, min_wind) * gain
}

// The heat that a clear sky radiates down at the overpass, in W/m² (Brutsaert 1975).
pub fn Weather.sky_longwave(self) -> F64 {
  emissivity = 1.24 * (10.0 * @vapor_pressure_kpa / @air_temperature()).pow(1.0 / 7.0)
  emissivity * stefan_boltzmann * @air_temperature().powi(4)
}

// In MJ/m² over the day (equations 21 to 25).
fn Weather.sunlight_above_atmosphere(self) -> F64 {
  season = 2.0 * pi * F64(@date.day_of_year()) / 365.0
  nearness = 1.0 + 0.033 * season.cos()
  declination = 0.409 * (season - 1.39).sin()
  latitude = @latitude.to_radians()

  // Near a pole, the sun may never rise or never set.
  sunset = (-latitude.tan() * declination.tan()).clamp(-1.0, 1.0).acos()
  exposure =
    sunset * latitude.sin() * declination.sin() + latitude.cos() * declination.cos() * sunset.sin()
  24.0 * 60.0 / pi * solar_constant * nearness * exposure
}

// The heat that the ground radiates away, less what comes back, in MJ/m² over the day (equations
// 37 and 39). As in ASCE's version, no day counts as darker than 0.3 of a clear one.
pub fn Weather.daily_longwave_loss(self) -> F64 {
  clear_sky = (0.75 + 2e-5 * @elevation_m) * @sunlight_above_atmosphere()
  clearness = (@day.sunlight_mj_m2 / clear_sky).clamp(0.3, 1.0)
  mean_fourth_power = ((@day.min_c + freezing).powi(4) + (@day.max_c + freezing).powi(4)) / 2.0
  radiated = stefan_boltzmann * mean_fourth_power * seconds_per_day / 1e6
  radiated * (0.34 - 0.14 * @vapor_pressure_kpa.sqrt()) * (1.35 * clearness - 0.35)
}
