// Inputs that the tests of several modules share.
import ./line { Line }
import ./surface { Pixel }
import ./weather { Weather }

// A clear, hot day on an irrigated plain. The air is at 303.15 K.
pub const summer_json = `
  {
    "date": "2026-06-15", "latitude": 30.5, "elevation_m": 180, "vapor_pressure_kpa": 1.6,
    "overpass": { "air_c": 30, "wind_m_s": 2.5, "sunlight_w_m2": 880 },
    "day": { "min_c": 22, "max_c": 37, "sunlight_mj_m2": 28.5 }
  }
  `

pub fn summer() -> Weather {
  Weather.parse(summer_json) catch e { panic("{e}") }
}

pub const summer_air: F32 = 303.15

pub const watered_crop = Pixel { temperature: 300.0, greenness: 0.8, reflectance: 0.2 }
pub const thirsty_crop = Pixel { temperature: 310.0, greenness: 0.8, reflectance: 0.2 }
pub const dry_soil = Pixel { temperature: 325.0, greenness: 0.12, reflectance: 0.28 }
pub const lake = Pixel { temperature: 296.0, greenness: -0.3, reflectance: 0.05 }
pub const cloud = Pixel { temperature: 275.0, greenness: 0.05, reflectance: 0.7 }
pub const gap = Pixel { temperature: F32.nan(), greenness: 0.8, reflectance: 0.2 }

// Puts a row of pixels in a line, as a scene's reader does.
pub fn fill_line(edit into: Line, pixels: [Pixel]) {
  for column, pixel in pixels {
    into.temperature.store_le32(4 * column, pixel.temperature.bits())
    into.greenness.store_le32(4 * column, pixel.greenness.bits())
    into.reflectance.store_le32(4 * column, pixel.reflectance.bits())
  }

  into.trim(pixels.size)
}
