// Inputs that the tests of several modules share.
import random
import ./grid { Header }
import ./line { Line }
import ./surface { Pixel }
import ./weather { Day, Overpass, Weather }

// A clear, hot day on an irrigated plain. The air is at 303.15 K.
pub const summer_json = `
  {
    "date": "2026-06-15", "latitude": 30.5, "elevation_m": 180, "vapor_pressure_kpa": 1.6,
    "overpass": { "air_c": 30, "wind_m_s": 2.5, "sunlight_w_m2": 880 },
    "day": { "min_c": 22, "max_c": 37, "sunlight_mj_m2": 28.5 }
  }
  `

pub fn summer() -> Weather {
  Weather.parse(summer_json) catch e { panic("{e}") }
}

pub const summer_air: F32 = 303.15

pub const watered_crop = Pixel { temperature: 300.0, greenness: 0.8, reflectance: 0.2 }
pub const thirsty_crop = Pixel { temperature: 310.0, greenness: 0.8, reflectance: 0.2 }
pub const dry_soil = Pixel { temperature: 325.0, greenness: 0.12, reflectance: 0.28 }
pub const lake = Pixel { temperature: 296.0, greenness: -0.3, reflectance: 0.05 }
pub const cloud = Pixel { temperature: 275.0, greenness: 0.05, reflectance: 0.7 }
pub const gap = Pixel { temperature: F32.nan(), greenness: 0.8, reflectance: 0.2 }

// Puts a row of pixels in a line, as a scene's reader does.
pub fn fill_line(edit into: Line, pixels: [Pixel]) {
  for column, pixel in pixels {
    into.temperature.store_le32(4 * column, pixel.temperature.bits())
    into.greenness.store_le32(4 * column, pixel.greenness.bits())
    into.reflectance.store_le32(4 * column, pixel.reflectance.bits())
  }

  into.trim(pixels.size)
}

fn plain_mean(numbers: [F32]) -> F32 { F32(numbers.sum(number => F64(number)) / F64(numbers.size)) }

pub fn mean_of(pixels: [Pixel]) -> Pixel {
  Pixel {
    temperature: plain_mean(pixels.map(pixel => pixel.temperature)),
    greenness: plain_mean(pixels.map(pixel => pixel.greenness)),
    reflectance: plain_mean(pixels.map(pixel => pixel.reflectance)),
  }
}

// Converts numbers to a little-endian .flt file.
pub fn encode(values: [F32]) -> List<u8> {
  values.flat_map(value => value.bits().le_bytes().list())
}

// Converts a .flt file to numbers, with NaN for those that it marks as missing.
pub fn decode(header: Header, take bytes: List<u8>) -> List<F32> {
  header.normalize(edit bytes)
  bytes.load_le32s(bits => F32.from_bits(bits))
}

// One draw in three is an end of the range.
fn draw(edit rng: random.Rng, low: F64, high: F64) -> F64 {
  low + (high - low) * (1.5 * rng.float() - 0.25).clamp(0.0, 1.0)
}

fn draw_weather(edit rng: random.Rng) -> Weather {
  air_c = draw(edit rng, -60.0, 60.0)
  Weather {
    ..summer(),
    elevation_m: draw(edit rng, -500.0, 9000.0),
    vapor_pressure_kpa: draw(edit rng, 0.01, 8.0),
    overpass: Overpass {
      air_c,
      wind_m_s: draw(edit rng, 0.0, 1.0).powi(3) * 60.0,
      sunlight_w_m2: draw(edit rng, 0.0, 1500.0),
    },
    day: Day { min_c: air_c, max_c: air_c, sunlight_mj_m2: draw(edit rng, 0.1, 50.0) },
  }
}

pub fn draw_pixel(edit rng: random.Rng, coolest: F32, hottest: F32) -> Pixel {
  Pixel {
    temperature: F32(draw(edit rng, F64(coolest), F64(hottest))),
    greenness: F32(draw(edit rng, 0.0, 1.0)),
    reflectance: F32(draw(edit rng, 0.0, 0.449)),
  }
}

// Any weather that's accepted, with a wet and a dry reference.
pub fn draw_conditions(edit rng: random.Rng) -> (Weather, Pixel, Pixel) {
  day = draw_weather(edit rng)
  air = F32(day.air_temperature())
  wet = Pixel {
    ..draw_pixel(edit rng, air - 14.0, air + 10.0),
    greenness: F32(draw(edit rng, 0.65, 1.0)),
  }

  dry = Pixel {
    ..draw_pixel(edit rng, wet.temperature + 5.0, wet.temperature + 50.0),
    greenness: F32(draw(edit rng, 0.0, 0.25)),
  }

  (day, wet, dry)
}

// Whether a ray going west from a point crosses the ring an odd number of times. It's in whole
// numbers, so it's exact.
pub fn holds(ring: [(Int, Int)], x: Int, y: Int) -> Bool {
  var is_inside = false
  for i, a in ring {
    b = ring[(i + 1) % ring.size]
    (low, high) = if a.1 < b.1 { (a, b) } else { (b, a) }
    if low.1 < y <= high.1 and (high.0 - low.0) * (y - low.1) <= (x - low.0) * (high.1 - low.1) {
      is_inside = not is_inside
    }
  }

  is_inside
}

// The figure that a message gives after some words.
pub fn number_after(message: Str, words: Str) -> F64 {
  rest = message.cut_text(words).1 else panic("the message has those words")
  rest.cut(' ').0.to_float() else panic("a number follows them")
}
