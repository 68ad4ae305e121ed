// Inputs that the tests of several modules share.
import ./weather { Weather }

// A clear, hot day on an irrigated plain. The air is at 303.15 K.
pub const summer_json = """
  \{
    "date": "2026-06-15", "latitude": 30.5, "elevation_m": 180, "vapor_pressure_kpa": 1.6,
    "overpass": \{ "air_c": 30, "wind_m_s": 2.5, "sunlight_w_m2": 880 },
    "day": \{ "min_c": 22, "max_c": 37, "sunlight_mj_m2": 28.5 }
  }
  """

pub fn summer() -> Weather {
  Weather.parse(summer_json) catch e { panic("{e}") }
}
