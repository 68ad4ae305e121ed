import ./samples { summer, summer_json }

test "the day's radiation matches the paper's example 18, at Uccle on 6 July" {
  uccle = Weather {
    ..summer(),
    date: time.Date.of(2026, 7, 6) else panic("that's a date"),
    latitude: 50.8,
    elevation_m: 100.0,
    vapor_pressure_kpa: 1.409,
    day: Day { min_c: 12.3, max_c: 21.5, sunlight_mj_m2: 22.07 },
  }

  expect uccle.pressure().is_near(100.1, 0.05)
  expect uccle.sunlight_above_atmosphere().is_near(41.09, 0.01)
  expect uccle.daily_longwave_loss().is_near(3.71, 0.01)
}

test "the southern hemisphere matches the paper's example 8, at 20 degrees south on 3 September" {
  date = time.Date.of(2026, 9, 3) else panic("that's a date")
  expect Weather { ..summer(), date, latitude: -20.0 }.sunlight_above_atmosphere()
    .is_near(32.2, 0.05)
}

test "the air at the overpass is as worked out by hand" {
  expect summer().air_heat_capacity().is_near(1143.0, 1.0)
  expect summer().wind_at_blending_height().is_near(4.85, 0.01)
  expect summer().sky_longwave().is_near(390.0, 1.0)
}

test "a calm day still has some wind" {
  calm = Weather.parse(summer_json.replace("2.5", "0"))
  expect calm.wind_at_blending_height().is_near(0.97, 0.01)
}

fn refusal(good: Str, bad: Str) -> Text {
  _ = Weather.parse(summer_json.replace(good, bad)) catch e { return "{e}" }
  "accepted"
}

test "weather in the wrong units, or that can't be, is refused" {
  expect refusal(`"air_c": 30`, `"air_c": 303`).contains("from -60 to 60 degrees Celsius")
  expect refusal("1.6", "16").contains("at most 8 kPa")
  expect refusal("28.5", "330").contains("at most 50 MJ/m2")
  expect refusal("22", "40").contains("min_c is above max_c")
  expect refusal("wind_m_s", "wind").contains("wind_m_s")
  expect refusal("30.5", "-30.5").contains("top of the atmosphere")
}

test "the midnight sun is accepted, and the polar night has no sunlight" {
  expect refusal("30.5", "90") == "accepted"
  expect refusal("30.5", "-90").contains("more than the 0.0")
}
