import random
import ./estimator { Estimator }
import ./line { Line }
import ./plain
import ./samples { cloud, draw_pixel, dry_soil, gap, lake, summer, thirsty_crop, watered_crop }
import ./tally { Tally }
import ./weather { Day, Overpass }
import ./zones { Run }

const tolerance_mm = 0.01

data Estimates { used: List<Micrometers>, needed: List<Micrometers>, crop: List<Int> }

// These are the estimates that the program makes, by the fit.
fn estimates_of(balance: Balance, pixels: [Pixel]) -> Estimates {
  var row = Estimator.new(balance, pixels.size), into = Line.new(pixels.size)
  var map = List.filled(estimator.map_room(pixels.size), u8(0))
  samples.fill_line(edit into, pixels)
  row.estimate(into, edit map)
  var tallies = List.filled(pixels.size, Tally {})
  runs = List.filled_by(pixels.size, start => Run { start, end: start + 1, zone: start })
  row.find_needs(into, runs, [], [])
  row.add_tallies(into, runs, edit tallies)
  Estimates {
    used: List.filled_by(pixels.size, column => row.used_at(column)),
    needed: tallies.map(tally => u16(tally.needed)),
    crop: tallies.map(tally => tally.crop),
  }
}

fn summer_estimates(pixels: [Pixel]) -> Estimates {
  estimates_of(Balance.calibrate(summer(), watered_crop, dry_soil), pixels)
}

test "the wet reference evaporates all of the day's net radiation, and the dry one nothing" {
  // By hand, (0.8 * 28.5 MJ - 5.975 MJ of longwave) / 2.45 is 6.867 mm.
  estimates = summer_estimates([watered_crop, dry_soil])
  expect 6865 <= estimates.used[0] <= 6869
  expect estimates.used[1] == 0
}

test "a watered crop has what it needs, a thirsty one doesn't, and soil needs nothing" {
  estimates = summer_estimates([watered_crop, thirsty_crop, dry_soil])
  expect estimates.used[0] >= estimates.needed[0]
  expect estimates.needed[1] == estimates.needed[0]

  // By hand, about 120 of its 506 W/m² heat the air, which leaves 5.2 of the 6.9 mm.
  expect 5100 <= estimates.used[1] <= 5400
  expect estimates.used[1] < estimates.needed[1]
  expect estimates.needed[2] == 0
}

test "a thin crop is short only if it's warmer than its bare soil explains" {
  // Its cover is half of the way from the dry reference's to the wet one's.
  thin = Pixel { temperature: 312.5, greenness: 0.475, reflectance: 0.24 }
  estimates = summer_estimates([thin, Pixel { ..thin, temperature: 314.0 }])
  expect (Int(estimates.used[0]) - Int(estimates.needed[0])).abs() <= 1
  expect estimates.used[1] < estimates.needed[1] - 100
}

test "a warmer crop never uses more water" {
  used = summer_estimates(List.filled_by(400, i => Pixel {
    ..watered_crop,
    temperature: 290.0 + F32(i) / 4.0,
  })).used

  expect used.reversed().is_sorted()
}

test "cloud, water and gaps have no estimate, and need nothing" {
  green_cloud = Pixel { ..cloud, greenness: 0.6 }
  expect summer_estimates([cloud, green_cloud, lake, gap]) == Estimates {
    used: [unseen, unseen, open_water, unseen],
    needed: [0, 0, 0, 0],
    crop: [0, 0, 0, 0],
  }
}

test "a scene with the sun too low is refused" {
  dusk = Weather { ..summer(), overpass: Overpass { ..summer().overpass, sunlight_w_m2: 100.0 } }
  expect Balance.calibrate(dusk, watered_crop, dry_soil) fails TooLittleSun { .. }
}

test "the sun is too low just when the dry reference has under 50 W/m2" {
  day = Weather {
    ..summer(),
    overpass: Overpass { ..summer().overpass, sunlight_w_m2: F64(each(390..450)) },
  }

  if plain.available_energy(day, dry_soil) >= 50.0 {
    expect Balance.calibrate(day, watered_crop, dry_soil) succeeds
  } else {
    expect Balance.calibrate(day, watered_crop, dry_soil) fails TooLittleSun { .. }
  }
}

test "a refusal never shows more sun than there is, nor a watt less" {
  available = F32(each(0..400)) / 8.0
  shown = samples.number_after("{TooLittleSun { available }}", "the dry reference has ")
  expect shown <= F64(available) < shown + 1.0
}

fn expect_plain_estimates(day: Weather, wet: Pixel, dry: Pixel, pixels: [Pixel]) {
  air = F32(day.air_temperature())
  balance = Balance.calibrate(day, wet, dry) catch _ {
    expect plain.available_energy(day, dry) < 50.01
    return
  }

  model = plain.Model.new(day, wet, dry)
  estimates = estimates_of(balance, pixels)
  for i, pixel in pixels {
    expect estimates.crop[i] == Int(pixel.is_land(air) and pixel.greenness >= 0.3)
    if not pixel.is_land(air) {
      expect estimates.used[i] == if pixel.is_seen(air) { open_water } else { unseen }
      continue
    }

    expect (F64(estimates.used[i]) / 1000.0 - model.used(pixel)).abs() <= tolerance_mm
    expect (F64(estimates.needed[i]) / 1000.0 - model.needed(pixel)).abs() <= tolerance_mm
  }
}

test "estimates match the plain version's, in any weather that's accepted" (seed: u64) {
  var rng = random.new(seed)
  (day, wet, dry) = samples.draw_conditions(edit rng)
  air = F32(day.air_temperature())
  var pixels = List<Pixel>()
  for i in 0..293 {
    pixels.push(draw_pixel(edit rng, air - 14.0, if i % 5 > 0 { dry.temperature } else { 399.9 }))
  }

  expect_plain_estimates(day, wet, dry, pixels)
}

// Nothing here is drawn, and the references go further than drawn ones do. The pixels are a grid,
// which goes well beyond the fit.
test "estimates match the plain version's at the extremes of the weather and the references" {
  (air_c, elevation_m) = each((-60.0, -500.0), (-60.0, 9000.0), (60.0, -500.0), (60.0, 9000.0))
  (wind_m_s, sunlight_w_m2) = (each(0.0, 2.0, 60.0), each(250.0, 1500.0))
  day = Weather {
    ..summer(),
    elevation_m,
    vapor_pressure_kpa: each(0.001, 8.0),
    overpass: Overpass { air_c, wind_m_s, sunlight_w_m2 },
    day: Day { min_c: air_c, max_c: air_c, sunlight_mj_m2: 50.0 },
  }

  air = F32(day.air_temperature())
  wet = Pixel { temperature: air + each(F32(-14.9), 40.0), greenness: 0.65, reflectance: 0.12 }
  hottest = min(wet.temperature + each(F32(5), 40.0, 250.0), 399.9)
  dry = Pixel {
    temperature: hottest,
    greenness: each(F32(0), 0.25),
    reflectance: each(F32(0.12), 0.29),
  }

  var pixels = List<Pixel>()
  for step in 0..=80 {
    share = F32(step) / 50.0
    temperature = min(wet.temperature + share * share * (hottest - wet.temperature), 399.9)
    for greenness in [F32(0.1), 0.17, 0.2, 0.3, 0.5, 0.7, 1.0] {
      for reflectance in [F32(0.1), 0.29, 0.449] {
        pixels.push(Pixel { temperature, greenness, reflectance })
      }
    }
  }

  expect_plain_estimates(day, wet, dry, pixels)
}
