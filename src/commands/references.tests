// The references that the program chooses, and the scenes that it refuses for lack of them.
import random
import server/scenarios { CommandResult }
import ../samples { cloud, dry_soil, gap, lake, summer_json, thirsty_crop, watered_crop }
import ../surface { Pixel }
import ./runs { expect_refusal, read_map, run_scene }
import ./scenes {
  Legend, TestScene, head_and_tail, hillside, hilltop, overcast_valley, painted, plot, thirsty_tail,
  upper_and_lower, valley, valley_pixel, with_scene, write_scene,
}
import ./shapes { box, district }

test "a reference is all the candidates in its step, even one that was passed over" with scenarios {
  legend: Legend = [
    ('.', 323.5976, 0.15637255, 0.15637255),
    ('1', 323.5976, 0.15637255, 0.36035827),
    ('2', 325.20218, 0.093688, 0.19995068),  // This and the next are in one step.
    ('3', 325.24124, 0.19995068, 0.30000213),
    ('4', 325.5976, 0.19995068, 0.15637255),
    ('a', 297.20218, 0.81, 0.19000153),
    ('b', 297.39792, 0.81, 0.19000153),
    ('c', 297.5976, 0.81, 0.19000153),
    ('d', 299.20218, 0.81, 0.19000153),
    ('e', 299.39792, 0.83000374, 0.19000153),
    ('f', 299.5976, 0.7200031, 0.19995068),
    ('g', 299.5976, 0.8600025, 0.18000078),
    ('h', 301.65, 0.7998027, 0.19000153),
    ('i', 305.5976, 0.7504902, 0.19995068),
    ('j', 311.5976, 0.6254902, 0.23998974),
  ]
  grids = plot(legend, [
    ("....................", 2),
    (".........4..........", 1),
    ("....................", 1),
    ("11111111111111111111", 1),
    ("11123111111111111111", 1),
    ("ffabcdffffffffffffff", 1),
    ("fffffffffeffffffffff", 1),
    ("gggggggggggggggggggg", 2),
    ("jjjjjjjjjjjjjjjjjjjj", 2),
    ("hhhhhhhhhhiiiiiiiiii", 8),
  ])
  stdout = """
    Pixels: 400 land, 0 open water, 0 cloud or shadow, 0 missing or out of range
    Wet reference: 299.40 K, greenness 0.83, mean of 1 pixel, first at column 9, row 7
    Dry reference: 325.22 K, greenness 0.15, mean of 2 pixels, first at column 3, row 5

    Rank  District  Canal  Reach  Seen %  Crop ha  Used m3  Short m3  Short %  Status
       1  Lower     Main   tail    100.0      0.8       48         4      7.7  adequate
       2  Upper     Main   head    100.0      0.8       54         1      2.0  adequate
          Region                                       102         5

    Canal  Head short %  Tail short %  Gap  Verdict
    Main            2.0           7.7  5.7  even

    """
  with_scene(TestScene { grids, districts: upper_and_lower(0, 80) }, () => {
    expect run_scene() == CommandResult { stdout }
  })
}

test "a mean that would pass for cloud is still used" with scenarios {
  legend: Legend = [
    ('.', 323.5976, 0.15637255, 0.15637255),
    ('1', 323.5976, 0.15637255, 0.36035827),
    ('a', 303.13223, 0.7998027, 0.29004577),  // This is a little cooler than the air,
    ('b', 303.16348, 0.7998027, 0.374752),    // and this fairly bright. Their mean is both.
    ('c', 305.55, 0.7998027, 0.19000153),
    ('d', 309.55, 0.7504902, 0.19995068),
    ('e', 311.5976, 0.6254902, 0.23998974),
  ]
  grids = plot(legend, [
    ("....................", 4),
    ("11111111111111111111", 2),
    ("aaaaaaaaaaaaaaaaaaaa", 3),
    ("bbbbbbbbbbbbbbbbbbbb", 1),
    ("eeeeeeeeeeeeeeeeeeee", 2),
    ("ccccccccccdddddddddd", 8),
  ])
  stdout = """
    Pixels: 400 land, 0 open water, 0 cloud or shadow, 0 missing or out of range
    Wet reference: 303.14 K, greenness 0.80, mean of 64 pixels, first at column 2, row 6
    Dry reference: 323.60 K, greenness 0.16, mean of 64 pixels, first at column 2, row 2

    Rank  District  Canal  Reach  Seen %  Crop ha  Used m3  Short m3  Short %  Status
       1  Lower     Main   tail    100.0      0.8       45         8     15.4  short
       2  Upper     Main   head    100.0      0.8       53         3      5.5  adequate
          Region                                        98        11

    Canal  Head short %  Tail short %  Gap  Verdict
    Main            5.5          15.4  9.9  even

    """
  with_scene(TestScene { grids, districts: upper_and_lower(0, 80) }, () => {
    expect run_scene() == CommandResult { stdout }
  })
}

test "the references don't depend on the rows that are sampled" with scenarios {
  // The one row in the sample is cooler or hotter than the rest, but only by a few outliers.
  (wet_shift, dry_shift, wet, dry): (F32, F32, Str, Str) =
    each((-3.0, 0.0, "3,160", "3,168"), (0.0, 3.0, "3,168", "3,160"), (3.0, -3.0, "3,160", "3,160"))
  grids = painted(rows: 400, (column, row) => {
    var pixel = valley_pixel(column, 5)
    if row == 200 {
      pixel.temperature += if column < 20 { wet_shift } else { dry_shift }
    }

    pixel
  })

  with_scene(TestScene { ..valley, grids }, () => {
    expect run_scene().stdout.lines()[1..3] == [
      "Wet reference: 300.00 K, greenness 0.80, mean of {wet} pixels, first at column 2, row 2",
      "Dry reference: 325.00 K, greenness 0.12, mean of {dry} pixels, first at column 20, row 2",
    ]
  })
}

const hillside_bands = hilltop + [("cccccccccceeeeeeeeee", 8)]

test "with dark and pale soil equally hot, a verdict is the same either way up" with scenarios {
  (bands, south, wet_row, dry_row) =
    each((hillside_bands, 0, 6, 2), (hillside_bands.reversed(), 120, 10, 14))
  scene = TestScene { grids: plot(hillside, bands), districts: upper_and_lower(south, south + 80) }
  stdout = """
    Pixels: 400 land, 0 open water, 0 cloud or shadow, 0 missing or out of range
    Wet reference: 299.60 K, greenness 0.79, mean of 64 pixels, first at column 2, row {wet_row}
    Dry reference: 323.60 K, greenness 0.16, mean of 64 pixels, first at column 2, row {dry_row}

    Rank  District  Canal  Reach  Seen %  Crop ha  Used m3  Short m3  Short %  Status
       1  Lower     Main   tail    100.0      0.8       47         6     11.1  short
       2  Upper     Main   head    100.0      0.8       54         2      3.7  adequate
          Region                                       101         8

    Canal  Head short %  Tail short %  Gap  Verdict
    Main            3.7          11.1  7.4  even

    """
  with_scene(scene, () => { expect run_scene() == CommandResult { stdout } })
}

// The crops and the soils each fall in a few steps of temperature, and differ in all else.
fn draw_ground(edit rng: random.Rng) -> Pixel {
  if rng.below(100) == 0 { return [lake, cloud, gap][rng.below(3)] }
  least = [watered_crop, thirsty_crop, dry_soil][rng.below(3)]
  Pixel {
    temperature: least.temperature + F32(0.25 * rng.float()),
    greenness: least.greenness + F32(0.24 * rng.float() - 0.12),
    reflectance: least.reflectance + F32(0.16 * rng.float() - 0.08),
  }
}

// All that's printed, but for where the references are.
fn without_places(stdout: Str) -> List<Text> {
  stdout.lines().map(line => copy line.cut_text("at column").0)
}

test "mirroring a scene and its districts changes no estimate, reference or verdict" (seed: u64)
    with scenarios {
  var rng = random.new(seed)
  (columns, rows) = (30 + rng.below(50), 16 + rng.below(8))
  pixels = List.filled_by(columns * rows, _ => draw_ground(edit rng))
  var reports = List<List<Text>>(), maps = List<List<u32>>()
  for (flips_x, flips_y) in [(false, false), (true, false), (false, true), (true, true)] {
    sources = List.filled_by(pixels.size, at => {
      (column, row) = (at % columns, at / columns)
      (if flips_y { rows - 1 - row } else { row }) * columns
        + if flips_x { columns - 1 - column } else { column }
    })

    grids = painted((column, row) => pixels[sources[row * columns + column]], columns, rows)
    districts = List.filled_by(3, index => {
      ring = box(1000 * index, 0, 1000 * index + 1000, 900).map(((x, y)) => {
        (if flips_x { 100 * columns - x } else { x }, if flips_y { 100 * rows - y } else { y })
      })

      district("D{index}", "Main", ["head", "middle", "tail"][index], [ring])
    })

    with_scene(TestScene { grids, districts }, () => {
      result = run_scene()
      expect result.exit_code == 0
      reports.push(without_places(result.stdout))
      map = read_map()
      maps.push(sources.map(at => map[at].bits()))
    })
  }

  for report in reports { expect report == reports[0] }
  for map in maps { expect map == maps[0] }
}

const parched: Legend = [
  ('.', 325.5976, 0.15991162, 0.28028014),
  ('a', 299.54266, 0.84033394, 0.19000153),
  ('b', 301.31979, 0.84033394, 0.19000153),
  ('c', 313.38229, 0.7504902, 0.19995068),
]

test "bare ground within two pixels of the scene's edge doesn't make up the twenty" with scenarios {
  grids = plot(parched, [
    ("....................", 3),
    (".....aaaaaaaaaaaaaaa", 1),
    ("aaaaaaaaaaaaaaaaaaaa", 6),
    ("bbbbbbbbbbcccccccccc", 10),
  ])
  with_scene(TestScene { grids, districts: head_and_tail }, () => {
    expect_refusal("19 clear pixels of bare ground, and a dry reference needs 20")
  })
}

test "a scene without enough contrast is refused" with scenarios {
  grids = painted((column, row) => Pixel {
    ..valley_pixel(column, row),
    temperature: 300.0 + F32(column / 10),
  })

  with_scene(TestScene { ..valley, grids }, () => {
    expect_refusal("too little contrast: dry minus wet is 2.00 K, and must be at least 5")
  })
}

test "a contrast that's a hair too low isn't shown as enough" with scenarios {
  frost = `
    {
      "date": "2026-06-15", "latitude": 30.5, "elevation_m": 180, "vapor_pressure_kpa": 0.2,
      "overpass": { "air_c": -14, "wind_m_s": 2.5, "sunlight_w_m2": 880 },
      "day": { "min_c": -20, "max_c": -5, "sunlight_mj_m2": 28.5 }
    }
    `
  legend: Legend = [('.', 253.2, 0.15637255, 0.28028014), ('a', 248.20114, 0.7998027, 0.19000153)]
  grids = plot(legend, [("....................", 10), ("aaaaaaaaaaaaaaaaaaaa", 10)])
  with_scene(TestScene { grids, districts: upper_and_lower(0, 80), weather: frost }, () => {
    expect_refusal("too little contrast: dry minus wet is 4.99 K, and must be at least 5")
  })
}

// The summer's weather, with this many W/m2 of sunlight at the overpass.
fn in_sunlight(sunlight: Int) -> Text { summer_json.replace("880", "{sunlight}") }

fn too_little_sun(available: Int) -> Text {
  "too little sun: the dry reference has {available} W/m2 to heat the air with, and needs 50"
}

test "sun that's a hair too weak isn't shown as enough" with scenarios {
  with_scene(TestScene { ..valley, weather: in_sunlight(419) }, () => {
    expect_refusal(too_little_sun(49))
  })
}

test "a dim day is refused, however much contrast it has" with scenarios {
  grids = plot(parched, thirsty_tail)
  with_scene(TestScene { grids, districts: head_and_tail, weather: in_sunlight(300) }, () => {
    expect_refusal(too_little_sun(0))
  })
}

test "the sun is judged by the dry reference's mean, whichever soil comes first" with scenarios {
  // In either light, the dark soil has over 50 W/m2 and the pale soil under. Their mean has 65
  // or 33.
  (sunlight, exit_code) = each((420, 0), (360, 1))
  scene = TestScene {
    grids: plot(hillside, each(hillside_bands, hillside_bands.reversed())),
    districts: upper_and_lower(0, 80),
    weather: in_sunlight(sunlight),
  }

  with_scene(scene, () => { expect run_scene().exit_code == exit_code })
}

const no_lush_crop = "0 clear pixels of lush crop, and a wet reference needs 20"

test "a scene that's overcast, or was taken at night, is refused" with scenarios {
  with_scene(TestScene { ..valley, weather: in_sunlight(0) }, () => {
    expect_refusal(too_little_sun(0))
    write_scene(TestScene { ..overcast_valley, weather: in_sunlight(0) })
    expect_refusal(no_lush_crop)
  })
}

test "temperatures in Celsius are refused, and the message shows that they're out of range"
    with scenarios {
  grids = painted((_, _) => Pixel { ..watered_crop, temperature: 27.0 })
  with_scene(TestScene { ..valley, grids }, () => {
    expect_refusal(no_lush_crop)
    expect run_scene().stderr.contains("360 missing or out of range")
  })
}
