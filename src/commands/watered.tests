// What `--watered` does: the reference that an area gives, and the areas that are refused.
import random
import server/scenarios { CommandResult, write_file }
import ../plain
import ../samples { cloud, dry_soil, gap, lake, watered_crop }
import ../surface { Pixel }
import ./runs { expect_bad_input, expect_refusal, read_map, run_scene, with_fields, with_watered }
import ./scenes {
  Legend, TestScene, basin, head_and_tail, overcast_valley, painted, plot, upper_and_lower, valley,
  valley_pixel, with_scene, write_scene,
}
import ./shapes { Ring, box, collection, draw_ring, feature }

// A trial's four northern rows are this soil, and the rest are in two districts.
const trial: Legend = [('.', 325.49948, 0.15637255, 0.28028014)]

const trial_districts = upper_and_lower(0, 160)

test "a given reference overrules an oddly cool patch" with scenarios {
  legend: Legend = [
    ('a', 293.24942, 0.815, 0.2071538),
    ('b', 301.37448, 0.8154277, 0.175),
    ('c', 307.37448, 0.8115215, 0.18599889),
  ]
  grids = plot(trial + legend, [
    ("....................", 4),
    ("bbbbbbbbbbcccccccccc", 10),
    ("bbaaaabbbbcccccccccc", 4),
    ("bbbbbbbbbbcccccccccc", 2),
  ])
  chosen = """
    Pixels: 400 land, 0 open water, 0 cloud or shadow, 0 missing or out of range
    Wet reference: 293.25 K, greenness 0.81, mean of 16 pixels, first at column 2, row 14
    Dry reference: 325.50 K, greenness 0.16, mean of 32 pixels, first at column 2, row 2

    Rank  District  Canal  Reach  Seen %  Crop ha  Used m3  Short m3  Short %  Status
       1  Lower     Main   tail    100.0      1.6       86        26     23.1  short
       2  Upper     Main   head    100.0      1.6      103        11     10.0  short
          Region                                       189        37

    Canal  Head short %  Tail short %   Gap  Verdict
    Main           10.0          23.1  13.1  tail is worse off

    """
  given = """
    Pixels: 400 land, 0 open water, 0 cloud or shadow, 0 missing or out of range
    Given wet reference: 301.37 K, greenness 0.82, mean of 20 pixels, first at column 3, row 6
    Dry reference: 325.50 K, greenness 0.16, mean of 32 pixels, first at column 2, row 2

    Rank  District  Canal  Reach  Seen %  Crop ha  Used m3  Short m3  Short %  Status
       1  Lower     Main   tail    100.0      1.6       99        13     11.8  short
       2  Upper     Main   head    100.0      1.6      114         0      0.0  adequate
          Region                                       213        13

    Canal  Head short %  Tail short %   Gap  Verdict
    Main            0.0          11.8  11.8  tail is worse off

    """
  scene = TestScene { grids, districts: trial_districts, watered: [box(30, 100, 80, 140)] }
  with_scene(scene, () => {
    expect run_scene() == CommandResult { stdout: chosen }
    expect run_scene(with_watered) == CommandResult { stdout: given }
  })
}

test "a watered area counts an overlap once, and its warmest pixel, but nothing beyond the scene"
    with scenarios {
  legend: Legend = [
    ('a', 299.49948, 0.86799997, 0.18700075),
    ('b', 303.24942, 0.73299974, 0.20092724),
    ('c', 309.37448, 0.78027147, 0.19799756),
    ('d', 315.49939, 0.3530035, 0.26147074),
  ]
  grids = plot(trial + legend, [
    ("....................", 4),
    ("aaabbbaaaacccccccccc", 6),
    ("aaabbdaaaacccccccccc", 1),
    ("aaabbbaaaacccccccccc", 9),
  ])
  watered: List<Ring> = [box(-30, 80, 40, 120), box(20, 60, 60, 100)]
  stdout = """
    Pixels: 400 land, 0 open water, 0 cloud or shadow, 0 missing or out of range
    Given wet reference: 301.81 K, greenness 0.79, mean of 28 pixels, first at column 0, row 8
    Dry reference: 325.50 K, greenness 0.16, mean of 32 pixels, first at column 2, row 2

    Rank  District  Canal  Reach  Seen %  Crop ha  Used m3  Short m3  Short %  Status
       1  Lower     Main   tail    100.0      1.6       92        18     16.6  short
       2  Upper     Main   head    100.0      1.6      110         0      0.0  adequate
          Region                                       202        18

    Canal  Head short %  Tail short %   Gap  Verdict
    Main            0.0          16.6  16.6  tail is worse off

    """
  with_scene(TestScene { grids, districts: trial_districts, watered }, () => {
    expect run_scene(with_watered) == CommandResult { stdout }
  })
}

// Only four of its pixels are lush.
fn young_crops() -> TestScene {
  legend: Legend = [
    ('a', 299.62598, 0.8600025, 0.18799923),
    ('b', 309.49948, 0.6254902, 0.21999928),
    ('c', 315.49939, 0.6254902, 0.21600008),
  ]
  grids = plot(trial + legend, [
    ("....................", 4),
    ("bbbbbbbbbbcccccccccc", 4),
    ("bbbbaabbbbcccccccccc", 2),
    ("bbbbbbbbbbcccccccccc", 10),
  ])
  TestScene { grids, districts: trial_districts }
}

test "four watered pixels will do, in a scene with no other lush crop" with scenarios {
  stdout = """
    Pixels: 400 land, 0 open water, 0 cloud or shadow, 0 missing or out of range
    Given wet reference: 299.63 K, greenness 0.86, mean of 4 pixels, first at column 4, row 8
    Dry reference: 325.50 K, greenness 0.16, mean of 32 pixels, first at column 2, row 2

    Rank  District  Canal  Reach  Seen %  Crop ha  Used m3  Short m3  Short %  Status
       1  Lower     Main   tail    100.0      1.6       61        27     30.8  short
       2  Upper     Main   head    100.0      1.6       83         5      5.1  adequate
          Region                                       144        32

    Canal  Head short %  Tail short %   Gap  Verdict
    Main            5.1          30.8  25.7  tail is worse off

    """
  with_scene(TestScene { ..young_crops(), watered: [box(40, 100, 60, 120)] }, () => {
    expect_refusal("4 clear pixels of lush crop, and a wet reference needs 20")
    expect run_scene(with_watered) == CommandResult { stdout }
  })
}

test "the fields go by a given reference, which their expected greenness doesn't change"
    with scenarios {
  legend: Legend = [
    ('a', 297.49948, 0.8600025, 0.19897412),
    ('b', 301.24942, 0.73339647, 0.20813036),
    ('c', 309.37448, 0.80600166, 0.21203661),
  ]
  scene = TestScene {
    grids: plot(trial + legend, [
      ("....................", 4),
      ("bbbbbbbbbbcccccccccc", 8),
      ("aaaaaaaaaacccccccccc", 8),
    ]),
    districts: trial_districts,
    fields: [
      feature(`"name": "Alfalfa", "expected_greenness": 0.9`, [box(20, 100, 80, 140)]),
      feature(`"name": "Cotton"`, [box(120, 80, 180, 140)]),
    ],
    watered: [box(20, 100, 80, 140)],
  }

  stdout = """
    Pixels: 400 land, 0 open water, 0 cloud or shadow, 0 missing or out of range
    Given wet reference: 301.25 K, greenness 0.73, mean of 24 pixels, first at column 2, row 6
    Dry reference: 325.50 K, greenness 0.16, mean of 32 pixels, first at column 2, row 2

    Rank  District  Canal  Reach  Seen %  Crop ha  Used m3  Short m3  Short %  Status
       1  Lower     Main   tail    100.0      1.6       88        20     18.2  short
       2  Upper     Main   head    100.0      1.6      109         0      0.0  adequate
          Region                                       197        20

    Canal  Head short %  Tail short %   Gap  Verdict
    Main            0.0          18.2  18.2  tail is worse off

    Fields: 2 listed, 2 ranked, 1 short

    Rank  Field    District  Seen %  Used mm  Used m3  Short m3  Short %  Status
       1  Cotton   Lower      100.0      5.5       20         5     18.2  short
       2  Alfalfa  Upper      100.0      6.8       16         0      0.0  adequate

    """
  with_scene(scene, () => {
    expect run_scene("{with_fields} {with_watered}") == CommandResult { stdout }
  })
}

test "with a given reference and no lush candidates, the dry one doesn't depend on the sample"
    with scenarios {
  // The one row in the sample is hotter than the rest, and the crops are all at the scene's edge.
  grids = painted(rows: 400, (column, row) => if column < 2 {
    watered_crop
  } else {
    Pixel { ..dry_soil, temperature: if row == 200 { 328.0 } else { 325.0 } }
  })

  with_scene(TestScene { ..valley, grids, watered: [box(0, 0, 200, 200)] }, () => {
    expect run_scene(with_watered).stdout.lines()[1..3] == [
      "Given wet reference: 300.00 K, greenness 0.80, mean of 4 pixels, first at column 0, row 398",
      "Dry reference: 325.00 K, greenness 0.12, mean of 10,270 pixels, first at column 2, row 2",
    ]
  })
}

// Crops of many kinds, with some cloud, water and gaps.
fn draw_crop(edit rng: random.Rng) -> Pixel {
  if rng.below(60) == 0 { return [lake, cloud, gap][rng.below(3)] }
  Pixel {
    temperature: F32(295.0 + 15.0 * rng.float()),
    greenness: F32(0.6 + 0.4 * rng.float()),
    reflectance: F32(0.1 + 0.19 * rng.float()),
  }
}

test "an area of any shape gives the mean of its own land, and leaves the dry reference alone" (
  seed: u64,
) with scenarios {
  // The area may take in some of the valley's soil too.
  var rng = random.new(seed)
  watered = List.filled_by(1 + rng.below(3), _ => draw_ring(edit rng))
  grids = painted((column, row) => {
    if column < 20 { draw_crop(edit rng) } else { valley_pixel(column, row) }
  })

  pixels = grids.pixels
  inside = List.filled_by(360, at => at).filter(at => {
    watered.any(ring => samples.holds(ring, 100 * (at % 30) + 50, 1150 - 100 * (at / 30)))
  })

  land = inside.filter(at => pixels[at].temperature > 290.0 and pixels[at].greenness > 0.0)
  mean = samples.mean_of(land.map(at => pixels[at]))
  with_scene(TestScene { ..valley, grids, watered }, () => {
    result = run_scene(with_watered)
    if inside.is_empty() {
      expect result.exit_code == 2
    } else if land.size < 4 or mean.greenness < 0.65 {
      expect result.exit_code == 1 and result.stderr.contains("in the watered area")
    } else {
      expect result.stdout.lines()[1]
        == "Given wet reference: {mean.temperature.to_fixed(2)} K, "
          + "greenness {mean.greenness.to_fixed(2)}, mean of {land.size} pixels, "
          + "first at column {land[0] % 30}, row {land[0] / 30}"
      model = plain.Model.new(samples.summer(), mean, dry_soil)
      for at, depth in read_map() {
        expect depth.is_nan() or F64(depth).is_near(model.used(pixels[at]), 0.01)
      }

      // The scene's own dry reference is the same, once it has enough crop to choose from.
      lush = painted((column, row) => {
        if column < 10 { watered_crop } else { pixels[30 * row + column] }
      })

      write_scene(TestScene { ..valley, grids: lush })
      expect run_scene().stdout.lines()[2] == result.stdout.lines()[2]
    }
  })
}

test "an area that's unreadable, wrong or elsewhere is named, even if the scene would be refused"
    with scenarios {
  elsewhere = "no watered plot is in the scene. Is it in the grids' projection?"
  (contents, reason): (Text?, Str) = each(
    (none, "no such file or folder"),
    (
      `{"features": [{"geometry": {"type": "Point"}}]}`,
      `"features[0].geometry.type": must be Polygon or MultiPolygon`,
    ),
    (collection([feature("", [box(4000, 80, 4060, 120)])]), elsewhere),
    (collection([]), elsewhere),
  )
  with_scene(each(young_crops(), overcast_valley), () => {
    if contents is some(text) { write_file("watered.geojson", text) }
    expect_bad_input("watered.geojson: {reason}", with_watered)
  })
}

// These are the reasons for refusing an area.
fn too_few(land: Int) -> Text {
  "{land.with_noun("clear pixel")} in the watered area, and a given wet reference needs 4"
}

fn mostly_unseen(land: Int, ground: Int) -> Text {
  "{land} clear pixels in the watered area, of {ground} that aren't open water, "
    + "and a given wet reference needs half"
}

fn too_pale(greenness: Str) -> Text {
  "a mean greenness of {greenness} in the watered area, and a given wet reference needs 0.65"
}

test "a watered area that's too small or too pale is refused" with scenarios {
  (ring, reason) =
    each((box(40, 110, 70, 120), too_few(3)), (box(20, 40, 80, 80), too_pale("0.62")))
  with_scene(TestScene { ..young_crops(), watered: [ring] }, () => {
    expect_refusal(reason, with_watered)
  })
}

test "cloud, shadow, water and gaps in a watered area are left out, and the land beside them isn't"
    with scenarios {
  thin_cloud = Pixel { temperature: 297.0, greenness: 0.7, reflectance: 0.33 }
  shadow = Pixel { ..watered_crop, temperature: 295.0, reflectance: 0.07 }
  other = each(cloud, thin_cloud, shadow, lake, gap)
  grids = painted((column, row) => {
    if column < 3 and row < 3 { other } else { valley_pixel(column, row) }
  })

  scene = TestScene { ..valley, grids, watered: [box(0, 900, 400, 1200)] }
  with_scene(scene, () => {
    expect_refusal(too_few(3), with_watered)
    write_scene(TestScene { ..scene, watered: [box(0, 900, 300, 1200)] })
    expect_refusal(too_few(0), with_watered)
    write_scene(TestScene { ..scene, watered: [box(100, 1000, 500, 1200)] })
    expect run_scene(with_watered).stdout.lines()[1]
      == "Given wet reference: 300.00 K, greenness 0.80, mean of 4 pixels, first at column 3, row 0"
  })
}

test "a cloud's fringe isn't taken for the whole watered area" with scenarios {
  grids = plot(basin, [
    ("....................", 5),
    ("aaaaaaaaaaaaaaaaaaaa", 1),
    ("#####aaaaaaaaaaaaaaa", 2),
    ("#aaaaaaaaaaaaaaaaaaa", 1),
    ("aaaaaaaaaaaaaaaaaaaa", 1),
    ("bbbbbbbbbbcccccccccc", 10),
  ])
  with_scene(TestScene { grids, districts: head_and_tail, watered: [box(0, 100, 50, 140)] }, () => {
    expect_refusal(mostly_unseen(9, 20), with_watered)
  })
}

test "half of a watered area is enough, leaving out its water and what's beyond the scene"
    with scenarios {
  grids = plot(basin, [
    ("....................", 5),
    ("aaaaaaaaaaaaaaaaaaaa", 1),
    ("~##aaaaaaaaaaaaaaaaa", 4),
    ("bbbbbbbbbbcccccccccc", 10),
  ])
  stdout = """
    Pixels: 388 land, 4 open water, 8 cloud or shadow, 0 missing or out of range
    Given wet reference: 299.49 K, greenness 0.84, mean of 8 pixels, first at column 3, row 6
    Dry reference: 325.22 K, greenness 0.16, mean of 45 pixels, first at column 2, row 2

    Rank  District  Canal  Reach  Seen %  Crop ha  Used m3  Short m3  Short %  Status
       1  Tail      North  tail    100.0      1.0       46        19     29.3  short
       2  Head      North  head    100.0      1.0       67         2      3.2  adequate
          Region                                       113        21

    Canal  Head short %  Tail short %   Gap  Verdict
    North           3.2          29.3  26.1  tail is worse off

    """
  scene = TestScene { grids, districts: head_and_tail, watered: [box(-60, 100, 50, 140)] }
  with_scene(scene, () => { expect run_scene(with_watered) == CommandResult { stdout } })
}

test "a given reference rests on half of its area's ground, whatever hides the rest" (seed: u64)
    with scenarios {
  // The area is south of the valley, and its plots may overlap or reach beyond the scene. Its rows
  // are long enough for a margin with no temperatures to be passed over.
  var rng = random.new(seed)
  shadow = Pixel { ..watered_crop, reflectance: 0.07 }
  cold_water = Pixel { ..lake, temperature: 280.0 }
  others = [lake, cloud, shadow, cold_water, gap, Pixel { ..lake, temperature: F32.nan() }]
  (crop, tenths) = ([watered_crop, dry_soil][rng.below(2)], rng.below(10))
  margins = List.filled_by(4, _ => rng.below(2) * rng.below(100))
  pixels = List.filled_by(4 * 150, at => if at % 150 < margins[at / 150] {
    gap
  } else if rng.below(10) <= tenths {
    crop
  } else {
    others[rng.below(others.size)]
  })

  watered = List.filled_by(1 + rng.below(3), _ => {
    (west, north) = (100 * rng.below(150), 100 + 100 * rng.below(4))
    box(west, north - 100 - 100 * rng.below(5), west + 100 + 100 * rng.below(60), north)
  })

  inside = List.filled_by(pixels.size, at => at).filter(at => {
    watered.any(ring => samples.holds(ring, 100 * (at % 150) + 50, 350 - 100 * (at / 150)))
  })

  (land, ground) = (inside.count(at => pixels[at] == crop), inside.count(at => pixels[at] != lake))
  grids = painted(columns: 150, rows: 16, (column, row) => {
    if row < 12 { valley_pixel(column % 30, row) } else { pixels[150 * (row - 12) + column] }
  })

  with_scene(TestScene { ..valley, grids, watered }, () => {
    if land < 4 {
      expect_refusal(too_few(land), with_watered)
    } else if 2 * land < ground {
      expect_refusal(mostly_unseen(land, ground), with_watered)
    } else if crop == dry_soil {
      expect_refusal(too_pale("0.12"), with_watered)
    } else {
      expect run_scene(with_watered).stdout.lines()[1].contains("mean of {land} pixels")
    }
  })
}
