// These tests run the real main on a simulated machine.
import random
import sim
import server/scenarios {
  CommandResult, check_concurrent, read_file, read_file_bytes, run_command, write_file,
}
import ./grid { Frame }
import ./plain
import ./samples { cloud, dry_soil, gap, lake, summer_json, thirsty_crop, watered_crop }
import ./surface { Pixel }

// The tests in commands/ run main through this, since it's private.
pub fn on_simulated_machine(steps: fn()) { scenarios.run(main, autostart: false, steps) }

// Each pixel is a hectare, so a millimeter on it is 10 m³.
const frame = Frame { columns: 30, rows: 12, west: 0.0, south: 0.0, cell_size: 100.0 }

// From west to east, there are ten columns each of watered crop, thirsty crop and dry soil. The
// soil's eastern edge has a lake, a cloud and a gap.
fn valley(column: Int, row: Int) -> Pixel {
  if column == 29 and row < 3 { return [lake, cloud, gap][row] }
  [watered_crop, thirsty_crop, dry_soil][column / 10]
}

fn write_grids(area: Frame, pixel_at: fn(Int, Int) -> Pixel, folder: Str = "scene") {
  pixels =
    List.filled_by(area.columns * area.rows, at => pixel_at(at % area.columns, at / area.columns))
  write_file("{folder}/temperature.flt", samples.encode(pixels.map(pixel => pixel.temperature)))
  write_file("{folder}/greenness.flt", samples.encode(pixels.map(pixel => pixel.greenness)))
  write_file("{folder}/reflectance.flt", samples.encode(pixels.map(pixel => pixel.reflectance)))
  for name in ["temperature", "greenness", "reflectance"] {
    write_file("{folder}/{name}.hdr", area.header_text())
  }
}

// A district of ten columns, from `west` meters.
fn feature(name: Str, canal: Str, reach: Str, west: Int) -> Text {
  ring = "[[{west}, 0], [{west + 1000}, 0], [{west + 1000}, 1200], [{west}, 1200], [{west}, 0]]"
  """
    \{"properties": \{"name": "{name}", "canal": "{canal}", "reach": "{reach}"},
     "geometry": \{"type": "Polygon", "coordinates": [{ring}]}}
    """
}

fn collection(features: [Text]) -> Text { "\{\"features\": [{features.join(", ")}]}" }

fn valley_districts() -> Text {
  collection([
    feature("Upper", "Main", "head", 0),
    feature("Lower", "Main", "tail", 1000),
    feature("Fallow", "East", "middle", 2000),
  ])
}

fn with_valley(steps: fn()) {
  scenarios.run(main, autostart: false, files: [("scene/weather.json", summer_json)], () => {
    write_grids(frame, valley)
    write_file("scene/districts.geojson", valley_districts())
    steps()
  })
}

fn run_scene() -> CommandResult { run_command("scene out") }

// Returns the map's millimeters, with NaN where it has none.
fn read_map() -> List<F32> {
  header = grid.Header.parse(read_file("out/water_use.hdr") else panic("there's a header"))
  samples.decode(header, read_file_bytes("out/water_use.flt") else panic("there's a map"))
}

fn expect_refusal(reason: Str) {
  result = run_scene()
  expect (result.exit_code, result.stdout) == (1, "")
  expect result.stderr.starts_with("fieldwater: the scene is refused, as it has {reason}")
  expect read_file_bytes("out/water_use.flt") is none
}

// A feature with a part for each ring.
fn feature_of(name: Str, rings: [List<(Int, Int)>], reach: Str = "tail") -> Text {
  parts = rings.map(ring => "[[{ring.map(((x, y)) => "[{x}, {y}]").join(", ")}]]").join(", ")
  """
    \{"properties": \{"name": "{name}", "canal": "Main", "reach": "{reach}"},
     "geometry": \{"type": "MultiPolygon", "coordinates": [{parts}]}}
    """
}

// Its corners fall on pixels' centers and edges, up to 1 km beyond each side of the scene.
fn draw_ring(edit rng: random.Rng) -> List<(Int, Int)> {
  List.filled_by(3 + rng.below(3), _ => (50 * rng.below(101) - 1000, 50 * rng.below(65) - 1000))
}

// Saves 20 by 20 pixels of 10 m. Each band is a row with a letter for each pixel, and how many
// times it's repeated, from north to south. A digit stands for one of `others`.
fn write_plot(others: [Pixel], bands: [(Str, Int)]) {
  rows = bands.flat_map(((letters, count)) => List.filled(count, copy letters))
  plot = Frame { ..frame, columns: 20, rows: 20, cell_size: 10.0 }
  write_grids(plot, (column, row) => {
    letter = rows[row][column]
    if letter.to_digit(10) is some(index) { others[index] } else { plot_pixel(letter) }
  })
}

fn pixel_of(temperature: F32, greenness: F32, reflectance: F32) -> Pixel {
  Pixel { temperature, greenness, reflectance }
}

table plot_pixel(letter: u8) -> Pixel {
  'a'  => pixel_of(323.5976, 0.15637255, 0.15637255)  // dark soil
  'b'  => pixel_of(323.5976, 0.15637255, 0.36035827)  // pale soil that's just as hot
  'c'  => pixel_of(299.5976, 0.7200031, 0.19995068)   // a watered crop
  'd'  => pixel_of(299.5976, 0.8600025, 0.18000078)   // a greener one that's just as cool
  'e'  => pixel_of(311.5976, 0.6254902, 0.23998974)
  'u'  => pixel_of(301.65, 0.7998027, 0.19000153)     // Upper's crop
  'l'  => pixel_of(305.65, 0.7504902, 0.19995068)     // Lower's
  'w'  => pixel_of(297.5976, 0.04998767, 0.04998767)  // open water
  'x'  => pixel_of(279.5976, 0.04998767, 0.65)        // cloud
  else => panic("a plot has no such pixel")
}

// A field's properties, as JSON, and its west, south, east and north edges.
type Listing = (Str, Int, Int, Int, Int)

fn field_feature(properties: Str, ring: [(Int, Int)]) -> Text {
  corners = ring.map(((x, y)) => "[{x}, {y}]").join(", ")
  """
    \{"properties": \{{properties}}, "geometry": \{"type": "Polygon", "coordinates": [[{corners}]]}}
    """
}

fn write_fields(all: [Listing]) {
  features = all.map(((properties, west, south, east, north)) => {
    field_feature(properties, [(west, south), (east, south), (east, north), (west, north)])
  })

  write_file("fields.geojson", collection(features))
}

fn write_farm_districts() {
  write_file("scene/districts.geojson", collection([
    feature_of("Upper", [[(0, 0), (100, 0), (100, 160), (0, 160)]], "head"),
    feature_of("Lower", [[(100, 0), (200, 0), (200, 160), (100, 160)]], "tail"),
  ]))
}

// Saves a farm with four rows of dry soil, and then `bands`, whose digits stand for `crops`.
fn write_trial(crops: [Pixel], bands: [(Str, Int)]) {
  soil = pixel_of(325.49948, 0.15637255, 0.28028014)
  soil_row = "{crops.size}".repeat(20)
  write_plot(crops + [soil], [(soil_row[..], 4)] + bands)
  write_farm_districts()
}

// Each plot is its west, south, east and north edges.
fn write_watered(plots: [(Int, Int, Int, Int)]) {
  features = plots.map(((west, south, east, north)) => {
    field_feature(`"name": "Plot"`, [(west, south), (east, south), (east, north), (west, north)])
  })

  write_file("watered.geojson", collection(features))
}

fn run_watered() -> CommandResult { run_command("scene out --watered watered.geojson") }

test "a given reference overrules an oddly cool patch" with scenarios {
  crops = [
    pixel_of(301.37448, 0.8154277, 0.175),
    pixel_of(307.37448, 0.8115215, 0.18599889),
    pixel_of(293.24942, 0.815, 0.2071538),
  ]
  chosen = """
    Pixels: 400 land, 0 open water, 0 cloud or shadow, 0 missing or out of range
    Wet reference: 293.25 K, greenness 0.81, mean of 16 pixels, first at column 2, row 14
    Dry reference: 325.50 K, greenness 0.16, mean of 32 pixels, first at column 2, row 2

    Rank  District  Canal  Reach  Seen %  Crop ha  Used m3  Short m3  Short %  Status
       1  Lower     Main   tail    100.0      1.6       86        26     23.1  short
       2  Upper     Main   head    100.0      1.6      103        11     10.0  short
          Region                                       189        37

    Canal  Head short %  Tail short %   Gap  Verdict
    Main           10.0          23.1  13.1  tail is worse off

    """
  given = """
    Pixels: 400 land, 0 open water, 0 cloud or shadow, 0 missing or out of range
    Given wet reference: 301.37 K, greenness 0.82, mean of 20 pixels, first at column 3, row 6
    Dry reference: 325.50 K, greenness 0.16, mean of 32 pixels, first at column 2, row 2

    Rank  District  Canal  Reach  Seen %  Crop ha  Used m3  Short m3  Short %  Status
       1  Lower     Main   tail    100.0      1.6       99        13     11.8  short
       2  Upper     Main   head    100.0      1.6      114         0      0.0  adequate
          Region                                       213        13

    Canal  Head short %  Tail short %   Gap  Verdict
    Main            0.0          11.8  11.8  tail is worse off

    """
  with_valley(() => {
    write_trial(crops, [
      ("00000000001111111111", 10),
      ("00222200001111111111", 4),
      ("00000000001111111111", 2),
    ])
    write_watered([(30, 100, 80, 140)])
    expect run_scene() == CommandResult { stdout: chosen }
    expect run_watered() == CommandResult { stdout: given }
  })
}

test "a watered area counts an overlap once, and its warmest pixel, but nothing beyond the scene"
    with scenarios {
  crops = [
    pixel_of(299.49948, 0.86799997, 0.18700075),
    pixel_of(303.24942, 0.73299974, 0.20092724),
    pixel_of(309.37448, 0.78027147, 0.19799756),
    pixel_of(315.49939, 0.3530035, 0.26147074),
  ]
  stdout = """
    Pixels: 400 land, 0 open water, 0 cloud or shadow, 0 missing or out of range
    Given wet reference: 301.81 K, greenness 0.79, mean of 28 pixels, first at column 0, row 8
    Dry reference: 325.50 K, greenness 0.16, mean of 32 pixels, first at column 2, row 2

    Rank  District  Canal  Reach  Seen %  Crop ha  Used m3  Short m3  Short %  Status
       1  Lower     Main   tail    100.0      1.6       92        18     16.6  short
       2  Upper     Main   head    100.0      1.6      110         0      0.0  adequate
          Region                                       202        18

    Canal  Head short %  Tail short %   Gap  Verdict
    Main            0.0          16.6  16.6  tail is worse off

    """
  with_valley(() => {
    write_trial(crops, [
      ("00011100002222222222", 6),
      ("00011300002222222222", 1),
      ("00011100002222222222", 9),
    ])
    write_watered([(-30, 80, 40, 120), (20, 60, 60, 100)])
    expect run_watered() == CommandResult { stdout }
  })
}

// Only four of its pixels are lush.
fn write_young_crops() {
  crops = [
    pixel_of(309.49948, 0.6254902, 0.21999928),
    pixel_of(315.49939, 0.6254902, 0.21600008),
    pixel_of(299.62598, 0.8600025, 0.18799923),
  ]
  write_trial(crops, [
    ("00000000001111111111", 4),
    ("00002200001111111111", 2),
    ("00000000001111111111", 10),
  ])
}

test "four watered pixels will do, in a scene with no other lush crop" with scenarios {
  stdout = """
    Pixels: 400 land, 0 open water, 0 cloud or shadow, 0 missing or out of range
    Given wet reference: 299.63 K, greenness 0.86, mean of 4 pixels, first at column 4, row 8
    Dry reference: 325.50 K, greenness 0.16, mean of 32 pixels, first at column 2, row 2

    Rank  District  Canal  Reach  Seen %  Crop ha  Used m3  Short m3  Short %  Status
       1  Lower     Main   tail    100.0      1.6       61        27     30.8  short
       2  Upper     Main   head    100.0      1.6       83         5      5.1  adequate
          Region                                       144        32

    Canal  Head short %  Tail short %   Gap  Verdict
    Main            5.1          30.8  25.7  tail is worse off

    """
  with_valley(() => {
    write_young_crops()
    write_watered([(40, 100, 60, 120)])
    expect_refusal("4 clear pixels of lush crop")
    expect run_watered() == CommandResult { stdout }
  })
}

test "the fields go by a given reference, which their expected greenness doesn't change"
    with scenarios {
  crops = [
    pixel_of(301.24942, 0.73339647, 0.20813036),
    pixel_of(309.37448, 0.80600166, 0.21203661),
    pixel_of(297.49948, 0.8600025, 0.19897412),
  ]
  stdout = """
    Pixels: 400 land, 0 open water, 0 cloud or shadow, 0 missing or out of range
    Given wet reference: 301.25 K, greenness 0.73, mean of 24 pixels, first at column 2, row 6
    Dry reference: 325.50 K, greenness 0.16, mean of 32 pixels, first at column 2, row 2

    Rank  District  Canal  Reach  Seen %  Crop ha  Used m3  Short m3  Short %  Status
       1  Lower     Main   tail    100.0      1.6       88        20     18.2  short
       2  Upper     Main   head    100.0      1.6      109         0      0.0  adequate
          Region                                       197        20

    Canal  Head short %  Tail short %   Gap  Verdict
    Main            0.0          18.2  18.2  tail is worse off

    Fields: 2 listed, 2 ranked, 1 short

    Rank  Field    District  Seen %  Used mm  Used m3  Short m3  Short %  Status
       1  Cotton   Lower      100.0      5.5       20         5     18.2  short
       2  Alfalfa  Upper      100.0      6.8       16         0      0.0  adequate

    """
  with_valley(() => {
    write_trial(crops, [("00000000001111111111", 8), ("22222222221111111111", 8)])
    write_fields([
      (`"name": "Alfalfa", "expected_greenness": 0.9`, 20, 100, 80, 140),
      (`"name": "Cotton"`, 120, 80, 180, 140),
    ])
    write_watered([(20, 100, 80, 140)])
    expect run_command("scene out --fields fields.geojson --watered watered.geojson")
      == CommandResult { stdout }
  })
}

fn expect_watered_refusal(reason: Str) {
  result = run_watered()
  expect (result.exit_code, result.stdout) == (1, "")
  expect result.stderr.lines()[0] == "fieldwater: the scene is refused, as it has {reason}"
  expect read_file_bytes("out/water_use.flt") is none
}

test "a watered area that's too small or too pale is refused" with scenarios {
  with_valley(() => {
    write_young_crops()
    write_watered([(40, 110, 70, 120)])
    expect_watered_refusal("3 clear pixels in the watered area, and a given wet reference needs 4")
    write_watered([(20, 40, 80, 80)])
    expect_watered_refusal(
      "a mean greenness of 0.62 in the watered area, and a given wet reference needs 0.65"
    )
  })
}

fn expect_bad_area(reason: Str) {
  expect run_watered()
    == CommandResult { exit_code: 2, stderr: "fieldwater: watered.geojson: {reason}\n" }
  expect read_file_bytes("out/water_use.flt") is none
}

test "an area that's unreadable, wrong or elsewhere is named, even if the scene would be refused"
    with scenarios {
  with_valley(() => {
    write_young_crops()
    if each(false, true) {
      write_grids(Frame { ..frame, cell_size: 10.0 }, (_, _) => cloud)
    }

    expect_bad_area("no such file or folder")
    write_file("watered.geojson", `{"features": [{"geometry": {"type": "Point"}}]}`)
    expect_bad_area(`"features[0].geometry.type": must be Polygon or MultiPolygon`)

    elsewhere = "no watered plot is in the scene. Is it in the grids' projection?"
    write_watered([(400, 80, 460, 120)])
    expect_bad_area(elsewhere)
    write_watered([])
    expect_bad_area(elsewhere)
  })
}

test "cloud, shadow, water and gaps in a watered area are left out, and the land beside them isn't"
    with scenarios {
  thin_cloud = Pixel { temperature: 297.0, greenness: 0.7, reflectance: 0.33 }
  shadow = Pixel { ..watered_crop, temperature: 295.0, reflectance: 0.07 }
  other = each(cloud, thin_cloud, shadow, lake, gap)
  with_valley(() => {
    write_grids(frame, (column, row) => if column < 3 and row < 3 {
      other
    } else {
      valley(column, row)
    })

    write_watered([(0, 900, 400, 1200)])
    expect_watered_refusal("3 clear pixels in the watered area, and a given wet reference needs 4")
    write_watered([(0, 900, 300, 1200)])
    expect_watered_refusal("0 clear pixels in the watered area, and a given wet reference needs 4")
    write_watered([(100, 1000, 500, 1200)])
    expect run_watered().stdout.lines()[1]
      == "Given wet reference: 300.00 K, greenness 0.80, mean of 4 pixels, first at column 3, row 0"
  })
}

test "with a given reference and no lush candidates, the dry one doesn't depend on the sample"
    with scenarios {
  with_valley(() => {
    // The one row in the sample is hotter than the rest, and the crops are all at the scene's edge.
    write_grids(Frame { ..frame, rows: 400 }, (column, row) => if column < 2 {
      watered_crop
    } else {
      Pixel { ..dry_soil, temperature: if row == 200 { 328.0 } else { 325.0 } }
    })

    write_watered([(0, 0, 200, 200)])
    expect run_watered().stdout.lines()[1..3] == [
      "Given wet reference: 300.00 K, greenness 0.80, mean of 4 pixels, first at column 0, row 398",
      "Dry reference: 325.00 K, greenness 0.12, mean of 10,270 pixels, first at column 2, row 2",
    ]
  })
}

// Crops of many kinds, with some cloud, water and gaps.
fn draw_crop(edit rng: random.Rng) -> Pixel {
  if rng.below(60) == 0 { return [lake, cloud, gap][rng.below(3)] }
  pixel_of(
    F32(295.0 + 15.0 * rng.float()),
    F32(0.6 + 0.4 * rng.float()),
    F32(0.1 + 0.19 * rng.float()),
  )
}

test "an area of any shape gives the mean of its own land, and leaves the dry reference alone" (
  seed: u64,
) with scenarios {
  // The area may take in some of the valley's soil too.
  var rng = random.new(seed)
  rings = List.filled_by(1 + rng.below(3), _ => draw_ring(edit rng))
  pixels = List.filled_by(360, at => if at % 30 < 20 {
    draw_crop(edit rng)
  } else {
    valley(at % 30, at / 30)
  })

  inside = List.filled_by(360, at => at).filter(at => {
    rings.any(ring => samples.holds(ring, 100 * (at % 30) + 50, 1150 - 100 * (at / 30)))
  })

  land = inside.filter(at => pixels[at].temperature > 290.0 and pixels[at].greenness > 0.0)
  mean = samples.mean_of(land.map(at => pixels[at]))
  with_valley(() => {
    write_grids(frame, (column, row) => pixels[30 * row + column])
    write_file("watered.geojson", collection(rings.map(ring => field_feature("", ring))))
    result = run_watered()
    if inside.is_empty() {
      expect result.exit_code == 2
    } else if land.size < 4 or mean.greenness < 0.65 {
      expect result.exit_code == 1 and result.stderr.contains("in the watered area")
    } else {
      expect result.stdout.lines()[1]
        == "Given wet reference: {mean.temperature.to_fixed(2)} K, "
          + "greenness {mean.greenness.to_fixed(2)}, mean of {land.size} pixels, "
          + "first at column {land[0] % 30}, row {land[0] / 30}"
      model = plain.Model.new(samples.summer(), mean, dry_soil)
      for at, depth in read_map() {
        expect depth.is_nan() or F64(depth).is_near(model.used(pixels[at]), 0.01)
      }

      // The scene's own dry reference is the same, once it has enough crop to choose from.
      write_grids(frame, (column, row) => if column < 10 {
        watered_crop
      } else {
        pixels[30 * row + column]
      })

      expect run_scene().stdout.lines()[2] == result.stdout.lines()[2]
    }
  })
}

// Saves a plot with five rows of dry soil, and then `bands`, whose digits stand for these kinds.
fn write_basin(bands: [(Str, Int)]) {
  kinds = [
    pixel_of(325.21817, 0.15637255, 0.28028014),  // 0: dry soil
    pixel_of(299.49167, 0.84033394, 0.19000153),  // 1: a watered crop
    pixel_of(301.60254, 0.84033394, 0.19000153),  // 2: one that's nearly so
    pixel_of(313.17093, 0.7504902, 0.19995068),   // 3: a thirsty one
    pixel_of(323.49905, 0.19995068, 0.27051452),  // 4: a withered one
    pixel_of(279.20218, 0.093688, 0.6254902),     // 5: cloud
    pixel_of(295.20218, -0.2511134, 0.04998767),  // 6: open water
  ]
  write_plot(kinds, [("00000000000000000000", 5)] + bands)
}

// Its edges are in meters.
fn box(west: Int, south: Int, east: Int, north: Int) -> List<(Int, Int)> {
  [(west, south), (east, south), (east, north), (west, north)]
}

fn north_feature(name: Str, reach: Str, rings: [List<(Int, Int)>]) -> Text {
  feature_of(name, rings, reach).replace("Main", "North")
}

fn write_head_and_tail() {
  write_file("scene/districts.geojson", collection([
    north_feature("Head", "head", [box(0, 0, 100, 100)]),
    north_feature("Tail", "tail", [box(100, 0, 200, 100)]),
  ]))
}

test "a cloud's fringe isn't taken for the whole watered area" with scenarios {
  with_valley(() => {
    write_basin([
      ("11111111111111111111", 1),
      ("55555111111111111111", 2),
      ("51111111111111111111", 1),
      ("11111111111111111111", 1),
      ("22222222223333333333", 10),
    ])
    write_head_and_tail()
    write_watered([(0, 100, 50, 140)])
    expect_watered_refusal(
      "9 clear pixels in the watered area, of 20 that aren't open water, "
        + "and a given wet reference needs half"
    )
  })
}

test "half of a watered area is enough, leaving out its water and what's beyond the scene"
    with scenarios {
  stdout = """
    Pixels: 388 land, 4 open water, 8 cloud or shadow, 0 missing or out of range
    Given wet reference: 299.49 K, greenness 0.84, mean of 8 pixels, first at column 3, row 6
    Dry reference: 325.22 K, greenness 0.16, mean of 45 pixels, first at column 2, row 2

    Rank  District  Canal  Reach  Seen %  Crop ha  Used m3  Short m3  Short %  Status
       1  Tail      North  tail    100.0      1.0       46        19     29.3  short
       2  Head      North  head    100.0      1.0       67         2      3.2  adequate
          Region                                       113        21

    Canal  Head short %  Tail short %   Gap  Verdict
    North           3.2          29.3  26.1  tail is worse off

    """
  with_valley(() => {
    write_basin([
      ("11111111111111111111", 1),
      ("65511111111111111111", 4),
      ("22222222223333333333", 10),
    ])
    write_head_and_tail()
    write_watered([(-60, 100, 50, 140)])
    expect run_watered() == CommandResult { stdout }
  })
}

test "a given reference rests on half of its area's ground, whatever hides the rest" (seed: u64)
    with scenarios {
  // The area is south of the valley, and its plots may overlap or reach beyond the scene. Its rows
  // are long enough for a margin with no temperatures to be passed over.
  var rng = random.new(seed)
  shadow = Pixel { ..watered_crop, reflectance: 0.07 }
  cold_water = Pixel { ..lake, temperature: 280.0 }
  others = [lake, cloud, shadow, cold_water, gap, Pixel { ..lake, temperature: F32.nan() }]
  (crop, tenths) = ([watered_crop, dry_soil][rng.below(2)], rng.below(10))
  margins = List.filled_by(4, _ => rng.below(2) * rng.below(100))
  pixels = List.filled_by(4 * 150, at => if at % 150 < margins[at / 150] {
    gap
  } else if rng.below(10) <= tenths {
    crop
  } else {
    others[rng.below(others.size)]
  })

  rings = List.filled_by(1 + rng.below(3), _ => {
    (west, north) = (100 * rng.below(150), 100 + 100 * rng.below(4))
    box(west, north - 100 - 100 * rng.below(5), west + 100 + 100 * rng.below(60), north)
  })

  inside = List.filled_by(pixels.size, at => at).filter(at => {
    rings.any(ring => samples.holds(ring, 100 * (at % 150) + 50, 350 - 100 * (at / 150)))
  })

  (land, ground) = (inside.count(at => pixels[at] == crop), inside.count(at => pixels[at] != lake))
  with_valley(() => {
    write_grids(Frame { ..frame, columns: 150, rows: 16 }, (column, row) => if row < 12 {
      valley(column % 30, row)
    } else {
      pixels[150 * (row - 12) + column]
    })

    write_file("watered.geojson", collection(rings.map(ring => field_feature("", ring))))
    found = "{land.with_noun("clear pixel")} in the watered area"
    needs = "and a given wet reference needs"
    if land < 4 {
      expect_watered_refusal("{found}, {needs} 4")
    } else if 2 * land < ground {
      expect_watered_refusal("{found}, of {ground} that aren't open water, {needs} half")
    } else if crop == dry_soil {
      expect_watered_refusal("a mean greenness of 0.12 in the watered area, {needs} 0.65")
    } else {
      expect run_watered().stdout.lines()[1].contains("mean of {land} pixels")
    }
  })
}
