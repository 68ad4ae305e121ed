// What `--fields` adds: each field's status and rank, the needs that a list sets, and
// field_use.csv.
import random
import server/scenarios { CommandResult, read_file, read_file_bytes, write_file }
import ../plain
import ../samples { dry_soil, watered_crop }
import ../surface { Pixel }
import ./runs {
  district_row, expect_bad_input, expect_district_line, field_rows, number, run_scene, whole,
  with_fields,
}
import ./scenes {
  Legend, TestScene, basin, overcast_valley, plot, thirsty_tail, upper_and_lower, valley,
  with_scene,
}
import ./shapes { box, collection, district, draw_ring, feature }

test "a list that's unreadable, wrong or elsewhere is named, even if the scene would be refused"
    with scenarios {
  twins: List<Text> = [
    feature(`"name": 17`, [box(0, 0, 100, 100)]),
    feature(`"name": 18`, [box(100, 0, 200, 100)]),
    feature(`"name": "17"`, [box(200, 0, 300, 100)]),
  ]
  far = feature(`"name": "A1"`, [box(-400_000, -3_300_000, -399_999, -3_299_999)])
  elsewhere = "no field is in the scene. Is it in the grids' projection?"
  (contents, reason): (Text?, Str) = each(
    (none, "no such file or folder"),
    ("\{}", `"features": is needed`),
    (collection(twins), `"features[2]": has the name of an earlier field`),
    (collection([far]), elsewhere),
    (collection([]), elsewhere),
  )
  with_scene(each(valley, overcast_valley), () => {
    if contents is some(text) { write_file("fields.geojson", text) }
    expect_bad_input("fields.geojson: {reason}", with_fields)
  })
}

// A farm's four northern rows are mostly dry soil, and the rest are in two districts. Its
// references are these.
const farm: Legend = [
  ('.', 325.49948, 0.15637255, 0.28028014),
  ('a', 299.49948, 0.85000247, 0.19000153),
]

const farm_districts = upper_and_lower(0, 160)

test "the fields are printed after the canals, and only if there is a list" with scenarios {
  legend: Legend = [
    ('1', 323.24942, 0.18566942, 0.2595176),
    ('b', 301.0463, 0.8076152, 0.19995068),
    ('c', 301.0463, 0.8271465, 0.19995068),
    ('d', 305.55, 0.7710341, 0.19995068),
    ('e', 309.45215, 0.69189644, 0.19995068),
    ('f', 313.24942, 0.741209, 0.19995068),
    ('g', 315.45218, 0.6254902, 0.21999928),
  ]
  grids = plot(farm + legend, [
    ("....................", 4),
    ("aaaaaaaaaaeeeeeeeeee", 6),
    ("fffffbbbbbggggg11111", 6),
    ("ccccccccccdddddddddd", 4),
  ])
  fields: List<Text> = [
    feature(`"name": "A1"`, [box(0, 100, 100, 160)]),
    feature(`"name": "A2"`, [box(0, 40, 50, 100)]),
    feature(`"name": "A3"`, [box(50, 40, 100, 100)]),
    feature(`"name": "B1"`, [box(100, 100, 200, 160)]),
    feature(`"name": "B2"`, [box(100, 40, 150, 100)]),
    feature(`"name": "B3"`, [box(150, 40, 200, 100)]),
  ]
  stdout = """
    Pixels: 400 land, 0 open water, 0 cloud or shadow, 0 missing or out of range
    Wet reference: 299.50 K, greenness 0.85, mean of 48 pixels, first at column 2, row 4
    Dry reference: 325.50 K, greenness 0.16, mean of 32 pixels, first at column 2, row 2

    Rank  District  Canal  Reach  Seen %  Crop ha  Used m3  Short m3  Short %  Status
       1  Lower     Main   tail    100.0      1.3       71        11     14.0  short
       2  Upper     Main   head    100.0      1.6      103         6      5.2  adequate
          Region                                       174        17

    Canal  Head short %  Tail short %  Gap  Verdict
    Main            5.2          14.0  8.8  even

    """
  about_fields = """

    Fields: 6 listed, 5 ranked, 3 short

    Rank  Field  District  Seen %  Used mm  Used m3  Short m3  Short %  Status
       1  B2     Lower      100.0      3.8       11         5     31.1  short
       2  A2     Upper      100.0      4.6       14         6     28.0  short
       3  B1     Lower      100.0      5.4       33         4     11.6  short
       4  A1     Upper      100.0      7.0       42         0      0.0  adequate
       5  A3     Upper      100.0      6.7       20         0      0.0  adequate
          B3     Lower      100.0      1.1        3         0           no crop

    """
  with_scene(TestScene { grids, districts: farm_districts, fields }, () => {
    expect run_scene(with_fields) == CommandResult { stdout: stdout + about_fields }
    expect run_scene() == CommandResult { stdout }
  })
}

test "only the first 20 fields are printed, and ties go by volume and then by the list"
    with scenarios {
  legend: Legend = [
    ('b', 303.14786, 0.80147266, 0.19995068),
    ('c', 309.45215, 0.725584, 0.19995068),
    ('d', 315.45218, 0.6552715, 0.19995068),
  ]
  grids = plot(farm + legend, [
    ("....................", 4),
    ("aaaaaaaaaaaaaaaaaaaa", 4),
    ("ddd..cccccbbbbbddddd", 2),
    ("cccccbbbbbdddddccccc", 2),
    ("bbbbbdddddcccccbbbbb", 2),
    ("dddddcccccbbbbbddddd", 2),
    ("cccccbbbbbdddddccccc", 2),
    ("bbbbbdddddcccccbbbbb", 2),
  ])
  fields = List.filled_by(24, at => {
    (west, south, width) = (50 * (at % 4), 100 - 20 * (at / 4), if at == 0 { 30 } else { 50 })
    feature("\"name\": \"P{24 - at}\"", [box(west, south, west + width, south + 20)])
  })

  stdout = """
    Pixels: 400 land, 0 open water, 0 cloud or shadow, 0 missing or out of range
    Wet reference: 299.50 K, greenness 0.85, mean of 64 pixels, first at column 2, row 4
    Dry reference: 325.50 K, greenness 0.16, mean of 36 pixels, first at column 2, row 2

    Rank  District  Canal  Reach  Seen %  Crop ha  Used m3  Short m3  Short %  Status
       1  Lower     Main   tail    100.0      1.6       91        12     11.6  short
       2  Upper     Main   head    100.0      1.6       90        11     11.1  short
          Region                                       181        23

    Canal  Head short %  Tail short %  Gap  Verdict
    Main           11.1          11.6  0.5  even

    Fields: 24 listed, 24 ranked, 16 short

    Rank  Field  District  Seen %  Used mm  Used m3  Short m3  Short %  Status
       1  P21    Lower      100.0      4.0        4         2     31.8  short
       2  P18    Lower      100.0      4.0        4         2     31.8  short
       3  P15    Upper      100.0      4.0        4         2     31.8  short
       4  P12    Upper      100.0      4.0        4         2     31.8  short
       5  P9     Lower      100.0      4.0        4         2     31.8  short
       6  P6     Lower      100.0      4.0        4         2     31.8  short
       7  P3     Upper      100.0      4.0        4         2     31.8  short
       8  P24    Upper      100.0      4.0        2         1     31.8  short
       9  P23    Upper      100.0      5.4        5         1     14.2  short
      10  P20    Upper      100.0      5.4        5         1     14.2  short
      11  P17    Lower      100.0      5.4        5         1     14.2  short
      12  P14    Lower      100.0      5.4        5         1     14.2  short
      13  P11    Upper      100.0      5.4        5         1     14.2  short
      14  P8     Upper      100.0      5.4        5         1     14.2  short
      15  P5     Lower      100.0      5.4        5         1     14.2  short
      16  P2     Lower      100.0      5.4        5         1     14.2  short
      17  P22    Lower      100.0      6.5        7         0      3.4  adequate
      18  P19    Upper      100.0      6.5        7         0      3.4  adequate
      19  P16    Upper      100.0      6.5        7         0      3.4  adequate
      20  P13    Lower      100.0      6.5        7         0      3.4  adequate

    """
  with_scene(TestScene { grids, districts: farm_districts, fields }, () => {
    expect run_scene(with_fields) == CommandResult { stdout }
  })
}

test "a withered district is short if a crop was expected, and one that's drying off isn't"
    with scenarios {
  fields: List<Text> = [
    feature(`"name": "Withered", "expected_greenness": 0.8`, [box(2000, 0, 3000, 1200)]),
    feature(`"name": "Ripe", "irrigated": false`, [box(1000, 0, 2000, 1200)]),
  ]
  with_scene(TestScene { ..valley, fields }, () => {
    expect run_scene(with_fields).stdout.contains("can't compare\nMain")
    expect_district_line(",Lower,Main,tail,100.0,0.0,6377,0,,no crop")
    fallow = district_row("Fallow")
    expect (fallow.short_percent, fallow.status) == ("100.0", "short")

    // It lacks all that a watered crop as pale as its soil would use, on 117 hectares.
    model = plain.Model.new(samples.summer(), watered_crop, dry_soil)
    need = model.needed(Pixel { ..dry_soil, greenness: 0.8 })
    expect (number(fallow.short_m3) / 1170.0).is_near(need, 0.01)
  })
}

test "an expected greenness shows up a withered or stunted field" with scenarios {
  legend: Legend = [
    ('1', 323.3506, 0.19080922, 0.2595176),
    ('b', 311.65, 0.37475199, 0.21999928),
    ('~', 297.49948, -0.29999495, 0.04998767),
    ('#', 279.49948, 0.04998767, 0.65),
  ]
  grids = plot(farm + legend, [
    ("....................", 4),
    ("aaaaaaaaaa11111111~~", 2),
    ("aaaaaaaaaa1111111111", 4),
    ("aaaaaaaaaa#####11111", 2),
    ("bbbbbbbbbb#####11111", 6),
    ("bbbbbbbbbb1111111111", 2),
  ])
  fields: List<Text> = [
    feature(`"expected_greenness": 0.6, "name": "Lush"`, [box(0, 80, 100, 160)]),
    feature(`"expected_greenness": 0.7, "name": "Stunted"`, [box(0, 0, 50, 80)]),
    feature(`"name": "Young"`, [box(50, 0, 100, 80)]),
    feature(`"expected_greenness": 0.7, "name": "Withered"`, [box(100, 80, 200, 160)]),
    feature(`"expected_greenness": 0.7, "name": "Clouded"`, [box(100, 0, 150, 80)]),
    feature(`"name": "Bare"`, [box(150, 0, 200, 80)]),
  ]
  stdout = """
    Pixels: 356 land, 4 open water, 40 cloud or shadow, 0 missing or out of range
    Wet reference: 299.50 K, greenness 0.85, mean of 56 pixels, first at column 2, row 4
    Dry reference: 325.50 K, greenness 0.16, mean of 28 pixels, first at column 2, row 2

    Rank  District  Canal  Reach  Seen %  Crop ha  Used m3  Short m3  Short %  Status
       1  Lower     Main   tail     74.4      0.8       12        33     80.6  short
       2  Upper     Main   head    100.0      1.6       94         5      5.0  adequate
          Region                                       106        38

    Canal  Head short %  Tail short %   Gap  Verdict
    Main            5.0          80.6  75.6  tail is worse off

    Fields: 6 listed, 4 ranked, 2 short

    Rank  Field     District  Seen %  Used mm  Used m3  Short m3  Short %  Status
       1  Withered  Lower       86.8      1.1        7        29     80.6  short
       2  Stunted   Upper      100.0      4.8       19         5     19.5  short
       3  Lush      Upper      100.0      7.0       56         0      0.0  adequate
       4  Young     Upper      100.0      4.8       19         0      0.0  adequate
          Clouded   Lower       25.0      1.1        1         4           too little seen
          Bare      Lower      100.0      1.1        4         0           no crop

    """
  with_scene(TestScene { grids, districts: farm_districts, fields }, () => {
    expect run_scene(with_fields) == CommandResult { stdout }
  })
}

test "a field that isn't irrigated uses water, and needs none" with scenarios {
  legend: Legend = [
    ('b', 303.14786, 0.80138385, 0.19995068),
    ('c', 303.24942, 0.7919902, 0.19995068),
    ('d', 317.65, 0.6254902, 0.21999928),
    ('#', 279.49948, 0.04998767, 0.65),
  ]
  grids = plot(farm + legend, [
    ("....................", 4),
    ("aaaaaaaaaadddddddddd", 8),
    ("#####bbbbbdddddddddd", 2),
    ("#####bbbbbcccccccccc", 3),
    ("bbbbbbbbbbcccccccccc", 3),
  ])
  unneeded = `"irrigated": true, "expected_greenness": null, "owner": "co-op"`
  fields: List<Text> = [
    feature(unneeded + `, "name": 101`, [box(0, 80, 100, 160)]),
    feature(`"irrigated": false, "expected_greenness": 0.8, "name": 102`, [box(100, 60, 200, 160)]),
    feature(`"irrigated": null, "name": "103"`, [box(100, 0, 200, 60)]),
    feature(`"irrigated": false, "name": 104`, [box(0, 0, 50, 80)]),
  ]
  stdout = """
    Pixels: 375 land, 0 open water, 25 cloud or shadow, 0 missing or out of range
    Wet reference: 299.50 K, greenness 0.85, mean of 54 pixels, first at column 2, row 4
    Dry reference: 325.50 K, greenness 0.16, mean of 32 pixels, first at column 2, row 2

    Rank  District  Canal  Reach  Seen %  Crop ha  Used m3  Short m3  Short %  Status
       1  Lower     Main   tail    100.0      0.6       70         1      3.0  adequate
       2  Upper     Main   head     84.4      1.2       91         1      1.1  adequate
          Region                                       161         2

    Canal  Head short %  Tail short %  Gap  Verdict
    Main            1.1           3.0  1.9  even

    Fields: 4 listed, 2 ranked, 0 short

    Rank  Field  District  Seen %  Used mm  Used m3  Short m3  Short %  Status
       1  103    Lower      100.0      6.4       39         1      3.0  adequate
       2  101    Upper      100.0      7.0       56         0      0.0  adequate
          102    Lower      100.0      3.1       31         0           not irrigated
          104    Upper       37.5      6.5        9         0           too little seen

    """
  with_scene(TestScene { grids, districts: farm_districts, fields }, () => {
    expect run_scene(with_fields) == CommandResult { stdout }
  })
}

// Its fields lie across districts, outside them, under each other and beyond the scene.
fn scattered_farm() -> TestScene {
  legend: Legend = [
    ('b', 303.45215, 0.8058382, 0.19995068),
    ('c', 305.14786, 0.7919902, 0.19995068),
    ('d', 307.24942, 0.75917244, 0.19995068),
    ('e', 311.3506, 0.694334, 0.19995068),
    ('f', 313.14786, 0.6552715, 0.19995068),
  ]
  grids = plot(farm + legend, [
    ("....................", 2),
    ("..............bbbb..", 2),
    ("aaaaaaaaaaffffbbbbff", 1),
    ("aaaaaaaaaaffffffffff", 5),
    ("cccccccceeeeeeffffff", 4),
    ("ccccccccddddffffffff", 4),
    ("ccccccccccffffffffff", 2),
  ])
  fields: List<Text> = [
    feature(`"name": "Across"`, [box(80, 60, 140, 100)]),
    feature(`"name": "Halves"`, [box(80, 20, 120, 60)]),
    feature(`"name": "Well"`, [box(140, 150, 180, 180)]),
    feature(`"name": "Edge"`, [box(180, 80, 240, 120)]),
    feature(`"name": "Under"`, [box(90, 70, 130, 90)]),
    feature(`"name": "Garden"`, [box(20, 30, 50, 40)]),
    feature(`"name": "Square"`, [box(20, 0, 40, 20)]),
    feature(`"name": "Far"`, [box(400, 160, 440, 200)]),
    feature(`"name": "Verge"`, [box(0, 180, 30, 200)]),
  ]
  TestScene { grids, districts: farm_districts, fields }
}

test "a field is judged whole, across districts and beyond them" with scenarios {
  stdout = """
    Pixels: 400 land, 0 open water, 0 cloud or shadow, 0 missing or out of range
    Wet reference: 299.50 K, greenness 0.85, mean of 48 pixels, first at column 2, row 4
    Dry reference: 325.50 K, greenness 0.16, mean of 24 pixels, first at column 2, row 2

    Rank  District  Canal  Reach  Seen %  Crop ha  Used m3  Short m3  Short %  Status
       1  Lower     Main   tail    100.0      1.6       76        20     20.4  short
       2  Upper     Main   head    100.0      1.6      102         5      5.0  adequate
          Region                                       178        25

    Canal  Head short %  Tail short %   Gap  Verdict
    Main            5.0          20.4  15.4  tail is worse off

    Fields: 9 listed, 4 ranked, 2 short

    Rank  Field   District  Seen %  Used mm  Used m3  Short m3  Short %  Status
       1  Across  Lower      100.0      5.0       12         3     18.2  short
       2  Halves  Upper      100.0      5.8       10         1     10.2  short
       3  Square  Upper      100.0      6.2        2         0      7.1  adequate
       4  Well    Lower      100.0      6.4        7         0      4.3  adequate
          Edge    Lower       33.3      4.6        4         1           too little seen
          Under                0.0                 0         0           too small
          Garden  Upper      100.0      6.2        2         0           too small
          Far                  0.0                 0         0           too little seen
          Verge              100.0      0.0        0         0           no crop

    """
  with_scene(scattered_farm(), () => { expect run_scene(with_fields) == CommandResult { stdout } })
}

test "field_use.csv has each district's fields and its rest, and then what's in no district"
    with scenarios {
  expected = """
    district,canal,field,area_ha,used_m3,short_m3,rank,seen_percent,used_mm,short_percent,status
    Lower,Main,Across,0.16,8,2,1,100.0,5.0,18.2,short
    Lower,Main,Halves,0.08,5,1,2,100.0,5.8,10.2,short
    Lower,Main,Well,0.04,2,0,4,100.0,6.4,4.3,adequate
    Lower,Main,Edge,0.08,4,1,,33.3,4.6,,too little seen
    Lower,Main,,1.24,57,16,,,,,
    Upper,Main,Across,0.08,4,1,1,100.0,5.0,18.2,short
    Upper,Main,Halves,0.08,5,0,2,100.0,5.8,10.2,short
    Upper,Main,Square,0.04,2,0,3,100.0,6.2,7.1,adequate
    Upper,Main,Garden,0.03,2,0,,100.0,6.2,,too small
    Upper,Main,,1.37,89,4,,,,,
    ,,Well,0.08,5,0,4,100.0,6.4,4.3,adequate
    ,,Under,0.00,0,0,,0.0,,,too small
    ,,Far,0.00,0,0,,0.0,,,too little seen
    ,,Verge,0.06,0,0,,100.0,0.0,,no crop

    """
  with_scene(scattered_farm(), () => {
    expect run_scene(with_fields).exit_code == 0
    expect read_file("out/field_use.csv") == expected
  })
}

test "with fine cells, a distant field is still too small just if it has under 4 pixels"
    with scenarios {
  var grids = plot(basin, thirsty_tail)
  cell = 0.125
  grids.frame.cell_size = cell
  districts: List<Text> = [
    district("Head", "North", "head", [box(0, 0, 10, 10)], unit: cell),
    district("Tail", "North", "tail", [box(10, 0, 20, 10)], unit: cell),
  ]
  fields: List<Text> = [
    feature(`"name": "Bed"`, [box(10, 0, 20, 10)], unit: cell),
    feature(`"name": "Far"`, [box(8000, -40, 8060, 20)], unit: cell),
    feature(`"name": "Far 3"`, [box(8000, -81, 8003, -80)], unit: cell),
    feature(`"name": "Far 4"`, [box(8000, -182, 8002, -180)], unit: cell),
  ]
  stdout = """
    Pixels: 400 land, 0 open water, 0 cloud or shadow, 0 missing or out of range
    Wet reference: 299.49 K, greenness 0.84, mean of 80 pixels, first at column 2, row 5
    Dry reference: 325.22 K, greenness 0.16, mean of 48 pixels, first at column 2, row 2

    Rank  District  Canal  Reach  Seen %  Crop ha  Used m3  Short m3  Short %  Status
       1  Tail      North  tail    100.0      0.0        0         0     29.3  short
       2  Head      North  head    100.0      0.0        0         0      3.2  adequate
          Region                                         0         0

    Canal  Head short %  Tail short %   Gap  Verdict
    North           3.2          29.3  26.1  tail is worse off

    Fields: 4 listed, 1 ranked, 1 short

    Rank  Field  District  Seen %  Used mm  Used m3  Short m3  Short %  Status
       1  Bed    Tail       100.0      4.6        0         0     29.3  short
          Far                 0.0                 0         0           too little seen
          Far 3               0.0                 0         0           too small
          Far 4               0.0                 0         0           too little seen

    """
  with_scene(TestScene { grids, districts, fields }, () => {
    expect run_scene(with_fields) == CommandResult { stdout }
  })
}

fn map_files() -> List<List<u8>?> {
  ["flt", "hdr", "png"].map(kind => read_file_bytes("out/water_use.{kind}"))
}

test "fields of any shape get their own pixels, add up to the districts and leave the map alone" (
  seed: u64,
) with scenarios {
  // Some are tiny, and the last takes what's left of the valley's northern half.
  var rng = random.new(seed)
  var rings = List.filled_by(6, _ => {
    (ring, shrink) = (draw_ring(edit rng), [1, 10][rng.below(2)])
    ring.map(((x, y)) => (ring[0].0 + x / shrink, ring[0].1 + y / shrink))
  })

  rings.push(box(0, 600, 3000, 1200))
  plantings = ["", `, "expected_greenness": 0.9`, `, "irrigated": false`]
  fields = List.filled_by(rings.size, index => {
    feature("\"name\": {index}{plantings[rng.below(3)]}", [rings[index]])
  })

  var hectares = Map<(Text, Text), Int>(), sizes = List.filled(rings.size, 0)
  for row in -32..32 {
    for column in -20..80 {
      is_in_scene = 0 <= column < 30 and 0 <= row < 12
      for index, ring in rings {
        if not samples.holds(ring, 100 * column + 50, 1150 - 100 * row) { continue }
        sizes[index] += 1
        if is_in_scene {
          hectares.increment((["Upper", "Lower", ""][column / 10], "{index}"))
          break
        }
      }
    }
  }

  // The valley's soil is left in no district.
  with_scene(TestScene { ..valley, districts: valley.districts[..2], fields }, () => {
    unlisted = run_scene().stdout
    map = map_files()
    expect run_scene(with_fields).stdout.lines()[..3] == unlisted.lines()[..3]
      and map_files() == map

    rows = field_rows()
    for row in rows {
      index = row.field.to_int() else continue
      expect row.area_ha == "{hectares.get((row.district, row.field)) else 0}.00"
      expect (row.status == "too small") == (sizes[index] < 4)
    }

    expect hectares.all((place, _) => rows.count(row => (row.district, row.field) == place) == 1)
    for name in ["Upper", "Lower"] {
      own = rows.filter(row => row.district == name)
      expect "{own.sum(row => whole(row.used_m3))}" == district_row(name).used_m3
      expect "{own.sum(row => whole(row.short_m3))}" == district_row(name).short_m3
    }
  })
}
