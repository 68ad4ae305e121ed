// A district's pixels, its crops and its status, and its canal's verdict. See also
// seen_share.tests.
import random
import server/scenarios { CommandResult, read_file }
import ../samples { dry_soil, watered_crop }
import ../surface { Pixel }
import ./runs { district_row, expect_district_line, run_scene, whole, with_fields }
import ./scenes {
  Legend, TestScene, basin, head_and_tail, painted, plot, thirsty_tail, valley, with_scene,
}
import ./shapes { box, district, draw_ring, feature }

test "a canal's ends are pooled, either may be worse off, and its name has to match exactly"
    with scenarios {
  legend: Legend = [
    ('.', 325.20255, 0.15991162, 0.28028014),
    ('a', 299.40527, 0.84033394, 0.19000153),
    ('b', 301.28854, 0.84033394, 0.19000153),
    ('c', 305.44434, 0.7998027, 0.19995068),
    ('d', 313.45996, 0.7504902, 0.19995068),
  ]
  grids = plot(legend, [
    ("....................", 5),
    ("aaaaaaaaaaaaaaaaaaaa", 5),
    ("ddddddccccbbbbbbbbbb", 5),
    ("bbbbbbbbbbdddddddddd", 5),
  ])
  districts: List<Text> = [
    district("A", "Main", "head", [box(0, 50, 60, 100)]),
    district("B", "Main", "head", [box(60, 50, 100, 100)]),
    district("C", "Main", "tail", [box(100, 50, 200, 100)]),
    district("A", "main", "head", [box(0, 0, 80, 50)]),
    district("D", "main", "tail", [box(100, 0, 200, 50)]),
  ]
  stdout = """
    Pixels: 400 land, 0 open water, 0 cloud or shadow, 0 missing or out of range
    Wet reference: 299.41 K, greenness 0.84, mean of 80 pixels, first at column 2, row 5
    Dry reference: 325.20 K, greenness 0.16, mean of 48 pixels, first at column 2, row 2

    Rank  District  Canal  Reach  Seen %  Crop ha  Used m3  Short m3  Short %  Status
       1  D         main   tail    100.0      0.5       23        10     30.4  short
       2  A         Main   head    100.0      0.3       13         6     30.4  short
       3  B         Main   head    100.0      0.2       12         1      9.1  adequate
       4  C         Main   tail    100.0      0.5       34         1      2.8  adequate
       5  A         main   head    100.0      0.4       27         1      2.8  adequate
          Region                                       109        19

    Canal  Head short %  Tail short %    Gap  Verdict
    main            2.8          30.4   27.6  tail is worse off
    Main           21.7           2.8  -18.9  head is worse off

    """
  with_scene(TestScene { grids, districts }, () => {
    expect run_scene() == CommandResult { stdout }
  })
}

test "a hole is left to a later district, and a center on a boundary goes east or south"
    with scenarios {
  legend: Legend = [
    ('.', 325.49121, 0.15991162, 0.28028014),
    ('a', 299.55853, 0.84033394, 0.19000153),
    ('b', 301.38965, 0.84033394, 0.19000153),
    ('c', 305.38229, 0.7998027, 0.19995068),
    ('d', 313.30417, 0.7504902, 0.19995068),
    ('#', 297.20218, 0.7998027, 0.04998767),  // a crop in shadow
  ]
  grids = plot(legend, [
    ("....................", 5),
    ("aaaaaaaaaaaaaaaaaaaa", 5),
    ("bbbbbbbbbbbbcccccccc", 2),
    ("bbddddddddbbcccccccc", 6),
    ("bbbbbbbbbbbbcccc####", 2),
  ])
  hole = box(15, 15, 105, 85)
  districts: List<Text> = [
    district("Ring", "North", "head", [box(0, 0, 125, 100)], holes: [hole]),
    district("Inner", "North", "middle", [hole]),
    district("East", "North", "tail", [box(125, 0, 200, 100)]),
  ]
  stdout = """
    Pixels: 392 land, 0 open water, 8 cloud or shadow, 0 missing or out of range
    Wet reference: 299.56 K, greenness 0.84, mean of 80 pixels, first at column 2, row 5
    Dry reference: 325.49 K, greenness 0.16, mean of 48 pixels, first at column 2, row 2

    Rank  District  Canal  Reach   Seen %  Crop ha  Used m3  Short m3  Short %  Status
       1  Inner     North  middle   100.0      0.6       32         9     22.3  short
       2  East      North  tail      90.0      0.7       44         4      8.5  adequate
       3  Ring      North  head     100.0      0.6       39         1      2.7  adequate
          Region                                        115        14

    Canal  Head short %  Tail short %  Gap  Verdict
    North           2.7           8.5  5.8  even

    """
  with_scene(TestScene { grids, districts }, () => {
    expect run_scene() == CommandResult { stdout }
  })
}

test "a thin, pale crop is counted, though it would evaporate nothing if it were watered"
    with scenarios {
  thin = Pixel { temperature: 322.0, greenness: 0.31, reflectance: 0.28 }
  stubble = Pixel { temperature: 325.0, greenness: 0.24, reflectance: 0.15 }
  grids = painted((column, _) => [watered_crop, thin, stubble][column / 10])
  with_scene(TestScene { ..valley, grids }, () => {
    expect run_scene().exit_code == 0
    expect district_row("Lower").crop_ha == "120.0"
  })
}

const winter = `
  {
    "date": "2026-12-15", "latitude": 45, "elevation_m": 180, "vapor_pressure_kpa": 0.6,
    "overpass": { "air_c": 5, "wind_m_s": 2, "sunlight_w_m2": 380 },
    "day": { "min_c": -2, "max_c": 9, "sunlight_mj_m2": 7 }
  }
  `

test "a lush crop is still a crop on a winter's day that leaves no energy to evaporate water"
    with scenarios {
  grids = painted((column, _) => if column < 20 {
    Pixel { ..watered_crop, temperature: 277.0 }
  } else {
    Pixel { ..dry_soil, temperature: 285.0, reflectance: 0.2 }
  })

  with_scene(TestScene { ..valley, grids, weather: winter }, () => {
    expect run_scene().exit_code == 0
    expect_district_line(",Upper,Main,head,100.0,120.0,0,0,,no need")
    expect_district_line(",Fallow,East,middle,100.0,0.0,0,0,,no crop")
  })
}

test "in winter no district is ranked, and its canal's ends can't be compared" with scenarios {
  legend: Legend = [
    ('.', 285.31198, 0.15991162, 0.19995068),
    ('a', 277.55853, 0.84033394, 0.19995068),
  ]
  grids = plot(legend, [
    ("....................", 5),
    ("aaaaaaaaaaaaaaaaaaaa", 5),
    ("aaaaaaaaaa..........", 10),
  ])
  stdout = """
    Pixels: 400 land, 0 open water, 0 cloud or shadow, 0 missing or out of range
    Wet reference: 277.56 K, greenness 0.84, mean of 144 pixels, first at column 2, row 5
    Dry reference: 285.31 K, greenness 0.16, mean of 112 pixels, first at column 2, row 2

    Rank  District  Canal  Reach  Seen %  Crop ha  Used m3  Short m3  Short %  Status
          Head      North  head    100.0      1.0        0         0           no need
          Tail      North  tail    100.0      0.0        0         0           no crop
          Region                                         0         0

    Canal  Head short %  Tail short %  Gap  Verdict
    North                                   can't compare

    """
  with_scene(TestScene { grids, districts: head_and_tail, weather: winter }, () => {
    expect run_scene() == CommandResult { stdout }
  })
}

test "a few trees don't make a dead district or field adequate, or its canal even" with scenarios {
  legend: Legend = [
    ('.', 325.13968, 0.15637255, 0.28028014),
    ('1', 323.60254, 0.19995068, 0.27051452),
    ('a', 299.54785, 0.84033394, 0.19000153),
    ('b', 301.2178, 0.84033394, 0.19000153),
  ]
  grids = plot(legend, [
    ("....................", 5),
    ("aaaaaaaaaaaaaaaaaaaa", 5),
    ("bbbbbbbbbb1111111111", 2),
    ("bbbbbbbbbb1bbb111b11", 1),
    ("bbbbbbbbbb1111111111", 7),
  ])
  fields: List<Text> = [
    feature(`"name": "Wheat"`, [box(0, 50, 50, 100)]),
    feature(`"name": "Three trees"`, [box(100, 50, 150, 100)]),
    feature(`"name": "One tree"`, [box(150, 50, 200, 100)]),
  ]
  stdout = """
    Pixels: 400 land, 0 open water, 0 cloud or shadow, 0 missing or out of range
    Wet reference: 299.55 K, greenness 0.84, mean of 80 pixels, first at column 2, row 5
    Dry reference: 325.14 K, greenness 0.16, mean of 48 pixels, first at column 2, row 2

    Rank  District  Canal  Reach  Seen %  Crop ha  Used m3  Short m3  Short %  Status
       1  Head      North  head    100.0      1.0       68         2      2.5  adequate
          Tail      North  tail    100.0      0.0        9         0           too little crop
          Region                                        77         2

    Canal  Head short %  Tail short %  Gap  Verdict
    North           2.5                     can't compare

    Fields: 3 listed, 2 ranked, 0 short

    Rank  Field        District  Seen %  Used mm  Used m3  Short m3  Short %  Status
       1  Wheat        Head       100.0      6.8       17         1      2.5  adequate
       2  Three trees  Tail       100.0      1.4        4         0      2.5  adequate
          One tree     Tail       100.0      0.9        2         0           too little crop

    """
  with_scene(TestScene { grids, districts: head_and_tail, fields }, () => {
    expect run_scene(with_fields) == CommandResult { stdout }
    expect read_file("out/districts.csv") is some(text)
      and text.ends_with("\n,Tail,North,tail,100.0,0.0,9,0,,too little crop\n")
    expect read_file("out/field_use.csv") is some(rows)
      and rows.contains("\nTail,North,One tree,0.25,2,0,,100.0,0.9,,too little crop\n")
  })
}

test "a twentieth of crop is enough to be adequate, and less can still be short" with scenarios {
  grids = plot(basin, [
    ("....................", 5),
    ("aaaaaaaaaaaaaaaaaaaa", 5),
    ("bbbb1111111111111111", 2),
    ("bbbbbbbbb1111111c111", 1),
    ("bbbb1111111111111111", 7),
  ])
  districts: List<Text> = [
    district("Head", "North", "head", [box(0, 0, 40, 100)]),
    district("Tail", "North", "tail", [box(40, 0, 140, 100)]),
    district("Parched", "South", "tail", [box(140, 0, 200, 100)]),
  ]
  stdout = """
    Pixels: 400 land, 0 open water, 0 cloud or shadow, 0 missing or out of range
    Wet reference: 299.49 K, greenness 0.84, mean of 80 pixels, first at column 2, row 5
    Dry reference: 325.22 K, greenness 0.16, mean of 48 pixels, first at column 2, row 2

    Rank  District  Canal  Reach  Seen %  Crop ha  Used m3  Short m3  Short %  Status
       1  Parched   South  tail    100.0      0.0        4         0     29.3  short
       2  Head      North  head    100.0      0.4       27         1      3.2  adequate
       3  Tail      North  tail    100.0      0.1       10         0      3.2  adequate
          Region                                        41         1

    Canal  Head short %  Tail short %  Gap  Verdict
    North           3.2           3.2  0.0  even
    South                        29.3       can't compare

    """
  with_scene(TestScene { grids, districts }, () => {
    expect run_scene() == CommandResult { stdout }
  })
}

test "a district that earlier ones took most of is overlapped, though half is not too much"
    with scenarios {
  grids = plot(basin, thirsty_tail)
  districts: List<Text> = [
    district("Old", "North", "head", [box(0, 0, 130, 100)]),
    district("Under", "North", "head", [box(0, 0, 80, 100)]),
    district("Most", "North", "tail", [box(100, 50, 150, 100)]),
    district("Half", "North", "tail", [box(100, 0, 160, 50)]),
    district("Free", "North", "tail", [box(160, 0, 200, 100)]),
  ]
  stdout = """
    Pixels: 400 land, 0 open water, 0 cloud or shadow, 0 missing or out of range
    Wet reference: 299.49 K, greenness 0.84, mean of 80 pixels, first at column 2, row 5
    Dry reference: 325.22 K, greenness 0.16, mean of 48 pixels, first at column 2, row 2

    Rank  District  Canal  Reach  Seen %  Crop ha  Used m3  Short m3  Short %  Status
       1  Free      North  tail    100.0      0.4       18         7     29.3  short
       2  Half      North  tail    100.0      0.1        7         3     29.3  short
       3  Old       North  head    100.0      1.3       81         8      8.9  adequate
          Under     North  head      0.0      0.0        0         0           overlapped
          Most      North  tail    100.0      0.1        5         2           overlapped
          Region                                       111        20

    Canal  Head short %  Tail short %   Gap  Verdict
    North           8.9          29.3  20.4  tail is worse off

    """
  with_scene(TestScene { grids, districts }, () => {
    expect run_scene() == CommandResult { stdout }
    expect_district_line(",Most,North,tail,100.0,0.1,5,2,,overlapped")
  })
}

test "a district isn't overlapped by its own parts or the scene's edge, but is under a cloud"
    with scenarios {
  grids = plot(basin, [
    ("....................", 5),
    ("aaaaaaaaaaaaaaaaaaaa", 5),
    ("bbbbbbbbbbcccccccccc", 5),
    ("bbbbbbbbbb####cccccc", 5),
  ])
  districts: List<Text> = [
    district("Thrice", "North", "head", List.filled(3, box(0, 0, 100, 100))),
    district("Clouded", "North", "middle", [box(40, 0, 140, 50)]),
    district("Edge", "North", "tail", [box(140, 0, 220, 100)]),
    district("Far", "North", "tail", [box(300, 0, 400, 100)]),
  ]
  stdout = """
    Pixels: 380 land, 0 open water, 20 cloud or shadow, 0 missing or out of range
    Wet reference: 299.49 K, greenness 0.84, mean of 80 pixels, first at column 2, row 5
    Dry reference: 325.22 K, greenness 0.16, mean of 48 pixels, first at column 2, row 2

    Rank  District  Canal  Reach   Seen %  Crop ha  Used m3  Short m3  Short %  Status
       1  Edge      North  tail      75.0      0.6       27        12     29.3  short
       2  Thrice    North  head     100.0      1.0       68         2      3.2  adequate
          Clouded   North  middle     0.0      0.0        0         0           overlapped
          Far       North  tail       0.0      0.0        0         0           too little seen
          Region                                         95        14

    Canal  Head short %  Tail short %   Gap  Verdict
    North           3.2          29.3  26.1  tail is worse off

    """
  with_scene(TestScene { grids, districts }, () => {
    expect run_scene() == CommandResult { stdout }
  })
}

test "districts of any shape are overlapped and unranked just when they lost most of their pixels" (
  seed: u64,
) with scenarios {
  // A district's parts may overlap each other, and the last district takes whatever is left.
  var rng = random.new(seed)
  var all = List.filled_by(5, _ => List.filled_by(1 + rng.below(3), _ => draw_ring(edit rng)))
  all.push([box(0, 0, 3000, 1200)])

  var kept = List.filled(all.size, 0), lost = List.filled(all.size, 0)
  for at in 0..360 {
    var is_taken = false
    for index, parts in all {
      if parts.any(ring => samples.holds(ring, 100 * (at % 30) + 50, 1150 - 100 * (at / 30))) {
        if is_taken { lost[index] += 1 } else { kept[index] += 1 }
        is_taken = true
      }
    }
  }

  districts = List.filled_by(all.size, index => district("D{index}", "Main", "tail", all[index]))
  with_scene(TestScene { ..valley, districts }, () => {
    result = run_scene()
    expect result.exit_code == 0
    rows = List.filled_by(all.size, index => district_row("D{index}"))
    for index, row in rows {
      expect (row.status == "overlapped") == (lost[index] > kept[index])
      if lost[index] > kept[index] { expect (row.rank, row.short_percent) == ("", "") }
    }

    // They're all tails, so the canal has a figure only if one of them is ranked.
    expect (result.stdout.lines().last()?.words().count() == 3) == rows.all(row => row.rank == "")

    // All of the valley's water is still in the totals.
    expect rows.sum(row => whole(row.used_m3)) == 14_618
    expect rows.sum(row => whole(row.short_m3)) == 1865
  })
}
