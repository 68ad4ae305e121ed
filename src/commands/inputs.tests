// The forms that a scene's files and the command line may take, and those that can't be used.
import server/scenarios { CommandResult, read_file_bytes, write_file }
import ../grid { Frame }
import ../samples { gap, watered_crop }
import ../surface { Pixel }
import ./runs { expect_bad_input, map_bytes, run_scene, with_fields, with_watered }
import ./scenes {
  Grids, Legend, TestScene, basin, edit_file, head_and_tail, hillside, hilltop, overcast_valley,
  painted, plot, thirsty_tail, upper_and_lower, valley, valley_pixel, with_scene, write_scene,
}
import ./shapes { box, district, feature }

test "an input that can't be used is named" with scenarios {
  (name, contents, message) = each(
    ("greenness.flt", "short", "greenness.flt: it has 5 bytes, and its header calls for 1440"),
    ("temperature.hdr", "ncols 30", "temperature.hdr: nrows is missing"),
    ("weather.json", "\{}", "weather.json: \"date\": is needed"),
    ("districts.geojson", "\{}", "districts.geojson: \"features\": is needed"),
  )
  with_scene(valley, () => {
    write_file("scene/{name}", contents)
    expect_bad_input(message)
  })
}

test "bad districts are reported, even in a scene that would be refused" with scenarios {
  with_scene(overcast_valley, () => {
    write_file("scene/districts.geojson", "\{}")
    expect_bad_input(`districts.geojson: "features": is needed`)
  })
}

test "districts in another projection are refused" with scenarios {
  far = district("Far", "Main", "head", [box(500_000, 0, 501_000, 1200)])
  with_scene(TestScene { ..valley, districts: [far] }, () => {
    expect_bad_input(
      "districts.geojson: no district is in the scene. Is it in the grids' projection?"
    )
  })
}

test "an unusual districts file, or one with a very long geometry, gives the same report"
    with scenarios {
  (usual, unusual) = each(
    (`"name": "Lower"`, `"name": "Lower", "coordinates": [[[0, 0], [3000, 0], [0, 1200]]]`),
    ("[1000, 0], [2000, 0]", "[1000, 0],{" ".repeat(300_000)}[2000, 0]"),
  )
  with_scene(valley, () => {
    expected = run_scene()
    edit_file("scene/districts.geojson", usual, unusual)
    expect run_scene() == expected
  })
}

test "grids that don't line up are refused" with scenarios {
  with_scene(valley, () => {
    write_file("scene/reflectance.hdr", Frame { ..valley.grids.frame, west: 100.0 }.header_text())
    expect_bad_input("reflectance.hdr: it doesn't line up with temperature.hdr")
  })
}

test "a grid that's only half a cell off doesn't line up either" with scenarios {
  with_scene(TestScene { grids: plot(basin, thirsty_tail), districts: head_and_tail }, () => {
    edit_file("scene/reflectance.hdr", "xllcorner 0", "xllcorner 5")
    expect_bad_input("reflectance.hdr: it doesn't line up with temperature.hdr")
  })
}

fn make_big_endian(grid_name: Str) {
  bytes = read_file_bytes("scene/{grid_name}.flt") else panic("there's a grid")
  write_file("scene/{grid_name}.flt", bytes.chunks(4).map(number => number.reversed()).flatten())
  edit_file("scene/{grid_name}.hdr", "LSBFIRST", "MSBFIRST")
}

test "grids may differ in their byte order, and a header may give its first cell's center"
    with scenarios {
  legend: Legend = [
    ('.', 325.42136, 0.16040517, 0.28028014),
    ('a', 299.32761, 0.84083945, 0.19000153),
    ('b', 301.42871, 0.84083945, 0.19000153),
    ('c', 313.5791, 0.7509957, 0.19995068),
  ]
  stdout = """
    Pixels: 400 land, 0 open water, 0 cloud or shadow, 0 missing or out of range
    Wet reference: 299.33 K, greenness 0.84, mean of 80 pixels, first at column 2, row 5
    Dry reference: 325.42 K, greenness 0.16, mean of 48 pixels, first at column 2, row 2

    Rank  District  Canal  Reach  Seen %  Crop ha  Used m3  Short m3  Short %  Status
       1  Tail      North  tail    100.0      1.0       45        20     30.4  short
       2  Head      North  head    100.0      1.0       68         2      3.1  adequate
          Region                                       113        22

    Canal  Head short %  Tail short %   Gap  Verdict
    North           3.1          30.4  27.3  tail is worse off

    """
  with_scene(TestScene { grids: plot(legend, thirsty_tail), districts: head_and_tail }, () => {
    make_big_endian("greenness")
    edit_file("scene/reflectance.hdr", "xllcorner 0\nyllcorner 0", "XLLCENTER 5\nYLLCENTER 5")
    expect run_scene() == CommandResult { stdout }
  })
}

fn with_wide_margin(margin: Pixel) -> Grids {
  painted(
    (column, row) => if column < 2000 + row { margin } else { valley_pixel(column % 30, 5) },
    columns: 2100,
    rows: 6,
  )
}

test "a wide scene with margins reads the same in either byte order, with any mark for its gaps"
    with scenarios {
  (mark, is_big_endian): (F32, Bool) = each((0.5, false), (-9999.0, true))
  with_scene(TestScene { ..valley, grids: with_wide_margin(gap) }, () => {
    (result, map) = (run_scene(), map_bytes())
    expect result.stdout.starts_with(
      "Pixels: 585 land, 0 open water, 0 cloud or shadow, 12,015 missing"
    )

    // The same gaps are now in another grid.
    marked = Pixel { ..watered_crop, greenness: mark }
    write_scene(TestScene { ..valley, grids: with_wide_margin(marked) })
    edit_file("scene/greenness.hdr", "-9999", "{mark}")
    if is_big_endian { make_big_endian("greenness") }
    expect (run_scene(), map_bytes()) == (result, map)
  })
}

test "gaps that a header marks by NODATA don't pass for bare ground" with scenarios {
  grids = plot(hillside, hilltop + [("cccccccccc??????????", 5), ("ccccccccccdddddddddd", 3)])
  stdout = """
    Pixels: 350 land, 0 open water, 0 cloud or shadow, 50 missing or out of range
    Wet reference: 299.60 K, greenness 0.79, mean of 64 pixels, first at column 2, row 6
    Dry reference: 323.60 K, greenness 0.16, mean of 64 pixels, first at column 2, row 2

    Rank  District  Canal  Reach  Seen %  Crop ha  Used m3  Short m3  Short %  Status
       1  Upper     Main   head    100.0      0.8       54         2      3.7  adequate
          Lower     Main   tail     37.5      0.3       18         2           too little seen
          Region                                        72         4

    Canal  Head short %  Tail short %  Gap  Verdict
    Main            3.7                     can't compare

    """
  with_scene(TestScene { grids, districts: upper_and_lower(0, 80) }, () => {
    edit_file("scene/greenness.hdr", "NODATA_value -9999", "NODATA 0")
    expect run_scene() == CommandResult { stdout }
  })
}

test "a header with two different marks for gaps is named, and nothing is written" with scenarios {
  name = each("temperature.hdr", "greenness.hdr", "reflectance.hdr")
  grids = plot(hillside, hilltop + [("cccccccccceeeeeeeeee", 8)])
  with_scene(TestScene { grids, districts: upper_and_lower(0, 80) }, () => {
    edit_file("scene/{name}", "LSBFIRST\n", "LSBFIRST\nNODATA 0\n")
    expect_bad_input("{name}: nodata and nodata_value must be the same")
  })
}

test "the last of a repeated option wins" with scenarios {
  field = feature(`"name": "Ripe"`, [box(1000, 0, 2000, 1200)])
  with_scene(TestScene { ..valley, fields: [field], watered: [box(0, 0, 500, 500)] }, () => {
    last = "{with_fields} {with_watered}"
    expected = run_scene(last)
    expect expected.exit_code == 0
    expect run_scene("--fields missing --watered missing {last}") == expected
  })
}

test "repeated options may be mixed, and the earlier files aren't read" with scenarios {
  legend: Legend = [
    ('.', 325.13968, 0.15991162, 0.28028014),
    ('a', 299.60254, 0.84033394, 0.19000153),
    ('b', 301.54785, 0.84033394, 0.19000153),
    ('c', 313.37405, 0.7504902, 0.19995068),
  ]
  scene = TestScene {
    grids: plot(legend, thirsty_tail),
    districts: head_and_tail,
    fields: [
      feature(`"name": "Wheat"`, [box(0, 50, 100, 100)]),
      feature(`"name": "Cotton"`, [box(100, 40, 200, 100)]),
    ],
    watered: [box(20, 40, 70, 80)],
  }

  stdout = """
    Pixels: 400 land, 0 open water, 0 cloud or shadow, 0 missing or out of range
    Given wet reference: 301.55 K, greenness 0.84, mean of 20 pixels, first at column 2, row 12
    Dry reference: 325.14 K, greenness 0.16, mean of 48 pixels, first at column 2, row 2

    Rank  District  Canal  Reach  Seen %  Crop ha  Used m3  Short m3  Short %  Status
       1  Tail      North  tail    100.0      1.0       47        17     26.8  short
       2  Head      North  head    100.0      1.0       70         0      0.0  adequate
          Region                                       117        17

    Canal  Head short %  Tail short %   Gap  Verdict
    North           0.0          26.8  26.8  tail is worse off

    Fields: 2 listed, 2 ranked, 1 short

    Rank  Field   District  Seen %  Used mm  Used m3  Short m3  Short %  Status
       1  Cotton  Tail       100.0      4.7       28        10     26.8  short
       2  Wheat   Head       100.0      7.0       35         0      0.0  adequate

    """
  with_scene(scene, () => {
    earlier = "--fields missing.geojson --watered missing.geojson"
    expect run_scene("{earlier} {with_watered} {with_fields}") == CommandResult { stdout }
  })
}
