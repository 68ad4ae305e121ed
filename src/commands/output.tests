// What a run prints and saves, and what it leaves in the folder when it can't.
import server/scenarios { CommandResult, check_concurrent, read_file, write_file }
import ../plain
import ../samples { dry_soil, watered_crop }
import ./runs { read_map, run_scene, with_fields }
import ./scenes {
  TestScene, edit_file, overcast_valley, painted, valley, valley_pixel, with_scene, write_scene,
}
import ./shapes { box, feature }

// A watered hectare uses 6.868 mm. A thirsty one needs the same, and uses 5.314 mm.
test "the report names the references, ranks the districts and compares the canal's ends"
    with scenarios {
  stdout = """
    Pixels: 357 land, 1 open water, 1 cloud or shadow, 1 missing or out of range
    Wet reference: 300.00 K, greenness 0.80, mean of 64 pixels, first at column 2, row 2
    Dry reference: 325.00 K, greenness 0.12, mean of 61 pixels, first at column 20, row 2

    Rank  District  Canal  Reach   Seen %  Crop ha  Used m3  Short m3  Short %  Status
       1  Lower     Main   tail     100.0    120.0    6,377     1,865     22.6  short
       2  Upper     Main   head     100.0    120.0    8,241         0      0.0  adequate
          Fallow    East   middle    98.3      0.0        0         0           no crop
          Region                                     14,618     1,865

    Canal  Head short %  Tail short %   Gap  Verdict
    Main            0.0          22.6  22.6  tail is worse off
    East                                     can't compare

    """
  table_file = """
    rank,district,canal,reach,seen_percent,crop_ha,used_m3,short_m3,short_percent,status
    1,Lower,Main,tail,100.0,120.0,6377,1865,22.6,short
    2,Upper,Main,head,100.0,120.0,8241,0,0.0,adequate
    ,Fallow,East,middle,98.3,0.0,0,0,,no crop

    """
  with_scene(valley, () => {
    expect run_scene() == CommandResult { stdout }
    expect read_file("out/districts.csv") == table_file
  })
}

test "the map has the plain version's estimate for land, and nothing elsewhere" with scenarios {
  with_scene(valley, () => {
    expect run_scene().exit_code == 0
    expect read_file("out/water_use.hdr") == valley.grids.frame.header_text()
    map = read_map()
    expect map.size == 360
    model = plain.Model.new(samples.summer(), watered_crop, dry_soil)
    for at, depth in map {
      if [29, 59, 89].has(at) {
        expect depth.is_nan()
      } else {
        expect F64(depth).is_near(model.used(valley.grids.pixels[at]), 0.01)
      }
    }
  })
}

test "a district's name can't run in a spreadsheet, or control the terminal" with scenarios {
  with_scene(valley, () => {
    edit_file("scene/districts.geojson", "Upper", `=1+1\u001b[2J`)
    expect not run_scene().stdout.contains("\u{1b}")
    expect read_file("out/districts.csv") is some(text) and text.contains("'=1+1")
  })
}

test "a field's name can't run in a spreadsheet, split a row or control the terminal"
    with scenarios {
  field = feature(`"name": "=1,1\u001b[2J"`, [box(1000, 0, 2000, 1200)])
  with_scene(TestScene { ..valley, fields: [field] }, () => {
    result = run_scene(with_fields)
    expect result.exit_code == 0 and not result.stdout.contains("\u{1b}")
    expect read_file("out/field_use.csv") is some(text) and text.contains(`,"'=1,1`)
  })
}

test "output that can't be written has its own exit code" with scenarios {
  with_scene(valley, () => {
    write_file("out", "a file is in the way")
    result = run_scene()
    expect (result.exit_code, result.stdout) == (3, "")
    expect result.stderr.starts_with("fieldwater: the output is incomplete: out")
  })
}

test "a run that can't save its map leaves no earlier results beside it" with scenarios {
  with_scene(valley, () => {
    write_file("out/districts.csv", "yesterday's")
    write_file("out/field_use.csv", "yesterday's")
    write_file("out/water_use.flt/in the way", "")
    expect run_scene().exit_code == 3
    expect read_file("out/field_use.csv") is none
    expect read_file("out/districts.csv") is none
  })
}

test "a run without a list removes an earlier field_use.csv, unless it's refused" with scenarios {
  with_scene(overcast_valley, () => {
    write_file("out/field_use.csv", "yesterday's")
    expect run_scene().exit_code == 1 and read_file("out/field_use.csv") == "yesterday's"
    write_scene(valley)
    expect run_scene().exit_code == 0 and read_file("out/field_use.csv") is none
  })
}

test "two runs into one folder act as if one ran after the other" with scenarios {
  with_scene(valley, () => {
    write_scene(TestScene { ..valley, grids: painted(valley_pixel, rows: 8) }, "other")
    check_concurrent("scene out", "other out")
  })
}

test "runs with and without a list act as if one ran after the other" with scenarios {
  field = feature(`"name": "Ripe", "irrigated": false`, [box(1000, 0, 2000, 1200)])
  with_scene(TestScene { ..valley, fields: [field] }, () => {
    check_concurrent("scene out {with_fields}", "scene out")
  })
}
