// A district is judged by its land that was seen, and only if that's half of it.
import random
import server/scenarios { CommandResult }
import ../samples { cloud, gap, lake, thirsty_crop, watered_crop }
import ../surface { Pixel }
import ./runs { district_row, expect_district_line, number, run_scene }
import ./scenes { TestScene, hillside, hilltop, painted, plot, valley, valley_pixel, with_scene }
import ./shapes { Ring, box, district, draw_ring }

test "a cloud over part of a district doesn't make it short, and one over most unranks it"
    with scenarios {
  (clouded_rows, line) = each(
    (4, "2,Upper,Main,head,66.7,80.0,5494,0,0.0,adequate"),
    (7, ",Upper,Main,head,41.7,50.0,3434,0,,too little seen"),
  )
  grids = painted((column, row) => {
    if column < 10 and row < clouded_rows { cloud } else { valley_pixel(column, row) }
  })

  with_scene(TestScene { ..valley, grids }, () => {
    expect run_scene().exit_code == 0
    expect_district_line(line)
  })
}

// Whatever hides a pixel, its numbers would pass for those of a very thirsty crop.
test "hidden pixels add nothing to a district's shortfall, wherever they are" (
  places: List<(u8, u8)>,
) with scenarios {
  hot = Pixel { ..thirsty_crop, temperature: 322.0 }
  covers = [0.5, 0.05, 1.5, F32.nan()].map(reflectance => Pixel { ..hot, reflectance })
  hidden = Map.of(places, ((at, kind)) => ((Int(at) % 20, 7 + Int(at) / 20 % 5), covers[kind % 4]))
  grids = painted((column, row) => hidden.get((column, row)) else valley_pixel(column, row))
  with_scene(TestScene { ..valley, grids }, () => {
    expect run_scene().exit_code == 0
    (upper, lower) = (district_row("Upper"), district_row("Lower"))
    expect (upper.short_m3, upper.short_percent, upper.status) == ("0", "0.0", "adequate")

    // Each thirsty hectare that's seen lacks 15.54 m³.
    seen = 120 - hidden.count((place, _) => place.0 >= 10)
    expect lower.short_m3 == "{(1554 * seen + 50) / 100}"
    expect (lower.short_percent, lower.status) == ("22.6", "short")
  })
}

// README.md warns of this.
test "a district is judged by the part that's seen, even if its best fields are hidden"
    with scenarios {
  (corner, verdict) = each((watered_crop, "7.5 adequate"), (cloud, "11.3 short"))
  grids = painted((column, row) => if column >= 10 or 4 <= row < 8 {
    valley_pixel(column, row)
  } else if row < 4 {
    thirsty_crop
  } else {
    corner
  })

  with_scene(TestScene { ..valley, grids }, () => {
    expect run_scene().exit_code == 0
    upper = district_row("Upper")
    expect "{upper.short_percent} {upper.status}" == verdict
  })
}

test "a lake doesn't get a clouded district ranked" with scenarios {
  grids = plot(
    hillside,
    hilltop + [
      ("~~~~~~~~~~~~~~~~~~~~", 4),
      ("#####~~~~~~~~~~~~~~~", 1),
      ("#####~~~~~##########", 1),
      ("ccccc~~~~~##########", 1),
      ("ccccc~~~~~dddddddddd", 1),
    ],
  )
  districts: List<Text> = [
    district("Upper", "Main", "head", [box(0, 0, 50, 80)]),
    district("Pond", "Main", "middle", [box(50, 0, 100, 80)]),
    district("Lower", "Main", "tail", [box(100, 0, 200, 80)]),
  ]
  stdout = """
    Pixels: 260 land, 110 open water, 30 cloud or shadow, 0 missing or out of range
    Wet reference: 299.60 K, greenness 0.79, mean of 64 pixels, first at column 2, row 6
    Dry reference: 323.60 K, greenness 0.16, mean of 64 pixels, first at column 2, row 2

    Rank  District  Canal  Reach   Seen %  Crop ha  Used m3  Short m3  Short %  Status
       1  Upper     Main   head      50.0      0.1        7         0      3.7  adequate
          Pond      Main   middle   100.0      0.0        0         0           no crop
          Lower     Main   tail      33.3      0.1        6         1           too little seen
          Region                                         13         1

    Canal  Head short %  Tail short %  Gap  Verdict
    Main            3.7                     can't compare

    """
  with_scene(TestScene { grids, districts }, () => {
    expect run_scene() == CommandResult { stdout }
    expect_district_line(",Lower,Main,tail,33.3,0.1,6,1,,too little seen")
  })
}

test "a district is ranked just when half of its land was seen, whatever else it holds" (seed: u64)
    with scenarios {
  // Each district is a row south of the valley, with some of the kinds, and may reach beyond it.
  var rng = random.new(seed), lines = List<List<Pixel>>(), overhangs = List<Int>()
  for _ in 0..20 {
    kinds = List.filled_by(1 + rng.below(4), _ => [thirsty_crop, lake, cloud, gap][rng.below(4)])
    lines.push(List.filled_by(30, _ => kinds[rng.below(kinds.size)]))
    overhangs.push(rng.below(2) * rng.below(20))
  }

  grids = painted(rows: 32, (column, row) => {
    if row < 12 { valley_pixel(column, row) } else { lines[row - 12][column] }
  })

  districts = List.filled_by(20, index => {
    (east, north) = (3000 + 100 * overhangs[index], 2000 - 100 * index)
    district("D{index}", "Main", "tail", [box(0, north - 100, east, north)])
  })

  with_scene(TestScene { grids, districts }, () => {
    expect run_scene().exit_code == 0
    for index, pixels in lines {
      seen = pixels.count(pixel => pixel == thirsty_crop)
      land = 30 - pixels.count(pixel => pixel == lake) + overhangs[index]
      row = district_row("D{index}")
      if land == 0 {
        expect (row.rank, row.seen_percent, row.status) == ("", "100.0", "no crop")
        continue
      }

      expect number(row.seen_percent).is_near(100.0 * F64(seen) / F64(land), 0.0501)
      expect (row.rank != "") == (2 * seen >= land)
      expect row.status == if 2 * seen >= land { "short" } else { "too little seen" }
    }
  })
}

test "a district that's a meter over the scene's edge is all seen, though another lies inside it"
    with scenarios {
  inner = district("Inner", "Main", "tail", [box(1000, 0, 1600, 1200)])
  outer = district("Outer", "Main", "tail", [box(1000, -1, 2000, 1200)])
  with_scene(TestScene { ..valley, districts: [inner, outer] }, () => {
    expect run_scene().exit_code == 0
    expect_district_line(",Outer,Main,tail,100.0,48.0,2551,746,,overlapped")
  })
}

test "a district that's mostly beyond the scene isn't ranked, though its outline crosses itself"
    with scenarios {
  outline: Ring = [(1000, 1200), (2000, 1200), (1000, -3600), (2000, -3600)]
  with_scene(
    TestScene { ..valley, districts: [district("Bow", "Main", "tail", [outline])] },
    () => {
      expect run_scene().exit_code == 0
      expect district_row("Bow").status == "too little seen"
    },
  )
}

test "a district's seen share is of its own pixels and those beyond the scene, whatever its shape" (
  seed: u64,
) with scenarios {
  var rng = random.new(seed)
  var all = List.filled_by(3, _ => List.filled_by(1 + rng.below(2), _ => draw_ring(edit rng)))
  all.push([box(-1, 0, 3000, 1200)])

  var seen = List.filled(all.size, 0), whole = List.filled(all.size, 0)
  var has_lake = List.filled(all.size, false)
  for row in -10..22 {
    for column in -10..40 {
      is_in_scene = 0 <= column < 30 and 0 <= row < 12
      for index, parts in all {
        if not parts.any(ring => samples.holds(ring, 100 * column + 50, 1150 - 100 * row)) {
          continue
        }

        if is_in_scene and valley_pixel(column, row) == lake {
          has_lake[index] = true
          break
        }

        whole[index] += 1
        if is_in_scene {
          seen[index] += Int(valley_pixel(column, row).is_land(samples.summer_air))
          break
        }
      }
    }
  }

  districts = List.filled_by(all.size, index => district("D{index}", "Main", "tail", all[index]))
  with_scene(TestScene { ..valley, districts }, () => {
    expect run_scene().exit_code == 0
    for index in 0..all.size {
      share = if whole[index] == 0 {
        F64(Int(has_lake[index]))
      } else {
        F64(seen[index]) / F64(whole[index])
      }

      expect number(district_row("D{index}").seen_percent).is_near(100.0 * share, 0.0501)
    }
  })
}
