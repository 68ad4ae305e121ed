// These tests run the real main on a simulated machine.
import server/scenarios { CommandResult, read_file, read_file_bytes, run_command, write_file }
import ./grid { Frame }
import ./plain
import ./samples { cloud, dry_soil, gap, lake, summer_json, thirsty_crop, watered_crop }
import ./surface { Band, Pixel }

// Each pixel is a hectare, so a millimeter on it is 10 m³.
const frame = Frame { columns: 30, rows: 12, west: 0.0, south: 0.0, cell_size: 100.0 }

// From west to east, there are ten columns each of watered crop, thirsty crop and dry soil. The
// soil's eastern edge has a lake, a cloud and a gap.
fn valley(column: Int, row: Int) -> Pixel {
  if column == 29 and row < 3 { return [lake, cloud, gap][row] }
  [watered_crop, thirsty_crop, dry_soil][column / 10]
}

fn write_grids(area: Frame, pixel_at: fn(Int, Int) -> Pixel) {
  band = Band.of(
    List.filled_by(area.columns * area.rows, at => pixel_at(at % area.columns, at / area.columns))
  )
  write_file("scene/temperature.flt", grid.encode(band.temperature))
  write_file("scene/greenness.flt", grid.encode(band.greenness))
  write_file("scene/reflectance.flt", grid.encode(band.reflectance))
  for name in ["temperature", "greenness", "reflectance"] {
    write_file("scene/{name}.hdr", area.header_text())
  }
}

fn with_valley(steps: fn()) {
  scenarios.run(main, autostart: false, files: [("scene/weather.json", summer_json)], () => {
    write_grids(frame, valley)
    steps()
  })
}

fn run_scene() -> CommandResult { run_command("scene out") }

test "the report counts the pixels and names the references" with scenarios {
  stdout = """
    Pixels: 357 land, 1 open water, 1 cloud, 1 missing or out of range
    Wet reference: 300.00 K, greenness 0.80, at column 2, row 2
    Dry reference: 325.00 K, greenness 0.12, at column 20, row 2

    """
  with_valley(() => { expect run_scene() == CommandResult { stdout } })
}

// Returns the map's millimeters, with NaN where it has none.
fn read_map() -> List<F32> {
  header = grid.Header.parse(read_file("out/water_use.hdr") else panic("there's a header"))
  header.decode(read_file_bytes("out/water_use.flt") else panic("there's a map"))
}

test "the map has the plain version's estimate for land, and nothing elsewhere" with scenarios {
  with_valley(() => {
    expect run_scene().exit_code == 0
    expect read_file("out/water_use.hdr") == frame.header_text()
    map = read_map()
    expect map.size == 360
    model = plain.Model.new(samples.summer(), watered_crop, dry_soil)
    for at, depth in map {
      if [29, 59, 89].has(at) {
        expect depth.is_nan()
      } else {
        expect F64(depth).is_near(model.used(valley(at % 30, at / 30)), 0.01)
      }
    }
  })
}

test "output that can't be written has its own exit code" with scenarios {
  with_valley(() => {
    write_file("out", "a file is in the way")
    result = run_scene()
    expect (result.exit_code, result.stdout) == (3, "")
    expect result.stderr.starts_with("fieldwater: the output is incomplete: out")
  })
}

fn expect_refusal(reason: Str) {
  result = run_scene()
  expect (result.exit_code, result.stdout) == (1, "")
  expect result.stderr.starts_with("fieldwater: the scene is refused, as it has {reason}")
  expect read_file_bytes("out/water_use.flt") is none
}

test "a scene without enough contrast is refused" with scenarios {
  with_valley(() => {
    write_grids(frame, (column, row) => Pixel {
      ..valley(column, row),
      temperature: 300.0 + F32(column / 10),
    })

    expect_refusal("too little contrast: dry minus wet is 2.00 K, and must be at least 5\n")
  })
}

test "a scene that's overcast, or was taken at night, is refused" with scenarios {
  with_valley(() => {
    write_file("scene/weather.json", summer_json.replace("880", "0"))
    expect_refusal("too little sun")
    write_grids(frame, (_, _) => cloud)
    expect_refusal("0 clear pixels of lush crop")
  })
}

test "temperatures in Celsius are refused, and the message shows that they're out of range"
    with scenarios {
  with_valley(() => {
    write_grids(frame, (_, _) => Pixel { ..watered_crop, temperature: 27.0 })
    expect_refusal("0 clear pixels")
    expect run_scene().stderr.contains("360 missing or out of range")
  })
}

test "an input that can't be used is named" with scenarios {
  (name, contents, message) = each(
    ("greenness.flt", "short", "greenness.flt: it has 5 bytes, and its header calls for 1440"),
    ("temperature.hdr", "ncols 30", "temperature.hdr: nrows is missing"),
    ("weather.json", "\{}", "weather.json: \"date\": is needed"),
  )
  with_valley(() => {
    write_file("scene/{name}", contents)
    expect run_scene() == CommandResult { exit_code: 2, stderr: "fieldwater: {message}\n" }
  })
}

test "grids that don't line up are refused" with scenarios {
  with_valley(() => {
    write_file("scene/reflectance.hdr", Frame { ..frame, west: 100.0 }.header_text())
    stderr = "fieldwater: reflectance.hdr: it doesn't line up with temperature.hdr\n"
    expect run_scene() == CommandResult { exit_code: 2, stderr }
  })
}
