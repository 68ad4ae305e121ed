// fieldwater SCENE OUT [--fields FILE] [--watered FILE]
import cli
import io
import ./energy { Balance }
import ./layout { Layout }
import ./ledger { Ledger }
import ./output
import ./references
import ./report
import ./scene { Scene }
import ./survey
import ./watered { Area }

// Estimates the water that each field used in a day, and finds canal districts that are going
// short.
data Options {
  scene: cli.File,     // the folder with the grids, weather.json and districts.geojson
  out: cli.File,       // the folder for the results
  fields: cli.File?,   // a GeoJSON list of fields, to report on each
  watered: cli.File?,  // GeoJSON of land that was well watered, to be the wet reference
}

Options is cli.Cli {
  scene as "SCENE", out as "OUT", fields as "--fields FILE", watered as "--watered FILE"
}

// The ways that a run can fail. Each one holds the message for the user.
type Failure = refused(Text) | write_failed(Text)

// Replaces what's in `out` with this run's results, and then prints `preface` and the tables. Runs
// into the same folder take turns.
fn publish(input: Scene, layout: Layout, balance: Balance, out: Path, preface: Str) {
  claim before survey.estimate(estimated, used_layout, used_balance, _, _) {
    identical((estimated, used_layout, used_balance), (input, layout, balance))
  }

  // The ledger is of the tallies that came with the map, and the tables are of that ledger.
  claim before Ledger.of(tallied, frame) {
    identical(frame, input.frame) and any survey.estimate(_, _, _, _, _) returned estimated {
      identical(tallied, estimated.districts)
    }
  }

  claim if succeeds {
    any Ledger.of(_, _) returned made {
      (any io.save(path, bytes) returned _ {
        path == output.districts_path(out) and bytes == report.district_csv(made, input.frame)
      })
        and any output.save_fields(used_layout, _, billed, frame, folder) returned about_fields {
          identical((used_layout, billed, frame, folder), (layout, made, input.frame, out))
            and io.printed()
              == "{preface}\n{report.district_table(made, input.frame)}\n{report.canal_table(made)}"
                + about_fields
        }
    }
  }

  // An earlier run's bills are gone before any of this run's results are saved.
  claim before survey.estimate(_, _, _, _, _) {
    any io.remove(path, _) returned _ { path == output.field_use_path(out) }
  }

  io.make_folders(out)
  _lock = io.lock("{out}/")
  output.clear(out)
  tallies = output.save_map(input, layout, balance, out)
  book = Ledger.of(tallies.districts, input.frame)
  output.save_districts(book, input.frame, out)
  about_fields = output.save_fields(layout, tallies.parts, book, input.frame, out)
  output.print(preface, book, input.frame, about_fields)
}

fn run(options: Options) {
  // A scene that's refused changes no file, since only `publish` may, and the next claim has that
  // wait for the references and the balance.
  claim never uses files except [files.read, publish]

  // What's published is the scene that was inspected, by a balance that came from its own weather
  // and from the references that were chosen among its own candidates.
  claim before publish(published, layout, used_balance, _, _) {
    any survey.inspect(inspected, searched_for, _, _) returned found {
      any references.choose(candidates, area) returned pair {
        any Balance.calibrate(day, wet, dry) returned calibrated {
          identical((published, layout, candidates), (inspected, found.layout, found.candidates))
            and identical(area, searched_for)
            and identical((day, wet, dry), (published.weather, pair.wet.mean(), pair.dry.mean()))
            and identical(used_balance, calibrated)
        }
      }
    }
  }

  // Whichever means are calibrated on, no pixel in either is cloud or water in that weather.
  claim before Balance.calibrate(day, wet, dry) {
    last references.choose returned pair
      and identical((wet, dry), (pair.wet.mean(), pair.dry.mean()))
      and every pixel in pair.wet.members + pair.dry.members {
        not pixel.is_cloud(F32(day.air_temperature())) and not pixel.is_water()
      }
  }

  claim before Balance.calibrate(_, wet, dry) { dry.temperature - wet.temperature >= 5.0 }

  // If a watered area was named, the wet reference is its land, and never the program's own choice.
  // That land is at least half of the area's ground.
  claim before Balance.calibrate(_, wet, _) {
    last references.choose returned pair
      and (pair.given is none) == (options.watered is none)
      and if pair.given is not none {
        any survey.pool_watered(_, _) returned area {
          identical(pair.wet, area.land)
            and pair.wet.count >= 4
            and 2 * pair.wet.count >= area.ground
            and wet.greenness >= 0.65
        }
      }
  }

  // The references that the report names are those too.
  claim before publish(_, _, _, _, preface) {
    last references.choose returned pair and preface.ends_with(report.reference_lines(pair))
  }

  input = Scene.open(options.scene.path())
  given: Area? = if options.watered is some(file) {
    survey.pool_watered(input, file.path())
  } else {
    none
  }

  inspection = survey.inspect(input, given, options.scene.path(), options.fields?.path())
  census = report.census_line(inspection.census)
  chosen = references.choose(inspection.candidates, given) catch e {
    fail Failure.refused("{e}\n{census}")
  }

  spec air = F32(input.weather.air_temperature())
  prove identical(chosen.wet.air_temperature, air) and identical(chosen.dry.air_temperature, air)
  balance = Balance.calibrate(input.weather, chosen.wet.mean(), chosen.dry.mean()) catch e {
    fail Failure.refused("{e}\n{census}")
  }

  publish(
    input,
    inspection.layout,
    balance,
    options.out.path(),
    census + report.reference_lines(chosen),
  ) catch io.Error(e) {
    fail Failure.write_failed(e.unquoted())
  }
}

fn stop(exit_code: u8, message: Str) -> u8 {
  io.print_error("fieldwater: {message.trim_end()}")
  exit_code
}

fn main() -> u8 {
  options = cli.read<Options>("fieldwater") catch e { return cli.report(e) }
  run(options) catch e {
    return match e {
      Failure(:refused(reason)) => stop(1, "the scene is refused, as {reason}")
      scene.BadInput(bad) => stop(2, bad.message)
      Failure(:write_failed(reason)) => stop(3, "the output is incomplete: {reason}")
    }
  }

  0
}
