// fieldwater SCENE
import cli
import io
import ./energy { Balance }
import ./report
import ./scene { Scene }
import ./survey

// Estimates the water that each field used in a day, and finds canal districts that are going
// short.
data Options {
  scene: cli.File,  // the folder with the grids and weather.json
}

Options is cli.Cli { scene as "SCENE" }

// The ways that a run can fail. Each one holds the message for the user.
type Failure = refused(Text) | write_failed(Text)

fn run(options: Options) {
  input = Scene.open(options.scene.path())
  inspection = survey.inspect(input)
  census = report.census_line(inspection.census)
  chosen = inspection.candidates.choose() catch e { fail Failure.refused("{e}\n{census}") }
  _ = Balance.calibrate(input.weather, chosen.wet.pixel, chosen.dry.pixel) catch e {
    fail Failure.refused("{e}\n{census}")
  }

  io.with_stdout(add => add(census + report.reference_lines(chosen))) catch e {
    fail Failure.write_failed(e.unquoted())
  }
}

fn stop(exit_code: u8, message: Str) -> u8 {
  io.print_error("fieldwater: {message.trim_end()}")
  exit_code
}

fn main() -> u8 {
  options = cli.read<Options>("fieldwater") catch e { return cli.report(e) }
  run(options) catch e {
    return match e {
      Failure(:refused(reason)) => stop(1, "the scene is refused, as {reason}")
      scene.BadInput(bad) => stop(2, bad.message)
      Failure(:write_failed(reason)) => stop(3, "the output is incomplete: {reason}")
    }
  }

  0
}
