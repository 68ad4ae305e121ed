// A grid that changes during a run gives one image's results, or an error.
import random
import sim
import server/scenarios { CommandResult, write_file }
import ../samples { gap }
import ../surface { Pixel }
import ./runs { map_bytes, run_scene, with_watered }
import ./scenes { TestScene, grid_names, painted, valley, valley_pixel, with_scene, write_scene }
import ./shapes { box, district }

// Runs the program, and calls `change` just before one of the run's file operations. It's none if
// the run doesn't have that many.
fn run_interrupted(operation: Int, change: concurrent fn(), options: Str = "") -> CommandResult? {
  (result, changed) =
    sim.pause_at_file_operation(operation, 1m, () => run_scene(options), _ => change())
  if changed is none { none } else { result }
}

// By this operation, a run on the valley has found its references, and hasn't made the map.
const after_search = 35

// Writes over a grid in place, as `cp` does.
fn overwrite(grid_name: Str, bytes: [u8]) { write_file("scene/{grid_name}.flt", bytes) }

// Changes a grid but not its size or time, as a write through a memory map can.
fn edit_unnoticed(grid_name: Str, bytes: [u8]) {
  scenarios.main_host().edit_disk(disk => { disk.files["scene/{grid_name}.flt"] = copy bytes })
}

fn stopped_by(grid_name: Str) -> CommandResult {
  stderr = "fieldwater: scene/{grid_name}.flt: it changed while it was being read\n"
  CommandResult { exit_code: 2, stderr }
}

// All that a run gives.
fn outcome(result: CommandResult) -> (CommandResult, List<u8>?) { (result, map_bytes()) }

fn next_week(column: Int, row: Int) -> Pixel {
  pixel = valley_pixel(column, row)
  Pixel {
    temperature: pixel.temperature + 8.0,
    greenness: pixel.greenness - 0.1,
    reflectance: pixel.reflectance - 0.03,
  }
}

test "a grid that's overwritten after the references were found in it is an error" with scenarios {
  [temperatures, _, _] = painted(next_week).files()
  with_scene(valley, () => {
    expect run_interrupted(after_search, () => overwrite("temperature", temperatures))
      == stopped_by("temperature")
  })
}

test "a grid that's edited after the references were found is an error, though its time is the same"
    with scenarios {
  [temperatures, _, _] = painted(next_week).files()
  with_scene(valley, () => {
    expect run_interrupted(after_search, () => edit_unnoticed("temperature", temperatures))
      == stopped_by("temperature")
    expect map_bytes() is none
  })
}

test "whenever a grid is overwritten, a run gives the old or the new results, or none"
    with scenarios {
  which = each(0..3)
  (name, bytes) = (grid_names[which], painted(next_week).files()[which])
  with_scene(valley, () => {
    earlier = outcome(run_scene())
    overwrite(name, bytes)
    later = outcome(run_scene())
    expect earlier.0.exit_code == 0 and later.0.exit_code == 0 and earlier != later

    var operation = 1
    loop {
      write_scene(valley)
      stopped = outcome(stopped_by(name))
      result = run_interrupted(operation, () => overwrite(name, bytes)) else break
      expect [earlier, later, stopped].has(outcome(result))
      operation += 1
    }

    expect operation > 50
  })
}

// It takes several reads, has a row that's sampled, and has a margin that's passed over.
fn tall_valley() -> TestScene {
  TestScene {
    grids: painted(columns: 94, rows: 400, (column, _) => {
      if column < 64 { gap } else { valley_pixel(column - 64, 5) }
    }),
    districts: [district("All", "Main", "tail", [box(0, 0, 9400, 40_000)])],
    watered: [box(6400, 0, 6800, 200)],
  }
}

test "whatever is edited during a run, it gives one image's results or names the grid" (seed: u64)
    with scenarios {
  var rng = random.new(seed)
  which = rng.below(3)
  name = grid_names[which]
  options = ["", with_watered][rng.below(2)]

  // The edit is to all the columns, the margin, the watered plot's or any one, in some rows or all.
  one = 64 + rng.below(30)
  (west, east) = [(0, 94), (0, 64), (64, 68), (one, one + 1)][rng.below(4)]
  north = [0, rng.below(400), 399][rng.below(3)]
  scene = tall_valley()
  var edited = copy scene.grids
  for row in north..400 {
    for column in west..east {
      edited.pixels[94 * row + column] = next_week(max(column - 64, 0), 5)
    }
  }

  (before, after) = (scene.grids.files()[which], edited.files()[which])
  with_scene(scene, () => {
    var wholes = List<(CommandResult, List<u8>?)>()
    for bytes in [before, after] {
      edit_unnoticed(name, bytes)
      wholes.push(outcome(run_scene(options)))
    }

    for operation in 20 + rng.below(6)..80 by 6 {
      edit_unnoticed(name, before)
      stopped = outcome(stopped_by(name))
      result = run_interrupted(operation, () => edit_unnoticed(name, after), options) else break
      is_whole = wholes.has(outcome(result))
      expect is_whole or outcome(result) == stopped
    }
  })
}
