// The land that's known to have been well watered, as the file that's given by `--watered`
// describes it. All of its land is pooled, to be the wet reference, and its ground is counted.
import error
import json
import masks
import ./geojson { Feature }
import ./line { Group, Line, group_size }
import ./pool { Place, Pool }
import ./surface { Pixel }
import ./zones { Run, are_apart }

// One piece of the area. Its properties are ignored, so it can't clash with another.
pub data Plot {}

pub Plot is Feature {
  fn from_properties(_properties: json.Node) -> Plot { Plot {} }
  fn identity(self) -> Int? { none }
  fn clash() -> error.Sentence { panic("a plot has no identity") }
}

// What the scene shows of the area. `ground` counts its pixels that aren't open water, seen or not.
pub data Area { land: Pool, ground: Int = 0 }

// The pixels of land in the columns from `start` up to `end`, from west to east.
spec fn land_in(pixels: Line, start: Int, end: Int, air_temperature: F32) -> [Pixel] {
  if not (0 <= start < end <= pixels.temperature.size / 4) { return [] }
  last = pixels.pixel(end - 1)
  land_in(pixels, start, end - 1, air_temperature)
    + if last.is_land(air_temperature) { [last] } else { [] }
}

// Whether `group` is the pixels from `column` on, and `lanes` the land among the first `count`.
spec fn is_land_at(
  group: Group,
  lanes: u16,
  pixels: Line,
  column: Int,
  count: Int,
  air: F32,
) -> Bool {
  0 <= column
    and 4 * (column + group_size) <= pixels.temperature.size
    and every k in 0..group_size {
      identical(group.pixel(k), pixels.pixel(column + k))
        and (lanes & (1 << k) != 0) == (k < count and group.pixel(k).is_land(air))
    }
}

proof fn next_group(
  group: Group,
  lanes: u16,
  pixels: Line,
  start: Int,
  column: Int,
  count: Int,
  air: F32,
  done: Int,
) {
  require 0 <= start <= column, 0 <= count <= group_size, 0 <= done <= group_size
  require is_land_at(group, lanes, pixels, column, count, air)
  claim identical(
    land_in(pixels, start, column + min(done, count), air),
    land_in(pixels, start, column, air) + pool.picked(group, lanes, done),
  )

  if done > 0 {
    next_group(group, lanes, pixels, start, column, count, air, done - 1)
  }
}

// Pools the land in the columns from `start` up to `end` of a row.
simd fn add_land(edit pooled: Pool, pixels: Line, row: Size, start: Size, end: Size) {
  claim identical(pooled.air_temperature, old pooled.air_temperature)
  claim identical(
    pooled.members,
    old pooled.members + land_in(pixels, start, end, pooled.air_temperature),
  )

  air_temperature = pooled.air_temperature
  var column = start
  while column < end {
    invariant identical(
      pooled.members,
      old pooled.members + land_in(pixels, start, column, air_temperature),
    )

    (group, count) = (pixels.group(column), min(end - column, group_size))
    lanes = masks.bitmask_x16(k => (k < count) & group.pixel(k).is_land(air_temperature))
    proof next_group(group, lanes, pixels, start, column, count, air_temperature, group_size)
    if lanes != 0 {
      pooled.put(group, lanes, Place { column: column + masks.first_set_bit(lanes), row })
    }

    column += count
  }
}

// The pixels outside a line's span are missing, whatever bytes are there.
spec fn land_in_runs(pixels: Line, runs: [Run], air_temperature: F32) -> [Pixel] {
  last = runs.last() else return []
  land_in_runs(pixels, runs[..runs.size - 1], air_temperature) + land_in(
    pixels,
    max(last.start, pixels.span.start),
    min(last.end, pixels.span.end),
    air_temperature,
  )
}

spec fn water_in(pixels: Line, start: Int, end: Int, air_temperature: F32) -> Int {
  if not (0 <= start < end <= pixels.temperature.size / 4) { return 0 }
  water_in(pixels, start, end - 1, air_temperature)
    + Int(pixels.pixel(end - 1).is_open_water(air_temperature))
}

// Counts the open water in the columns from `start` up to `end` of a row.
simd fn count_water(pixels: Line, start: Size, end: Size, air_temperature: F32) -> Int {
  claim result == water_in(pixels, start, end, air_temperature)

  var total = 0, column = start
  while column < end {
    invariant total == water_in(pixels, start, column, air_temperature)

    (group, count) = (pixels.group(column), min(end - column, group_size))
    var found: i32 = 0
    for k in 0..group_size {
      invariant total + found == water_in(pixels, start, column + min(k, count), air_temperature)

      prove water_in(pixels, start, column + k + 1, air_temperature)
        == water_in(pixels, start, column + k, air_temperature)
          + Int(group.pixel(k).is_open_water(air_temperature))
      found += i32((i32(k) < i32(count)) & group.pixel(k).is_open_water(air_temperature))
    }

    total += found
    column += count
  }

  total
}

// The missing pixels outside a line's span are ground too.
spec fn ground_in(pixels: Line, run: Run, air_temperature: F32) -> Int {
  (start, end) = (max(run.start, pixels.span.start), min(run.end, pixels.span.end))
  run.end - run.start - water_in(pixels, start, end, air_temperature)
}

// Adds one row's runs of the area.
pub fn Area.add_row(edit self, pixels: Line, row: Size, runs: [Run]) {
  proved require are_apart(runs)
  claim identical(@land.air_temperature, old @land.air_temperature)

  // It gains each pixel of land in the runs, once, and nothing else.
  claim identical(
    @land.members,
    old @land.members + land_in_runs(pixels, runs, @land.air_temperature),
  )

  // Likewise for each pixel of ground.
  claim @ground == old @ground + runs.sum(run => ground_in(pixels, run, @land.air_temperature))

  span = pixels.span
  for run in runs {
    (start, end) = (max(run.start, span.start), min(run.end, span.end))
    add_land(edit @land, pixels, row, start, end)
    @ground += run.end - run.start - count_water(pixels, start, end, @land.air_temperature)
  }
}
