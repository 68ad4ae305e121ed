// The land that's known to have been well watered, as the file that's given by `--watered`
// describes it. All of its land is pooled, to be the wet reference, unless there's too little of
// it, too much of it is hidden or it isn't lush.
import error
import json
import masks
import ./geojson { Feature }
import ./line { Group, Line, group_size }
import ./pool { Place, Pool }
import ./surface { Pixel }
import ./zones { Run, are_apart }

// The user vouches for the area, so it needs only this many pixels of land.
const min_land = 4

// One piece of the area. Its properties are ignored, so it can't clash with another.
pub data Plot {}

pub Plot is Feature {
  fn from_properties(_properties: json.Node) -> Plot { Plot {} }
  fn identity(self) -> Int? { none }
  fn clash() -> error.Sentence { panic("a plot has no identity") }
}

// What the scene shows of the area. `ground` counts its pixels that aren't open water, seen or not.
pub type Area { pub readonly land: Pool, pub readonly ground: Int = 0 }

pub fn Area.empty(air_temperature: F32) -> Area { Area { land: Pool.empty(air_temperature) } }

// Adds what another part of the scene shows of the area.
pub fn Area.add(edit self, other: Area) {
  proved require identical(other.land.air_temperature, @land.air_temperature)
  claim identical(@land.air_temperature, old @land.air_temperature)
  claim identical(@land.members, old @land.members + other.land.members)
  claim @ground == old @ground + other.ground

  @land.add(other.land)
  @ground += other.ground
}

// Why an area can't be the wet reference.
pub type Unfit = too_small(Int) | mostly_unseen(land: Int, ground: Int) | not_lush(F32)

// A grid's 0.58 is a hair less than that, and still has 58 hundredths.
fn whole_hundredths(greenness: F32) -> F64 {
  nearest = (100.0 * F64(greenness)).round()
  if F32(nearest / 100.0) > greenness { nearest - 1.0 } else { nearest }
}

Unfit is Shown {
  fn text(self) -> Text {
    match self {
      :too_small(count) => "it has {count.with_noun("clear pixel")} in the watered area, "
        + "and a given wet reference needs {min_land}"
      :mostly_unseen(land, ground) => "it has {land} clear pixels in the watered area, "
        + "of {ground} that aren't open water, and a given wet reference needs half"
      :not_lush(greenness) => {
        // It's rounded down, so that it never seems to be enough.
        shown = whole_hundredths(greenness) / 100.0
        "it has a mean greenness of {shown.to_fixed(2)} in the watered area, "
          + "and a given wet reference needs {surface.lush_greenness}"
      }
    }
  }
}

pub spec fn Area.is_fit(self) -> Bool {
  @land.count >= 4 and 2 * @land.count >= @ground and @land.mean().greenness >= 0.65
}

// Fails unless the area's land will do for the wet reference.
pub fn Area.check(self) {
  claim succeeds == @is_fit()

  if @land.count < min_land { fail Unfit.too_small(@land.count) }

  // What's left of an area that's mostly hidden is likely to be a cloud's cool fringe.
  if 2 * i128(@land.count) < @ground { fail Unfit.mostly_unseen(@land.count, @ground) }
  greenness = @land.mean().greenness
  if not (greenness >= surface.lush_greenness) { fail Unfit.not_lush(greenness) }
}

// The pixels of land in the columns from `start` up to `end`, from west to east.
spec fn land_in(pixels: Line, start: Int, end: Int, air_temperature: F32) -> [Pixel] {
  if not (0 <= start < end <= pixels.temperature.size / 4) { return [] }
  last = pixels.pixel(end - 1)
  land_in(pixels, start, end - 1, air_temperature)
    + if last.is_land(air_temperature) { [last] } else { [] }
}

// Whether `group` is the pixels from `column` on, and `lanes` the land among the first `count`.
spec fn is_land_at(
  group: Group,
  lanes: u16,
  pixels: Line,
  column: Int,
  count: Int,
  air: F32,
) -> Bool {
  0 <= column
    and 4 * (column + group_size) <= pixels.temperature.size
    and every k in 0..group_size {
      identical(group.pixel(k), pixels.pixel(column + k))
        and (lanes & (1 << k) != 0) == (k < count and group.pixel(k).is_land(air))
    }
}

proof fn next_group(
  group: Group,
  lanes: u16,
  pixels: Line,
  start: Int,
  column: Int,
  count: Int,
  air: F32,
  done: Int,
) {
  require 0 <= start <= column, 0 <= count <= group_size, 0 <= done <= group_size
  require is_land_at(group, lanes, pixels, column, count, air)
  claim identical(
    land_in(pixels, start, column + min(done, count), air),
    land_in(pixels, start, column, air) + pool.picked(group, lanes, done),
  )

  if done > 0 {
    next_group(group, lanes, pixels, start, column, count, air, done - 1)
  }
}

// Pools the land in the columns from `start` up to `end` of a row.
simd fn add_land(edit pooled: Pool, pixels: Line, row: Size, start: Size, end: Size) {
  claim identical(pooled.air_temperature, old pooled.air_temperature)
  claim identical(
    pooled.members,
    old pooled.members + land_in(pixels, start, end, pooled.air_temperature),
  )

  air_temperature = pooled.air_temperature
  var column = start
  while column < end {
    invariant identical(
      pooled.members,
      old pooled.members + land_in(pixels, start, column, air_temperature),
    )

    (group, count) = (pixels.group(column), min(end - column, group_size))
    lanes = masks.bitmask_x16(k => (k < count) & group.pixel(k).is_land(air_temperature))
    proof next_group(group, lanes, pixels, start, column, count, air_temperature, group_size)
    if lanes != 0 {
      pooled.put(group, lanes, Place { column: column + masks.first_set_bit(lanes), row })
    }

    column += count
  }
}

// The pixels outside a line's span are missing, whatever bytes are there.
spec fn land_in_runs(pixels: Line, runs: [Run], air_temperature: F32) -> [Pixel] {
  last = runs.last() else return []
  land_in_runs(pixels, runs[..runs.size - 1], air_temperature) + land_in(
    pixels,
    max(last.start, pixels.span.start),
    min(last.end, pixels.span.end),
    air_temperature,
  )
}

spec fn water_in(pixels: Line, start: Int, end: Int, air_temperature: F32) -> Int {
  if not (0 <= start < end <= pixels.temperature.size / 4) { return 0 }
  water_in(pixels, start, end - 1, air_temperature)
    + Int(pixels.pixel(end - 1).is_open_water(air_temperature))
}

// Counts the open water in the columns from `start` up to `end` of a row.
simd fn count_water(pixels: Line, start: Size, end: Size, air_temperature: F32) -> Int {
  claim result == water_in(pixels, start, end, air_temperature)

  var total = 0, column = start
  while column < end {
    invariant total == water_in(pixels, start, column, air_temperature)

    (group, count) = (pixels.group(column), min(end - column, group_size))
    var found: i32 = 0
    for k in 0..group_size {
      invariant total + found == water_in(pixels, start, column + min(k, count), air_temperature)

      prove water_in(pixels, start, column + k + 1, air_temperature)
        == water_in(pixels, start, column + k, air_temperature)
          + Int(group.pixel(k).is_open_water(air_temperature))
      found += i32((i32(k) < i32(count)) & group.pixel(k).is_open_water(air_temperature))
    }

    total += found
    column += count
  }

  total
}

// The missing pixels outside a line's span are ground too.
spec fn ground_in(pixels: Line, run: Run, air_temperature: F32) -> Int {
  (start, end) = (max(run.start, pixels.span.start), min(run.end, pixels.span.end))
  run.end - run.start - water_in(pixels, start, end, air_temperature)
}

// Adds one row's runs of the area.
pub fn Area.add_row(edit self, pixels: Line, row: Size, runs: [Run]) {
  proved require are_apart(runs)
  claim identical(@land.air_temperature, old @land.air_temperature)

  // It gains each pixel of land in the runs, once, and nothing else.
  claim identical(
    @land.members,
    old @land.members + land_in_runs(pixels, runs, @land.air_temperature),
  )

  // Likewise for each pixel of ground.
  claim @ground == old @ground + runs.sum(run => ground_in(pixels, run, @land.air_temperature))

  span = pixels.span
  for run in runs {
    (start, end) = (max(run.start, span.start), min(run.end, span.end))
    add_land(edit @land, pixels, row, start, end)
    @ground += run.end - run.start - count_water(pixels, start, end, @land.air_temperature)
  }
}
