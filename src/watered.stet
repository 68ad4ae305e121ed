// The land that's known to have been well watered, as the file that's given by `--watered`
// describes it. All of its land is pooled, to be the wet reference.
import error
import json
import masks
import ./geojson { Feature }
import ./line { Line, group_size }
import ./pool { Place, Pool }
import ./zones { Run }

// One piece of the area. Its properties are ignored, so it can't clash with another.
pub data Plot {}

pub Plot is Feature {
  fn from_properties(_properties: json.Node) -> Plot { Plot {} }
  fn identity(self) -> Int? { none }
  fn clash() -> error.Sentence { panic("a plot has no identity") }
}

// Pools the land in the columns from `start` up to `end` of a row.
simd fn add_land(edit pooled: Pool, pixels: Line, row: Size, start: Size, end: Size) {
  air_temperature = pooled.air_temperature
  for column in start..end by group_size {
    group = pixels.group(column)
    inside = u16((1 << min(end - column, group_size)) - 1)
    lanes = inside & masks.bitmask_x16(k => group.pixel(k).is_land(air_temperature))
    if lanes != 0 {
      pooled.put(group, lanes, Place { column: column + masks.first_set_bit(lanes), row })
    }
  }
}

// Pools the land in one row's runs of the area. The pixels outside the line's span are missing.
pub fn add_row(edit pooled: Pool, pixels: Line, row: Size, runs: [Run]) {
  for run in runs {
    add_land(
      edit pooled,
      pixels,
      row,
      max(run.start, pixels.span.start),
      min(run.end, pixels.span.end),
    )
  }
}
