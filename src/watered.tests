import random
import ./samples { cloud, dry_soil, gap, lake, summer_air, thirsty_crop, watered_crop }

// An area of up to 16 pixels, which are all land.
pub fn area_of(pixels: [Pixel]) -> Area {
  var row = Line.new(group_size), pooled = Pool.empty(summer_air)
  samples.fill_line(edit row, pixels)
  pooled.put(row.group(0), u16((1 << pixels.size) - 1), Place { column: 0, row: 0 })
  Area { land: pooled, ground: pixels.size }
}

test "plots may have any properties or none, and the same ones as each other" {
  properties = each("", `"properties": null,`, `"properties": 7,`, `"properties": {"name": "A"},`)
  geometry = `{"type": "Polygon", "coordinates": [[[0, 0], [1, 0], [0, 1]]]}`
  feature = "\{{properties} \"geometry\": {geometry}}"
  expect geojson.parse<Plot>("\{\"features\": [{feature}, {feature}]}", _ => {}).size == 2
}

test "a row's pool is all the land in its runs, and nothing else" (seed: u64) {
  var rng = random.new(seed)
  dark_crop = Pixel { ..watered_crop, reflectance: 0.11 }
  land = [watered_crop, thirsty_crop, dry_soil, dark_crop]
  kinds = land.list() + [cloud, lake, gap, Pixel { ..watered_crop, reflectance: 0.07 }]
  columns = 1 + rng.below(200)
  row = List.filled_by(columns, _ => kinds[rng.below(kinds.size)])
  var pixels = Line.new(columns)
  samples.fill_line(edit pixels, row)

  // What's outside the span is left over from another row.
  if columns > line.word_size and rng.below(2) == 0 { pixels.span.start = line.word_size }
  if columns > 2 * line.word_size and rng.below(2) == 0 { pixels.span.end = 2 * line.word_size }

  cuts = List.filled_by(6, _ => rng.below(columns + 1)).sorted()
  var runs = List<Run>(), members = List<Int>()
  for zone in 1..cuts.size {
    (start, end) = (cuts[zone - 1], cuts[zone])
    if start == end or rng.below(3) == 0 { continue }
    runs.push(Run { start, end, zone })
    for column in start..end {
      if pixels.span.start <= column < pixels.span.end and land.has(row[column]) {
        members.push(column)
      }
    }
  }

  var area = Area.empty(summer_air)
  area.add_row(pixels, 7, runs)
  pooled = area.land
  expect pooled.count == members.size
  if members.first() is some(column) {
    expect pooled.first == Place { column, row: 7 }
    expect pooled.mean() == samples.mean_of(members.map(at => row[at]))
  }
}

fn shown_greenness(greenness: F32) -> F64 {
  samples.number_after("{Unfit.not_lush(greenness)}", "greenness of ")
}

test "a refusal rounds the greenness down, but not from a whole hundredth" {
  for hundredths in 1..=65 {
    greenness = F32(F64(hundredths) / 100.0)
    expect shown_greenness(greenness) == F64(hundredths) / 100.0
    expect shown_greenness(F32.from_bits(greenness.bits() - 1)) == F64(hundredths - 1) / 100.0
  }
}
