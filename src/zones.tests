import random
import ./geojson { Point }
import ./samples

const frame = Frame { columns: 8, rows: 6, west: 1000.0, south: 2000.0, cell_size: 10.0 }

// Takes rings in meters from the frame's southwest corner.
fn polygon_of(rings: [List<(Int, Int)>]) -> Polygon {
  points = rings.map(ring => ring.map(((x, y)) => Point { x: F64(1000 + x), y: F64(2000 + y) }))
  Polygon { rings: points }
}

fn box(west: Int, south: Int, east: Int, north: Int) -> List<(Int, Int)> {
  [(west, south), (east, south), (east, north), (west, north)]
}

fn zones_of(all: [Polygon], area: Frame) -> Zones {
  var zones = Zones.new(area, 4)
  for polygon in all { _ = zones.add([polygon], distant_limit: 0.0) }
  zones
}

fn beyond_of(polygons: [Polygon], distant_limit: F64) -> Beyond {
  var zones = Zones.new(frame, 4)
  zones.add(polygons, distant_limit)
}

fn Zones.all_runs(self) -> List<List<Run>> { @runs(Rows { start: 0, end: @lattice.rows }) }

fn Zones.zone_at(self, column: Int, row: Int) -> Int? {
  runs = @runs(Rows { start: row, end: row + 1 })
  runs[0].first_where(run => run.start <= column < run.end)?.zone
}

fn drawn(all: [Polygon]) -> List<Text> {
  zones = zones_of(all, frame)
  List.filled_by(frame.rows, row => {
    var line = ""
    for column in 0..frame.columns {
      line.add(if zones.zone_at(column, row) is some(index) { "{index}" } else { "." })
    }

    line
  })
}

test "holes are left out, the first zone wins an overlap, and the frame cuts off the rest" {
  all = [
    polygon_of([box(10, 20, 40, 50), box(20, 30, 30, 40)]),
    polygon_of([box(-500, 30, 60, 40)]),
    polygon_of([box(65, -500, 900, 25)]),
    polygon_of([box(900, 900, 950, 950)]),
  ]
  expect drawn(all) == ["........", ".000....", "101011..", ".000..22", "......22", "......22"]
  expect zones_of(all[3..], frame).is_empty()
}

// These steps of 5 m fall on pixels' centers and edges, and reach beyond the frame.
type Step = Int where -3 <= it <= 19
type Ring = List<(Step, Step)> where 3 <= it.size <= 8

test "each pixel is in one run of the first zone that holds it, and in no other" (
  shapes: List<Ring>,
) {
  rings: List<List<(Int, Int)>> = shapes.map(shape => shape.map(((x, y)) => (5 * x, 5 * y)))
  zones = zones_of(rings.map(ring => polygon_of([ring])), frame)
  for row, runs in zones.all_runs() {
    expect runs.map(run => run.start).is_sorted()
    for column in 0..frame.columns {
      owners = runs.filter(run => run.start <= column < run.end).map(run => run.zone)
      expected = rings.find_where(ring => samples.holds(ring, 10 * column + 5, 55 - 10 * row))
      expect owners.size <= 1 and owners.first() == expected
      expect zones.zone_at(column, row) == expected
    }
  }
}

test "the pixels beyond the scene are counted, or for a vast zone sampled" {
  expect beyond_of([polygon_of([box(-20, -10, 100, 60)])], 0.0) == :all(12.0 * 7.0 - 48.0)
  vast = polygon_of([box(-500_000, -300_000, 500_000, 60)])
  expect beyond_of([vast], 0.0) is :all(count)
    and (count / (100_000.0 * 30_006.0)).is_near(1.0, 0.001)
}

test "a zone's pixels beyond the scene can be counted even if it has none inside" (shape: Ring) {
  (east, north) = each((0, 0), (80, 0), (-200, 0), (0, 200), (5000, -5000))
  ring: List<(Int, Int)> = shape.map(((x, y)) => (5 * x + east, 5 * y + north))
  limit = each(4.0, F64.infinity())
  var zones = Zones.new(frame, 4), count = 0
  beyond = zones.add([polygon_of([ring])], limit)
  for x in east - 15..east + 100 by 10 {
    for y in north - 15..north + 100 by 10 {
      count += Int(samples.holds(ring, x, y) and not (0 < x < 80 and 0 < y < 60))
    }
  }

  expect beyond
    == if zones.is_empty() and F64(count) >= limit { :at_least(limit) } else { :all(F64(count)) }
}

test "a distant zone's few pixels are all found, however many rows are between them" (gap: u16) {
  (parts, south) = (each(1..=5), -10 * Int(gap % 4000))
  dots = List.filled_by(parts, at => polygon_of([box(200, south * at - 10, 210, south * at)]))
  count = if south == 0 { 1 } else { parts }
  expect beyond_of(dots, 4.0) == if count < 4 { :all(F64(count)) } else { :at_least(4.0) }
}

test "coordinates and cells may be as large as their files allow" {
  far = geojson.max_coordinate
  (cell_size, origin) = (each(0.011, 20_050_000.0), each(-80_200_000.0, 80_200_000.0))
  area = Frame { columns: 2, rows: 2, west: origin, south: origin, cell_size }
  halves = [-far, far].map(x => Polygon {
    rings: [[Point { x: -far, y: -far }, Point { x: far, y: far }, Point { x, y: -x }]],
  })

  expect zones_of(halves, area).all_runs() == [
    [Run { start: 0, end: 1, zone: 0 }, Run { start: 1, end: 2, zone: 1 }],
    [Run { start: 0, end: 2, zone: 1 }],
  ]
}

// The boundary runs through the centers on a diagonal, and only one side has a corner along it.
test "a corner that only one neighbor has doesn't lose the pixels on their boundary" {
  area = Frame { columns: 100, rows: 100, west: 1000.0, south: 2000.0, cell_size: 30.0 }
  (start, corner) = (each(1, 8), each(51, 164, 1068, 2933))
  northwest = [(start, start), (2990, 2990), (start, 2990)]
  southeast = [(start, start), (corner, corner), (2990, 2990), (2990, start)]
  zones = zones_of([polygon_of([northwest]), polygon_of([southeast])], area)
  for row, runs in zones.all_runs() {
    expect runs.last() == Run { start: 99 - row, end: 100, zone: 1 }
    expect runs.sum(run => run.end - run.start) == 100
  }
}

// The boundary runs through a center in every third column, and is at 433⅓ m where the corner is.
test "a corner that can't be written exactly on a neighbor's edge loses no pixels either" {
  area = Frame { columns: 30, rows: 12, west: 0.0, south: 0.0, cell_size: 100.0 }
  (from, to) = (Point { x: -250.0, y: -50.0 }, Point { x: 3950.0, y: 1350.0 })
  north = [from, to, Point { x: from.x, y: to.y }]
  south = [from, Point { x: 1200.0, y: 433.3333333333333 }, to, Point { x: to.x, y: from.y }]
  zones = zones_of([Polygon { rings: [north] }, Polygon { rings: [south] }], area)
  for runs in zones.all_runs() { expect runs.sum(run => run.end - run.start) == 30 }
}

// The land between a line and the meridian at `x`.
fn beside(line: [Point], x: F64) -> Polygon {
  Polygon { rings: [line + [Point { x, y: line[line.size - 1].y }, Point { x, y: line[0].y }]] }
}

// The edge passes through a center in the middle of the scene, and through others at each step.
test "a corner anywhere along a shared edge moves no pixel, at any slope" (seed: u64) {
  var rng = random.new(seed)
  area = Frame { columns: 60, rows: 60, west: 400_000.0, south: 3_300_000.0, cell_size: 30.0 }
  for _ in 0..20 {
    (dx, dy) = (F64(rng.below(61) - 30), F64(1 + rng.below([3, 30][rng.below(2)])))
    from = Point { x: 400_915.0 - 3000.0 * dx, y: 3_300_915.0 - 3000.0 * dy }
    to = Point { x: 400_915.0 + 3000.0 * dx, y: 3_300_915.0 + 3000.0 * dy }
    share = rng.float()
    corner = Point { x: from.x + share * (to.x - from.x), y: from.y + share * (to.y - from.y) }
    (west, east) = (beside([from, to], -1e6), beside([from, to], 1e6))
    expected = zones_of([west, east], area).all_runs()
    expect expected.all(runs => runs.sum(run => run.end - run.start) == 60)
    expect zones_of([beside([from, corner, to], -1e6), east], area).all_runs() == expected
    expect zones_of([west, beside([from, corner, to], 1e6)], area).all_runs() == expected
  }
}

test "two zones that share a crooked boundary leave no pixel between them" (bends: [u16; 5]) {
  // This frame's numbers aren't exact in binary, so the crossings are rounded.
  odd = Frame { columns: 9, rows: 9, west: 0.1, south: 0.7, cell_size: 0.3 }
  line =
    List.filled_by(5, i => Point { x: 0.1 + 0.15 * F64(bends[i] % 19), y: 0.25 + 0.9 * F64(i) })
  side = List.filled_by(2, i => {
    x = [-5.0, 5.0][i]
    ring = line + [Point { x, y: line[4].y }, Point { x, y: line[0].y }]
    Polygon { rings: [if i == 0 { ring } else { ring.reversed() }] }
  })

  for runs in zones_of(side, odd).all_runs() { expect runs.sum(run => run.end - run.start) == 9 }
}
