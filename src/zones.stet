// Which pixels belong to which zone, which is a feature of a file such as districts.geojson. A
// pixel belongs to the first zone in the file that holds its center. A center that's on a boundary
// belongs to the zone east or south of it.
//
// A polygon is kept only as the stretches of rows that are inside it, at a byte or so for each.
// Overlaps are settled when the rows are asked for, which several cores can do at once.
import ./boundary { Lattice }
import ./geojson { Polygon }
import ./grid { Frame, Rows }
import ./strip { Stretch, Strip }

// The columns from `start` up to `end` of one row, and their zone's position in the file.
pub data Run { start: Size, end: Size, zone: Size } where start < end

// Whether each run is wholly west of the later ones, so that no column is in two.
pub spec fn are_apart(runs: [Run]) -> Bool {
  every j in 0..runs.size {
    every i in 0..j { runs[i].end <= runs[j].start }
  }
}

spec fn has_column(runs: [Run], column: Int) -> Bool {
  any run in runs { run.start <= column < run.end }
}

// How many of a zone's pixels the scene doesn't reach. A zone that's wholly outside it may have
// millions, so that count may have been cut short. A vast zone's is estimated from a sample.
pub type Beyond = all(F64) | at_least(F64)

pub fn Beyond.counted(self) -> F64 {
  match self {
    :all(count) | :at_least(count) => count
  }
}

pub type Zones { lattice: Lattice, strip_height: Height, strips: List<Strip>, count: Size = 0 }
  claim every at, strip in @strips {
    every stretch in strip.stretches { stretch.row / @strip_height == at }
  }

type Height = Size where it > 0

// The zone of the first stretch that a pixel is in.
spec fn first_holder(stretches: [Stretch], row: Int, column: Int) -> Int? {
  claim if result is not none {
    any stretch in stretches { stretch.row == row }
  }

  first = stretches.first() else return none
  if first.row == row and first.start <= column < first.end { return first.zone }
  first_holder(stretches[1..], row, column)
}

spec fn Zones.holder(self, row: Int, column: Int) -> Int? {
  first_holder((try @strips.get(row / @strip_height)).stretches, row, column)
}

pub spec fn owner(runs: [Run], column: Int) -> Int? {
  runs.first_where(run => run.start <= column < run.end)?.zone
}

fn Zones.on(lattice: Lattice, strip_height: Size) -> Zones {
  strips = List.filled(lattice.rows.ceil_div(strip_height), Strip.empty())
  Zones { lattice, strip_height, strips }
}

// It's quickest to ask for the runs of `strip_height` rows at a time.
pub fn Zones.new(frame: Frame, strip_height: Size) -> Zones {
  Zones.on(Lattice.of(frame), strip_height)
}

// Returns whether it holds any pixel.
fn Zones.add_polygon(edit self, polygon: Polygon) -> Bool {
  if not @lattice.reaches(polygon) { return false }
  crossings = @lattice.crossings(polygon)
  var top: Int = @lattice.rows, bottom = 0
  for crossing in crossings {
    (top, bottom) = (min(top, crossing.row), max(bottom, crossing.row + 1))
  }

  if crossings.is_empty() { return false }

  // This is a counting sort by row, which leaves each row's bound at the end of its columns.
  var bounds = List.filled(bottom - top + 1, 0), columns = List.filled(crossings.size, 0)
  for crossing in crossings { bounds[crossing.row - top + 1] += 1 }
  for i in 1..bounds.size { bounds[i] += bounds[i - 1] }
  for crossing in crossings {
    edit bound = bounds[crossing.row - top]
    columns[bound] = crossing.column
    bound += 1
  }

  var first = 0, holds_pixel = false
  for row in top..bottom {
    edit line = columns[first..bounds[row - top]]
    if line.size > 2 { line.sort() }
    for i in 0..line.size by 2 {
      (start, end) = (min(line[i], line[i + 1]), max(line[i], line[i + 1]))
      if start < end {
        @strips[row / @strip_height].push(Stretch { zone: @count, row, start, end })
        holds_pixel = true
      }
    }

    first += line.size
  }

  holds_pixel
}

// Those that `wider` reaches. They're counted by the same rule as those in the scene, so that the
// two can be compared.
fn pixels_beyond(scene: Lattice, wider: Lattice, polygons: [Polygon]) -> F64 {
  var alone = Zones.on(wider, wider.rows)
  for polygon in polygons { _ = alone.add_polygon(polygon) }

  (rows, columns) = wider.part_in(scene)
  var count = 0
  for row, runs in alone.runs(Rows { start: 0, end: wider.rows }) {
    for run in runs {
      count += run.end - run.start
      if rows.start <= row < rows.end {
        count -= max(min(run.end, columns.end) - max(run.start, columns.start), 0)
      }
    }
  }

  F64(count) * F64(wider.spacing / scene.spacing).powi(2)
}

// Counts the pixels of a zone that has none in the scene, up to a limit. It may have millions, so
// this starts with its first rows, and takes twice as many each time.
fn distant_pixels(scene: Lattice, wider: Lattice, polygons: [Polygon], limit: F64) -> Beyond {
  var count = 0.0, start = 0
  while count < limit and start < wider.rows {
    end = min(2 * start + 2, wider.rows)
    count += pixels_beyond(scene, wider.band(Rows { start, end }), polygons)
    start = end
  }

  if count < limit { :all(count) } else { :at_least(limit) }
}

// Adds the file's next zone. If it has no pixel in the scene, those beyond are counted only up to
// `distant_limit`.
pub fn Zones.add(edit self, polygons: [Polygon], distant_limit: F64) -> Beyond {
  var is_in_scene = false
  for polygon in polygons {
    if @add_polygon(polygon) { is_in_scene = true }
  }

  @count += 1
  match @lattice.extended_over(polygons) {
    none => :all(0.0)
    some(wider) if is_in_scene => :all(pixels_beyond(@lattice, wider, polygons))
    some(wider) => distant_pixels(@lattice, wider, polygons, distant_limit)
  }
}

pub fn Zones.is_empty(self) -> Bool { @strips.all(strip => strip.is_empty()) }

// How many of the scene's pixels each zone's boundary holds, even if an earlier zone has them.
pub fn Zones.held(self) -> List<Int> {
  var counts = List.filled(@count, 0)
  for strip in @strips {
    var stretches = strip.unpacked().list()
    stretches.sort_by(stretch => (stretch.zone, stretch.row, stretch.start))

    // A zone's polygons may overlap, so each counts only from where the row's earlier ones ended.
    var zone_row = (0, 0), counted_to = 0
    for stretch in stretches {
      if (stretch.zone, stretch.row) != zone_row {
        (zone_row, counted_to) = ((stretch.zone, stretch.row), 0)
      }

      counts[stretch.zone] += max(stretch.end - max(stretch.start, counted_to), 0)
      counted_to = max(counted_to, stretch.end)
    }
  }

  counts
}

// Gives the zone those columns from `start` up to `end` that nobody has yet.
inline fn fill_gaps(edit runs: List<Run>, start: Size, end: Size, zone: Size) {
  proved require are_apart(runs)
  claim are_apart(runs)

  // Nobody loses a column, none of these is left out, and the zone gets no others.
  claim every run in old runs { runs.has(run) }
  claim every column in start..end { has_column(runs, column) }
  claim every run in runs {
    (old runs).has(run) or (run.zone == zone and start <= run.start and run.end <= end)
  }

  claim every column: Int {
    owner(runs, column)
      == (owner(old runs, column) else if start <= column < end { zone } else { none })
  }

  if (runs.last()?.end else 0) <= start {
    runs.push(Run { start, end, zone })
    return
  }

  var at = runs.partition_point(run => run.end <= start), column = start
  while column < end {
    invariant are_apart(runs) and 0 <= at <= runs.size and start <= column
    invariant every i in 0..at { runs[i].end <= column }
    invariant at == runs.size or column < runs[at].end

    if at < runs.size and runs[at].start <= column {
      column = runs[at].end
    } else {
      gap_end = if at < runs.size { min(end, runs[at].start) } else { end }
      runs.insert(at, Run { start: column, end: gap_end, zone })
      column = gap_end
    }

    at += 1
  }
}

fn add_runs(strip: Strip, rows: Rows, edit runs: [List<Run>]) {
  proved require every row in runs { are_apart(row) }
  claim every row in runs { are_apart(row) }
  claim every i in 0..runs.size {
    every column: Int {
      owner(runs[i], column)
        == (owner(old runs[i], column) else first_holder(strip.stretches, rows.start + i, column))
    }
  }

  require runs.size == rows.end - rows.start

  for stretch in strip.unpacked() {
    invariant every row in runs { are_apart(row) }
    invariant every i in 0..runs.size {
      every column: Int {
        (owner(runs[i], column) else first_holder(_rest.remaining(), rows.start + i, column))
          == (owner((old runs)[i], column)
            else first_holder(strip.stretches, rows.start + i, column))
      }
    }

    if rows.start <= stretch.row < rows.end {
      fill_gaps(edit runs[stretch.row - rows.start], stretch.start, stretch.end, stretch.zone)
    }
  }
}

// Returns each row's runs.
pub fn Zones.runs(self, rows: Rows) -> List<List<Run>> {
  claim result.size == rows.end - rows.start
  claim every row in result { are_apart(row) }

  // A pixel that's inside any zone is in a run, of the first that it's inside.
  claim every i in 0..result.size {
    every column: Int { owner(result[i], column) == @holder(rows.start + i, column) }
  }

  var runs = List.filled(rows.end - rows.start, List<Run>())
  for at in rows.start / @strip_height..rows.end.ceil_div(@strip_height) {
    invariant every i in 0..runs.size {
      every column: Int {
        owner(runs[i], column)
          == if (rows.start + i) / @strip_height < at {
            @holder(rows.start + i, column)
          } else {
            none
          }
      }
    }

    add_runs(@strips[at], rows, edit runs)
  }

  runs
}
