// Which pixels belong to which district. A pixel belongs to the first district in the file that
// holds its center. A center that's on a boundary belongs to the district east or south of it.
import ./districts { District, Point, Polygon }
import ./grid { Frame }

// The columns from `start` up to `end` of one row, and their district's position in the file.
pub data Run { start: Size, end: Size, district: Size } where start < end

// Each row's runs are in order from west to east, and don't overlap.
pub type Zones { pub readonly rows: List<List<Run>> }

// A boundary passes between the centers of this column and the one before it.
data Crossing { row: Int, column: Size }

// In pixels, east and south from the center of the northwest one.
fn to_pixels(point: Point, frame: Frame) -> Point {
  Point {
    x: (point.x - frame.west) / frame.cell_size - 0.5,
    y: (frame.north() - point.y) / frame.cell_size - 0.5,
  }
}

fn add_crossings(edit crossings: List<Crossing>, from: Point, to: Point, frame: Frame) {
  // Neighbors trace their shared edge in opposite directions. Putting its ends in order makes
  // both round it the same way.
  (top, bottom) = if from.y <= to.y { (from, to) } else { (to, from) }
  for row in top.y.ceil().to_int_clamped(0, frame.rows)..bottom.y.ceil()
      .to_int_clamped(0, frame.rows) {
    x = top.x + (bottom.x - top.x) * (F64(row) - top.y) / (bottom.y - top.y)
    crossings.push(Crossing { row, column: x.ceil().to_int_clamped(0, frame.columns) })
  }
}

// Returns the crossings in reading order. Every row has an even number, so they pair up into the
// stretches that are inside.
fn crossings_of(polygon: Polygon, frame: Frame) -> List<Crossing> {
  var crossings = List<Crossing>()
  for ring in polygon.rings {
    for i, point in ring {
      next = ring[(i + 1) % ring.size]
      add_crossings(edit crossings, to_pixels(point, frame), to_pixels(next, frame), frame)
    }
  }

  crossings.sort_by(crossing => (crossing.row, crossing.column))
  crossings
}

// Gives the district those columns from `start` up to `end` that nobody has yet.
fn fill_gaps(edit runs: List<Run>, start: Size, end: Size, district: Size) {
  var at = runs.partition_point(run => run.end <= start), column = start
  while column < end {
    if at < runs.size and runs[at].start <= column {
      column = runs[at].end
    } else {
      gap_end = if at < runs.size { min(end, runs[at].start) } else { end }
      runs.insert(at, Run { start: column, end: gap_end, district })
      column = gap_end
    }

    at += 1
  }
}

pub fn Zones.of(all: [District], frame: Frame) -> Zones {
  var rows = List.filled(frame.rows, List<Run>())
  for index, district in all {
    for polygon in district.polygons {
      for pair in crossings_of(polygon, frame).chunks(2) {
        fill_gaps(edit rows[pair[0].row], pair[0].column, pair[1].column, index)
      }
    }
  }

  Zones { rows }
}

pub fn Zones.is_empty(self) -> Bool { @rows.all(runs => runs.is_empty()) }

pub fn Zones.district_at(self, column: Int, row: Int) -> Int? {
  runs = @rows[row]
  run = try runs.get(runs.partition_point(earlier => earlier.end <= column))
  if run.start <= column { run.district } else { none }
}
