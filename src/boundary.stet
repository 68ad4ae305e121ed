// Where a polygon's edges cross the rows of pixels.
//
// The arithmetic is in whole numbers, so a crossing depends only on the line that its edge is on.
// With floats, neighbors that have different corners along one line would round it differently, and
// lose the pixels whose centers are on it.
import ./geojson { Point, Polygon }
import ./grid { Extent, Frame, Rows }
import ./line { Span }

// In nanometers. It has room for `geojson.max_coordinate` and for any frame.
pub type Position = Int where -2_000_000_000_000_000_000 <= it <= 2_000_000_000_000_000_000
pub type Spacing = Int where 1 <= it <= 100_000_000_000_000_000

// In nanometers. Each center is taken to be this far east of where it is. Edges between round
// coordinates often run right through centers, and a neighbor's corner on such an edge is rounded
// a little off it, which would leave them in a sliver. This is wider than the sliver unless the
// edge is flatter than 1 in 500, and is far from any simple fraction of a millimeter.
const nudge = 381_966

// A zone that's more pixels across than this has its part beyond the scene sampled.
const max_side = 1 << 14

// A point, east and south from the center of the northwest pixel.
pub data Corner { x: Position, y: Position }

// The pixels' centers. The northwest one is at `west` and `north` in the projection.
pub data Lattice {
  columns: Extent,
  rows: Extent,
  spacing: Spacing,
  west: Position,
  north: Position,
}

// An F64 has a coordinate's decimals only to about a micrometer, so it's rounded to that.
inline fn nanometers(meters: F64) -> Int {
  1000 * ((meters * 1e6).round_half_even().to_int() else panic("a coordinate is on the Earth"))
}

pub fn Lattice.of(frame: Frame) -> Lattice {
  half = (frame.cell_size * 0.5e9).round().to_int() else panic("a cell fits on the Earth")
  Lattice {
    columns: frame.columns,
    rows: frame.rows,
    spacing: 2 * half,
    west: nanometers(frame.west) + half + nudge,
    north: nanometers(frame.south) + (2 * frame.rows - 1) * half,
  }
}

inline fn Lattice.corner(self, point: Point) -> Corner {
  Corner { x: nanometers(point.x) - @west, y: @north - nanometers(point.y) }
}

// The columns from `left` up to `right`, and the rows from `top` up to `bottom`. They may be beyond
// a lattice's own.
data Bounds { left: Int, right: Int, top: Int, bottom: Int }

// The centers in the box around a polygon.
fn Lattice.bounds_of(self, polygon: Polygon) -> Bounds {
  far = geojson.max_coordinate
  var west = far, east = -far, south = far, north = -far
  for ring in polygon.rings {
    for point in ring {
      (west, east) = (min(west, point.x), max(east, point.x))
      (south, north) = (min(south, point.y), max(north, point.y))
    }
  }

  (first, last) = (@corner(Point { x: west, y: north }), @corner(Point { x: east, y: south }))
  Bounds {
    left: first.x.ceil_div(@spacing),
    right: last.x.ceil_div(@spacing),
    top: first.y.ceil_div(@spacing),
    bottom: last.y.ceil_div(@spacing),
  }
}

// Whether any of its centers is in the box around a polygon.
pub fn Lattice.reaches(self, polygon: Polygon) -> Bool {
  Bounds { left, right, top, bottom } = @bounds_of(polygon)
  max(left, 0) < min(right, @columns) and max(top, 0) < min(bottom, @rows)
}

// These same centers, carried on over the box around some polygons. It's none if that box has no
// center beyond the scene.
pub fn Lattice.extended_over(self, polygons: [Polygon]) -> Lattice? {
  var left = Int.max_value(), right = Int.min_value()
  var top = Int.max_value(), bottom = Int.min_value()
  for polygon in polygons {
    bounds = @bounds_of(polygon)
    (left, right) = (min(left, bounds.left), max(right, bounds.right))
    (top, bottom) = (min(top, bounds.top), max(bottom, bounds.bottom))
  }

  if left >= right or top >= bottom { return none }
  if left >= 0 and right <= @columns and top >= 0 and bottom <= @rows { return none }

  step = max(right - left, bottom - top).ceil_div(max_side)
  Lattice {
    columns: (right - left).ceil_div(step),
    rows: (bottom - top).ceil_div(step),
    spacing: step * @spacing,
    west: @west + left * @spacing,
    north: @north - top * @spacing,
  }
}

// Just these rows of it.
pub fn Lattice.band(self, rows: Rows) -> Lattice {
  Lattice { ..self, rows: rows.end - rows.start, north: @north - rows.start * @spacing }
}

// The rows and the columns of this lattice that are in `scene`.
pub fn Lattice.part_in(self, scene: Lattice) -> (Rows, Span) {
  (x, y) = (scene.west - @west, @north - scene.north)
  rows = Rows {
    start: first_from(y, @spacing, @rows),
    end: first_from(y + scene.rows * scene.spacing, @spacing, @rows),
  }

  columns = Span {
    start: first_from(x, @spacing, @columns),
    end: first_from(x + scene.columns * scene.spacing, @spacing, @columns),
  }

  (rows, columns)
}

// Whether a ray going west from a point meets an edge. A point that's on the edge counts as east
// of it, and one that's level with a corner as south of it.
pub spec fn meets(from: Corner, to: Corner, x: Int, y: Int) -> Bool {
  (top, bottom) = if from.y <= to.y { (from, to) } else { (to, from) }
  top.y <= y < bottom.y and (bottom.x - top.x) * (y - top.y) <= (x - top.x) * (bottom.y - top.y)
}

// Neighbors trace their shared edge in opposite directions, and one may have a corner on it that
// the other lacks. Neither makes a difference to any point.
pub proof fn neighbors_agree(from: Corner, corner: Corner, to: Corner, x: Int, y: Int) {
  require min(from.y, to.y) <= corner.y <= max(from.y, to.y)
  require (to.x - from.x) * (corner.y - from.y) == (corner.x - from.x) * (to.y - from.y)
  claim meets(from, to, x, y) == meets(to, from, x, y)
  claim Int(meets(from, to, x, y)) == Int(meets(from, corner, x, y)) + Int(meets(corner, to, x, y))

  (top, bottom) = if from.y <= to.y { (from, to) } else { (to, from) }
  split_edge(top, corner, bottom, x, y)
}

proof fn split_edge(top: Corner, corner: Corner, bottom: Corner, x: Int, y: Int) {
  require top.y <= corner.y <= bottom.y
  require (bottom.x - top.x) * (corner.y - top.y) == (corner.x - top.x) * (bottom.y - top.y)
  claim Int(meets(top, bottom, x, y))
    == Int(meets(top, corner, x, y)) + Int(meets(corner, bottom, x, y))

  (dx, dy) = (bottom.x - top.x, bottom.y - top.y)
  if top.y <= y < corner.y {
    same_slope(dx, dy, corner.x - top.x, corner.y - top.y, x - top.x, y - top.y)
  } else if corner.y <= y < bottom.y {
    same_slope(dx, dy, bottom.x - corner.x, bottom.y - corner.y, x - corner.x, y - corner.y)
  }
}

proof fn same_slope(dx: Int, dy: Int, part_dx: Int, part_dy: Int, x: Int, y: Int) {
  require dy > 0, part_dy > 0, dx * part_dy == part_dx * dy
  claim (dx * y <= x * dy) == (part_dx * y <= x * part_dy)
}

// A boundary passes between the centers of this column and the one before it.
pub data Crossing { row: Int, column: Int }

spec fn count_to_west(crossings: [Crossing], row: Int, column: Int) -> Int {
  crossings.count(crossing => crossing.row == row and crossing.column <= column)
}

// The first of `count` rows or columns whose centers aren't before `position`.
inline fn first_from(position: Int, spacing: Spacing, count: Extent) -> Int {
  claim 0 <= result <= count
  claim every i in 0..count { (result <= i) == (position <= i * spacing) }

  position.ceil_div(spacing).clamp(0, count)
}

inline fn Lattice.first_column_east_of(self, top: Corner, bottom: Corner, y: Int) -> Int {
  proved require top.y <= y < bottom.y
  claim every column in 0..@columns {
    (result <= column) == meets(top, bottom, column * @spacing, y)
  }

  across = (bottom.x - top.x).mul_div(y - top.y, bottom.y - top.y, :ceiling)
    else panic("part of an edge is no wider than all of it")
  prove every column in 0..@columns {
    (top.x + across <= column * @spacing) == meets(top, bottom, column * @spacing, y)
  }

  first_from(top.x + across, @spacing, @columns)
}

inline fn Lattice.add_crossings(self, edit crossings: List<Crossing>, from: Corner, to: Corner) {
  // The pixels that get a crossing to their west are exactly those whose rays meet the edge.
  claim every row in 0..@rows {
    every column in 0..@columns {
      count_to_west(crossings, row, column)
        == count_to_west(old crossings, row, column)
          + Int(meets(from, to, column * @spacing, row * @spacing))
    }
  }

  (top, bottom) = if from.y <= to.y { (from, to) } else { (to, from) }
  for next in first_from(top.y, @spacing, @rows)..first_from(bottom.y, @spacing, @rows) {
    invariant every row in 0..@rows {
      every column in 0..@columns {
        count_to_west(crossings, row, column)
          == count_to_west(old crossings, row, column)
            + Int(row < next and meets(from, to, column * @spacing, row * @spacing))
      }
    }

    crossings.push(Crossing {
      row: next,
      column: @first_column_east_of(top, bottom, next * @spacing),
    })
  }
}

// Every row has an even number, so they pair up into the stretches that are inside. `simd` is for
// the instruction that rounds.
pub simd fn Lattice.crossings(self, polygon: Polygon) -> List<Crossing> {
  var crossings = List<Crossing>()
  for ring in polygon.rings {
    var from = @corner(ring.last() else continue)
    for point in ring {
      to = @corner(point)
      @add_crossings(edit crossings, from, to)
      from = to
    }
  }

  crossings
}
