// A field is tallied in parts: one for each district that it lies in, and one for what's in none.
import ./estimator { Estimator }
import ./tally { Tally }
import ./zones { Run }

// Each is a position in its own file.
pub data Part { field: Size, district: Size? }

// Only the parts that have pixels are in it.
pub type PartTallies = Map<Part, Tally>

// The columns from `start` up to `end` of one row.
data Piece { start: Size, end: Size, part: Part } where start < end

// Cuts one row's fields at the districts' boundaries.
fn pieces_of(field_runs: [Run], district_runs: [Run]) -> List<Piece> {
  var pieces = List<Piece>(), passed = 0
  for run in field_runs {
    var start = run.start
    while start < run.end {
      while district_runs.get(passed) is some(earlier) and earlier.end <= start { passed += 1 }
      (end, district): (Size, Size?) = match district_runs.get(passed) {
        some(next) if next.start <= start => (min(run.end, next.end), next.zone)
        some(next) => (min(run.end, next.start), none)
        none => (run.end, none)
      }

      pieces.push(Piece { start, end, part: Part { field: run.zone, district } })
      start = end
    }
  }

  pieces
}

pub fn add(edit tallies: PartTallies, part: Part, more: Tally) {
  edit sum = tallies.get_or_insert(part, Tally {})
  sum = sum.plus(more)
}

// Adds the fields' pixels in the row that was estimated last to their parts' tallies.
pub fn add_row(edit tallies: PartTallies, row: Estimator, field_runs: [Run], district_runs: [Run]) {
  for piece in pieces_of(field_runs, district_runs) {
    add(edit tallies, piece.part, row.tally(piece.start, piece.end))
  }
}
