// A field is tallied in parts: one for each district that it lies in, and one for what's in none.
import ./estimator { Estimator }
import ./tally { Measure, Tally }
import ./zones { Run, are_apart, owner }

// Each is a position in its own file.
pub data Part { field: Size, district: Size? }

// Only the parts that have pixels are in it.
pub type PartTallies = Map<Part, Tally>

// The columns from `start` up to `end` of one row.
data Piece { start: Size, end: Size, part: Part } where start < end

spec fn has_column(pieces: [Piece], column: Int) -> Bool {
  any piece in pieces { piece.start <= column < piece.end }
}

// Cuts one row's fields at the districts' boundaries.
fn pieces_of(field_runs: [Run], district_runs: [Run]) -> List<Piece> {
  proved require are_apart(field_runs) and are_apart(district_runs)

  // No pixel is in two pieces.
  claim every j in 0..result.size {
    every i in 0..j { result[i].end <= result[j].start }
  }

  // Each of a field's pixels is in a piece, which is of its own field and district.
  claim every run in field_runs {
    every column in run.start..run.end { has_column(result, column) }
  }

  claim every piece in result {
    every column in piece.start..piece.end {
      owner(field_runs, column) == piece.part.field
        and owner(district_runs, column) == piece.part.district
    }
  }

  var pieces = List<Piece>(), passed = 0
  for at, run in field_runs {
    invariant 0 <= passed <= district_runs.size
    invariant every k in at..field_runs.size {
      (every piece in pieces { piece.end <= field_runs[k].start })
        and every i in 0..passed { district_runs[i].end <= field_runs[k].start }
    }

    var start = run.start
    while start < run.end {
      invariant every piece in pieces { piece.end <= start }
      invariant every i in 0..passed { district_runs[i].end <= start }

      while district_runs.get(passed) is some(earlier) and earlier.end <= start { passed += 1 }
      (end, district): (Size, Size?) = match district_runs.get(passed) {
        some(next) if next.start <= start => (min(run.end, next.end), next.zone)
        some(next) => (min(run.end, next.start), none)
        none => (run.end, none)
      }

      pieces.push(Piece { start, end, part: Part { field: run.zone, district } })
      start = end
    }
  }

  pieces
}

pub spec fn amount(tallies: PartTallies, part: Part, measure: Measure) -> Int {
  if tallies.get(part) is some(tally) { tally.of(measure) } else { 0 }
}

pub fn add(edit tallies: PartTallies, part: Part, more: Tally) {
  claim every other: Part {
    every measure: Measure {
      amount(tallies, other, measure)
        == amount(old tallies, other, measure) + if other == part { more.of(measure) } else { 0 }
    }
  }

  edit sum = tallies.get_or_insert(part, Tally {})
  sum = sum.plus(more)
}

spec fn sum_for(part: Part, measure: Measure, row: Estimator, pieces: [Piece]) -> Int {
  pieces.sum(piece => if piece.part == part {
    row.sum_of(measure, piece.start, piece.end)
  } else {
    0
  })
}

// Adds the fields' pixels in the row that was estimated last to their parts' tallies.
pub fn add_row(edit tallies: PartTallies, row: Estimator, field_runs: [Run], district_runs: [Run]) {
  proved require are_apart(field_runs) and are_apart(district_runs)

  // A part gains the share of each pixel in its own pieces, and nothing else.
  claim every part: Part {
    every measure: Measure {
      amount(tallies, part, measure)
        == amount(old tallies, part, measure)
          + sum_for(part, measure, row, pieces_of(field_runs, district_runs))
    }
  }

  pieces = pieces_of(field_runs, district_runs)
  for at, piece in pieces {
    invariant every part: Part {
      every measure: Measure {
        amount(tallies, part, measure)
          == amount(old tallies, part, measure) + sum_for(part, measure, row, pieces[..at])
      }
    }

    add(edit tallies, piece.part, row.tally(piece.start, piece.end))
  }
}
