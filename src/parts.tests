// Lays runs from west to east, each with a gap before it that may be empty.
fn runs_of(steps: [(u8, u8)]) -> List<Run> {
  var runs = List<Run>()
  for (gap, width) in steps {
    start = (runs.last()?.end else 0) + Int(gap % 3)
    runs.push(Run { start, end: start + 1 + Int(width % 8), zone: Int(width / 64) })
  }

  runs
}

fn zone_at(runs: [Run], column: Int) -> Size? {
  runs.first_where(run => run.start <= column < run.end)?.zone
}

test "a field's pixel is in one piece, of its own field and district, and no other is in any" (
  field_steps: List<(u8, u8)>,
  district_steps: List<(u8, u8)>,
) {
  (field_runs, district_runs) = (runs_of(field_steps), runs_of(district_steps))
  pieces = pieces_of(field_runs, district_runs)
  for column in 0..10 * field_steps.size + 10 {
    found = pieces.filter(piece => piece.start <= column < piece.end).map(piece => piece.part)
    if zone_at(field_runs, column) is some(field) {
      expect found == [Part { field, district: zone_at(district_runs, column) }]
    } else {
      expect found.is_empty()
    }
  }
}
