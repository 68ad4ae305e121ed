// The passes over a scene. Each works on bands, on all cores, and gathers their results in order.
import cores
import ./references { Candidates, margin }
import ./scene { Rows, Scene }
import ./surface { Census }

// What the first pass finds.
pub data Inspection { census: Census, candidates: Candidates }

fn inspect_band(input: Scene, rows: Rows) -> Inspection {
  columns = input.frame.columns
  air_temperature = F32(input.weather.air_temperature())
  top = max(rows.start - margin, 0)
  band = input.read(Rows { start: top, end: min(rows.end + margin, input.frame.rows) })
  Inspection {
    census: band.census((rows.start - top) * columns, (rows.end - top) * columns, air_temperature),
    candidates: Candidates.of(band, columns, top, air_temperature),
  }
}

pub fn inspect(input: Scene) -> Inspection {
  cores.fold(
    input.bands(),
    :in_order,
    Inspection { census: Census {}, candidates: Candidates.empty() },
    rows => inspect_band(input, rows),
    (edit whole, take part) => {
      whole.census = whole.census.plus(part.census)
      whole.candidates.add(part.candidates)
    },
  )
}
