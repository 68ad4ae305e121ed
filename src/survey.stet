// The passes over a scene. Each works on bands, on all cores, and gathers their results in order.
import cores
import io
import ./crew
import ./energy { Balance, Micrometers }
import ./grid { Rows }
import ./picture
import ./references { Candidates, Finder }
import ./scene { Reader, Scene }
import ./surface { Census }
import ./tally { Tally }

// A job of the first pass has this much at least, so that the rows which jobs share hardly count.
const search_pixels = 1 << 21
const min_search_rows = 16

// The second pass holds this many bands' results, which is enough to keep the cores busy.
const bands_per_batch = 32

// What the first pass finds.
pub data Inspection { census: Census, candidates: Candidates }

pub fn inspect(input: Scene) -> Inspection {
  frame = input.frame
  sections = frame.sections(max(frame.rows_holding(search_pixels), min_search_rows))
  parts = crew.share(
    sections.size,
    () => (
      Finder.new(frame.columns, frame.rows, F32(input.weather.air_temperature())),
      Reader.new(),
    ),
    (edit state, job) => {
      edit reader = state.1
      state.0.search(sections[job], (row, edit pixels) => reader.read(input, row, edit pixels))
    },
  )

  var whole = Inspection { census: Census {}, candidates: Candidates.empty() }
  for (finder, _) in parts {
    whole.census = whole.census.plus(finder.census)
    whole.candidates.add(finder.candidates)
  }

  whole
}

simd fn millimeters(used: [Micrometers]) -> List<F32> {
  used.map(depth => if energy.is_estimate(depth) { F32(depth) / 1000.0 } else { grid.no_data })
}

// What the second pass makes of a band. There's a tally for each run, beside its district.
data Part { map: List<u8>, shades: List<u8>, tallies: List<(Size, Tally)> }

fn estimate_band(input: Scene, balance: Balance, rows: Rows) -> Part {
  estimates = balance.estimate(input.read(rows))
  var painter = picture.Painter.new(input.frame), tallies = List<(Size, Tally)>()
  for index, runs in input.zones.runs(rows) {
    offset = index * input.frame.columns
    painter.add_row(rows.start + index, estimates.used[offset..], runs, input.zones)
    for run in runs {
      (start, end) = (offset + run.start, offset + run.end)
      tallies.push(
        (run.district, Tally.of(estimates.used[start..end], estimates.needed[start..end]))
      )
    }
  }

  Part { map: grid.encode(millimeters(estimates.used)), shades: painter.shades, tallies }
}

// The picture's pixels, and a tally for each district.
pub data Outcome { shades: List<u8> = [], tallies: List<Tally> = [] }

// The second pass. It gives the bytes of the map's .flt file to `write`.
pub fn estimate(input: Scene, balance: Balance, write: fn([u8]) fails io.Error) -> Outcome {
  var shades = List<u8>(), tallies = List.filled(input.districts.size, Tally {})
  for batch in input.bands().chunks(bands_per_batch) {
    for part in cores.map(batch, rows => estimate_band(input, balance, rows)) {
      write(part.map)
      shades.extend(part.shades)
      for (district, tally) in part.tallies { tallies[district] = tallies[district].plus(tally) }
    }
  }

  Outcome { shades, tallies }
}
