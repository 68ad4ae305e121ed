// The passes over a scene. Each works on bands, on all cores, and gathers their results in order.
import cores
import io
import ./crew
import ./energy { Balance }
import ./estimator { Estimator, map_room }
import ./line { Line }
import ./grid { Rows }
import ./picture
import ./references { Candidates, Extremes, Finder }
import ./scene { Reader, Scene }
import ./surface { Census }
import ./tally { Tally }

// A job of the first pass has this much at least, so that the rows which jobs share hardly count.
const search_pixels = 1 << 21
const min_search_rows = 16

// The sample for a guess at the extremes is one row in this many, up to a limit.
const rows_per_sample = 384
const max_samples = 64

// The second pass holds this many bands' results, which is enough to keep the cores busy.
const bands_per_batch = 32

// What the first pass finds.
pub data Inspection { census: Census, candidates: Candidates }

fn search(input: Scene, sections: [Rows], extremes: Extremes) -> Inspection {
  frame = input.frame
  air_temperature = F32(input.weather.air_temperature())
  parts = crew.share(
    sections.size,
    () => (Finder.new(frame.columns, frame.rows, air_temperature, extremes), Reader.new()),
    (edit state, job) => {
      edit reader = state.1
      state.0.search(sections[job], (row, edit pixels) => reader.read(input, row, edit pixels))
    },
  )

  var whole = Inspection { census: Census {}, candidates: Candidates.empty() }
  for (finder, _) in parts {
    whole.census = whole.census.plus(finder.census)
    whole.candidates.add(finder.candidates)
  }

  whole
}

fn guess_extremes(input: Scene) -> Extremes {
  count = min(input.frame.rows / rows_per_sample, max_samples)
  if count == 0 { return Extremes.all() }

  sample = List.filled_by(count, index => {
    start = (2 * index + 1) * input.frame.rows / (2 * count)
    Rows { start, end: start + 1 }
  })

  search(input, sample, Extremes.all()).candidates.guess_extremes()
}

pub fn inspect(input: Scene) -> Inspection {
  sections = input.frame.sections(max(input.frame.rows_holding(search_pixels), min_search_rows))
  found = search(input, sections, guess_extremes(input))
  if found.candidates.can_choose() { found } else { search(input, sections, Extremes.all()) }
}

// What the second pass makes of a band. There's a tally for each run, beside its district.
data Part { map: List<u8>, shades: List<u8>, tallies: List<(Size, Tally)> }

fn estimate_band(input: Scene, fresh: Estimator, rows: Rows) -> Part {
  columns = input.frame.columns
  row_bytes = columns * grid.bytes_per_pixel
  var estimator = copy fresh, reader = Reader.new(), pixels = Line.new(columns)
  var painter = picture.Painter.new(input.frame), tallies = List<(Size, Tally)>()
  var map = List.filled((rows.end - rows.start - 1) * row_bytes + map_room(columns), u8(0))
  for index, runs in input.zones.runs(rows) {
    reader.read(input, rows.start + index, edit pixels)
    estimator.estimate(pixels, edit map[index * row_bytes..])
    painter.add_row(rows.start + index, runs, input.zones, column => estimator.used_at(column))
    for run in runs {
      tallies.push((run.district, estimator.tally(run.start, run.end)))
    }
  }

  map.truncate((rows.end - rows.start) * row_bytes)
  Part { map, shades: painter.shades, tallies }
}

// The picture's pixels, and a tally for each district.
pub data Outcome { shades: List<u8> = [], tallies: List<Tally> = [] }

// The second pass. It gives the bytes of the map's .flt file to `write`.
pub fn estimate(input: Scene, balance: Balance, write: fn([u8]) fails io.Error) -> Outcome {
  var shades = List<u8>(), tallies = List.filled(input.districts.size, Tally {})
  fresh = Estimator.new(balance, input.frame.columns)
  for batch in input.bands().chunks(bands_per_batch) {
    for part in cores.map(batch, rows => estimate_band(input, fresh, rows)) {
      write(part.map)
      shades.extend(part.shades)
      for (district, tally) in part.tallies { tallies[district] = tallies[district].plus(tally) }
    }
  }

  Outcome { shades, tallies }
}
