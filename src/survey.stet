// The passes over a scene, each of which shares out its rows among all the cores. In order:
// - `pool_watered` reads the rows of the watered area, if there is one.
// - `inspect` searches for the references' candidates. It guesses their extremes from a sample of
//   the rows, searches every row within that guess, and searches again if the guess was wrong.
// - `estimate` reads every row again, for the map and the tallies.
import io
import ./candidates { Candidates, Extremes }
import ./crew
import ./districts { PlacedDistrict }
import ./draft { Draft }
import ./energy { Balance }
import ./estimator { Estimator, map_room }
import ./finder { Finder }
import ./grid { Rows }
import ./layout { Layout, bands }
import ./ledger { TalliedDistrict }
import ./line { Line }
import ./parts { PartTallies }
import ./picture { Painter }
import ./references
import ./scene { Reader, Scene }
import ./surface { Census }
import ./tally { Measure, Tally }
import ./watered { Area }
import ./zones { Zones }

// A job of a search has this much at least, so that the rows which jobs share hardly count.
const search_pixels = 1 << 21
const min_search_rows = 16

// The sample for a guess at the extremes is one row in this many, up to a limit.
const rows_per_sample = 384
const max_samples = 64

// The map is written up to multiples of this, which the system can cache in large pieces.
const write_bytes = 1 << 18

// While other cores are writing, a core goes on until it holds this much of the map.
const backlog_bytes = 2 * write_bytes

// What one core keeps while it pools a watered area.
type Gatherer { reader: Reader, pixels: Line, found: Area }

fn Gatherer.gather(edit self, input: Scene, area: Zones, rows: Rows) {
  claim identical(@found.land.air_temperature, old @found.land.air_temperature)

  for index, runs in area.runs(rows) {
    if runs.is_empty() { continue }
    row = rows.start + index
    @reader.read(input, row, edit @pixels)
    @found.add_row(@pixels, row, runs)
  }
}

// Pools the land in the area that a file outlines. It reads only the rows that the area is in.
pub fn pool_watered(input: Scene, path: Path) -> Area {
  claim if succeeds {
    identical(result.land.air_temperature, F32(input.weather.air_temperature()))
  }

  air_temperature = F32(input.weather.air_temperature())
  area = layout.read_watered(path, input.frame)
  jobs = bands(input.frame)
  gatherers = crew.share(
    jobs.size,
    () => Gatherer {
      reader: Reader.new(),
      pixels: Line.new(input.frame.columns),
      found: Area.empty(air_temperature),
    },
    (edit gatherer, job) => gatherer.gather(input, area, jobs[job]),
  )

  var whole = Area.empty(air_temperature)
  for gatherer in gatherers { whole.add(gatherer.found) }
  whole
}

// What one core keeps during a search.
type Searcher { finder: Finder, reader: Reader }

// Whether these were told from cloud by the air in the scene's weather.
pub spec fn are_of(candidates: Candidates, input: Scene) -> Bool {
  identical(candidates.air_temperature, F32(input.weather.air_temperature()))
}

fn Searcher.new(input: Scene, extremes: Extremes) -> Searcher {
  claim are_of(result.finder.candidates, input) and identical(result.finder.extremes, extremes)

  air_temperature = F32(input.weather.air_temperature())
  finder = Finder.new(input.frame.columns, input.frame.rows, air_temperature, extremes)
  Searcher { finder, reader: Reader.new() }
}

fn Searcher.search(edit self, input: Scene, rows: Rows) {
  claim identical(@finder.candidates.air_temperature, old @finder.candidates.air_temperature)
  claim identical(@finder.extremes, old @finder.extremes)

  edit reader = @reader
  @finder.search(rows, (row, edit pixels) => reader.read(input, row, edit pixels))
}

fn candidates_of(input: Scene, searchers: [Searcher]) -> Candidates {
  proved require every searcher in searchers { are_of(searcher.finder.candidates, input) }
  claim are_of(result, input)
  claim if every searcher in searchers { searcher.finder.extremes.is_all() } {
    result.is_complete()
  }

  var candidates = Candidates.empty(F32(input.weather.air_temperature()))
  for searcher in searchers { candidates.add(searcher.finder.candidates) }
  candidates
}

// Searches some rows, with no limit to the extremes.
fn search(input: Scene, sections: [Rows]) -> Candidates {
  claim if succeeds { are_of(result, input) and result.is_complete() }

  candidates_of(
    input,
    crew.share(
      sections.size,
      () => Searcher.new(input, Extremes.all()),
      (edit searcher, job) => searcher.search(input, sections[job]),
    ),
  )
}

fn guess_extremes(input: Scene) -> Extremes {
  count = min(input.frame.rows / rows_per_sample, max_samples)
  if count == 0 { return Extremes.all() }

  sample = List.filled_by(count, index => {
    start = (2 * index + 1) * input.frame.rows / (2 * count)
    Rows { start, end: start + 1 }
  })

  search(input, sample).guess_extremes()
}

pub data Inspection { census: Census, candidates: Candidates, layout: Layout }

// Searches the whole scene within a guess at the extremes. One core reads the layout meanwhile,
// since that can take as long as the search.
fn search_by_guess(input: Scene, sections: [Rows], folder: Path, field_list: Path?) -> Inspection {
  claim if succeeds { are_of(result.candidates, input) }

  extremes = guess_extremes(input)
  (layout, searchers) = crew.share_with_errand(
    () => Layout.read(folder, field_list, input.frame),
    sections.size,
    () => Searcher.new(input, extremes),
    (edit searcher, job) => searcher.search(input, sections[job]),
  )

  var census = Census {}
  for searcher in searchers { census = census.plus(searcher.finder.census) }
  Inspection { census, candidates: candidates_of(input, searchers), layout }
}

// Finds the candidates, and reads the districts in `folder` and any list of fields. With a `given`
// wet reference, only the dry candidates matter.
pub fn inspect(input: Scene, given: Area?, folder: Path, field_list: Path?) -> Inspection {
  claim if succeeds { are_of(result.candidates, input) }

  // However bad the guess was, the references are among the candidates that are returned.
  claim if succeeds { references.can_choose(result.candidates, given) }

  sections = input.frame.sections(max(input.frame.rows_holding(search_pixels), min_search_rows))
  var found = search_by_guess(input, sections, folder, field_list)
  if not references.can_choose(found.candidates, given) {
    found.candidates = search(input, sections)
  }

  input.check_unchanged()
  found
}

// A core's part of the map that's yet to be written, which belongs at `at` in the file.
type Backlog { bytes: List<u8>, size: Size = 0, at: Size = 0 }

// Writes the first `count` bytes, unless another core is writing and this can wait.
fn Backlog.write(edit self, map: Draft, count: Size, insists: Bool) {
  if count == 0 or not map.write_at(@at, @bytes[..count], insists) { return }
  @bytes.copy_items(count, 0, @size - count)
  @size -= count
  @at += count
}

// What one core keeps while it estimates.
type Worker {
  reader: Reader,
  pixels: Line,
  estimator: Estimator,
  backlog: Backlog,
  tallies: List<Tally>,
  part_tallies: PartTallies = Map(),
}

fn Worker.new(input: Scene, balance: Balance, district_count: Size) -> Worker {
  columns = input.frame.columns
  room = min(backlog_bytes, input.frame.file_size()) + map_room(columns)
  Worker {
    reader: Reader.new(),
    pixels: Line.new(columns),
    estimator: Estimator.new(balance, columns),
    backlog: Backlog { bytes: List.filled(room, u8(0)) },
    tallies: List.filled(district_count, Tally {}),
  }
}

fn Worker.estimate(
  edit self,
  input: Scene,
  layout: Layout,
  rows: Rows,
  map: Draft,
  sketch: io.File,
) {
  claim @tallies.size == old @tallies.size

  zones = layout.district_zones
  row_bytes = input.frame.columns * grid.bytes_per_pixel
  var painter = Painter.new(input.frame, rows)
  @backlog.at = rows.start * row_bytes
  field_runs = layout.field_zones.runs(rows)
  for index, runs in zones.runs(rows) {
    row = rows.start + index
    @reader.read(input, row, edit @pixels)
    @estimator.estimate(@pixels, edit @backlog.bytes[@backlog.size..])
    painter.add_row(row, runs, zones, column => @estimator.used_at(column))
    @estimator.find_needs(@pixels, runs, field_runs[index], layout.fields)
    @estimator.add_tallies(@pixels, runs, edit @tallies)
    parts.add_row(edit @part_tallies, @estimator, field_runs[index], runs)

    @backlog.size += row_bytes
    aligned = max(@backlog.size - (@backlog.at + @backlog.size) % write_bytes, 0)
    @backlog.write(map, aligned, insists: @backlog.size > backlog_bytes)
  }

  @backlog.write(map, @backlog.size, insists: true)
  painter.save(sketch)
}

fn combined(workers: [Worker], all: [PlacedDistrict]) -> List<TalliedDistrict> {
  proved require every worker in workers { worker.tallies.size == all.size }
  claim result.size == all.size
  claim every district, tallied in result {
    identical(tallied.placed, all[district]) and every measure: Measure {
      tallied.tally.of(measure) == workers.sum(worker => worker.tallies[district].of(measure))
    }
  }

  List.filled_by(all.size, district => {
    var sum = Tally {}
    for worker in workers { sum = sum.plus(worker.tallies[district]) }

    TalliedDistrict { placed: all[district], tally: sum }
  })
}

fn combined_parts(workers: [Worker]) -> PartTallies {
  var sums = PartTallies()
  for worker in workers {
    for part, more in worker.part_tallies { parts.add(edit sums, part, more) }
  }

  sums
}

// A tally for each district, and for each part of a field. The order of the parts depends on how
// the cores shared the work.
pub data Tallies { districts: List<TalliedDistrict>, parts: PartTallies }

// Writes the map's .flt file and the picture's sketch.
pub fn estimate(
  input: Scene,
  layout: Layout,
  balance: Balance,
  map: Draft,
  sketch: io.File,
) -> Tallies {
  claim before Estimator.new(used_balance, _) { identical(used_balance, balance) }
  claim if succeeds {
    identical(result.districts.map(tallied => tallied.placed), layout.districts)
  }

  jobs = bands(input.frame)
  workers = crew.share(
    jobs.size,
    () => Worker.new(input, balance, layout.districts.size),
    (edit worker, job) => worker.estimate(input, layout, jobs[job], map, sketch),
  )

  input.check_unchanged()
  Tallies { districts: combined(workers, layout.districts), parts: combined_parts(workers) }
}
