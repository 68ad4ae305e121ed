// A scene's weather and grids. The grids are read a row at a time, so they needn't fit in memory.
import io
import ./grid { Frame, Header }
import ./line { Line, Span }
import ./readings { Readings }
import ./surface
import ./weather { Weather }

// A row with fewer columns isn't worth a read of its own, and is copied from a block of rows.
const min_direct_columns = 2048
const block_bytes = 1 << 16

// An input that can't be used, and why. The message starts with the file's name.
pub data BadInput { message: Text }

BadInput is Shown {
  fn text(self) -> Text { @message }
}

// `opened` is how the file was before any of it was read.
type Layer { header: Header, file: io.File, opened: io.Stat }

pub type Scene {
  pub readonly frame: Frame,
  pub readonly weather: Weather,
  temperature: Layer,
  greenness: Layer,
  reflectance: Layer,
}

pub fn bad_input(name: Str, reason: Str) -> BadInput { BadInput { message: "{name}: {reason}" } }

fn read_file(folder: Path, name: Str) -> List<u8> {
  io.read("{folder}/{name}") catch e { fail BadInput { message: e.unquoted() } }
}

fn Layer.open(folder: Path, name: Str) -> Layer {
  header = Header.parse(read_file(folder, "{name}.hdr").utf8_lossy()) catch grid.BadHeader(e) {
    fail bad_input("{name}.hdr", "{e}")
  }

  file = io.open("{folder}/{name}.flt") catch e { fail BadInput { message: e.unquoted() } }
  opened = file.stat() catch e { fail BadInput { message: e.unquoted() } }
  if opened.size != header.frame.file_size() {
    fail bad_input(
      "{name}.flt",
      "it has {opened.size} bytes, and its header calls for {header.frame.file_size()}",
    )
  }

  Layer { header, file, opened }
}

fn Layer.open_matching(folder: Path, name: Str, frame: Frame) -> Layer {
  layer = Layer.open(folder, name)
  if not frame.lines_up_with(layer.header.frame) {
    fail bad_input("{name}.hdr", "it doesn't line up with temperature.hdr")
  }

  layer
}

pub fn Scene.open(folder: Path) -> Scene {
  weather_json = read_file(folder, "weather.json")
  day = Weather.parse(weather_json) catch e { fail bad_input("weather.json", "{e}") }
  temperature = Layer.open(folder, "temperature")
  frame = temperature.header.frame
  greenness = Layer.open_matching(folder, "greenness", frame)
  reflectance = Layer.open_matching(folder, "reflectance", frame)
  Readings.start(frame.rows)

  Scene { frame, weather: day, temperature, greenness, reflectance }
}

fn Layer.changed(self) -> BadInput { bad_input(@file.name, "it changed while it was being read") }

fn Layer.check_unchanged(self) {
  now = @file.stat() catch e { fail BadInput { message: e.unquoted() } }
  if (now.size, now.modified) != (@opened.size, @opened.modified) { fail @changed() }
}

// Fails if a grid's size or time has changed since it was opened. It's called once the candidates
// are found, and again once the map is made.
//
// This and the checksums in `Reader.read` each notice what the other can't. An edit through a
// memory map may change neither the size nor the time. But checksums only differ when a row is read
// again, which is too late for a scene that's refused, and for the earlier results that a run
// clears away.
pub fn Scene.check_unchanged(self) {
  @temperature.check_unchanged()
  @greenness.check_unchanged()
  @reflectance.check_unchanged()
}

// Some bytes of a file, from `start`.
type Block { start: Size = 0, bytes: List<u8> = [] }

fn Layer.read_bytes(self, at: Size, edit into: [u8]) {
  count = @file.read_at(at, edit into) catch e { fail BadInput { message: e.unquoted() } }
  if count < into.size {
    fail bad_input(@file.name, "it shrank while it was being read")
  }

  // The usual marks of a missing pixel are out of range as they stand.
  if @header.is_big_endian or surface.could_be_measured(@header.no_data) {
    @header.normalize(edit into)
  }
}

// Fills the span's part of one of a line's grids, and returns its checksum.
fn Layer.read_span(self, row: Size, span: Span, edit block: Block, edit numbers: [u8]) -> u64 {
  frame = @header.frame
  end = min(span.end, frame.columns)
  if span.start >= end { return readings.checksum([]) }

  at = (row * frame.columns + span.start) * grid.bytes_per_pixel
  edit into = numbers[span.start * grid.bytes_per_pixel..end * grid.bytes_per_pixel]
  if frame.columns >= min_direct_columns {
    @read_bytes(at, edit into)
  } else {
    @read_through(edit block, at, edit into)
  }

  readings.checksum(into)
}

fn Layer.read_through(self, edit block: Block, at: Size, edit into: [u8]) {
  frame = @header.frame
  if at < block.start or at + into.size > block.start + block.bytes.size {
    block = Block { start: at, bytes: List.filled(min(block_bytes, frame.file_size() - at), u8(0)) }
    @read_bytes(at, edit block.bytes)
  }

  into.copy_from(block.bytes[at - block.start..][..into.size])
}

// Reads a scene's rows. Each core has its own.
pub type Reader {
  temperature: Block = Block {},
  greenness: Block = Block {},
  reflectance: Block = Block {},
}

pub fn Reader.new() -> Reader { Reader {} }

// It fails unless the numbers are those of every other reading of the row, so all of a run's
// results rest on the same ones.
//
// Where the ends of a row have no temperature, as in a scene's margins, the other grids aren't
// read. The temperatures there are read each time, since an edit may have filled them in.
pub fn Reader.read(edit self, input: Scene, row: Size, edit line: Line) {
  whole = Span { start: 0, end: input.frame.columns }
  temperature = input.temperature.read_span(row, whole, edit @temperature, edit line.temperature)
  line.trim(input.frame.columns)
  greenness = input.greenness.read_span(row, line.span, edit @greenness, edit line.greenness)
  reflectance =
    input.reflectance.read_span(row, line.span, edit @reflectance, edit line.reflectance)

  // The temperatures come first, since a change in them can move the others' span.
  first = Readings.first(row, [temperature, greenness, reflectance])
  if temperature != first[0] { fail input.temperature.changed() }
  if greenness != first[1] { fail input.greenness.changed() }
  if reflectance != first[2] { fail input.reflectance.changed() }
}
