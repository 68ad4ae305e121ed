// A scene's folder. Its grids are read a row at a time, so they needn't fit in memory.
import io
import json
import ./districts { District }
import ./grid { Frame, Header, Rows }
import ./line { Line, Span }
import ./skimming { Skimmer }
import ./surface
import ./weather { Weather }
import ./zones { Zones }

// A band, which is one job of the second pass, has about this many pixels.
const band_pixels = 1 << 19

// A row with fewer columns isn't worth a read of its own, and is copied from a block of rows.
const min_direct_columns = 2048
const block_bytes = 1 << 16

// districts.geojson is read at least this many bytes at a time.
const piece_bytes = 1 << 17

// An input that can't be used, and why. The message starts with the file's name.
pub data BadInput { message: Text }

BadInput is Shown {
  fn text(self) -> Text { @message }
}

type Layer { header: Header, file: io.File }

pub type Scene {
  pub readonly frame: Frame,
  pub readonly weather: Weather,
  pub readonly districts: List<District>,
  pub readonly zones: Zones,
  temperature: Layer,
  greenness: Layer,
  reflectance: Layer,
}

fn bad_input(name: Str, reason: Str) -> BadInput { BadInput { message: "{name}: {reason}" } }

fn read_file(folder: Path, name: Str) -> List<u8> {
  io.read("{folder}/{name}") catch e { fail BadInput { message: e.unquoted() } }
}

fn Layer.open(folder: Path, name: Str) -> Layer {
  header = Header.parse(read_file(folder, "{name}.hdr").utf8_lossy()) catch grid.BadHeader(e) {
    fail bad_input("{name}.hdr", "{e}")
  }

  file = io.open("{folder}/{name}.flt") catch e { fail BadInput { message: e.unquoted() } }
  size = file.size() catch e { fail BadInput { message: e.unquoted() } }
  if size != header.frame.file_size() {
    fail bad_input(
      "{name}.flt",
      "it has {size} bytes, and its header calls for {header.frame.file_size()}",
    )
  }

  Layer { header, file }
}

fn Layer.open_matching(folder: Path, name: Str, frame: Frame) -> Layer {
  layer = Layer.open(folder, name)
  if not frame.lines_up_with(layer.header.frame) {
    fail bad_input("{name}.hdr", "it doesn't line up with temperature.hdr")
  }

  layer
}

fn skim(file: io.File, edit zones: Zones) -> List<District>? {
  var skimmer = Skimmer.new(), buffer = List.filled(piece_bytes, u8(0)), held = 0, at = 0
  loop {
    // Doubling keeps a long geometry from being tried more than a few times.
    buffer.grow_to(2 * held, 0)
    count = file.read_at(at, edit buffer[held..])
    if count == 0 {
      return if held == 0 { skimmer.finish() } else { none }
    }

    at += count
    done = skimmer.add(buffer[..held + count], polygons => zones.add(polygons))
    held += count - done
    buffer.copy_items(done, 0, held)
  }
}

// Returns none for any trouble. A pipe isn't opened, since it couldn't be read a second time.
fn skim_districts(path: Path, edit zones: Zones) -> List<District>? {
  {
    stat = try io.stat(path)
    if stat.kind is not :file or stat.size > json.max_size { return none }
    file = io.open(path)
    file.fail_if_changed(() => skim(file, edit zones))
  } catch _ {
    none
  }
}

fn read_districts(folder: Path, frame: Frame) -> (List<District>, Zones) {
  strip_height = frame.rows_holding(band_pixels)
  var zones = Zones.new(frame, strip_height)
  if skim_districts("{folder}/districts.geojson", edit zones) is some(all) { return (all, zones) }

  zones = Zones.new(frame, strip_height)
  geojson = read_file(folder, "districts.geojson")
  all = districts.parse(geojson, polygons => zones.add(polygons)) catch e {
    fail bad_input("districts.geojson", "{e}")
  }

  (all, zones)
}

pub fn Scene.open(folder: Path) -> Scene {
  weather_json = read_file(folder, "weather.json")
  day = Weather.parse(weather_json) catch e { fail bad_input("weather.json", "{e}") }
  temperature = Layer.open(folder, "temperature")
  frame = temperature.header.frame
  greenness = Layer.open_matching(folder, "greenness", frame)
  reflectance = Layer.open_matching(folder, "reflectance", frame)

  (all, zones) = read_districts(folder, frame)
  if zones.is_empty() {
    fail bad_input(
      "districts.geojson",
      "no district is in the scene. Is it in the grids' projection?",
    )
  }

  Scene { frame, weather: day, districts: all, zones, temperature, greenness, reflectance }
}

pub fn Scene.bands(self) -> List<Rows> { @frame.sections(@frame.rows_holding(band_pixels)) }

// Some bytes of a file, from `start`.
type Block { start: Size = 0, bytes: List<u8> = [] }

fn Layer.read_bytes(self, at: Size, edit into: [u8]) {
  count = @file.read_at(at, edit into) catch e { fail BadInput { message: e.unquoted() } }
  if count < into.size {
    fail bad_input(@file.name, "it shrank while it was being read")
  }

  // The usual marks of a missing pixel are out of range as they stand.
  if @header.is_big_endian or surface.could_be_measured(@header.no_data) {
    @header.normalize(edit into)
  }
}

// Fills the span's part of one of a line's grids.
fn Layer.read_span(self, row: Size, span: Span, edit block: Block, edit numbers: [u8]) {
  frame = @header.frame
  end = min(span.end, frame.columns)
  if span.start >= end { return }

  at = (row * frame.columns + span.start) * grid.bytes_per_pixel
  edit into = numbers[span.start * grid.bytes_per_pixel..end * grid.bytes_per_pixel]
  if frame.columns >= min_direct_columns { return @read_bytes(at, edit into) }

  if at < block.start or at + into.size > block.start + block.bytes.size {
    block = Block { start: at, bytes: List.filled(min(block_bytes, frame.file_size() - at), u8(0)) }
    @read_bytes(at, edit block.bytes)
  }

  into.copy_from(block.bytes[at - block.start..][..into.size])
}

// Reads a scene's rows. Each core has its own.
pub type Reader {
  temperature: Block = Block {},
  greenness: Block = Block {},
  reflectance: Block = Block {},
}

pub fn Reader.new() -> Reader { Reader {} }

// Where the ends of a row have no temperature, as in a scene's margins, the other grids aren't
// read.
pub fn Reader.read(edit self, input: Scene, row: Size, edit line: Line) {
  whole = Span { start: 0, end: input.frame.columns }
  input.temperature.read_span(row, whole, edit @temperature, edit line.temperature)
  line.trim(input.frame.columns)
  input.greenness.read_span(row, line.span, edit @greenness, edit line.greenness)
  input.reflectance.read_span(row, line.span, edit @reflectance, edit line.reflectance)
}
