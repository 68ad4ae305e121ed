// A scene's districts, fields and watered area, and which pixels are whose.
import io
import json
import ./districts { District }
import ./fields { Field }
import ./geojson { Feature }
import ./grid { Frame, Rows }
import ./scene { BadInput, bad_input }
import ./skimming { Skimmer }
import ./watered { Plot }
import ./zones { Zones }

// A band, which is one job of the second pass, has about this many pixels.
const band_pixels = 1 << 19

// GeoJSON is read at least this many bytes at a time.
const piece_bytes = 1 << 17

// `held` has the number of the scene's pixels in each district's boundary. There are no fields
// unless a list was given, and then there's at least one.
pub data Layout {
  districts: List<District>,
  zones: Zones,
  held: List<Int>,
  fields: List<Field>,
  field_zones: Zones,
}

// The zones are stored by these same rows.
pub fn bands(frame: Frame) -> List<Rows> { frame.sections(frame.rows_holding(band_pixels)) }

fn skim<T: Feature>(file: io.File, edit zones: Zones) -> List<T>? {
  var skimmer = Skimmer.new(), buffer = List.filled(piece_bytes, u8(0)), held = 0, at = 0
  loop {
    // Doubling keeps a long geometry from being tried more than a few times.
    buffer.grow_to(2 * held, 0)
    count = file.read_at(at, edit buffer[held..])
    if count == 0 {
      return if held == 0 { skimmer.finish<T>() } else { none }
    }

    at += count
    done = skimmer.add(buffer[..held + count], polygons => zones.add(polygons))
    held += count - done
    buffer.copy_items(done, 0, held)
  }
}

// Returns none for any trouble. The plain parser then reads the file, and says what is wrong.
fn skim_file<T: Feature>(path: Path, edit zones: Zones) -> List<T>? {
  {
    stat = try io.stat(path)
    if stat.kind is not :file or stat.size > json.max_size { return none }
    file = io.open(path)
    file.fail_if_changed(() => skim<T>(file, edit zones))
  } catch _ {
    none
  }
}

// A message calls the file `name`, and each of its features a `noun`.
fn read_features<T: Feature>(path: Path, name: Str, noun: Str, empty: Zones) -> (List<T>, Zones) {
  var zones = copy empty
  all = skim_file<T>(path, edit zones) else {
    zones = empty
    text = io.read(path) catch e { fail BadInput { message: e.unquoted() } }
    geojson.parse<T>(text, polygons => zones.add(polygons)) catch e { fail bad_input(name, "{e}") }
  }

  if zones.is_empty() {
    fail bad_input(name, "no {noun} is in the scene. Is it in the grids' projection?")
  }

  (all, zones)
}

pub fn Layout.read(folder: Path, field_list: Path?, frame: Frame) -> Layout {
  strip_height = frame.rows_holding(band_pixels)
  (all, zones) = read_features<District>(
    "{folder}/districts.geojson",
    "districts.geojson",
    "district",
    Zones.new(frame, strip_height),
  )

  // All that's asked of a field outside the scene is whether it's too small.
  empty = Zones.new(frame, strip_height, distant_limit: fields.min_pixels)
  (listed, field_zones) = if field_list is some(path) {
    read_features<Field>(path, path.display(), "field", empty)
  } else {
    (List<Field>(), empty)
  }

  Layout { districts: all, zones, held: zones.held(), fields: listed, field_zones }
}

// The area is all the zones together.
pub fn read_watered(path: Path, frame: Frame) -> Zones {
  empty = Zones.new(frame, frame.rows_holding(band_pixels))
  read_features<Plot>(path, path.display(), "watered plot", empty).1
}
