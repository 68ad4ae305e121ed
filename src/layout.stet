// A scene's districts, and which pixels are whose.
import io
import json
import ./districts { District }
import ./grid { Frame, Rows }
import ./scene { bad_input }
import ./skimming { Skimmer }
import ./zones { Zones }

// A band, which is one job of the second pass, has about this many pixels.
const band_pixels = 1 << 19

// districts.geojson is read at least this many bytes at a time.
const piece_bytes = 1 << 17

pub data Layout { districts: List<District>, zones: Zones }

// The zones are stored by these same rows.
pub fn bands(frame: Frame) -> List<Rows> { frame.sections(frame.rows_holding(band_pixels)) }

fn skim(file: io.File, edit zones: Zones) -> List<District>? {
  var skimmer = Skimmer.new(), buffer = List.filled(piece_bytes, u8(0)), held = 0, at = 0
  loop {
    // Doubling keeps a long geometry from being tried more than a few times.
    buffer.grow_to(2 * held, 0)
    count = file.read_at(at, edit buffer[held..])
    if count == 0 {
      return if held == 0 { skimmer.finish() } else { none }
    }

    at += count
    done = skimmer.add(buffer[..held + count], polygons => zones.add(polygons))
    held += count - done
    buffer.copy_items(done, 0, held)
  }
}

// Returns none for any trouble. The plain parser then reads the file, and says what is wrong.
fn skim_districts(path: Path, edit zones: Zones) -> List<District>? {
  {
    stat = try io.stat(path)
    if stat.kind is not :file or stat.size > json.max_size { return none }
    file = io.open(path)
    file.fail_if_changed(() => skim(file, edit zones))
  } catch _ {
    none
  }
}

fn read_districts(folder: Path, frame: Frame) -> (List<District>, Zones) {
  strip_height = frame.rows_holding(band_pixels)
  var zones = Zones.new(frame, strip_height)
  if skim_districts("{folder}/districts.geojson", edit zones) is some(all) { return (all, zones) }

  zones = Zones.new(frame, strip_height)
  geojson = scene.read_file(folder, "districts.geojson")
  all = districts.parse(geojson, polygons => zones.add(polygons)) catch e {
    fail bad_input("districts.geojson", "{e}")
  }

  (all, zones)
}

pub fn Layout.read(folder: Path, frame: Frame) -> Layout {
  (all, zones) = read_districts(folder, frame)
  if zones.is_empty() {
    fail bad_input(
      "districts.geojson",
      "no district is in the scene. Is it in the grids' projection?",
    )
  }

  Layout { districts: all, zones }
}
