// A scene's districts, fields and watered area, and which pixels are whose.
import io
import json
import ./districts { District, PlacedDistrict }
import ./fields { Field, PlacedField }
import ./geojson { Feature, Polygon }
import ./grid { Frame, Rows }
import ./scene { BadInput, bad_input }
import ./skimming { Skimmer }
import ./watered { Plot }
import ./zones { Beyond, Zones }

// A band, which is one job of making the map, has about this many pixels.
const band_pixels = 1 << 19

// GeoJSON is read at least this many bytes at a time.
const piece_bytes = 1 << 17

// There are no fields unless a list was given, and then there's at least one.
pub data Layout {
  districts: List<PlacedDistrict>,
  district_zones: Zones,
  fields: List<PlacedField>,
  field_zones: Zones,
}

// The zones are stored by these same rows.
pub fn bands(frame: Frame) -> List<Rows> { frame.sections(frame.rows_holding(band_pixels)) }

fn no_zones(frame: Frame) -> Zones { Zones.new(frame, frame.rows_holding(band_pixels)) }

// The geometry of a file that's being read. Its features' properties aren't known until the end.
data Shapes { zones: Zones, distant_limit: F64, beyond: List<Beyond> = [] }

fn Shapes.add(edit self, polygons: [Polygon]) { @beyond.push(@zones.add(polygons, @distant_limit)) }

fn skim<T: Feature>(file: io.File, edit shapes: Shapes) -> List<T>? {
  var skimmer = Skimmer.new(), buffer = List.filled(piece_bytes, u8(0)), unparsed = 0, at = 0
  loop {
    // Doubling keeps a long geometry from being tried more than a few times.
    buffer.grow_to(2 * unparsed, 0)
    count = file.read_at(at, edit buffer[unparsed..])
    if count == 0 {
      return if unparsed == 0 { skimmer.finish<T>() } else { none }
    }

    at += count
    done = skimmer.add(buffer[..unparsed + count], polygons => shapes.add(polygons))
    unparsed += count - done
    buffer.copy_items(done, 0, unparsed)
  }
}

// Returns none for any trouble. The plain parser then reads the file, and says what is wrong.
fn skim_file<T: Feature>(path: Path, edit shapes: Shapes) -> List<T>? {
  {
    stat = try io.stat(path)
    if stat.kind is not :file or stat.size > json.max_size { return none }
    file = io.open(path)
    file.fail_if_changed(() => skim<T>(file, edit shapes))
  } catch _ {
    none
  }
}

// A message calls the file `name`, and each of its features a `noun`.
fn read_features<T: Feature>(path: Path, name: Str, noun: Str, empty: Shapes) -> (List<T>, Shapes) {
  var shapes = copy empty
  all = skim_file<T>(path, edit shapes) else {
    shapes = empty
    text = io.read(path) catch e { fail BadInput { message: e.unquoted() } }
    geojson.parse<T>(text, polygons => shapes.add(polygons)) catch e { fail bad_input(name, "{e}") }
  }

  if shapes.zones.is_empty() {
    fail bad_input(name, "no {noun} is in the scene. Is it in the grids' projection?")
  }

  (all, shapes)
}

fn read_districts(folder: Path, frame: Frame) -> (List<PlacedDistrict>, Zones) {
  // None of a district that's outside the scene was seen, whatever its size.
  empty = Shapes { zones: no_zones(frame), distant_limit: 0.0 }
  (all, shapes) =
    read_features<District>("{folder}/districts.geojson", "districts.geojson", "district", empty)
  held = shapes.zones.held()
  var placed = List<PlacedDistrict>()
  for zone, district in take all {
    placed.push(PlacedDistrict { district, held: held[zone], beyond: shapes.beyond[zone] })
  }

  (placed, take shapes.zones)
}

fn read_fields(path: Path, frame: Frame) -> (List<PlacedField>, Zones) {
  // All that's asked of a field outside the scene is whether it's too small.
  empty = Shapes { zones: no_zones(frame), distant_limit: fields.min_pixels }
  (all, shapes) = read_features<Field>(path, path.display(), "field", empty)
  var placed = List<PlacedField>()
  placed.reserve(all.size)
  for zone, field in take all {
    placed.push(PlacedField { field, beyond: shapes.beyond[zone] })
  }

  (placed, take shapes.zones)
}

pub fn Layout.read(folder: Path, field_list: Path?, frame: Frame) -> Layout {
  (all, district_zones) = read_districts(folder, frame)
  (listed, field_zones) = if field_list is some(path) {
    read_fields(path, frame)
  } else {
    (List<PlacedField>(), no_zones(frame))
  }

  Layout { districts: all, district_zones, fields: listed, field_zones }
}

// The area is all the zones together. What's beyond the scene has no part in it.
pub fn read_watered(path: Path, frame: Frame) -> Zones {
  empty = Shapes { zones: no_zones(frame), distant_limit: 0.0 }
  read_features<Plot>(path, path.display(), "watered plot", empty).1.zones
}
