// The tests in this folder run the real main on a simulated machine, and each file has one subject.
// A test describes its input as a `TestScene`, and passes that to `with_scene`. The grids are
// `painted` by a function, or drawn as a `plot`.
import server/scenarios { read_file, write_file }
import ../grid { Frame }
import ../main
import ../samples { cloud, dry_soil, gap, lake, summer_json, thirsty_crop, watered_crop }
import ../surface { Pixel }
import ./shapes { Ring, box, collection, district, feature }

// The pixels are in reading order.
pub data Grids { frame: Frame, pixels: List<Pixel> }

// The districts and the fields are GeoJSON features. With no fields, or no watered plots, that file
// isn't written.
pub data TestScene {
  grids: Grids,
  districts: List<Text>,
  weather: Text = summer_json,
  fields: List<Text> = [],
  watered: List<Ring> = [],
}

pub const grid_names = ["temperature", "greenness", "reflectance"]

// The .flt file of each of `grid_names`.
pub fn Grids.files(self) -> [List<u8>; 3] {
  [
    samples.encode(@pixels.map(pixel => pixel.temperature)),
    samples.encode(@pixels.map(pixel => pixel.greenness)),
    samples.encode(@pixels.map(pixel => pixel.reflectance)),
  ]
}

pub fn write_scene(scene: TestScene, folder: Str = "scene") {
  for at, bytes in scene.grids.files() {
    write_file("{folder}/{grid_names[at]}.flt", bytes)
    write_file("{folder}/{grid_names[at]}.hdr", scene.grids.frame.header_text())
  }

  write_file("{folder}/weather.json", scene.weather)
  write_file("{folder}/districts.geojson", collection(scene.districts))
  if not scene.fields.is_empty() { write_file("fields.geojson", collection(scene.fields)) }
  if not scene.watered.is_empty() {
    plots = scene.watered.map(ring => feature(`"name": "Plot"`, [ring]))
    write_file("watered.geojson", collection(plots))
  }
}

// Takes the steps on a simulated machine that has this scene's files.
pub fn with_scene(scene: TestScene, steps: fn()) {
  main.on_simulated_machine(() => {
    write_scene(scene)
    steps()
  })
}

pub fn edit_file(path: Str, from: Str, to: Str) {
  text = read_file(path) else panic("there's such a file")
  expect text.contains(from)
  write_file(path, text.replace(from, to))
}

// The size is the valley's, unless it's given. Each pixel is a hectare, so a millimeter on it is
// 10 m³.
pub fn painted(pixel_at: fn(Int, Int) -> Pixel, columns: Int = 30, rows: Int = 12) -> Grids {
  Grids {
    frame: Frame { columns, rows, west: 0.0, south: 0.0, cell_size: 100.0 },
    pixels: List.filled_by(columns * rows, at => pixel_at(at % columns, at / columns)),
  }
}

// From west to east, there are ten columns each of watered crop, thirsty crop and dry soil. The
// soil's eastern edge has a lake, a cloud and a gap.
pub fn valley_pixel(column: Int, row: Int) -> Pixel {
  if column == 29 and row < 3 { return [lake, cloud, gap][row] }
  [watered_crop, thirsty_crop, dry_soil][column / 10]
}

// Each of its three kinds of land is a district.
pub const valley = TestScene {
  grids: painted(valley_pixel),
  districts: [
    district("Upper", "Main", "head", [box(0, 0, 1000, 1200)]),
    district("Lower", "Main", "tail", [box(1000, 0, 2000, 1200)]),
    district("Fallow", "East", "middle", [box(2000, 0, 3000, 1200)]),
  ],
}

pub const overcast_valley = TestScene { ..valley, grids: painted((_, _) => cloud) }

// A mark, and the temperature, greenness and reflectance that it stands for. Marks are of the same
// kind in every plot:
//
//     a, b, c    crops, from the coolest to the warmest
//     . 1 2      bare ground
//     ~ # ?      open water, cloud or shadow, and gaps
//
// Most plots are cases from tickets. A case's files have to be text, so its numbers were nudged
// until their bytes were valid UTF-8. That's the only reason for 323.5976 K in place of 323.6.
pub type Legend = List<(u8, F32, F32, F32)>

// Draws 20 by 20 pixels of 10 m. Each band is a row of marks and how many times it's repeated, from
// north to south.
pub fn plot(legend: Legend, bands: [(Str, Int)]) -> Grids {
  kinds = Map.of(legend, ((mark, temperature, greenness, reflectance)) => {
    (mark, Pixel { temperature, greenness, reflectance })
  })

  marks = bands.flat_map(((row, count)) => copy row.repeat(count).bytes)
  expect marks.size == 400
  expect kinds.all((mark, pixel) => mark == '#' or mark.is_letter() == (pixel.greenness >= 0.3))
  Grids {
    frame: Frame { columns: 20, rows: 20, west: 0.0, south: 0.0, cell_size: 10.0 },
    pixels: marks.map(mark => kinds.get(mark) else panic("the legend has each mark")),
  }
}

// Districts for the two halves of a plot, from `south` to `north` meters.
pub fn upper_and_lower(south: Int, north: Int) -> List<Text> {
  [
    district("Upper", "Main", "head", [box(0, south, 100, north)]),
    district("Lower", "Main", "tail", [box(100, south, 200, north)]),
  ]
}

// Likewise for a plot's ten southern rows.
pub const head_and_tail: List<Text> = [
  district("Head", "North", "head", [box(0, 0, 100, 100)]),
  district("Tail", "North", "tail", [box(100, 0, 200, 100)]),
]

// A plot for those districts, with soil and a watered crop north of them.
pub const thirsty_tail: List<(Str, Int)> = [
  ("....................", 5),
  ("aaaaaaaaaaaaaaaaaaaa", 5),
  ("bbbbbbbbbbcccccccccc", 10),
]

// Two legends that several subjects share.
pub const hillside: Legend = [
  ('.', 323.5976, 0.15637255, 0.15637255),  // dark soil
  ('1', 323.5976, 0.15637255, 0.36035827),  // pale soil that's just as hot
  ('a', 299.5976, 0.7200031, 0.19995068),   // a watered crop
  ('b', 299.5976, 0.8600025, 0.18000078),   // a greener one that's just as cool
  ('c', 301.65, 0.7998027, 0.19000153),     // Upper's crop
  ('d', 305.5976, 0.7504902, 0.19995068),   // Lower's, in some cases
  ('e', 305.65, 0.7504902, 0.19995068),     // and in the others
  ('f', 311.5976, 0.6254902, 0.23998974),   // one that's too thin to be a candidate
  ('~', 297.5976, 0.04998767, 0.04998767),
  ('#', 279.5976, 0.04998767, 0.65),
  ('?', 305.5976, 0.0, 0.19995068),  // a gap, if the mark for one is 0
]

// The twelve rows that a hillside's references come from.
pub const hilltop: List<(Str, Int)> = [
  ("....................", 4),
  ("11111111111111111111", 2),
  ("aaaaaaaaaaaaaaaaaaaa", 2),
  ("bbbbbbbbbbbbbbbbbbbb", 2),
  ("ffffffffffffffffffff", 2),
]

pub const basin: Legend = [
  ('.', 325.21817, 0.15637255, 0.28028014),  // dry soil
  ('1', 323.49905, 0.19995068, 0.27051452),  // a withered field
  ('a', 299.49167, 0.84033394, 0.19000153),  // a watered crop
  ('b', 301.60254, 0.84033394, 0.19000153),  // one that's nearly so
  ('c', 313.17093, 0.7504902, 0.19995068),   // a thirsty one
  ('~', 295.20218, -0.2511134, 0.04998767),
  ('#', 279.20218, 0.093688, 0.6254902),
]
