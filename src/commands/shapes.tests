// Writes GeoJSON for the tests in this folder.
import random

// Corners, in meters east and north of the scene's southwest corner.
pub type Ring = List<(Int, Int)>

pub fn box(west: Int, south: Int, east: Int, north: Int) -> Ring {
  [(west, south), (east, south), (east, north), (west, north)]
}

// Its corners fall on the valley's pixels' centers and edges, up to 1 km beyond each of its sides.
pub fn draw_ring(edit rng: random.Rng) -> Ring {
  List.filled_by(3 + rng.below(3), _ => (50 * rng.below(101) - 1000, 50 * rng.below(65) - 1000))
}

fn array(items: [Text]) -> Text { "[{items.join(", ")}]" }

// `properties` is what's between their braces. There's a polygon for each of `parts`, and `holes`
// are cut from each. For a grid that's too fine for whole meters, corners can be in another `unit`.
pub fn feature(properties: Str, parts: [Ring], holes: [Ring] = [], unit: F64 = 1.0) -> Text {
  polygons = parts.map(outline => array(([outline] + holes).map(ring => {
    array(ring.map(((x, y)) => "[{unit * F64(x)}, {unit * F64(y)}]"))
  })))

  (kind, coordinates) = if polygons is [only] {
    ("Polygon", only)
  } else {
    ("MultiPolygon", array(polygons))
  }

  """
    \{"properties": \{{properties}},
     "geometry": \{"type": "{kind}", "coordinates": {coordinates}}}
    """
}

pub fn district(
  name: Str,
  canal: Str,
  reach: Str,
  parts: [Ring],
  holes: [Ring] = [],
  unit: F64 = 1.0,
) -> Text {
  feature(
    "\"name\": \"{name}\", \"canal\": \"{canal}\", \"reach\": \"{reach}\"",
    parts,
    holes,
    unit,
  )
}

pub fn collection(features: [Text]) -> Text { "\{\"features\": {array(features)}}" }
