// Features with polygons, read from GeoJSON whose coordinates are the grids' own meters.
import error
import json

// In meters. It's far beyond any projection, and keeps the geometry's arithmetic finite.
pub const max_coordinate = 1e9

pub data Point { x: F64, y: F64 }

// The first ring is the outline, and any others are holes. A ring's last point joins its first.
pub data Polygon { rings: List<List<Point>> }

fn parse_coordinate(node: json.Node) -> F64 {
  coordinate = node.float()
  if coordinate.abs() > max_coordinate { fail node.error("isn't on the Earth") }
  coordinate
}

fn parse_point(node: json.Node) -> Point {
  Point { x: parse_coordinate(node.item(0)), y: parse_coordinate(node.item(1)) }
}

fn parse_polygon(node: json.Node) -> Polygon {
  Polygon { rings: node.list(min_items: 1, ring => ring.list(min_items: 3, parse_point)) }
}

fn parse_geometry(node: json.Node) -> List<Polygon> {
  match node.at("type").text() {
    "Polygon" => [parse_polygon(node.at("coordinates"))]
    "MultiPolygon" => node.at("coordinates").list(min_items: 1, parse_polygon)
    else => fail node.at("type").error("must be Polygon or MultiPolygon")
  }
}

// What a feature's properties describe.
pub trait Feature: Owned {
  type Identity: Key + Copy + Owned

  from_properties(properties: json.Node) -> Self fails json.Error

  // No two in a file may have the same identity, if they have one. `clash` is the reason to give if
  // they do.
  identity(self) -> Self.Identity?
  clash() -> error.Sentence
}

// `read_geometry` is given each feature's geometry in turn.
pub fn parse_features<T: Feature>(
  text: [u8],
  read_geometry: fn(json.Node) fails json.Error,
) -> List<T> {
  document = json.parse(text)
  var all = List<T>(), identities = Set<T.Identity>()
  for node in document.at("features").items() {
    feature = T.from_properties(node.at("properties"))
    read_geometry(node.at("geometry"))
    if feature.identity() is some(identity) and not identities.add(identity) {
      fail node.error(T.clash())
    }

    all.push(feature)
  }

  all
}

// The polygons aren't kept. Each feature's are given to `add_shape` in turn.
pub fn parse<T: Feature>(text: [u8], add_shape: fn([Polygon])) -> List<T> {
  parse_features<T>(text, geometry => add_shape(parse_geometry(geometry)))
}
