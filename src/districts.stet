// Canal districts, read from GeoJSON whose coordinates are the grids' own meters.
import json

// In meters. It's far beyond any projection, and keeps the geometry's arithmetic finite.
pub const max_coordinate = 1e9

pub data Point { x: F64, y: F64 }

// The first ring is the outline, and any others are holes. A ring's last point joins its first.
pub data Polygon { rings: List<List<Point>> }

// Where a district is along its canal.
pub type Reach = head | middle | tail

pub data District { name: Text, canal: Text, reach: Reach }

fn parse_coordinate(node: json.Node) -> F64 {
  coordinate = node.float()
  if coordinate.abs() > max_coordinate { fail node.error("isn't on the Earth") }
  coordinate
}

fn parse_point(node: json.Node) -> Point {
  Point { x: parse_coordinate(node.item(0)), y: parse_coordinate(node.item(1)) }
}

fn parse_polygon(node: json.Node) -> Polygon {
  Polygon { rings: node.list(min_items: 1, ring => ring.list(min_items: 3, parse_point)) }
}

fn parse_geometry(node: json.Node) -> List<Polygon> {
  match node.at("type").text() {
    "Polygon" => [parse_polygon(node.at("coordinates"))]
    "MultiPolygon" => node.at("coordinates").list(min_items: 1, parse_polygon)
    else => fail node.at("type").error("must be Polygon or MultiPolygon")
  }
}

fn parse_district(feature: json.Node) -> District {
  properties = feature.at("properties")
  reach = properties.at("reach")
  District {
    name: properties.at("name").text(min: 1),
    canal: properties.at("canal").text(min: 1),
    reach: Reach.from_name(reach.text()) else fail reach.error("must be head, middle or tail"),
  }
}

// `read_geometry` is given each feature's geometry in turn.
pub fn parse_features(
  geojson: [u8],
  read_geometry: fn(json.Node) fails json.Error,
) -> List<District> {
  document = json.parse(geojson)
  var districts = List<District>(), names = Set<(Text, Text)>()
  for feature in document.at("features").items() {
    district = parse_district(feature)
    read_geometry(feature.at("geometry"))
    if names.has((district.canal, district.name)) {
      fail feature.error("has the name and canal of an earlier district")
    }

    names.add((district.canal, district.name))
    districts.push(district)
  }

  districts
}

// The polygons aren't kept. Each district's are given to `add_shape` in turn.
pub fn parse(geojson: [u8], add_shape: fn([Polygon])) -> List<District> {
  parse_features(geojson, geometry => add_shape(parse_geometry(geometry)))
}
