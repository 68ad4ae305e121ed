// Canal districts, read from GeoJSON whose coordinates are the grids' own meters.
import json

// In meters. It's far beyond any projection, and keeps the geometry's arithmetic finite.
pub const max_coordinate = 1e9

pub data Point { x: F64, y: F64 }

// The first ring is the outline, and any others are holes. A ring's last point joins its first.
pub data Polygon { rings: List<List<Point>> }

// Where a district is along its canal.
pub type Reach = head | middle | tail

// A district's area in square meters, and the box around its outlines.
pub data Footprint { area: F64, west: F64, east: F64, south: F64, north: F64 }

pub data District { name: Text, canal: Text, reach: Reach, footprint: Footprint }

fn parse_coordinate(node: json.Node) -> F64 {
  coordinate = node.float()
  if coordinate.abs() > max_coordinate { fail node.error("isn't on the Earth") }
  coordinate
}

fn parse_point(node: json.Node) -> Point {
  Point { x: parse_coordinate(node.item(0)), y: parse_coordinate(node.item(1)) }
}

fn parse_polygon(node: json.Node) -> Polygon {
  Polygon { rings: node.list(min_items: 1, ring => ring.list(min_items: 3, parse_point)) }
}

fn parse_geometry(node: json.Node) -> List<Polygon> {
  match node.at("type").text() {
    "Polygon" => [parse_polygon(node.at("coordinates"))]
    "MultiPolygon" => node.at("coordinates").list(min_items: 1, parse_polygon)
    else => fail node.at("type").error("must be Polygon or MultiPolygon")
  }
}

fn parse_district(
  feature: json.Node,
  footprint_of: fn(json.Node) -> Footprint fails json.Error,
) -> District {
  properties = feature.at("properties")
  reach = properties.at("reach")
  District {
    name: properties.at("name").text(min: 1),
    canal: properties.at("canal").text(min: 1),
    reach: Reach.from_name(reach.text()) else fail reach.error("must be head, middle or tail"),
    footprint: footprint_of(feature.at("geometry")),
  }
}

// `footprint_of` is given each feature's geometry in turn.
pub fn parse_features(
  geojson: [u8],
  footprint_of: fn(json.Node) -> Footprint fails json.Error,
) -> List<District> {
  document = json.parse(geojson)
  var districts = List<District>(), names = Set<(Text, Text)>()
  for feature in document.at("features").items() {
    district = parse_district(feature, footprint_of)
    if names.has((district.canal, district.name)) {
      fail feature.error("has the name and canal of an earlier district")
    }

    names.add((district.canal, district.name))
    districts.push(district)
  }

  districts
}

// The polygons aren't kept. Each district's are given to `add_shape` in turn.
pub fn parse(geojson: [u8], add_shape: fn([Polygon])) -> List<District> {
  parse_features(geojson, geometry => {
    polygons = parse_geometry(geometry)
    add_shape(polygons)
    Footprint.of(polygons)
  })
}

// By the shoelace formula. It measures from the first point, since products of whole coordinates
// would lose the small digits.
fn ring_area(ring: [Point]) -> F64 {
  var twice = 0.0
  for i in 2..ring.size {
    (origin, a, b) = (ring[0], ring[i - 1], ring[i])
    twice += (a.x - origin.x) * (b.y - origin.y) - (b.x - origin.x) * (a.y - origin.y)
  }

  twice.abs() / 2.0
}

pub fn Footprint.of(polygons: [Polygon]) -> Footprint {
  far = F64.infinity()
  var area = 0.0, west = far, east = -far, south = far, north = -far
  for polygon in polygons {
    for index, ring in polygon.rings {
      area += if index == 0 { ring_area(ring) } else { -ring_area(ring) }
    }

    for point in polygon.rings[0] {
      (west, east) = (min(west, point.x), max(east, point.x))
      (south, north) = (min(south, point.y), max(north, point.y))
    }
  }

  Footprint { area, west, east, south, north }
}
