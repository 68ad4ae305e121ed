// Canal districts, read from GeoJSON whose coordinates are the grids' own meters.
import json

// In meters. It's far beyond any projection, and keeps the geometry's arithmetic finite.
const max_coordinate = 1e9

pub data Point { x: F64, y: F64 }

// The first ring is the outline, and any others are holes. A ring's last point joins its first.
pub data Polygon { rings: List<List<Point>> }

// Where a district is along its canal.
pub type Reach = head | middle | tail

pub data District { name: Text, canal: Text, reach: Reach, polygons: List<Polygon> }

fn parse_coordinate(node: json.Node) -> F64 {
  coordinate = node.float()
  if coordinate.abs() > max_coordinate { fail node.error("isn't on the Earth") }
  coordinate
}

fn parse_point(node: json.Node) -> Point {
  Point { x: parse_coordinate(node.item(0)), y: parse_coordinate(node.item(1)) }
}

fn parse_polygon(node: json.Node) -> Polygon {
  Polygon { rings: node.list(min_items: 1, ring => ring.list(min_items: 3, parse_point)) }
}

fn parse_geometry(node: json.Node) -> List<Polygon> {
  match node.at("type").text() {
    "Polygon" => [parse_polygon(node.at("coordinates"))]
    "MultiPolygon" => node.at("coordinates").list(min_items: 1, parse_polygon)
    else => fail node.at("type").error("must be Polygon or MultiPolygon")
  }
}

fn parse_district(feature: json.Node) -> District {
  properties = feature.at("properties")
  reach = properties.at("reach")
  District {
    name: properties.at("name").text(min: 1),
    canal: properties.at("canal").text(min: 1),
    reach: Reach.from_name(reach.text()) else fail reach.error("must be head, middle or tail"),
    polygons: parse_geometry(feature.at("geometry")),
  }
}

pub fn parse(geojson: [u8]) -> List<District> {
  document = json.parse(geojson)
  var districts = List<District>(), names = Set<(Text, Text)>()
  for feature in document.at("features").items() {
    district = parse_district(feature)
    if names.has((district.canal, district.name)) {
      fail feature.error("has the name and canal of an earlier district")
    }

    names.add((district.canal, district.name))
    districts.push(district)
  }

  districts
}

// By the shoelace formula. It measures from the first point, since products of whole coordinates
// would lose the small digits.
fn ring_area(ring: [Point]) -> F64 {
  var twice = 0.0
  for i in 2..ring.size {
    (origin, a, b) = (ring[0], ring[i - 1], ring[i])
    twice += (a.x - origin.x) * (b.y - origin.y) - (b.x - origin.x) * (a.y - origin.y)
  }

  twice.abs() / 2.0
}

// In square meters.
pub fn District.area(self) -> F64 {
  var area = 0.0
  for polygon in @polygons {
    for index, ring in polygon.rings {
      area += if index == 0 { ring_area(ring) } else { -ring_area(ring) }
    }
  }

  area
}
