import ./geojson { Polygon }

const sample = `
  {"type": "FeatureCollection", "features": [
    {"type": "Feature", "properties": {"name": "Upper", "canal": "Main", "reach": "head", "id": 7},
     "geometry": {"type": "Polygon", "coordinates": [
       [[0, 0], [100, 0], [100, 100, 12.5], [0, 100], [0, 0]],
       [[10, 10], [20, 10], [20, 20], [10, 20], [10, 10]]]}},
    {"type": "Feature", "properties": {"name": "Lower", "canal": "Main", "reach": "tail"},
     "geometry": {"type": "MultiPolygon", "coordinates": [
       [[[200, 0], [200, 30], [240, 0]]],
       [[[300, 0], [310, 0], [310, 10], [300, 10], [300, 0]]]]}}]}
  `

test "districts are read with their holes and parts" {
  var shapes = List<List<Polygon>>()
  expect geojson.parse<District>(sample, polygons => shapes.push(copy polygons)) == [
    District { name: "Upper", canal: "Main", reach: :head },
    District { name: "Lower", canal: "Main", reach: :tail },
  ]

  corners = shapes.map(
    parts => parts.map(part => part.rings.map(ring => (ring.size, ring[2].x, ring[2].y)))
  )
  expect corners
    == [[[(5, 100.0, 100.0), (5, 20.0, 20.0)]], [[(3, 240.0, 0.0)], [(5, 310.0, 10.0)]]]
}

fn refusal(text: Str) -> Text {
  _ = geojson.parse<District>(text, _ => {}) catch e { return "{e}" }
  "accepted"
}

test "a bad district is refused with its place in the file" {
  (good, bad, message) = each(
    (`"tail"`, `"end"`, `"features[1].properties.reach": must be head, middle or tail`),
    (`"Lower"`, `"Upper"`, `"features[1]": has the name and canal of an earlier district`),
    (`"Polygon"`, `"Point"`, `"features[0].geometry.type": must be Polygon or MultiPolygon`),
    ("240", "1e300", `"features[1].geometry.coordinates[0][0][2][0]": isn't on the Earth`),
  )
  expect refusal(sample.replace(good, bad)) == message
}

test "a ring needs three points, and a point two numbers" {
  expect refusal(sample.replace(", [240, 0]", each("", ", [240]")))
    .starts_with(`"features[1].geometry`)
}

test "two canals may each have a district of the same name" {
  expect refusal(sample.replace(`"Lower", "canal": "Main"`, `"Upper", "canal": "East"`))
    == "accepted"
}
