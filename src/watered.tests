test "plots may have any properties or none, and the same ones as each other" {
  properties = each("", `"properties": null,`, `"properties": 7,`, `"properties": {"name": "A"},`)
  geometry = `{"type": "Polygon", "coordinates": [[[0, 0], [1, 0], [0, 1]]]}`
  feature = "\{{properties} \"geometry\": {geometry}}"
  expect geojson.parse<Plot>("\{\"features\": [{feature}, {feature}]}", _ => {}).size == 2
}
