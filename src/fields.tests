// Reads a list with a field for each of these sets of properties.
fn parsed(all: [Str]) -> List<Field> {
  geometry = `{"type": "Polygon", "coordinates": [[[0, 0], [1, 0], [0, 1]]]}`
  features = all.map(properties => "\{\"properties\": \{{properties}}, \"geometry\": {geometry}}")
  geojson.parse<Field>("\{\"features\": [{features.join(", ")}]}", _ => {})
}

fn refusal(all: [Str]) -> Text {
  _ = parsed(all) catch e { return "{e}" }
  "accepted"
}

test "a name is text, or a whole number of any length" {
  (written, name) = each(
    (`"017"`, "017"),
    (`" "`, " "),
    ("17", "17"),
    ("17.0", "17"),
    ("1.7e1", "17"),
    ("-3", "-3"),
    ("123456789012345678901234567890", "123456789012345678901234567890"),
  )
  expect parsed([`"name": ` + written]) == [Field { name, planting: :as_seen }]
}

test "a name that's absent, empty or of another kind is refused" {
  name = `"name": ` + each("null", `""`, "1.5", "true", "[1]")
  expect refusal([each(`"id": 1`, name[..])]).starts_with(`"features[0].properties.name": `)
}

test "a number is the same name as its text" {
  expect refusal([`"name": 17`, `"name": "017"`, each(`"name": "17"`, `"name": 17.0`)])
    == `"features[2]": has the name of an earlier field`
}

test "null means absent, and a field that isn't irrigated expects nothing" {
  (properties, planting): (Str, Planting) = each(
    (`"owner": [1], "irrigated": null, "expected_greenness": null`, :as_seen),
    (`"irrigated": true`, :as_seen),
    (`"expected_greenness": 0.3`, :expected(0.3)),
    (`"expected_greenness": 1, "irrigated": true`, :expected(1.0)),
    (`"expected_greenness": 0.8, "irrigated": false`, :not_irrigated),
  )
  expect parsed([`"name": "a", ` + properties]) == [Field { name: "a", planting }]
}

test "a wrong greenness is refused, even where it wouldn't be used" {
  greenness = each("0.2999999999", "1.0000000001", "70", `"0.7"`, "true")
  irrigated = each("true", "false")
  expect refusal(["\"name\": 1, \"irrigated\": {irrigated}, \"expected_greenness\": {greenness}"])
    .starts_with(`"features[0].properties.expected_greenness": `)
}

test "irrigated has to be true or false" {
  expect refusal([`"name": 1, "irrigated": ` + each("0", `"false"`, `""`)])
    .starts_with(`"features[0].properties.irrigated": `)
}
