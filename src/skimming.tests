import sim
import ./districts { District }

data Parsed { districts: List<District>, shapes: List<List<Polygon>> }

fn parsed_plainly(text: [u8]) -> Parsed? {
  var shapes = List<List<Polygon>>()
  all = geojson.parse<District>(text, polygons => shapes.push(copy polygons)) catch _ {
    return none
  }

  Parsed { districts: all, shapes }
}

fn skimmed(text: [u8], piece_size: Size) -> Parsed? {
  var skimmer = Skimmer.new(), shapes = List<List<Polygon>>(), done = 0
  for start in 0..text.size by piece_size {
    end = min(start + piece_size, text.size)
    done += skimmer.add(text[done..end], polygons => shapes.push(copy polygons))
  }

  if done < text.size { return none }
  Parsed { districts: try skimmer.finish<District>(), shapes }
}

fn any_digits(count: Int) -> Text { List.filled_by(count, _ => "{Sim.below(10)}").join("") }

fn any_number() -> Text {
  whole = sim.one_of(["0", "{1 + Sim.below(9)}{any_digits(Sim.below(7))}"])
  fraction = sim.one_of(["", ".{any_digits(1 + Sim.below(22))}"])
  sim.one_of(["", "-"]) + whole + fraction + sim.one_of(["", "", "", "e-3", "E+1", "e02"])
}

fn any_list(least: Int, item: fn() -> Text) -> Text {
  space = sim.one_of(["", " ", "\r\n\t"])
  "[{space}{List.filled_by(least + Sim.below(2), _ => item()).join("{space},{space}")}{space}]"
}

fn any_polygon() -> Text {
  any_list(1, () => any_list(3, () => any_list(2, any_number)))
}

fn any_feature(index: Int) -> Text {
  geometry = if Sim.below(2) == 0 {
    `"type": "Polygon", "coordinates" : ` + any_polygon()
  } else {
    `"coordin\u0061tes":` + any_list(1, any_polygon) + `,"type":"MultiPolygon"`
  }

  name = sim.one_of(["a", `\"coordinates\": [`, `\\`, `é\u00e9`])
  properties = "\"name\": \"{name}{index}\", \"canal\": \"{name}\", \"reach\": \"tail\""
  "\{\"properties\": \{{properties}}, \"geometry\": \{{geometry}}}"
}

fn any_collection() -> Text {
  "\{\"features\": [{List.filled_by(Sim.below(3), any_feature).join(",")}]}"
}

test "an ordinary file is read as the plain parser reads it, in pieces of any size" (size: u8) {
  text = any_collection()
  trace(text)
  expect skimmed(text, Int(size) + 1) is some(found) and found == parsed_plainly(text)
}

test "a damaged file is given up on, or else read as the plain parser reads it" (size: u8) {
  text = any_collection()
  for _ in 0..20 {
    at = Sim.below(text.size)
    patch = sim.one_of(["", "0", "9999999999", "-", ".", "e", "+", ",", "[", "]", "\"", "\\", " "])
    damaged = concat([text.bytes[..at], patch, text.bytes[at + Sim.below(2)..]])
    trace(damaged.utf8_lossy())
    if skimmed(damaged, Int(size) + 50) is some(found) { expect found == parsed_plainly(damaged) }
  }
}

const triangle = `
  {"features": [{"properties": {"name": "a", "canal": "b", "reach": "head"},
    "geometry": {"type": "Polygon", "coordinates": [[[0, 0], [1, 0], [0, 1]]]}}]}
  `

test "coordinates that aren't a district's, or don't suit its type, are never taken for it" {
  expect skimmed(triangle, 1000) is not none
  stray = triangle.replace(`"name"`, `"coordinates": [[[5, 5], [6, 5], [5, 6]]], "name"`)
  text = each(
    stray,
    stray.replace(
      `"coordinates": [[[0, 0], [1, 0], [0, 1]]]`,
      each(`"coordinates": 0`, `"coordin\u0061tes": 0`),
    ),
    triangle.replace("]]]}}]", `]]]}}], "coordinates": [[[5, 5], [6, 5], [5, 6]]]`),
    triangle.replace("Polygon", "MultiPolygon"),
    triangle.replace(", [0, 1]", ""),
    triangle.replace("]]]", "]]].0"),
  )
  expect skimmed(text, 1000) is none
}
