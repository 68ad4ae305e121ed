// Fields, as the list that's given by `--fields` describes them.
import error
import json
import ./geojson { Feature }
import ./zones { Beyond }

// A field with fewer pixels is nearly all edge, and shows its neighbors' heat as much as its own.
pub const min_pixels = 4.0

// Which of a field's land is crop. `expected` holds the least greenness of a healthy one.
pub type Planting = as_seen | expected(F32) | not_irrigated

pub data Field { name: Text, planting: Planting }

// A field, and its pixels beyond the scene. At least `min_pixels` of them were counted, if it has
// that many.
pub data PlacedField { field: Field, beyond: Beyond }

fn parse_name(node: json.Node) -> Text {
  if node.value() is :number(written) {
    // A parcel's number can be too long for an Int.
    if written.bytes.all(byte => byte.is_digit()) { return written }
    return "{node.decimal(Int.min_value(), Int.max_value(), places: 0)}"
  }

  node.text(min: 1)
}

fn parse_greenness(node: json.Node) -> F32? {
  greenness = try node.opt_float()
  if not (0.3 <= greenness <= 1.0) { fail node.error("must be from 0.3 to 1") }
  F32(greenness)
}

fn parse_planting(properties: json.Node) -> Planting {
  expected = parse_greenness(properties.at("expected_greenness"))
  if properties.at("irrigated").opt_bool() == false { return :not_irrigated }
  if expected is some(greenness) { :expected(greenness) } else { :as_seen }
}

pub Field is Feature {
  fn from_properties(properties: json.Node) -> Field {
    Field { name: parse_name(properties.at("name")), planting: parse_planting(properties) }
  }

  fn identity(self) -> Text? { @name }
  fn clash() -> error.Sentence { "has the name of an earlier field" }
}
