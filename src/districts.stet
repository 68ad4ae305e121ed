// Canal districts, as districts.geojson describes them.
import error
import json
import ./geojson { Feature }
import ./zones { Beyond }

// Where a district is along its canal.
pub type Reach = head | middle | tail

pub data District { name: Text, canal: Text, reach: Reach }

// A district, and how it lies on the scene. `held` is the scene's pixels in its boundary, even
// those that an earlier district has.
pub data PlacedDistrict { district: District, held: Int, beyond: Beyond }

pub District is Feature {
  fn from_properties(properties: json.Node) -> District {
    reach = properties.at("reach")
    District {
      name: properties.at("name").text(min: 1),
      canal: properties.at("canal").text(min: 1),
      reach: Reach.from_name(reach.text()) else fail reach.error("must be head, middle or tail"),
    }
  }

  fn identity(self) -> (Text, Text)? { (@canal, @name) }
  fn clash() -> error.Sentence { "has the name and canal of an earlier district" }
}
