// The land that's known to have been well watered, as the file that's given by `--watered`
// describes it.
import error
import json
import ./geojson { Feature }

// One piece of the area. Its properties are ignored, so it can't clash with another.
pub data Plot {}

pub Plot is Feature {
  fn from_properties(_properties: json.Node) -> Plot { Plot {} }
  fn identity(self) -> Int? { none }
  fn clash() -> error.Sentence { panic("a plot has no identity") }
}
