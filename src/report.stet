// What the user reads.
import ./references { Reference, References }
import ./surface { Census }

pub fn census_line(census: Census) -> Text {
  "Pixels: {census.land.with_commas()} land, {census.water.with_commas()} open water, "
    + "{census.cloud.with_commas()} cloud, {census.missing.with_commas()} missing or out of range\n"
}

fn reference_line(title: Str, reference: Reference) -> Text {
  pixel = reference.pixel
  "{title} reference: {pixel.temperature.to_fixed(2)} K, greenness {pixel.greenness.to_fixed(2)}, "
    + "at column {reference.column}, row {reference.row}\n"
}

pub fn reference_lines(chosen: References) -> Text {
  reference_line("Wet", chosen.wet) + reference_line("Dry", chosen.dry)
}
