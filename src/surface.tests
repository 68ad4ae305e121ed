import ./candidates { Extremes }
import ./finder { Finder }
import ./grid { Rows }
import ./samples { cloud, dry_soil, gap, lake, summer_air, thirsty_crop, watered_crop }

// Counts some rows of a scene that's one pixel wide.
fn census_in(pixels: [Pixel], rows: Rows) -> Census {
  var finder = Finder.new(1, pixels.size, summer_air, Extremes.all())
  finder.search(rows, (row, edit into) => samples.fill_line(edit into, [pixels[row]]))
  finder.census
}

fn census_of(pixel: Pixel) -> Census { census_in([pixel], Rows { start: 0, end: 1 }) }

test "crops and soil are land, even pale sand and flooded rice" {
  sand = Pixel { temperature: 322.0, greenness: 0.08, reflectance: 0.4 }
  rice = Pixel { temperature: 298.0, greenness: 0.3, reflectance: 0.08 }
  expect census_of(each(watered_crop, thirsty_crop, dry_soil, sand, rice)) == Census { land: 1 }
}

test "thick, thin and high clouds are cloud, even where a crop shows through" {
  thin = Pixel { temperature: 297.0, greenness: 0.7, reflectance: 0.33 }
  high = Pixel { temperature: 285.0, greenness: 0.7, reflectance: 0.22 }
  warm = Pixel { temperature: 306.0, greenness: -0.02, reflectance: 0.5 }
  expect census_of(each(cloud, thin, high, warm)) == Census { cloud: 1 }
}

test "a crop in a cloud's shadow counts as cloud" {
  expect census_of(Pixel { ..watered_crop, reflectance: 0.07 }) == Census { cloud: 1 }
}

test "clear and muddy water are water" {
  muddy = Pixel { temperature: 301.0, greenness: 0.07, reflectance: 0.09 }
  expect census_of(each(lake, muddy)) == Census { water: 1 }
}

test "a pixel with any number that's missing or out of range is missing" {
  pixel = each(
    gap,
    Pixel { ..watered_crop, greenness: F32.nan() },
    Pixel { ..watered_crop, reflectance: F32.nan() },
    Pixel { ..watered_crop, temperature: 27.0 },
    Pixel { ..watered_crop, temperature: F32.infinity() },
    Pixel { ..watered_crop, greenness: 8000.0 },
    Pixel { ..watered_crop, reflectance: 20.0 },
    Pixel { ..watered_crop, reflectance: -0.1 },
  )
  expect census_of(pixel) == Census { missing: 1 }
}

test "rows are counted pixel by pixel" {
  pixels = [lake, dry_soil, cloud, watered_crop, gap, lake]
  expect pixels.map(pixel => census_of(pixel).land) == [0, 1, 0, 1, 0, 0]
  expect census_in(pixels, Rows { start: 1, end: 6 })
    == Census { land: 2, water: 1, cloud: 1, missing: 1 }
}

fn kind_of(temperature: F32, greenness: F32, reflectance: F32) -> Str {
  census = census_of(Pixel { temperature, greenness, reflectance })
  ["land", "water", "cloud", "missing"][census.water + 2 * census.cloud + 3 * census.missing]
}

// Each pair is on the two sides of a limit in NOTES.md. The air is at 303.15 K.
test kind_of {
  150.0, 0.5, 0.2    => "cloud"
  149.99, 0.5, 0.2   => "missing"
  399.99, 0.5, 0.2   => "land"
  400.0, 0.5, 0.2    => "missing"
  310.0, 1.0, 0.2    => "land"
  310.0, 1.001, 0.2  => "missing"
  310.0, -1.0, 0.2   => "water"
  310.0, -1.001, 0.2 => "missing"
  310.0, 0.2, 0.0    => "land"
  310.0, 0.2, -0.001 => "missing"
  310.0, 0.2, 1.0    => "cloud"
  310.0, 0.2, 1.001  => "missing"
  310.0, 0.5, 0.45   => "cloud"
  310.0, 0.5, 0.449  => "land"
  288.15, 0.5, 0.2   => "cloud"
  288.16, 0.5, 0.2   => "land"
  300.0, 0.5, 0.3    => "cloud"
  300.0, 0.5, 0.299  => "land"
  303.15, 0.5, 0.4   => "cloud"
  303.16, 0.5, 0.4   => "land"
  310.0, 0.4, 0.05   => "cloud"
  310.0, 0.399, 0.05 => "land"
  310.0, 0.8, 0.099  => "cloud"
  310.0, 0.8, 0.1    => "land"
  310.0, -0.001, 0.2 => "water"
  310.0, 0.0, 0.2    => "land"
  310.0, 0.099, 0.05 => "water"
  310.0, 0.1, 0.05   => "land"
  310.0, 0.05, 0.099 => "water"
  310.0, 0.05, 0.1   => "land"
}
