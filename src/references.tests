import random
import ./candidates { Extremes, count_in_bins, extremes_of }
import ./finder { Finder }
import ./grid { Rows }
import ./pool { Place }
import ./samples { cloud, dry_soil, gap, lake, summer_air, thirsty_crop, watered_crop }
import ./surface { Pixel }
import ./watered { Unfit, area_of }

const columns = 24
const rows = 16

// The west half is one pixel, and the east half another.
fn halves(west: Pixel, east: Pixel) -> List<Pixel> {
  List.filled_by(columns * rows, at => if at % columns < columns / 2 { west } else { east })
}

fn Finder.search_in(edit self, pixels: [Pixel], width: Size, start: Size, end: Size) {
  @search(Rows { start, end }, (row, edit into) => {
    samples.fill_line(edit into, pixels[row * width..][..width])
  })
}

fn choose_from(pixels: [Pixel], width: Size = columns, given: Area? = none) -> References {
  var finder = Finder.new(width, pixels.size / width, summer_air, Extremes.all())
  finder.search_in(pixels, width, 0, pixels.size / width)
  choose(finder.candidates, given)
}

test "the references are the cool crop and the hot soil" {
  chosen = choose_from(halves(watered_crop, dry_soil))
  expect (chosen.wet.mean(), chosen.wet.first) == (watered_crop, Place { column: 2, row: 2 })
  expect (chosen.dry.mean(), chosen.dry.first) == (dry_soil, Place { column: 12, row: 2 })
  expect (chosen.wet.count, chosen.dry.count) == (120, 120)
}

test "cloud, water, shadow and gaps never stand in for a missing reference" {
  thin_cloud = Pixel { temperature: 297.0, greenness: 0.7, reflectance: 0.33 }
  shadow = Pixel { temperature: 295.0, greenness: 0.8, reflectance: 0.07 }
  warm_water = Pixel { temperature: 312.0, greenness: -0.05, reflectance: 0.15 }
  other = each(cloud, thin_cloud, shadow, lake, warm_water, gap)
  expect choose_from(halves(other, dry_soil)) fails Refusal.too_few_wet(0)
  expect choose_from(halves(watered_crop, other)) fails Refusal.too_few_dry(0)
}

test "a reference may be right at the limits of greenness and reflectance, but not past them" {
  wet = Pixel { ..watered_crop, greenness: 0.65, reflectance: 0.12 }
  dry = Pixel { ..dry_soil, greenness: 0.25, reflectance: 0.12 }
  chosen = choose_from(halves(wet, dry))
  expect (chosen.wet.mean(), chosen.dry.mean()) == (wet, dry)
  for past in [Pixel { ..wet, greenness: 0.649 }, Pixel { ..wet, reflectance: 0.119 }] {
    expect choose_from(halves(past, dry)) fails Refusal.too_few_wet(0)
  }

  for past in [Pixel { ..dry, greenness: 0.251 }, Pixel { ..dry, reflectance: 0.119 }] {
    expect choose_from(halves(wet, past)) fails Refusal.too_few_dry(0)
  }
}

test "a few faulty pixels don't set the scale" {
  var pixels = halves(watered_crop, dry_soil)
  pixels[5 * columns + 5].temperature = 290.0
  pixels[5 * columns + 15].temperature = 390.0
  chosen = choose_from(pixels)
  expect (chosen.wet.mean(), chosen.dry.mean()) == (watered_crop, dry_soil)
}

test "a contrast of 5 K is enough, and less is refused" {
  _ = choose_from(halves(watered_crop, Pixel { ..dry_soil, temperature: 305.0 }))
  expect choose_from(halves(watered_crop, Pixel {
    ..dry_soil,
    temperature: 304.75,
  })) fails Refusal.low_contrast(contrast) and contrast == 4.75

  expect choose_from(halves(thirsty_crop, Pixel {
    ..dry_soil,
    temperature: 300.0,
  })) fails Refusal.low_contrast(contrast) and contrast == -10.0
}

test "a refusal never shows more contrast than there is, nor a hundredth less" (steps: u16) {
  // From 5 K down to -11 K, by the steps of an F32 temperature.
  contrast = 5.0 - F32((Int(steps) + 1) * each(1, 8)) / 32_768.0
  shown = samples.number_after("{Refusal.low_contrast(contrast)}", "dry minus wet is ")
  expect shown <= F64(contrast) < shown + 0.01
}

test "the contrast is that of the means, whichever pixel comes first" {
  (first, others, is_enough): (F32, F32, Bool) = each((305.0, 305.06, true), (305.06, 305.0, false))
  var pixels =
    halves(Pixel { ..watered_crop, temperature: 300.03 }, Pixel { ..dry_soil, temperature: others })
  pixels[2 * columns + 12].temperature = first
  if is_enough {
    expect choose_from(pixels).dry.count == 120
  } else {
    expect choose_from(pixels) fails Refusal.low_contrast(_)
  }
}

test "twenty candidates are enough, and nineteen aren't" {
  var pixels = halves(dry_soil, dry_soil)
  for column in 2..22 { pixels[8 * columns + column] = watered_crop }
  expect choose_from(pixels).wet.first.row == 8
  pixels[8 * columns + 2] = dry_soil
  expect choose_from(pixels) fails Refusal.too_few_wet(19)
}

test "a scene that's too narrow or short for a margin has no candidates" {
  (width, height) = each((1, 1), (4, 50), (50, 4))
  expect choose_from(List.filled(width * height, watered_crop), width) fails Refusal.too_few_wet(0)
}

test "a given reference is used whether or not the scene has lush crop, and leaves the dry one" {
  given = area_of(List.filled(4, thirsty_crop))
  thin_crop = Pixel { ..watered_crop, greenness: 0.5 }
  chosen = choose_from(halves(each(watered_crop, thin_crop), dry_soil), given: given)
  expect chosen.given is not none and (chosen.wet.mean(), chosen.wet.count) == (thirsty_crop, 4)
  expect chosen.summary()[1] == choose_from(halves(watered_crop, dry_soil)).summary()[1]
}

test "a given reference needs 4 pixels, and then a mean greenness of 0.65" {
  pixels = halves(watered_crop, dry_soil)
  for count in 0..4 {
    few = area_of(List.filled(count, each(watered_crop, dry_soil)))
    expect choose_from(pixels, given: few) fails Unfit.too_small(found) and found == count
  }

  enough = Pixel { ..watered_crop, greenness: 0.65 }
  expect choose_from(pixels, given: area_of(List.filled(7, enough))).wet.mean() == enough
  pale = area_of(List.filled(4, Pixel { ..watered_crop, greenness: 0.6499999 }))
  expect choose_from(pixels, given: pale) fails Unfit.not_lush(_)
}

test "a given reference doesn't excuse too little bare ground or contrast" {
  given = area_of(List.filled(4, Pixel { ..watered_crop, temperature: 320.25 }))
  expect choose_from(halves(watered_crop, lake), given: given) fails Refusal.too_few_dry(0)
  expect choose_from(halves(watered_crop, dry_soil), given: given) fails Refusal.low_contrast(
    contrast
  ) and contrast == 4.75
}

// The places of the pixels of one kind that have land all around, from cool to hot.
fn plain_candidates(pixels: [Pixel], width: Size, is_kind: fn(Pixel) -> Bool) -> List<Int> {
  var found = List<Int>()
  for row in 2..rows - 2 {
    for column in 2..width - 2 {
      at = row * width + column
      square = List.filled_by(25, k => pixels[at + (k / 5 - 2) * width + k % 5 - 2])
      is_clear = square.all(near => near.temperature > 290.0 and near.greenness > 0.0)
      if is_clear and is_kind(pixels[at]) { found.push(at) }
    }
  }

  found.sorted_by(at => pixels[at].temperature)
}

fn References.summary(self) -> List<(Pixel, Int, Place)> {
  [@wet, @dry].map(reference => (reference.mean(), reference.count, reference.first))
}

test "in sections, the choice is that of sorting the whole scene" (seed: u64, cuts: [u8; 2]) {
  var rng = random.new(seed)
  width = [columns, 64, 131, 200][rng.below(4)]
  var pixels = List<Pixel>()
  for _ in 0..width * rows {
    var pixel = [watered_crop, dry_soil][rng.below(2)]
    pixel.temperature += F32(rng.below(256)) / 64.0
    pixel.greenness += F32(0.1 * rng.float())
    pixel.reflectance -= F32(0.05 * rng.float())
    pixels.push(pixel)
  }

  for _ in 0..width / columns {
    for blot in [cloud, lake, gap] { pixels[rng.below(pixels.size)] = blot }
  }

  // A wide scene has ragged margins, which may be more than a word.
  for row in 0..if width > 128 { rows / 2 } else { 0 } {
    pixels[row * width..][..rng.below(80)].fill(gap)
    pixels[(row + 1) * width - rng.below(80)..(row + 1) * width].fill(gap)
  }

  // One finder takes the top and the bottom, and another the middle.
  splits = cuts.map(cut => Int(cut) % (rows + 1)).sorted()
  var ends = Finder.new(width, rows, summer_air, Extremes.all()), middle = copy ends
  ends.search_in(pixels, width, 0, splits[0])
  middle.search_in(pixels, width, splits[0], splits[1])
  ends.search_in(pixels, width, splits[1], rows)
  var candidates = Candidates.empty(summer_air)
  candidates.add(ends.candidates)
  candidates.add(middle.candidates)
  expect ends.census.plus(middle.census).land == pixels.count(pixel => pixel.is_land(summer_air))

  chosen = choose(candidates, none)

  // A search of any extremes either makes the same choice, or knows that it can't choose.
  guess = extremes_of(300.0 + F32(rng.below(6)) / 16.0, 329.0 - F32(rng.below(6)) / 16.0)
  for extremes in [guess, candidates.guess_extremes()] {
    var limited = Finder.new(width, rows, summer_air, extremes)
    limited.search_in(pixels, width, 0, rows)
    expect can_choose(limited.candidates, none) or extremes == guess
    if can_choose(limited.candidates, none) {
      expect choose(limited.candidates, none).summary() == chosen.summary()
    }
  }

  wet = plain_candidates(pixels, width, pixel => pixel.greenness > 0.5)
  dry = plain_candidates(pixels, width, pixel => pixel.greenness < 0.5).reversed()
  expect count_in_bins(candidates) == wet.size + dry.size
  for (reference, places) in [(chosen.wet, wet), (chosen.dry, dry)] {
    step = (16.0 * pixels[places[(places.size + 49) / 50]].temperature).floor()
    members = places.filter(at => (16.0 * pixels[at].temperature).floor() == step)
    expect reference.count == members.size
    expect members.min() == reference.first.row * width + reference.first.column
    expect reference.mean() == samples.mean_of(members.map(at => pixels[at]))
  }
}
