import random
import ./fields { Field, Planting }
import ./samples { cloud, dry_soil, gap, lake, summer, watered_crop }

// The plain version settles the air over every pixel.
fn plain_used(balance: Balance, pixels: [Pixel]) -> List<Micrometers> {
  settled = balance.settled_use(pixels)
  List.filled_by(pixels.size, i => if pixels[i].is_land(balance.air_temperature) {
    settled[i]
  } else if pixels[i].is_seen(balance.air_temperature) {
    energy.open_water
  } else {
    energy.unseen
  })
}

fn plain_needed(balance: Balance, pixel: Pixel) -> Micrometers {
  if not pixel.is_land(balance.air_temperature) or pixel.greenness < 0.3 { return energy.not_crop }
  u16(balance.need(pixel).to_int() else panic("a need is a number"))
}

fn plain_tally(used: [Micrometers], needed: [Micrometers]) -> Tally {
  var sum = Tally { pixels: used.size }
  for i, depth in used {
    sum.unseen += Int(depth == energy.unseen)
    if depth >= energy.open_water { continue }
    sum.land += 1
    sum.used += Int(depth)
    if needed[i] == energy.not_crop { continue }
    sum.crop += 1
    sum.needed += Int(needed[i])
    sum.short += max(Int(needed[i]) - Int(depth), 0)
  }

  sum
}

// Checks the row's estimates, its map, and its tally whole and in two parts.
fn Estimator.check(edit self, edit into: Line, pixels: [Pixel], cut: Size) {
  var map = List.filled(map_room(pixels.size), u8(7))
  samples.fill_line(edit into, pixels)
  @estimate(into, edit map)

  used = plain_used(@balance, pixels)
  needed = pixels.map(pixel => plain_needed(@balance, pixel))
  for column, depth in used {
    expect @used_at(column) == depth
    expect number_at(map, column)
      == if depth < energy.open_water { F32(depth) / 1000.0 } else { -9999.0 }
  }

  for (start, end) in [(cut, pixels.size), (0, cut), (0, pixels.size)] {
    if start == end { continue }
    var tallies = [Tally {}]
    runs = [Run { start, end, zone: 0 }]
    @find_needs(into, runs, [], [])
    @add_tallies(into, runs, edit tallies)
    expect tallies[0] == plain_tally(used[start..end], needed[start..end])
  }
}

test "rows come out exactly as if the air were settled over every pixel, in any weather" (
  seed: u64,
) {
  var rng = random.new(seed)
  (day, wet, dry) = samples.draw_conditions(edit rng)
  balance = Balance.calibrate(day, wet, dry) catch _ { return }
  width = 1 + rng.below(700)
  var estimator = Estimator.new(balance, width), into = Line.new(width)
  for _ in 0..2 {
    var pixels = List<Pixel>()
    for i in 0..width {
      land = samples.draw_pixel(
        edit rng,
        wet.temperature - 2.0,
        if i % 5 > 0 { dry.temperature } else { 399.9 },
      )
      pixels.push(if rng.below(10) > 0 { land } else { [cloud, lake, gap][rng.below(3)] })
    }

    pixels[..rng.below(width) / 2].fill(gap)
    pixels[width - rng.below(width) / 2..].fill(gap)
    estimator.check(edit into, pixels, rng.below(width + 1))
  }
}

fn summer_balance() -> Balance { Balance.calibrate(summer(), watered_crop, dry_soil) }

fn planted_need(balance: Balance, pixel: Pixel, planting: Planting) -> Micrometers {
  match planting {
    :as_seen => plain_needed(balance, pixel)
    :expected(greenness) if pixel.is_land(balance.air_temperature) => {
      greener = Pixel { ..pixel, greenness: max(pixel.greenness, greenness) }
      u16(balance.need(greener).to_int() else panic("a need is a number"))
    }
    :expected(_) | :not_irrigated => energy.not_crop
  }
}

test "a field's planting sets the needs of its own pixels, and of no others" (seed: u64) {
  var rng = random.new(seed)
  (balance, width) = (summer_balance(), 1 + rng.below(300))
  var estimator = Estimator.new(balance, width), into = Line.new(width)
  var map = List.filled(map_room(width), u8(0))
  for _ in 0..2 {
    var pixels = List.filled_by(width, _ => {
      land = samples.draw_pixel(edit rng, 298.0, 330.0)
      if rng.below(10) > 0 { land } else { [cloud, lake, gap][rng.below(3)] }
    })

    pixels[..rng.below(width) / 2].fill(gap)
    pixels[width - rng.below(width) / 2..].fill(gap)

    var all = List<PlacedField>(), runs = List<Run>(), start = rng.below(20)
    var plantings = List.filled(width, Planting.as_seen)
    while start < width {
      end = min(start + 1 + rng.below(40), width)
      expected = Planting.expected(F32(0.3 + 0.7 * rng.float()))
      planting = [expected, :as_seen, :not_irrigated][rng.below(3)]
      plantings[start..end].fill(planting)
      runs.push(Run { start, end, zone: all.size })
      all.push(PlacedField { field: Field { name: "", planting }, beyond: :all(0.0) })
      start = end + rng.below(2) * rng.below(20)
    }

    cut = rng.below(width)
    district = Run { start: cut, end: cut + 1 + rng.below(width - cut), zone: 0 }
    samples.fill_line(edit into, pixels)
    estimator.estimate(into, edit map)
    estimator.find_needs(into, [district], runs, all)

    used = plain_used(balance, pixels)
    needed = List.filled_by(width, at => planted_need(balance, pixels[at], plantings[at]))
    for run in runs + [district] {
      expect estimator.tally(run.start, run.end)
        == plain_tally(used[run.start..run.end], needed[run.start..run.end])
    }
  }
}

test "a long row is exact too, and few of its pixels need their air settled" {
  var rng = random.new(1)
  width = 3 * pixels_per_sum + 5
  var estimator = Estimator.new(summer_balance(), width)
  var into = Line.new(width)
  var pixels = List<Pixel>()
  for _ in 0..width { pixels.push(samples.draw_pixel(edit rng, 300.0, 325.0)) }
  estimator.check(edit into, pixels, 100)
  expect 0 < estimator.doubtful_columns().size < width / 25
}

test "a row is still exact if its fit is much worse than was measured" {
  // This fit is good for a scene whose dry reference is a little cooler.
  other = Balance.calibrate(summer(), watered_crop, Pixel { ..dry_soil, temperature: 324.9 })
  var rng = random.new(1), into = Line.new(2000), pixels = List<Pixel>()
  var estimator = Estimator { ..Estimator.new(summer_balance(), 2000), fit: other.fit_heating() }
  for _ in 0..2000 { pixels.push(samples.draw_pixel(edit rng, 300.0, 325.0)) }
  estimator.check(edit into, pixels, 100)
}

test "a sound fit isn't distrusted, even where land is too hot for it" {
  var rng = random.new(1), into = Line.new(2000), pixels = List<Pixel>()
  var estimator = Estimator.new(
    Balance.calibrate(summer(), watered_crop, Pixel {
      ..dry_soil,
      temperature: 305.0,
      reflectance: 0.12,
    }),
    2000,
  )
  var map = List.filled(map_room(2000), u8(0))
  for _ in 0..2000 { pixels.push(samples.draw_pixel(edit rng, 300.0, 312.0)) }
  samples.fill_line(edit into, pixels)
  estimator.estimate(into, edit map)
  fit_heatings(estimator.balance, estimator.fit, into, edit estimator.row.used)
  divide_energy(estimator.balance, estimator.fit, into, edit estimator.row, edit map)
  expect estimator.settle(into, List.filled_by(2000, column => column), edit map)
}

test "a row with nothing in it, after one that's full, has no estimates" {
  var estimator = Estimator.new(summer_balance(), 70), into = Line.new(70)
  for pixel in [watered_crop, gap] { estimator.check(edit into, List.filled(70, pixel), 3) }
}

test "millimeters are exactly what a division gives" {
  for depth in 0..65_536 { expect millimeters(F32(depth)) == F32(depth) / 1000.0 }
}

test "only land uses water, and one field's surplus doesn't hide another's shortfall" {
  used = [7000.0, 2000.0, 500.0, open_water, unseen].list() + zeros.list()
  needed = [F32(5000), 6000.0, not_crop, not_crop, not_crop].list() + zeros.list()
  expect tally_within(used, needed, 0, 5)
    == Tally { pixels: 5, land: 3, unseen: 1, crop: 2, used: 9500, needed: 11_000, short: 4000 }
}

test "a tally can be taken in parts" (pairs: List<(u16, u16)>, cut: u8) {
  (used, needed) =
    (pairs.map(pair => F32(pair.0)) + zeros.list(), pairs.map(pair => F32(pair.1)) + zeros.list())
  at = min(Int(cut), pairs.size)
  whole = tally_within(used, needed, 0, pairs.size)
  expect tally_within(used, needed, 0, at).plus(tally_within(used, needed, at, pairs.size)) == whole
  expect whole == plain_tally(pairs.map(pair => pair.0), pairs.map(pair => pair.1))
}
