// Estimates a scene a row at a time, with the answers that settling the air over every pixel gives.
//
// A pixel's use is rounded to whole micrometers, so the fitted heating gives the same answer unless
// it lands within the fit's error of a half. Only those few pixels have their air settled. They
// are also a sample of the row, and if the fit was far off for one, the whole row is settled.
//
// Each stage is a short loop of its own, which lets the processor overlap several of its passes.
import masks
import cpu/simd
import cpu/simd512
import ./energy { Balance, Micrometers, at_least, at_most }
import ./fields { PlacedField }
import ./fit { Fit }
import ./grid { bytes_per_pixel }
import ./guess { Guess }
import ./line { Line, Span, group_size, number_at, word_size }
import ./sums { pixels_per_sum, tally_within }
import ./surface { Pixel }
import ./tally { Measure, Tally }
import ./zones { Run }

// In micrometers. Rule 4 allows 10, and the full sum has been up to 4 from the plain version.
const max_miss: F32 = 4.0

// The heating is fitted for this many pixels at a time, which stay in the fastest cache.
const tile_size = 8 * fit.batch_size

// Few words have more doubtful pixels than this.
const usual_doubts = 3

const unseen = F32(energy.unseen)
const open_water = F32(energy.open_water)
const not_crop = F32(energy.not_crop)

type Lanes = [F32; group_size]

const zeros: Lanes = [0.0; group_size]

// What's known of each pixel in a row's span.
type Estimates {
  used: List<F32>,    // whole micrometers, or `unseen` or `open_water`
  needed: List<F32>,  // whole micrometers, or `not_crop`
  crops: List<u8>,    // a bit for each pixel that's a crop
  doubts: List<u8>,   // a bit for each pixel whose air has to be settled
}
  claim @needed.size == @used.size

// Each core has its own. It holds the estimates of the last row that it was given.
pub type Estimator {
  balance: Balance,
  fit: Fit,
  columns: Size,
  span: Span = Span { start: 0, end: 0 },
  row: Estimates,
}

pub fn Estimator.new(balance: Balance, columns: Size) -> Estimator {
  padded = columns.round_up(word_size)
  row = Estimates {
    used: List.filled(padded + group_size, unseen),
    needed: List.filled(padded + group_size, not_crop),
    crops: List.filled(padded / 8, 0),
    doubts: List.filled(padded / 8, 0),
  }

  Estimator { balance, fit: balance.fit_heating(), columns, row }
}

// For any whole number that fits a u16, this is exactly its quotient by 1000. The second factor is
// what the F32 nearest to 0.001 is off by.
inline fn millimeters(micrometers: F32) -> F32 {
  micrometers.mul_add(0.001, micrometers * -4.749745e-11)
}

inline fn lanes_at(numbers: [F32], at: Int) -> Lanes {
  part = numbers[at..][..group_size]
  var lanes = zeros
  for k in 0..group_size { lanes[k] = part[k] }
  lanes
}

inline fn store_lanes(edit numbers: [F32], at: Int, lanes: Lanes) {
  claim 0 <= at <= numbers.size - group_size
  claim every i, number in numbers {
    identical(number, if at <= i < at + group_size { lanes[i - at] } else { old numbers[i] })
  }

  edit part = numbers[at..][..group_size]
  for k in 0..group_size { part[k] = lanes[k] }
}

inline fn store_in_map(edit map: [u8], column: Int, lanes: Lanes) {
  edit part = map[column * bytes_per_pixel..][..group_size * bytes_per_pixel]
  for k in 0..group_size { part.store_le32(k * bytes_per_pixel, lanes[k].bits()) }
}

simd fn fill_with_no_data(edit map: [u8], start: Size, end: Size) {
  for column in start..end by group_size {
    store_in_map(edit map, column, [grid.no_data; group_size])
  }
}

// Sets the heating per kelvin of each pixel in the span.
simd fn fit_heatings(balance: Balance, curve: Fit, pixels: Line, edit heatings: [F32]) {
  simd512.enable()
  var roughnesses = [F32(0); tile_size]
  for start in pixels.span.start..pixels.span.end by tile_size {
    size = min(tile_size, pixels.span.end - start)
    temperatures = pixels.temperature[start * bytes_per_pixel..][..size * bytes_per_pixel]
    greennesses = pixels.greenness[start * bytes_per_pixel..][..size * bytes_per_pixel]
    edit tile = heatings[start..][..size]
    for i in 0..size {
      warmth = at_most(balance.warmth(number_at(temperatures, i)), curve.max_warmth)
      tile[i] = curve.warmth_position(warmth)
      leaves = energy.cover_at(number_at(greennesses, i))
      roughnesses[i] = curve.roughness_position(energy.roughness(leaves))
    }

    curve.evaluate(edit tile, roughnesses[..size])
  }
}

// Whether a pixel that wasn't seen, or is open water, has the code for that in place of an
// estimate.
spec fn is_coded(used: [F32], pixels: Line, air: F32, column: Int) -> Bool {
  if not (0 <= column < pixels.temperature.size / bytes_per_pixel) { return false }
  pixel = pixels.pixel(column)
  pixel.is_land(air) or used.get(column) == if pixel.is_seen(air) { open_water } else { unseen }
}

// Replaces the heatings in `row.used` with each pixel's use, and marks where that may be wrong.
// Every lane does the whole sum, and the answers for pixels that aren't land are thrown away.
simd fn divide_energy(
  balance: Balance,
  curve: Fit,
  pixels: Line,
  edit row: Estimates,
  edit map: [u8],
) {
  proved require pixels.span.start % group_size == 0 and pixels.span.end % group_size == 0
  claim every column in pixels.span.start..pixels.span.end {
    is_coded(row.used, pixels, balance.air_temperature, column)
  }

  simd512.enable()
  air = balance.air_temperature
  edit used = row.used[..]
  edit crops = row.crops[..]
  edit doubts = row.doubts[..]
  for index in pixels.span.start / group_size..pixels.span.end / group_size {
    invariant every done in pixels.span.start..index * group_size {
      is_coded(used, pixels, air, done)
    }

    column = index * group_size
    group = pixels.group(column)
    per_kelvin = lanes_at(used, column)

    var warmths = zeros, unrounded = zeros, depths = zeros, reach = zeros
    for k in 0..group_size {
      pixel = group.pixel(k)
      warmths[k] = balance.warmth(pixel.temperature)
      heating = per_kelvin[k] * at_most(warmths[k], curve.max_warmth)
      fitted = Guess.of(
        balance.daily_energy(pixel),
        balance.available_energy(pixel),
        heating,
        curve.error(heating),
      )
      (unrounded[k], depths[k], reach[k]) = (fitted.unrounded, fitted.depth, fitted.reach)
    }

    // Beyond the fit there's more heating than it says, which leaves only a use of 0 certain.
    beyond = masks.bitmask_x16(k => (warmths[k] > curve.max_warmth) & (unrounded[k] > 0.0))
    close = masks.bitmask_x16(k => guess.is_kept(reach[k]))
    land = masks.bitmask_x16(k => group.pixel(k).is_land(air))
    doubts.store_le16(2 * index, land & (beyond | ~close))
    crops.store_le16(2 * index, land & masks.bitmask_x16(k => energy.is_crop(group.pixel(k))))

    var codes = zeros, values = zeros
    for k in 0..group_size {
      (is_land, is_seen) = (group.pixel(k).is_land(air), group.pixel(k).is_seen(air))
      codes[k] = if is_land { depths[k] } else if is_seen { open_water } else { unseen }
      values[k] = if is_land { millimeters(depths[k]) } else { grid.no_data }
    }

    store_lanes(edit used, column, codes)
    store_in_map(edit map, column, values)
  }
}

// Sets the need of each pixel that's wanted, by the greenness that was seen. The groups that have a
// crop are listed first, since a branch that skipped the others would often be mispredicted.
simd fn find_seen_needs(balance: Balance, pixels: Line, wanted: Span, edit row: Estimates) {
  claim identical(row.used, old row.used)

  simd512.enable()
  simd.enable_gathers()
  (first, end) = (wanted.start / group_size, wanted.end.ceil_div(group_size))
  var columns = List.filled(end - first, u32(0)), count = 0
  for index in first..end {
    columns[count] = u32(index * group_size)
    count += Int(row.crops.load_le16(2 * index) != 0)
  }

  used = row.used[..]
  edit needed = row.needed[..]
  needed[wanted.start..wanted.end].fill(not_crop)
  for column in columns[..count] {
    group = pixels.group(column)
    depths = lanes_at(used, column)
    var needs = zeros
    for k in 0..group_size {
      need = balance.need(group.pixel(k))
      needs[k] = if (depths[k] < open_water) & energy.is_crop(group.pixel(k)) {
        need
      } else {
        not_crop
      }
    }

    store_lanes(edit needed, column, needs)
  }
}

// Makes all the land that's wanted a crop, with the need of one that's at least this green.
simd fn find_expected_needs(
  balance: Balance,
  pixels: Line,
  wanted: Span,
  expected: F32,
  edit row: Estimates,
) {
  claim identical(row.used, old row.used)

  simd512.enable()
  simd.enable_gathers()
  used = row.used[..]
  edit needed = row.needed[..]
  for column in wanted.start..wanted.end by group_size {
    group = pixels.group(column)
    depths = lanes_at(used, column)
    count = i32(wanted.end - column)
    var needs = lanes_at(needed, column)
    for k in 0..group_size {
      pixel = group.pixel(k)
      need = balance.need(Pixel { ..pixel, greenness: at_least(pixel.greenness, expected) })
      needs[k] = if (i32(k) < count) & (depths[k] < open_water) { need } else { needs[k] }
    }

    store_lanes(edit needed, column, needs)
  }
}

simd fn Estimator.doubtful_columns(self) -> List<Int> {
  (first, end) = (@span.start / word_size, @span.end / word_size)
  var total_count = 0
  for word in first..end { total_count += @row.doubts.load_le64(8 * word).count_ones() }

  // A word's first few bits are taken without a branch, and then only the real ones are kept.
  var columns = List.filled(total_count + usual_doubts, 0), count = 0
  for word in first..end {
    var bits = @row.doubts.load_le64(8 * word)
    loop {
      edit slots = columns[count..][..usual_doubts]
      count += min(bits.count_ones(), usual_doubts)
      for k in 0..usual_doubts {
        slots[k] = word * word_size + masks.first_set_bit(bits)
        bits = masks.clear_first_set_bit(bits)
      }

      if bits == 0 { break }
    }
  }

  columns.truncate(count)
  columns
}

// The bytes that `estimate` may write for a row, which is a little more than the row.
pub fn map_room(columns: Size) -> Size { columns.round_up(word_size) * bytes_per_pixel }

// Whether the last row that was estimated has codes wherever these pixels aren't land.
pub spec fn Estimator.holds(self, pixels: Line) -> Bool {
  @span == pixels.span and every column in @span.start..@span.end {
    is_coded(@row.used, pixels, @balance.air_temperature, column)
  }
}

// Gives the land in these columns the full sum's answers. Returns false if one shows that the fit
// is further off than it may be.
fn Estimator.settle(edit self, pixels: Line, columns: [Int], edit map: [u8]) -> Bool {
  proved require @holds(pixels)
  claim @holds(pixels)

  var is_fit_close = true
  ground = columns.map(column => pixels.pixel(column))
  for i, depth in @balance.settled_use(ground) {
    if not ground[i].is_land(@balance.air_temperature) { continue }
    if (@row.used[columns[i]] - F32(depth)).abs() > max_miss {
      if @balance.warmth(ground[i].temperature) <= @fit.max_warmth { is_fit_close = false }
    }

    @row.used[columns[i]] = F32(depth)
    map.store_le32(columns[i] * bytes_per_pixel, millimeters(F32(depth)).bits())
  }

  is_fit_close
}

// Estimates a row, and puts its part of the map's .flt file at the start of `map`.
pub fn Estimator.estimate(edit self, pixels: Line, edit map: [u8]) {
  require map.size >= map_room(@columns)
  require pixels.span.start % word_size == 0, pixels.span.end % word_size == 0
  claim @holds(pixels)

  @span = pixels.span
  fill_with_no_data(edit map, 0, @span.start)
  fill_with_no_data(edit map, @span.end, @columns)
  fit_heatings(@balance, @fit, pixels, edit @row.used)
  divide_energy(@balance, @fit, pixels, edit @row, edit map)

  if not @settle(pixels, @doubtful_columns(), edit map) {
    _ = @settle(pixels, List.filled_by(@span.end - @span.start, i => @span.start + i), edit map)
  }
}

// The part of the last row's span that's from `start` up to `end`, if there is any.
fn Estimator.span_within(self, start: Size, end: Size) -> Span? {
  (first, last) = (max(start, @span.start), min(end, @span.end))
  if first < last { Span { start: first, end: last } } else { none }
}

// Finds the needs of the districts' and the fields' pixels in the row that was estimated last,
// which is `pixels`. The tallies rely on them.
pub fn Estimator.find_needs(
  edit self,
  pixels: Line,
  district_runs: [Run],
  field_runs: [Run],
  all: [PlacedField],
) {
  // No estimate of use depends on the list.
  claim identical((@row.used, @span, @balance), old (@row.used, @span, @balance))

  // Ground that wasn't seen neither needs water nor lacks it, whatever was expected, and counts as
  // unseen.
  proved require @holds(pixels)
  claim every column in @span.start..@span.end {
    if not pixels.pixel(column).is_seen(@balance.air_temperature) {
      @share_at(:needed, column) == 0
        and @share_at(:short, column) == 0
        and @share_at(:unseen, column) == 1
    }
  }

  // Only land counts as seen land, and open water isn't held against a district.
  claim every column in @span.start..@span.end {
    if not pixels.pixel(column).is_land(@balance.air_temperature) {
      @share_at(:land, column) == 0
        and @share_at(:unseen, column)
          == Int(not pixels.pixel(column).is_seen(@balance.air_temperature))
    }
  }

  start = min(district_runs.first()?.start else @columns, field_runs.first()?.start else @columns)
  end = max(district_runs.last()?.end else 0, field_runs.last()?.end else 0)
  find_seen_needs(@balance, pixels, @span_within(start, end) else return, edit @row)
  for run in field_runs {
    wanted = @span_within(run.start, run.end) else continue
    match all[run.zone].field.planting {
      :as_seen => {}
      :expected(greenness) => find_expected_needs(@balance, pixels, wanted, greenness, edit @row)
      :not_irrigated => @row.needed[wanted.start..wanted.end].fill(not_crop)
    }
  }
}

pub inline fn Estimator.used_at(self, column: Int) -> Micrometers {
  if not (@span.start <= column < @span.end) { return energy.unseen }
  u16(@row.used[column].to_int(0, Int(energy.unseen)) else panic("a use is whole micrometers"))
}

// What a pixel of the last row adds to a tally. Those outside the span are missing.
pub spec fn Estimator.share_at(self, measure: Measure, column: Int) -> Int {
  if @span.start <= column < @span.end {
    sums.share_at(measure, @row.used, @row.needed, column)
  } else {
    sums.share(measure, energy.unseen, 0)
  }
}

pub spec fn Estimator.sum_of(self, measure: Measure, start: Int, end: Int) -> Int {
  range_list(start, end).sum(column => @share_at(measure, column))
}

proof fn with_margins(estimator: Estimator, measure: Measure, start: Int, end: Int) {
  require start <= end

  spec first = max(start, estimator.span.start)
  spec last = max(min(end, estimator.span.end), first)
  claim estimator.sum_of(measure, start, end)
    == (end - start - (last - first)) * sums.share(measure, energy.unseen, 0)
      + estimator.sum_of(measure, first, last)

  decreases end - start

  if start < end { with_margins(estimator, measure, start, end - 1) }
}

pub fn Estimator.tally(self, start: Size, end: Size) -> Tally {
  proved require start <= end
  claim every measure: Measure { result.of(measure) == @sum_of(measure, start, end) }

  (first, last) = (max(start, @span.start), min(end, @span.end))
  outside = end - start - max(last - first, 0)
  var sum = Tally { pixels: outside, unseen: outside }
  var from = first
  while from < last {
    invariant first <= from <= max(first, last)
    invariant every measure: Measure {
      sum.of(measure)
        == outside * sums.share(measure, energy.unseen, 0) + @sum_of(measure, first, from)
    }

    to = min(from + pixels_per_sum, last)
    sum = sum.plus(tally_within(@row.used, @row.needed, from, to))
    from = to
  }

  prove every measure: Measure {
    @sum_of(measure, start, end)
      == outside * sums.share(measure, energy.unseen, 0) + @sum_of(measure, first, from)
  } by {
    with_margins(self, measure, start, end)
  }

  sum
}

// Adds each run of the row that was estimated last, which is `pixels`, to its district's tally.
pub fn Estimator.add_tallies(self, pixels: Line, runs: [Run], edit tallies: [Tally]) {
  // No pixel is counted in two districts.
  proved require zones.are_apart(runs)

  // A district gains the share of each pixel in its own runs, and nothing else.
  claim every district, tally in tallies {
    every measure: Measure {
      tally.of(measure)
        == (old tallies[district]).of(measure) + runs.sum(run => if run.zone == district {
          @sum_of(measure, run.start, run.end)
        } else {
          0
        })
    }
  }

  // The row has its codes, so `find_needs`'s claims about unseen ground are true of these shares.
  proved require @holds(pixels)

  for run in runs {
    tallies[run.zone] = tallies[run.zone].plus(@tally(run.start, run.end))
  }
}
