// Adds up a row's estimates in vectors. The lanes hold whole numbers, so the sums are exact.
import cpu/simd512
import ./energy { not_crop, open_water, unseen }
import ./line { group_size }
import ./tally { Measure, Tally }

// The most pixels that are added up at once.
pub const pixels_per_sum = 256 * group_size

// An estimate is kept as an F32 that holds whole micrometers, or `unseen`, `open_water` or
// `not_crop`.
pub inline fn whole(estimate: F32) -> i32 { i32(estimate.to_int_clamped(0, Int(unseen))) }

// What one pixel adds to a tally. Only land that was seen uses, needs or lacks water. The shortfall
// is summed pixel by pixel, since a flooded field does nothing for a dry one.
pub spec fn share(measure: Measure, used: Int, needed: Int) -> Int {
  is_land = used != unseen and used != open_water
  is_crop = is_land and needed != not_crop
  match measure {
    :pixels => 1
    :land => Int(is_land)
    :unseen => Int(used == unseen)
    :crop => Int(is_crop)
    :used => if is_land { used } else { 0 }
    :needed => if is_crop { needed } else { 0 }
    :short => if is_crop { max(needed - used, 0) } else { 0 }
  }
}

pub spec fn share_at(measure: Measure, used: [F32], needed: [F32], column: Int) -> Int {
  share(measure, whole(used.get(column) else 0.0), whole(needed.get(column) else 0.0))
}

pub spec fn sum_of(measure: Measure, used: [F32], needed: [F32], start: Int, end: Int) -> Int {
  range_list(start, end).sum(column => share_at(measure, used, needed, column))
}

type Lanes = [i32; group_size]

const zeros: Lanes = [0; group_size]
const lane_numbers: Lanes = [0, 1, 2, 3, 4, 5, 6, 7, 8, 9, 10, 11, 12, 13, 14, 15]

data LaneTallies {
  land: Lanes = zeros,
  unseen: Lanes = zeros,
  crop: Lanes = zeros,
  used: Lanes = zeros,
  needed: Lanes = zeros,
  short: Lanes = zeros,
}

spec fn LaneTallies.of(self, measure: Measure) -> Lanes {
  match measure {
    :pixels => zeros
    :land => @land
    :unseen => @unseen
    :crop => @crop
    :used => @used
    :needed => @needed
    :short => @short
  }
}

inline fn wholes_at(estimates: [F32], at: Int) -> Lanes {
  claim 0 <= at <= estimates.size - group_size
  claim every k in 0..group_size { result[k] == whole(estimates[at + k]) }

  part = estimates[at..][..group_size]
  var lanes = zeros
  for k in 0..group_size { lanes[k] = whole(part[k]) }
  lanes
}

// The shares of the first `count` pixels of a group.
inline fn shares(depths: Lanes, needs: Lanes, count: i32) -> LaneTallies {
  proved require every k in 0..group_size { 0 <= depths[k] <= unseen and 0 <= needs[k] <= unseen }
  claim every measure: Measure {
    measure is :pixels or every k in 0..group_size {
      result.of(measure)[k] == if k < count { share(measure, depths[k], needs[k]) } else { 0 }
    }
  }

  var lanes = LaneTallies {}
  for k in 0..group_size {
    // A lane that's past the end counts as open water, which is in no sum.
    depth = if lane_numbers[k] < count { depths[k] } else { i32(open_water) }
    is_crop = (depth < i32(open_water)) & (needs[k] != i32(not_crop))
    need = if is_crop { needs[k] } else { 0 }
    lanes.land[k] = i32(depth < i32(open_water))
    lanes.unseen[k] = i32(depth == i32(unseen))
    lanes.crop[k] = i32(is_crop)
    lanes.used[k] = if depth < i32(open_water) { depth } else { 0 }
    lanes.needed[k] = need
    lanes.short[k] = max(need -% depth, 0)
  }

  lanes
}

// It's proved that nothing wraps, so these need no guards.
inline fn add(edit sums: Lanes, more: Lanes, so_far: ProofOnly<Int>) {
  proved require 0 <= so_far < pixels_per_sum
  proved require every k in 0..group_size {
    0 <= more[k] <= unseen and 0 <= sums[k] <= unseen * so_far
  }

  claim every k in 0..group_size { sums[k] == old sums[k] + more[k] }
  claim sums.sum() == (old sums).sum() + more.sum()

  for k in 0..group_size { sums[k] = sums[k] +% more[k] }
}

inline fn total(sums: Lanes) -> Int {
  claim result == sums.sum()

  var sum = 0
  for k in 0..group_size { sum += Int(sums[k]) }
  sum
}

proof fn group_sum(
  measure: Measure,
  used: [F32],
  needed: [F32],
  start: Int,
  column: Int,
  end: Int,
  lanes: Lanes,
) {
  require start <= column < end
  require every k in 0..group_size {
    lanes[k] == if k < end - column { share_at(measure, used, needed, column + k) } else { 0 }
  }

  claim sum_of(measure, used, needed, start, min(column + group_size, end))
    == sum_of(measure, used, needed, start, column) + lanes.sum()

  prove every k in 0..=group_size {
    sum_of(measure, used, needed, start, min(column + k, end))
      == sum_of(measure, used, needed, start, column) + lanes[..k].sum()
  }
}

// The lists have to go on for a group after `end`.
pub simd fn tally_within(used: [F32], needed: [F32], start: Size, end: Size) -> Tally {
  require 0 <= end - start <= pixels_per_sum
  proved require needed.size == used.size
  claim every measure: Measure {
    result.of(measure) == sum_of(measure, used, needed, start, end)
  }

  simd512.enable()
  var sums = LaneTallies {}, column: Int = start
  while column < end {
    invariant every measure: Measure {
      measure is :pixels
        or sums.of(measure).sum() == sum_of(measure, used, needed, start, min(column, end))
    }

    invariant every measure: Measure {
      every k in 0..group_size { 0 <= sums.of(measure)[k] <= unseen * (column - start) }
    }

    more = shares(wholes_at(used, column), wholes_at(needed, column), i32(end - column))
    prove every measure: Measure {
      if measure is not :pixels {
        sum_of(measure, used, needed, start, min(column + group_size, end))
          == sum_of(measure, used, needed, start, column) + more.of(measure).sum()
      }
    } by {
      group_sum(measure, used, needed, start, column, end, more.of(measure))
    }

    so_far: ProofOnly<Int> = proof_only(column - start)
    add(edit sums.land, more.land, so_far)
    add(edit sums.unseen, more.unseen, so_far)
    add(edit sums.crop, more.crop, so_far)
    add(edit sums.used, more.used, so_far)
    add(edit sums.needed, more.needed, so_far)
    add(edit sums.short, more.short, so_far)
    column += group_size
  }

  Tally {
    pixels: end - start,
    land: total(sums.land),
    unseen: total(sums.unseen),
    crop: total(sums.crop),
    used: total(sums.used),
    needed: total(sums.needed),
    short: total(sums.short),
  }
}
