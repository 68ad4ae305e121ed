// Sums of estimates over part of a scene. They're whole numbers, so their order doesn't matter.
import ./energy { Micrometers }

// The first three count pixels. The others are in micrometers, summed over pixels.
pub data Tally {
  pixels: Int = 0,
  unseen: Int = 0,
  crop: Int = 0,
  used: Int = 0,
  needed: Int = 0,
  short: Int = 0,
}

pub fn Tally.plus(self, other: Tally) -> Tally {
  Tally {
    pixels: @pixels + other.pixels,
    unseen: @unseen + other.unseen,
    crop: @crop + other.crop,
    used: @used + other.used,
    needed: @needed + other.needed,
    short: @short + other.short,
  }
}

// The shortfall is summed pixel by pixel, since a flooded field does nothing for a dry one.
pub simd fn Tally.of(used: [Micrometers], needed: [Micrometers]) -> Tally {
  require needed.size == used.size, used.size <= 1 << 40

  var unseen = 0, crop = 0, used_sum = 0, needed_sum = 0, short = 0
  for i, depth in used {
    unseen += Int(depth == energy.unseen)
    crop += Int(needed[i] > 0)
    used_sum += Int(if energy.is_estimate(depth) { depth } else { 0 })
    needed_sum += Int(needed[i])
    short += Int(needed[i].saturating_sub(depth))
  }

  Tally { pixels: used.size, unseen, crop, used: used_sum, needed: needed_sum, short }
}

// The shortfall as a share of the need, or none if there's no crop.
pub fn Tally.shortfall(self) -> F64? {
  if @needed > 0 { F64(@short) / F64(@needed) } else { none }
}

test "only land uses water, and one field's surplus doesn't hide another's shortfall" {
  tally = Tally.of([7000, 2000, 500, energy.open_water, energy.unseen], [5000, 6000, 0, 0, 0])
  expect tally == Tally { pixels: 5, unseen: 1, crop: 2, used: 9500, needed: 11_000, short: 4000 }
}

test "a tally can be taken in parts" (pairs: List<(u16, u16)>, cut: u8) {
  (used, needed) = (pairs.map(pair => pair.0), pairs.map(pair => pair.1))
  at = min(Int(cut), pairs.size)
  expect Tally.of(used[..at], needed[..at]).plus(Tally.of(used[at..], needed[at..]))
    == Tally.of(used, needed)
}
