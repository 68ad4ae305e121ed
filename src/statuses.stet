// What's said of a district or a field, and the order in which they're ranked.
//
// Verdicts go by percentages as they're printed, so that the two never seem to disagree.
import ./fields { PlacedField }
import ./tally { Tally }

pub type Percent = Decimal(1)

// A district or a field is short if its crops lack this much of what they need. Molden and Gates
// (1990) stop calling a supply good there.
const short_from: Percent = 10.0

// It's judged only if this much of its land was seen.
const min_seen: Percent = 50.0

// It's called adequate only if one pixel in this many of its seen land is crop. A few trees say
// nothing of how the rest was watered.
const land_per_crop = 20

// Each gets the first of these that fits. Only a district can be overlapped, and only a field too
// small or not irrigated.
pub table Status | label: Str        | is_ranked: Bool {
  overlapped     | "overlapped"      | false
  too_small      | "too small"       | false
  hidden         | "too little seen" | false
  not_irrigated  | "not irrigated"   | false
  no_crop        | "no crop"         | false
  no_need        | "no need"         | false
  short          | "short"           | true
  little_crop    | "too little crop" | false
  adequate       | "adequate"        | true
}

// `held` is the scene's pixels in its boundary, of which the tally has those that no earlier
// district took.
pub fn of_district(tally: Tally, held: Int, seen: Percent) -> Status {
  // It's never ranked on what's left once earlier districts have taken most of it.
  spec taken = held - tally.pixels
  claim (result is :overlapped) == (2 * taken > held)
  claim if result.is_ranked { taken <= tally.pixels }

  // It's short only if its crops were seen to lack a tenth of their need, to the nearest 0.1%. How
  // much went unseen can only stop it from being judged.
  claim if result is :short {
    seen >= 50.0 and tally.needed > 0 and F64(tally.short) >= 0.0994 * F64(tally.needed)
  }

  claim if seen >= 50.0 and tally.needed > 0 and F64(tally.short) >= 0.1 * F64(tally.needed) {
    result is :short | :overlapped
  }

  // Nobody is told that all is well on the word of a sliver of crop.
  claim if result is :adequate { 20 * tally.crop >= tally.land }
  claim if result is :little_crop { 20 * tally.crop < tally.land }

  claim if result.is_ranked { seen >= 50.0 }
  claim if result is :no_crop { tally.crop == 0 }

  if 2 * tally.pixels < held { return :overlapped }
  if seen < min_seen { return :hidden }
  of_crops(tally)
}

pub fn of_field(placed: PlacedField, tally: Tally, seen: Percent) -> Status {
  claim (result is :too_small) == (F64(tally.pixels) + placed.beyond.counted() < 4.0)
  claim result is not :overlapped
  claim if result.is_ranked { placed.field.planting is not :not_irrigated and seen >= 50.0 }

  claim if result is :short {
    tally.needed > 0 and F64(tally.short) >= 0.0994 * F64(tally.needed)
  }

  claim if result is :adequate { 20 * tally.crop >= tally.land }
  claim if result is :little_crop { 20 * tally.crop < tally.land }

  if F64(tally.pixels) + placed.beyond.counted() < fields.min_pixels { return :too_small }
  if seen < min_seen { return :hidden }
  if placed.field.planting is :not_irrigated { return :not_irrigated }
  of_crops(tally)
}

// The rest of the statuses, which are the same for both.
fn of_crops(tally: Tally) -> Status {
  shortfall = shortfall_percent(tally) else return if tally.crop == 0 { :no_crop } else { :no_need }
  if shortfall >= short_from { return :short }
  if land_per_crop * tally.crop < tally.land { :little_crop } else { :adequate }
}

fn percent(share: F64) -> Percent {
  claim (result >= 10.0) == (1000.0 * share >= 99.5)
  claim (result >= 50.0) == (1000.0 * share >= 499.5)

  Percent.units((1000.0 * share).round().to_int(0, 1000) else panic("a share is from 0 to 1"))
}

pub fn shortfall_percent(tally: Tally) -> Percent? { tally.shortfall().map(percent) }

// `beyond` is its pixels that the scene doesn't reach, which aren't in its tally.
pub fn seen_share(tally: Tally, beyond: F64) -> Percent {
  // A district whose land is mostly unseen isn't taken for one that's half seen, nor the other way
  // round, however much open water it has.
  spec seen = F64(tally.land)
  spec rest = F64(tally.unseen) + beyond
  spec is_sound = tally.land >= 0 and tally.unseen >= 0 and 0.0 <= beyond <= 1e30
  claim if result >= 50.0 and is_sound { seen >= 0.4994 * (seen + rest) }
  claim if result < 50.0 and is_sound and tally.pixels > 0 { seen < rest }
  claim if tally.pixels == 0 { result == 0.0 }

  if tally.pixels == 0 { return 0.0 }
  not_water = F64(tally.land + tally.unseen) + beyond
  if not_water == 0.0 { 100.0 } else { percent(F64(tally.land) / not_water) }
}

// The largest share comes first, and then the largest volume. Those that aren't ranked come last.
pub fn rank_key(status: Status, tally: Tally) -> (Bool, F64, Int) {
  if status.is_ranked and tally.shortfall() is some(share) {
    (false, -share, -tally.short)
  } else {
    (true, 0.0, 0)
  }
}
