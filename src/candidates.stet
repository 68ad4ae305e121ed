// The pixels that a reference could be made of.
//
// The wet reference is the mean of the lush crops in one of the coolest steps of temperature, and
// the dry one of the bare ground in one of the hottest. Each kind of candidate is pooled in a bin
// for its step, so a scene can be surveyed a part at a time. Only the extremes matter, so a search
// may be limited to a guess at them, which is then checked.
import masks
import ./line { Group }
import ./pool { Place, Pool }
import ./surface

// One candidate in this many, rounded up, is passed over as too extreme to trust.
const outlier_ratio = 50

// A guess at the extremes takes in one of this many of a sample's candidates. That's three times as
// many as are needed, since a sample may be unlike the rest.
const guess_ratio = 16

// Temperatures are counted in steps of 1/16 K, from `surface.min_temperature` to the maximum.
const steps_per_kelvin: F32 = 16.0
const step_count = 4000

// Each kind of candidate has a bin for every step, from cool to hot.
const first_wet_bin = 0
const first_dry_bin = first_wet_bin + step_count
const bin_count = first_dry_bin + step_count

spec fn count_in(bins: [Pool]) -> Int { bins.sum(bin => bin.count) }

// The candidates that are put in bins, by their kelvins. Each limit is at the edge of a step, so
// that a bin has all of its candidates or none.
pub type Extremes { pub readonly wet_below: F32, pub readonly dry_from: F32 }

pub spec fn Extremes.is_all(self) -> Bool {
  @wet_below == surface.max_temperature and @dry_from == surface.min_temperature
}

pub fn Extremes.all() -> Extremes {
  claim result.is_all()

  Extremes { wet_below: surface.max_temperature, dry_from: surface.min_temperature }
}

// The counts include the candidates that are in no bin.
pub type Candidates {
  pub readonly air_temperature: F32,
  bins: List<Pool>,
  pub readonly wet_count: Int = 0,
  pub readonly dry_count: Int = 0,
} where bins.size == bin_count
  claim @wet_left_out() >= 0 and @dry_left_out() >= 0

  // All of them were told from cloud by the same air.
  claim every bin in @bins { identical(bin.air_temperature, @air_temperature) }

spec fn Candidates.wet_left_out(self) -> Int { @wet_count - count_in(@bins[..first_dry_bin]) }
spec fn Candidates.dry_left_out(self) -> Int { @dry_count - count_in(@bins[first_dry_bin..]) }

// Whether every candidate is in a bin.
pub spec fn Candidates.is_complete(self) -> Bool { @wet_left_out() == 0 and @dry_left_out() == 0 }

pub fn Candidates.empty(air_temperature: F32) -> Candidates {
  claim result.is_complete()

  Candidates { air_temperature, bins: List.filled(bin_count, Pool.empty(air_temperature)) }
}

// Adds the candidates of another part of the scene.
pub fn Candidates.add(edit self, other: Candidates) {
  proved require identical(other.air_temperature, @air_temperature)
  claim identical(@air_temperature, old @air_temperature)
  claim if (old self).is_complete() and other.is_complete() { @is_complete() }

  @wet_count += other.wet_count
  @dry_count += other.dry_count
  for index, bin in other.bins {
    invariant count_in(@bins[..first_dry_bin])
      == count_in((old @bins)[..first_dry_bin]) + count_in(other.bins[..min(index, first_dry_bin)])
    invariant count_in(@bins[first_dry_bin..])
      == count_in((old @bins)[first_dry_bin..])
        + count_in(other.bins[first_dry_bin..max(index, first_dry_bin)])

    @bins[index].add(bin)
  }
}

inline fn step_of(temperature: F32) -> Int {
  ((temperature - surface.min_temperature) * steps_per_kelvin).to_int_clamped(0, step_count - 1)
}

// `lanes` has a bit for each of a group's candidates of one kind, and the first is at `place`.
// Those in the same step as that one go in its bin together, and their bits are returned.
pub inline fn Candidates.put_in_bin(
  edit self,
  group: Group,
  lanes: u16,
  place: Place,
  is_dry: Bool,
) -> u16 {
  claim identical(@air_temperature, old @air_temperature)
  claim @wet_left_out() == (old self).wet_left_out()
    and @dry_left_out() == (old self).dry_left_out()

  step = step_of(group.temperature[0])
  alike = lanes & masks.bitmask_x16(k => i32(step_of(group.temperature[k])) == i32(step))
  @wet_count += Int(not is_dry) * alike.count_ones()
  @dry_count += Int(is_dry) * alike.count_ones()
  first_bin = first_wet_bin + Int(is_dry) * (first_dry_bin - first_wet_bin)
  @bins[first_bin + step].put(group, alike, place)
  alike
}

// Counts candidates that are too mild to be put in bins.
pub inline fn Candidates.count_mild(edit self, wet: Int, dry: Int) {
  proved require wet >= 0 and dry >= 0
  claim identical(@air_temperature, old @air_temperature)
  claim @wet_left_out() == (old self).wet_left_out() + wet
  claim @dry_left_out() == (old self).dry_left_out() + dry

  @wet_count += wet
  @dry_count += dry
}

// The step of the wet candidate at `rank`, where the coolest is at 0, if it's in a bin.
fn Candidates.wet_step(self, rank: Int) -> Int? {
  proved require rank >= 0
  claim if result is some(step) {
    0 <= step < step_count and count_in(@bins[..step]) <= rank < count_in(@bins[..step + 1])
  } else {
    count_in(@bins[..first_dry_bin]) <= rank
  }

  var passed = 0
  for step in 0..step_count {
    invariant passed == count_in(@bins[..step]) and passed <= rank

    passed += @bins[first_wet_bin + step].count
    if passed > rank { return step }
  }

  none
}

// Likewise for the dry ones, where the hottest is at 0.
fn Candidates.dry_step(self, rank: Int) -> Int? {
  proved require rank >= 0
  claim if result is some(step) {
    0 <= step < step_count
      and count_in(@bins[first_dry_bin + step + 1..])
        <= rank
        < count_in(@bins[first_dry_bin + step..])
  } else {
    count_in(@bins[first_dry_bin..]) <= rank
  }

  var passed = 0
  for step in reverse 0..step_count {
    invariant passed == count_in(@bins[first_dry_bin + step..]) and passed <= rank

    passed += @bins[first_dry_bin + step].count
    if passed > rank { return step }
  }

  none
}

fn kelvins_at(step: Int) -> F32 { surface.min_temperature + F32(step) / steps_per_kelvin }

// From the candidates of a sample of a scene. A kind that the sample lacks isn't limited.
pub fn Candidates.guess_extremes(self) -> Extremes {
  Extremes {
    wet_below: kelvins_at((@wet_step(@wet_count / guess_ratio) else step_count - 1) + 1),
    dry_from: kelvins_at(@dry_step(@dry_count / guess_ratio) else 0),
  }
}

// These are none if the search left out the step that holds the reference.
pub fn Candidates.wet_reference(self) -> Pool? {
  @bins[first_wet_bin + try @wet_step(@wet_count.ceil_div(outlier_ratio))]
}

pub fn Candidates.dry_reference(self) -> Pool? {
  @bins[first_dry_bin + try @dry_step(@dry_count.ceil_div(outlier_ratio))]
}
