// A pixel's use by the fitted heating, and whether that can stand in for the full sum's.
import ./energy { at_least }

// The last few roundings of the two ways to a pixel's use can differ by this share of it.
const rounding_error: F32 = 4e-7

// In micrometers. `reach` is how far the true use may be from `depth`.
pub data Guess { unrounded: F32, depth: F32, reach: F32 }

pub inline fn Guess.of(daily: F32, available: F32, heating: F32, error: F32) -> Guess {
  per_watt = daily / at_least(available, energy.min_pixel_energy)
  unrounded = at_least((available - heating) * per_watt, 0.0)
  depth = unrounded.round_half_even()
  rounded_by = unrounded.mul_add(rounding_error, (unrounded - depth).abs())
  Guess { unrounded, depth, reach: error.mul_add(per_watt, rounded_by) }
}

pub inline fn is_kept(reach: F32) -> Bool { reach < 0.5 }

// A guess that's kept is within 5.5 micrometers of the full sum, even if the fit is 8 times as far
// off as it was measured to be. The ranges take in any weather that's accepted.
pub proof fn kept_guess_is_close(
  daily: F32,
  available: F32,
  fitted: F32,
  error: F32,
  settled: F32,
) {
  require 0.0 <= daily <= 25_000.0, 0.0 <= available <= 3000.0
  require 0.0 <= fitted <= 1e6, 0.0 <= settled <= 1e6, 0.0 <= error <= 1e6
  require (F64(fitted) - F64(settled)).abs() <= 8.0 * F64(error)

  spec guess = Guess.of(daily, available, fitted, error)
  claim if is_kept(guess.reach) {
    (F64(guess.depth) - F64(energy.use_from(daily, available, settled))).abs() <= 5.5
  }

  if is_kept(guess.reach) {
    guess_is_near_ideal(daily, available, fitted, error)
    sum_is_near_ideal(daily, available, settled)
    ideals_are_near(per_watt(daily, available), available, fitted, error, settled)
  }
}

spec fn per_watt(daily: F32, available: F32) -> F64 {
  F64(daily) / F64(at_least(available, energy.min_pixel_energy))
}

// A pixel's use, with hardly any rounding.
spec fn ideal(rate: F64, available: F32, heating: F32) -> F64 {
  if available > heating { (F64(available) - F64(heating)) * rate } else { 0.0 }
}

proof fn guess_is_near_ideal(daily: F32, available: F32, fitted: F32, error: F32) {
  require 0.0 <= daily <= 25_000.0, 0.0 <= available <= 3000.0
  require 0.0 <= fitted <= 1e6, 0.0 <= error <= 1e6

  spec guess = Guess.of(daily, available, fitted, error)

  require is_kept(guess.reach)

  claim 0.0 <= per_watt(daily, available) <= 2501.0
  claim F64(error) * per_watt(daily, available) <= 0.501
  claim (F64(guess.depth) - ideal(per_watt(daily, available), available, fitted)).abs() <= 0.53

  prove 0.0 <= guess.unrounded <= 25_001.0
  prove (guess.unrounded - guess.depth).abs() <= 0.501
  rate = daily / at_least(available, energy.min_pixel_energy)
  prove 0.0 <= rate <= 2501.0
  prove guess.unrounded.mul_add(rounding_error, (guess.unrounded - guess.depth).abs()) >= 0.0
  prove F64(error) * F64(rate) <= 0.5001
  prove (F64(guess.unrounded) - ideal(per_watt(daily, available), available, fitted)).abs() <= 0.02
}

proof fn sum_is_near_ideal(daily: F32, available: F32, settled: F32) {
  require 0.0 <= daily <= 25_000.0, 0.0 <= available <= 3000.0, 0.0 <= settled <= 1e6
  claim (
    F64(energy.use_from(daily, available, settled))
      - ideal(per_watt(daily, available), available, settled)
  ).abs() <= 0.53

  micrometers =
    daily * (at_least(available - settled, 0.0) / at_least(available, energy.min_pixel_energy))
  prove 0.0 <= micrometers <= 25_001.0
  prove (F64(micrometers) - ideal(per_watt(daily, available), available, settled)).abs() <= 0.02
  prove (F64(energy.use_from(daily, available, settled)) - F64(micrometers)).abs() <= 0.505
}

proof fn ideals_are_near(rate: F64, available: F32, fitted: F32, error: F32, settled: F32) {
  require 0.0 <= rate <= 2501.0, 0.0 <= available <= 3000.0
  require 0.0 <= fitted <= 1e6, 0.0 <= settled <= 1e6, 0.0 <= error <= 1e6
  require (F64(fitted) - F64(settled)).abs() <= 8.0 * F64(error), F64(error) * rate <= 0.501
  claim (ideal(rate, available, fitted) - ideal(rate, available, settled)).abs() <= 4.1
}
