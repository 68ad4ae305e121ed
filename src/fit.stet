// A polynomial that stands in for a scene's heating, at a small part of the cost.
//
// Heating depends only on a pixel's roughness and its warmth, which is its kelvins above the wet
// reference. Heating per kelvin is a smooth function of the warmth's logarithm and the roughness's
// fourth root, so least squares can fit it nearly to an F32's precision. How nearly is measured.
import math { pi }
import cpu/simd512
import ./vector_math { fused_ln, ln }

// For each power of the roughness, the number of powers of the warmth. They have to be in falling
// order. More terms would only fit the rounding in the exact heating.
const term_counts: [Int; 8] = [12, 11, 10, 8, 6, 4, 3, 2]
const max_terms = 12

// In kelvins. It keeps the logarithm of no warmth finite.
const warmth_offset: F32 = 0.05

// The fit is to a grid of this many points each way, and is checked on one that's finer.
const fitted_points = 24
const checked_points = 48

// Rounding makes the exact heating noisy, so some pixels are further off than any that's checked.
const safety_factor: F32 = 1.5

pub data Ground { warmth: F32, roughness: F32 }

// Maps a range onto -1 to 1.
type Axis { scale: F32, offset: F32 }

fn Axis.between(low: F32, high: F32) -> Axis {
  Axis { scale: 2.0 / (high - low), offset: (low + high) / (low - high) }
}

inline fn Axis.position(self, value: F32) -> F32 { value.mul_add(@scale, @offset) }

fn Axis.value_at(self, position: F64) -> F64 { (position - F64(@offset)) / F64(@scale) }

pub type Fit {
  pub readonly max_warmth: F32,
  warmth: Axis,
  roughness: Axis,
  coefficients: [[F32; max_terms]; 8] = [[0.0; max_terms]; 8],
  least_error: F32 = 0.0,
  error_per_watt: F32 = 0.0,
}

// These two say where the polynomial is evaluated. A warmth has to be at most `max_warmth`.
pub inline fn Fit.warmth_position(self, warmth: F32) -> F32 {
  @warmth.position(fused_ln(warmth + warmth_offset))
}

pub inline fn Fit.roughness_position(self, roughness: F32) -> F32 {
  @roughness.position(roughness.sqrt().sqrt())
}

// Several vectors are multiplied out side by side, since each one's steps wait for each other.
const vectors = 4
const lanes = 16
pub const batch_size = vectors * lanes

type Batch = [[F32; lanes]; vectors]

inline fn batch_at(numbers: [F32], at: Size) -> Batch {
  part = numbers[at..][..batch_size]
  var batch = [[F32(0); lanes]; vectors]
  for j in 0..vectors {
    for k in 0..lanes { batch[j][k] = part[j * lanes + k] }
  }

  batch
}

// The terms with one power of the roughness, as a polynomial in `u` alone.
inline fn Fit.terms(self, power: Int, u: Batch) -> Batch {
  var sums = [[@coefficients[power][term_counts[power] - 1]; lanes]; vectors]
  for i in reverse 0..term_counts[power] - 1 {
    for j in 0..vectors {
      for k in 0..lanes {
        sums[j][k] = sums[j][k].mul_add(u[j][k], @coefficients[power][i])
      }
    }
  }

  sums
}

inline fn Fit.add_terms(self, edit sums: Batch, power: Int, u: Batch, v: Batch) {
  terms = @terms(power, u)
  for j in 0..vectors {
    for k in 0..lanes { sums[j][k] = sums[j][k].mul_add(v[j][k], terms[j][k]) }
  }
}

// Replaces each warmth's position with the heating, in W/m² for each kelvin.
pub simd fn Fit.evaluate(self, edit warmths: [F32], roughnesses: [F32]) {
  require roughnesses.size == warmths.size, warmths.size % batch_size == 0

  simd512.enable()
  for at in 0..warmths.size by batch_size {
    u = batch_at(warmths, at)
    v = batch_at(roughnesses, at)

    // The powers are written out, so that each one's count of terms is a constant.
    var sums = @terms(7, u)
    @add_terms(edit sums, 6, u, v)
    @add_terms(edit sums, 5, u, v)
    @add_terms(edit sums, 4, u, v)
    @add_terms(edit sums, 3, u, v)
    @add_terms(edit sums, 2, u, v)
    @add_terms(edit sums, 1, u, v)
    @add_terms(edit sums, 0, u, v)
    edit part = warmths[at..][..batch_size]
    for j in 0..vectors {
      for k in 0..lanes { part[j * lanes + k] = sums[j][k] }
    }
  }
}

// How far a fitted heating may be from the exact one, in W/m².
pub inline fn Fit.error(self, heating: F32) -> F32 {
  heating.mul_add(@error_per_watt, @least_error)
}

simd fn Fit.heatings(self, grounds: [Ground]) -> List<F32> {
  var us = grounds.map(ground => @warmth_position(ground.warmth))
  var vs = grounds.map(ground => @roughness_position(ground.roughness))
  us.grow_to(grounds.size.round_up(batch_size), 0.0)
  vs.grow_to(us.size, 0.0)
  @evaluate(edit us, vs)
  List.filled_by(grounds.size, i => grounds[i].warmth * us[i])
}

fn Fit.warmth_at(self, u: F64) -> F32 { F32(@warmth.value_at(u).exp() - F64(warmth_offset)).abs() }

// The ground at every pair of positions, with the roughness changing fastest.
fn Fit.grid(self, positions: [F64]) -> List<Ground> {
  roughnesses = positions.map(v => F32(@roughness.value_at(v).powi(4)))
  positions.flat_map(u => {
    warmth = @warmth_at(u)
    roughnesses.map(roughness => Ground { warmth, roughness })
  })
}

// A polynomial's coefficients, and its weighted values at the fitted points.
type Polynomial { coefficients: [F64; max_terms], values: [F64; fitted_points] }

// A polynomial of each degree, whose weighted values are orthonormal (Gram-Schmidt).
fn basis(points: [F64], weights: [F64]) -> List<Polynomial> {
  var found = List<Polynomial>()
  for degree in 0..max_terms {
    var next = Polynomial { coefficients: [0.0; max_terms], values: [0.0; fitted_points] }
    next.coefficients[degree] = 1.0
    for i, edit value in next.values { value = weights[i] * points[i].powi(degree) }
    for lower in found {
      overlap = math.dot(next.values, lower.values)
      for i, edit value in next.values { value -= overlap * lower.values[i] }
      for i, edit term in next.coefficients { term -= overlap * lower.coefficients[i] }
    }

    length = math.dot(next.values, next.values).sqrt()
    for edit value in next.values { value /= length }
    for edit term in next.coefficients { term /= length }
    found.push(next)
  }

  found
}

fn Fit.solve(edit self, exact: fn([Ground]) -> List<F32>) {
  points = List.filled_by(fitted_points, i => (pi * (F64(i) + 0.5) / F64(fitted_points)).cos())
  grounds = @grid(points)
  heatings = exact(grounds)

  // An error for each kelvin matters little where there are few kelvins.
  weights = points.map(u => F64(@warmth_at(u) / (@warmth_at(u) + @max_warmth / 6.0)))
  weighted = List.filled_by(grounds.size, at => {
    weights[at / fitted_points] * F64(heatings[at]) / F64(grounds[at].warmth)
  })

  in_warmth = basis(points, weights)
  in_roughness = basis(points, List.filled(fitted_points, 1.0))
  var sums = [[0.0; max_terms]; 8]
  for power, count in term_counts {
    across = in_roughness[power]
    profile = weighted.chunks(fitted_points).map(row => math.dot(row, across.values))
    for along in in_warmth[..count] {
      amount = math.dot(profile, along.values)
      for j in 0..=power {
        for i in 0..count {
          sums[j][i] += amount * across.coefficients[j] * along.coefficients[i]
        }
      }
    }
  }

  for power, row in sums {
    for i, sum in row { @coefficients[power][i] = F32(sum) }
  }
}

// The error is taken to be in proportion to the heating, plus a little of the most that smooth
// ground has. A NaN anywhere makes the error NaN, which no pixel is within.
fn Fit.measure(edit self, exact: fn([Ground]) -> List<F32>) {
  grounds =
    @grid(List.filled_by(checked_points, i => (pi * F64(i) / F64(checked_points - 1)).cos()))
  (fitted, heatings) = (@heatings(grounds), exact(grounds))
  base = heatings[checked_points - 1] / 8.0
  var worst: F32 = 0.0
  for i, heating in heatings {
    worst = max(worst, (fitted[i] - heating).abs() / (heating + base))
  }

  @error_per_watt = safety_factor * worst
  @least_error = @error_per_watt * base
}

// Fits the heatings that `exact` returns, from no warmth up to `most.warmth`.
pub fn Fit.of(min_roughness: F32, most: Ground, exact: fn([Ground]) -> List<F32>) -> Fit {
  var fit = Fit {
    max_warmth: most.warmth,
    warmth: Axis.between(ln(warmth_offset), ln(most.warmth + warmth_offset)),
    roughness: Axis.between(min_roughness.sqrt().sqrt(), most.roughness.sqrt().sqrt()),
  }

  fit.solve(exact)
  fit.measure(exact)
  fit
}
