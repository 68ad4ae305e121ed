// Versions of `ln` and `atan` that have no branches or calls, so that a loop around them can be
// vectorized. Each takes a narrower range than the library's.

const ln_2: F32 = 0.6931472
const one_bits: u32 = 0x3f80_0000
const root_half_bits: u32 = 0x3f35_04f3
const fraction_bits = 23
const exponent_bias: F32 = 127.0

// Splits x into 2^exponent * mantissa, with the mantissa between the roots of 1/2 and 2. Returns
// the exponent, and the s for which the mantissa's logarithm is 2 atanh(s).
inline fn reduced(x: F32) -> (F32, F32) {
  shifted = x.bits() +% (one_bits - root_half_bits)
  exponent = F32(i32(shifted >> fraction_bits)) - exponent_bias
  mantissa = F32.from_bits((shifted & ((1 << fraction_bits) - 1)) + root_half_bits)
  (exponent, (mantissa - 1.0) / (mantissa + 1.0))
}

// For a positive, normal x. The error is below 1e-6 of the result, or of 1 if that's larger.
pub inline fn ln(x: F32) -> F32 {
  (exponent, s) = reduced(x)
  square = s * s
  exponent * ln_2 + s * (2.0 + square * (0.6666667 + square * (0.4 + square * 0.2857143)))
}

// The same in fewer instructions, which may round differently.
pub inline fn fused_ln(x: F32) -> F32 {
  (exponent, s) = reduced(x)
  square = s * s
  series = square.mul_add(square.mul_add(square.mul_add(0.2857143, 0.4), 0.6666667), 2.0)
  exponent.mul_add(ln_2, s * series)
}

// For x from -1 to 1. The error is below 2e-5 (Abramowitz and Stegun 4.4.47).
pub inline fn atan(x: F32) -> F32 {
  square = x * x
  tail = 0.180141 + square * (-0.085133 + square * 0.0208351)
  x * (0.999866 + square * (-0.3302995 + square * tail))
}

test "ln is close to the library's, over every exponent" {
  for bits in 0x0080_0000..0x7f80_0000 by 99_991 {
    x = F32.from_bits(u32(bits))
    exact = F64(x).ln()
    expect (F64(ln(x)) - exact).abs() <= 1e-6 * max(exact.abs(), 1.0)
    expect (F64(fused_ln(x)) - exact).abs() <= 1e-6 * max(exact.abs(), 1.0)
  }
}

test "atan is close to the library's" {
  for step in -1000..=1000 {
    x = F32(step) / 1000.0
    expect (F64(atan(x)) - F64(x).atan()).abs() <= 2e-5
  }
}
