const most = Ground { warmth: 40.0, roughness: 0.12 }

fn smooth(ground: Ground) -> F32 {
  warmth = F64(ground.warmth)
  F32(50.0 * warmth * (warmth + 0.1).pow(0.25) / (200.0 / F64(ground.roughness)).ln())
}

fn any_ground(a: u16, b: u16) -> Ground {
  Ground { warmth: 40.0 * F32(a) / 65_535.0, roughness: 0.005 + 0.115 * F32(b) / 65_535.0 }
}

test "a smooth function is fitted closely, and within the error that's given" (a: u16, b: u16) {
  fit = Fit.of(0.005, most, grounds => grounds.map(smooth))
  heating = fit.heatings([any_ground(a, b)])[0]
  expect (heating - smooth(any_ground(a, b))).abs() <= fit.error(heating) <= 0.002
}

test "a function that can't be fitted has a large error, or one that's NaN" {
  jump = each(F32(100.0), F32.nan())
  fit = Fit.of(0.005, most, grounds => grounds.map(ground => {
    smooth(ground) + if ground.warmth > 20.0 { jump } else { 0.0 }
  }))

  expect not fit.error(300.0) < 10.0
}
