fn rounded(liters: [Liters]) -> (List<Int>, Int) {
  result = round_together(liters)
  (result.parts, result.total)
}

test "parts that would each round down still add up" {
  expect rounded([1400, 2450, 3300]) == ([1, 3, 3], 7)
  expect rounded([1600, 2550, 3700]) == ([2, 2, 4], 8)
}

test "ties go to the earlier part, and a part with no water gets none" {
  expect rounded([0, 500, 500, 2000, 500]) == ([0, 1, 1, 2, 0], 4)
  expect rounded([]) == ([], 0)
}

test "a part is never rounded up ahead of one with a larger remainder" (amounts: List<u16>) {
  liters: List<Liters> = amounts.map(amount => Int(amount))
  (parts, _) = rounded(liters)
  for i, up in liters {
    for j, down in liters {
      if parts[i] * 1000 > up and parts[j] * 1000 < down { expect up % 1000 >= down % 1000 }
    }
  }
}
