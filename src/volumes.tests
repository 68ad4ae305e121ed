fn rounded(liters: [Liters]) -> (List<Int>, Int) {
  result = round_together(liters)
  (result.parts, result.total)
}

test "parts that would each round down still add up" {
  expect rounded([1400, 2450, 3300]) == ([1, 3, 3], 7)
  expect rounded([1600, 2550, 3700]) == ([2, 2, 4], 8)
}

test "ties go to the earlier part, and a part with no water gets none" {
  expect rounded([0, 500, 500, 2000, 500]) == ([0, 1, 1, 2, 0], 4)
  expect rounded([]) == ([], 0)
}

test "a part is never rounded up ahead of one with a larger remainder" (amounts: List<u16>) {
  liters: List<Liters> = amounts.map(amount => Int(amount))
  (parts, _) = rounded(liters)
  for i, up in liters {
    for j, down in liters {
      if parts[i] * 1000 > up and parts[j] * 1000 < down { expect up % 1000 >= down % 1000 }
    }
  }
}

test "a total that was rounded either way is shared by the exact remainders" {
  exact: List<Volume> = [i128(cubic_meter) * 22 / 5, i128(cubic_meter) * 2 / 5 + 1, cubic_meter]
  expect share(5, exact).parts == [4, 0, 1]
  expect share(6, exact).parts == [4, 1, 1]
}

test "what's left of a total goes to the largest remainders, and then to the earlier" (
  amounts: List<u8>,
  rounds_up: Bool,
) {
  // They're in eighths of a cubic meter, so that many tie.
  eighths = amounts.map(amount => Int(amount))
  total = if rounds_up { eighths.sum().ceil_div(8) } else { eighths.sum() / 8 }
  var expected = eighths.map(part => part / 8)
  order = List.filled_by(eighths.size, at => at).sorted_by(at => -(eighths[at] % 8))
  for at in order[..total - expected.sum()] { expected[at] += 1 }
  expect share(total, eighths.map(part => i128(part) * (cubic_meter / 8))).parts == expected
}
