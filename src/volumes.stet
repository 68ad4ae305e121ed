// Rounds volumes to whole cubic meters so that the parts still add up to the whole.

pub type Liters = Int where it >= 0

// In cubic micrometers, so that thousands of small parts still add up to their whole.
pub type Volume = i128 where it >= 0

pub const cubic_meter = 1_000_000_000_000_000_000
const liter = cubic_meter / 1000

// In cubic meters.
pub type Rounded { pub readonly parts: List<Int>, pub readonly total: Int }
  claim @parts.sum() == @total

// Returns the remainder that the last of the `wanted` largest ones has.
fn cutoff_for(remainders: [Int], wanted: Int) -> Int {
  proved require every remainder in remainders { remainder < cubic_meter }
  proved require 0 <= wanted <= remainders.count(remainder => remainder >= 1)
  claim result >= 1
  claim remainders.count(remainder => remainder > result) <= wanted
  claim wanted <= remainders.count(remainder => remainder >= result)

  var low = 1, high = cubic_meter - 1
  while low < high {
    middle = (low + high) / 2
    if remainders.count(remainder => remainder > middle) <= wanted {
      high = middle
    } else {
      low = middle + 1
    }
  }

  low
}

// Each remainder is less than a cubic meter, so there are enough parts to round up.
proof fn enough_remainders(remainders: [Int]) {
  require every remainder in remainders { 0 <= remainder < cubic_meter }
  claim 0 <= remainders.sum() <= cubic_meter * remainders.count(remainder => remainder >= 1)

  if remainders.size > 0 { enough_remainders(remainders[..remainders.size - 1]) }
}

proof fn above_or_tied(remainders: [Int], cutoff: Int) {
  claim remainders.count(remainder => remainder >= cutoff)
    == remainders.count(remainder => remainder > cutoff)
      + remainders.count(remainder => remainder == cutoff)

  if remainders.size > 0 { above_or_tied(remainders[..remainders.size - 1], cutoff) }
}

proof fn split_sum(exact: [Volume], wholes: [Int], remainders: [Int]) {
  require wholes.size == exact.size, remainders.size == exact.size
  require every i, part in exact { part == cubic_meter * wholes[i] + remainders[i] }
  claim exact.sum() == cubic_meter * wholes.sum() + remainders.sum()

  spec last = exact.size - 1
  if last >= 0 { split_sum(exact[..last], wholes[..last], remainders[..last]) }
}

// Rounds every part down, and then rounds up those with the largest remainders until the total is
// met. Of parts with equal remainders, the earlier is rounded up first.
pub fn share(total: Int, exact: [Volume]) -> Rounded {
  require (i128(total) * cubic_meter - exact.sum()).abs() < cubic_meter
  claim result.total == total

  // Nobody's water moves to someone else, beyond a part of one cubic meter.
  claim result.parts.size == exact.size
  claim every i in 0..exact.size {
    -cubic_meter < cubic_meter * result.parts[i] - exact[i] < cubic_meter
  }

  // No part is rounded up ahead of one with a larger remainder, or of an earlier one that ties.
  claim every i, up in exact {
    every j, down in exact {
      if cubic_meter * result.parts[i] > up and cubic_meter * result.parts[j] < down {
        up % cubic_meter > down % cubic_meter or (up % cubic_meter == down % cubic_meter and i < j)
      }
    }
  }

  wholes = exact.map(part => Int(part / cubic_meter))
  remainders = exact.map(part => Int(part % cubic_meter))
  proof split_sum(exact, wholes, remainders)
  round_ups = total - wholes.sum()
  proof enough_remainders(remainders)
  cutoff = cutoff_for(remainders, round_ups)
  proof above_or_tied(remainders, cutoff)
  ties = round_ups - remainders.count(remainder => remainder > cutoff)

  var parts = List<Int>(), ties_left = ties
  for at, whole in wholes {
    invariant parts.size == at
    invariant ties_left == max(ties - remainders[..at].count(remainder => remainder == cutoff), 0)
    invariant every j in 0..at {
      parts[j] == wholes[j] + Int(remainders[j] > cutoff)
        or (parts[j] == wholes[j] + 1 and remainders[j] == cutoff)
    }

    invariant every j in 0..at {
      if remainders[j] == cutoff and parts[j] == wholes[j] {
        ties_left == 0 and every i in j..at { remainders[i] > cutoff or parts[i] == wholes[i] }
      }
    }

    invariant parts.sum()
      == wholes[..at].sum()
        + remainders[..at].count(remainder => remainder > cutoff)
        + ties
        - ties_left

    wins_tie = remainders[at] == cutoff and ties_left > 0
    if wins_tie { ties_left -= 1 }
    parts.push(whole + Int(remainders[at] > cutoff or wins_tie))
  }

  // Enough parts tie at the cutoff to take every round-up that's left.
  prove ties_left == 0
  Rounded { parts, total }
}

// Shares out the parts' own total.
pub fn round_together(liters: [Liters]) -> Rounded {
  // The total is the nearest whole cubic meter.
  claim -500 < 1000 * result.total - liters.sum() <= 500

  // Nobody's water moves to someone else, beyond a part of one cubic meter.
  claim result.parts.size == liters.size
  claim every i in 0..liters.size { -1000 < 1000 * result.parts[i] - liters[i] < 1000 }

  share((liters.sum() + 500) / 1000, liters.map(part => i128(part) * liter))
}
