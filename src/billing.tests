import random
import ./districts { District, PlacedDistrict }
import ./fields { Field, PlacedField }
import ./ledger { TalliedDistrict }
import ./parts { Part }

// Four pixels of crop, with these sums in micrometers.
fn with_water(used: Int, short: Int) -> Tally {
  Tally { pixels: 4, land: 4, crop: 4, used, needed: used + short, short }
}

// `rests` has each district's land that's in no field.
fn billed(
  cell_size: F64,
  rests: [Tally],
  field_count: Size,
  tallies: PartTallies,
) -> (Ledger, List<Row>) {
  frame = Frame { columns: 1, rows: 1, west: 0.0, south: 0.0, cell_size }
  var wholes = copy rests
  for part, tally in tallies {
    if part.district is some(district) { wholes[district] = wholes[district].plus(tally) }
  }

  district = District { name: "", canal: "", reach: :head }
  all = wholes.map(tally => TalliedDistrict {
    placed: PlacedDistrict { district, held: tally.pixels, beyond: :all(0.0) },
    tally,
  })

  book = Ledger.of(all, frame)
  field = PlacedField { field: Field { name: "", planting: :as_seen }, beyond: :all(0.0) }
  ranking = standings.rank(List.filled(field_count, field), tallies)
  (book, rows(book, ranking, tallies, frame))
}

fn one_district(all: [Tally]) -> PartTallies {
  Map.of_pairs(List.filled_by(all.size, field => (Part { field, district: 0 }, all[field])))
}

// With cells of 10 m, a cubic meter is 10,000 micrometers.
test "rows follow the districts' ranks and then the fields', and those in no district come last" {
  tallies = Map.of_pairs([
    (Part { field: 1, district: none }, with_water(25_000, 4999)),
    (Part { field: 1, district: 1 }, with_water(10_000, 0)),
    (Part { field: 2, district: 1 }, with_water(20_000, 20_000)),
    (Part { field: 2, district: 0 }, with_water(30_000, 0)),
  ])
  (_, all) = billed(10.0, [with_water(40_000, 0), Tally {}, Tally {}], 3, tallies)
  expect all == [
    Row { district: 0, field: 0, tally: with_water(20_000, 20_000), used: 2, short: 2 },
    Row { district: 0, field: 1, tally: with_water(10_000, 0), used: 1, short: 0 },
    Row { district: 0, field: none, tally: Tally {}, used: 0, short: 0 },
    Row { district: 1, field: 0, tally: with_water(30_000, 0), used: 3, short: 0 },
    Row { district: 1, field: none, tally: with_water(40_000, 0), used: 4, short: 0 },
    Row { district: 2, field: none, tally: Tally {}, used: 0, short: 0 },
    Row { district: none, field: 1, tally: with_water(25_000, 4999), used: 3, short: 0 },
    Row { district: none, field: 2, tally: Tally {}, used: 0, short: 0 },
  ]
}

test "remainders tie only if they're exactly equal, whatever the whole cubic meters" {
  (first, second, expected) = each((14_500, 24_500, [2, 2, 0]), (14_500, 24_501, [1, 3, 0]))
  (_, all) =
    billed(10.0, [Tally {}], 2, one_district([with_water(first, 0), with_water(second, 0)]))
  expect all.map(row => row.used) == expected
}

test "thousands of fields that each use a part of a liter are billed for all of it" {
  (_, all) =
    billed(10.0, [Tally {}], 5000, one_district(List.filled(5000, with_water(each(4, 6), 0))))
  count = all[0].tally.used / 2
  expect all.map(row => row.used) == List.filled(count, 1) + List.filled(5001 - count, 0)
}

test "a district's rows add up to it, and each is within a cubic meter, with cells of any size" (
  seed: u64,
) {
  var rng = random.new(seed), tallies = PartTallies()
  cell_size = [0.0101, 0.3, 30.0, 231.656358263958, 0.02 + 99.0 * rng.float(), 1e6][rng.below(6)]
  most = [3, 1000, 10_000_000][rng.below(3)]
  rests = List.filled_by(4, _ => with_water(rng.below(most), rng.below(most)))
  for _ in 0..rng.below(60) {
    part = Part { field: rng.below(20), district: Size.of(rng.below(5) - 1) }
    tallies[part] = with_water(rng.below(most), rng.below(most))
  }

  (book, all) = billed(cell_size, rests, 20, tallies)
  for district, account in book.accounts {
    own = all.filter(row => row.district == district)
    expect own.sum(row => row.used) == book.used.parts[district]
    expect own.sum(row => row.short) == book.short.parts[district]
    expect own[own.size - 1].tally == rests[account.position]
  }

  for row in all {
    for (whole, micrometers) in [(row.used, row.tally.used), (row.short, row.tally.short)] {
      expect (F64(whole) - F64(micrometers) * cell_size * cell_size / 1e6).abs() < 1.0
    }
  }
}
