// Shares each district's whole cubic meters among its fields.
import ./grid { Frame }
import ./ledger { Ledger }
import ./parts { PartTallies }
import ./standings { Standing }
import ./tally { Tally }
import ./volumes { Volume, cubic_meter }

// A field's pixels in one district, or outside them all. With no field, it's the rest of a
// district. `field` is a position in the ranking.
data Portion { field: Size?, tally: Tally }

// `district` and `field` are positions in their rankings, and the volumes are in cubic meters.
pub data Row { district: Size?, field: Size?, tally: Tally, used: Int, short: Int }

const square_meter = 1_000_000_000_000

// In square micrometers. The whole meters are converted apart, so that they stay exact.
pub fn cell_area(frame: Frame) -> i128 {
  whole = frame.cell_area().floor()
  fraction = ((frame.cell_area() - whole) * F64(square_meter)).round()
  i128(whole.to_int(0) else panic("a cell fits on the Earth")) * square_meter
    + (fraction.to_int(0) else panic("a fraction is small"))
}

fn volume(micrometers: Int, area: i128) -> Volume { i128(micrometers) * area }

fn nearest(exact: Volume) -> Int { Int((exact + cubic_meter / 2) / cubic_meter) }

// Whether rounding has moved neither of a row's volumes by a whole cubic meter.
spec fn is_close(row: Row, area: i128) -> Bool {
  -cubic_meter < cubic_meter * row.used - row.tally.used * area < cubic_meter
    and -cubic_meter < cubic_meter * row.short - row.tally.short * area < cubic_meter
}

spec fn used_in(all: [Row], district: Int) -> Int {
  all.sum(row => if row.district == district { row.used } else { 0 })
}

spec fn short_in(all: [Row], district: Int) -> Int {
  all.sum(row => if row.district == district { row.short } else { 0 })
}

// Whether each district's rows add up exactly to its cubic meters, and each row is close to its
// own.
pub spec fn are_fair(all: [Row], book: Ledger, area: i128) -> Bool {
  (every district in 0..book.accounts.size {
    used_in(all, district) == book.used.parts[district]
      and short_in(all, district) == book.short.parts[district]
  }) and every row in all { is_close(row, area) }
}

// A row for each of a district's portions.
fn district_rows(book: Ledger, district: Size, portions: [Portion], area: i128) -> List<Row> {
  claim every row in result { row.district == district and is_close(row, area) }
  claim result.sum(row => row.used) == book.used.parts[district]
  claim result.sum(row => row.short) == book.short.parts[district]

  used = volumes.share(
    book.used.parts[district],
    portions.map(portion => volume(portion.tally.used, area)),
  )
  short = volumes.share(
    book.short.parts[district],
    portions.map(portion => volume(portion.tally.short, area)),
  )
  List.filled_by(portions.size, at => Row {
    district,
    field: portions[at].field,
    tally: portions[at].tally,
    used: used.parts[at],
    short: short.parts[at],
  })
}

fn outside_row(portion: Portion, area: i128) -> Row {
  claim result.district is none and is_close(result, area)

  Row {
    district: none,
    field: portion.field,
    tally: portion.tally,
    used: nearest(volume(portion.tally.used, area)),
    short: nearest(volume(portion.tally.short, area)),
  }
}

// The fields' portions, in order of rank, by their district's position in its file. A field that
// has no pixel in the scene has an empty one that's in no district.
fn portions_of(ranking: [Standing], tallies: PartTallies) -> Map<Size?, List<Portion>> {
  var places = List.filled(ranking.size, 0), found = Map<Size?, List<Portion>>()
  for place, standing in ranking {
    places[standing.field] = place
    if standing.tally.pixels == 0 {
      found.get_or_insert(none, []).push(Portion { field: place, tally: Tally {} })
    }
  }

  for part, tally in tallies {
    found.get_or_insert(part.district, []).push(Portion { field: places[part.field], tally })
  }

  for _, edit portions in found { portions.sort_by(portion => portion.field else 0) }
  found
}

// Adds a portion for whatever of a district is in none of its fields.
fn with_rest(take portions: List<Portion>, district: Tally) -> List<Portion> {
  var rest = district
  for portion in portions { rest = rest.minus(portion.tally) }
  portions.push(Portion { field: none, tally: rest })
  portions
}

// The rows of each district in turn, and then those that are in none.
pub fn rows(book: Ledger, ranking: [Standing], tallies: PartTallies, frame: Frame) -> List<Row> {
  claim are_fair(result, book, cell_area(frame))

  area = cell_area(frame)
  var portions = portions_of(ranking, tallies), all = List<Row>()
  for district, account in book.accounts {
    invariant every row in all { is_close(row, area) }
    invariant every other in 0..book.accounts.size {
      used_in(all, other) == (if other < district { book.used.parts[other] } else { 0 })
        and short_in(all, other) == (if other < district { book.short.parts[other] } else { 0 })
    }

    own = with_rest(portions.swap_remove(account.position) else [], account.tally)
    all.append(district_rows(book, district, own, area))
  }

  outside = portions.swap_remove(none) else []
  all + outside.map(portion => outside_row(portion, area))
}
