// Judges each field whole, and ranks the fields as the ledger does districts.
import ./fields { Field }
import ./ledger { Percent, Status }
import ./parts { PartTallies }
import ./tally { Tally }

// A field with fewer pixels is nearly all edge, and shows its neighbors' heat as much as its own.
pub const min_pixels = 4.0

// `field` and `district` are positions in their files. The district is the one that holds most of
// the field's pixels.
pub data Standing { field: Size, district: Size?, tally: Tally, seen: Percent, status: Status }

// `beyond` is the field's pixels that the scene doesn't reach, which aren't in its tally.
fn status_of(field: Field, tally: Tally, beyond: F64) -> Status {
  claim (result is :too_small) == (F64(tally.pixels) + beyond < 4.0)
  claim result is not :overlapped
  claim if result.is_ranked {
    field.planting is not :not_irrigated and ledger.seen_share(tally, beyond) >= 50.0
  }

  claim if result is :short {
    tally.needed > 0 and F64(tally.short) >= 0.0994 * F64(tally.needed)
  }

  claim if result is :adequate { 20 * tally.crop >= tally.land }
  claim if result is :little_crop { 20 * tally.crop < tally.land }

  if F64(tally.pixels) + beyond < min_pixels { return :too_small }
  status = ledger.status_of(tally, ledger.seen_share(tally, beyond))
  if status is not :hidden and field.planting is :not_irrigated { :not_irrigated } else { status }
}

fn whole_tallies(tallies: PartTallies, field_count: Size) -> List<Tally> {
  var wholes = List.filled(field_count, Tally {})
  for part, tally in tallies { wholes[part.field] = wholes[part.field].plus(tally) }
  wholes
}

// For each field, the district with most of its pixels, and the earlier one on a tie.
fn main_districts(tallies: PartTallies, field_count: Size) -> List<Size?> {
  var districts = List<Size?>.filled(field_count, none), most = List.filled(field_count, 0)
  for part, tally in tallies {
    district = part.district else continue
    if districts[part.field] is some(best)
        and (most[part.field], -best) > (tally.pixels, -district) {
      continue
    }

    districts[part.field] = district
    most[part.field] = tally.pixels
  }

  districts
}

// Those that aren't ranked come last, in the list's order.
pub fn rank(all: [Field], tallies: PartTallies, beyond: [F64]) -> List<Standing> {
  require beyond.size == all.size
  claim result.size == all.size
  claim every standing in result {
    standing.field < all.size
      and standing.seen == ledger.seen_share(standing.tally, beyond[standing.field])
      and standing.status == status_of(all[standing.field], standing.tally, beyond[standing.field])
  }

  wholes = whole_tallies(tallies, all.size)
  districts = main_districts(tallies, all.size)
  var standings = List.filled_by(all.size, field => Standing {
    field,
    district: districts[field],
    tally: wholes[field],
    seen: ledger.seen_share(wholes[field], beyond[field]),
    status: status_of(all[field], wholes[field], beyond[field]),
  })

  standings.sort_by(standing => ledger.rank_key(standing.status, standing.tally))
  standings
}
