// Judges each field whole, and ranks the fields as the ledger does districts.
import ./fields { PlacedField }
import ./parts { PartTallies }
import ./statuses { Percent, Status }
import ./tally { Tally }

// `field` and `district` are positions in their files. The district is the one that holds most of
// the field's pixels.
pub data Standing { field: Size, district: Size?, tally: Tally, seen: Percent, status: Status }

fn whole_tallies(tallies: PartTallies, field_count: Size) -> List<Tally> {
  var wholes = List.filled(field_count, Tally {})
  for part, tally in tallies { wholes[part.field] = wholes[part.field].plus(tally) }
  wholes
}

// For each field, the district with most of its pixels, and the earlier one on a tie.
fn main_districts(tallies: PartTallies, field_count: Size) -> List<Size?> {
  var districts = List<Size?>.filled(field_count, none), most = List.filled(field_count, 0)
  for part, tally in tallies {
    district = part.district else continue
    if districts[part.field] is some(best)
        and (most[part.field], -best) > (tally.pixels, -district) {
      continue
    }

    districts[part.field] = district
    most[part.field] = tally.pixels
  }

  districts
}

// Those that aren't ranked come last, in the list's order.
pub fn rank(all: [PlacedField], tallies: PartTallies) -> List<Standing> {
  claim result.size == all.size
  claim every standing in result {
    standing.field < all.size
      and standing.seen == statuses.seen_share(standing.tally, all[standing.field].beyond.counted())
      and standing.status == statuses.of_field(all[standing.field], standing.tally, standing.seen)
  }

  wholes = whole_tallies(tallies, all.size)
  districts = main_districts(tallies, all.size)
  var standings = List.filled_by(all.size, field => {
    (placed, tally) = (all[field], wholes[field])
    seen = statuses.seen_share(tally, placed.beyond.counted())
    status = statuses.of_field(placed, tally, seen)
    Standing { field, district: districts[field], tally, seen, status }
  })

  standings.sort_by(standing => statuses.rank_key(standing.status, standing.tally))
  standings
}
