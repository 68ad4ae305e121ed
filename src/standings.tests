import ./fields { Field, Planting }
import ./parts { Part }

// Each pixel is a crop that needs 1 mm, and lacks `lack` micrometers of it.
fn crop_pixels(count: Int, lack: Int) -> Tally {
  Tally {
    pixels: count,
    land: count,
    crop: count,
    used: count * (1000 - lack),
    needed: count * 1000,
    short: count * lack,
  }
}

fn placed(planting: Planting, beyond: F64) -> PlacedField {
  PlacedField { field: Field { name: "", planting }, beyond: :all(beyond) }
}

// Each part is its field, its district and its tally.
fn ranked(field_count: Size, all: [(Size, Size?, Tally)]) -> List<Standing> {
  rank(
    List.filled(field_count, placed(:as_seen, 0.0)),
    Map.of(all, ((field, district, tally)) => (Part { field, district }, tally)),
  )
}

test "a field's status is the first that fits" {
  (tally, beyond, irrigated, idle): (Tally, F64, Status, Status) = each(
    (Tally {}, 0.0, :too_small, :too_small),
    (crop_pixels(3, 500), 0.0, :too_small, :too_small),
    (Tally { pixels: 1, unseen: 1 }, 2.0, :too_small, :too_small),
    (Tally {}, 4.0, :hidden, :hidden),
    (crop_pixels(1, 500), 3.0, :hidden, :hidden),
    (crop_pixels(2, 500), 2.0, :short, :not_irrigated),
    (Tally { ..crop_pixels(1, 99), pixels: 4 }, 0.0, :adequate, :not_irrigated),
    (
      Tally { ..crop_pixels(1, 99), pixels: 99, land: 20, unseen: 20 },
      0.0,
      :adequate,
      :not_irrigated,
    ),
    (Tally { ..crop_pixels(1, 99), pixels: 21, land: 21 }, 0.0, :little_crop, :not_irrigated),
    (Tally { ..crop_pixels(1, 100), pixels: 21, land: 21 }, 0.0, :short, :not_irrigated),
    (Tally { pixels: 21, land: 21, crop: 1 }, 0.0, :no_need, :not_irrigated),
    (Tally { pixels: 4 }, 0.0, :no_crop, :not_irrigated),
    (Tally { pixels: 4, land: 4, crop: 4 }, 0.0, :no_need, :not_irrigated),
  )
  for (planting, status) in [(Planting.as_seen, irrigated), (Planting.not_irrigated, idle)] {
    expect statuses.of_field(placed(planting, beyond), tally, statuses.seen_share(tally, beyond))
      == status
  }
}

test "whole fields are ranked by share, then volume, then the list, and the rest follow the list" {
  standings = ranked(7, [
    (6, 0, crop_pixels(4, 200)),
    (5, 0, crop_pixels(2, 400)),
    (5, none, crop_pixels(6, 0)),
    (4, 1, crop_pixels(4, 100)),
    (3, 0, crop_pixels(3, 900)),
    (2, 1, crop_pixels(2, 100)),
    (2, 0, crop_pixels(2, 100)),
    (1, 0, crop_pixels(1, 1000)),
  ])
  expect standings.map(standing => standing.field) == [6, 5, 2, 4, 0, 1, 3]
  expect standings[1].tally == crop_pixels(8, 100)
}

test "a field's district holds the most of it, or is the earlier, in any order of the parts" {
  all: List<(Size, Size?, Tally)> = [
    (0, 0, crop_pixels(2, 0)),
    (0, 1, crop_pixels(3, 0)),
    (0, 2, crop_pixels(3, 0)),
    (0, none, crop_pixels(9, 0)),
    (1, none, crop_pixels(4, 0)),
  ]
  expect ranked(3, each(all, all.reversed())).map(standing => standing.district) == [1, none, none]
}
