import ./districts { District }

// Each pixel is a hectare.
const frame = Frame { columns: 100, rows: 100, west: 0.0, south: 0.0, cell_size: 100.0 }

// No earlier district has taken any of its pixels.
fn tallied(
  name: Str,
  tally: Tally,
  canal: Str = "Main",
  reach: Reach = :head,
  beyond: F64 = 0.0,
) -> TalliedDistrict {
  district = District { name, canal, reach }
  placed = PlacedDistrict { district, held: tally.pixels, beyond: :all(beyond) }
  TalliedDistrict { placed, tally }
}

// Of 100 pixels, `crop` need 1 mm and lack `lack` micrometers of it.
fn hundred_pixels(crop: Int, lack: Int, unseen: Int = 0) -> Tally {
  Tally {
    pixels: 100,
    land: 100 - unseen,
    unseen,
    crop,
    used: crop * (1000 - lack),
    needed: crop * 1000,
    short: crop * lack,
  }
}

fn ledger_of(all: [TalliedDistrict]) -> Ledger { Ledger.of(all, frame) }

test "districts are ranked by the share that they lack, and then by the volume" {
  ledger = ledger_of([
    tallied("large", hundred_pixels(100, 99)),
    tallied("fallow", hundred_pixels(0, 0)),
    tallied("small", hundred_pixels(2, 400)),
    tallied("edge", hundred_pixels(10, 100)),
    tallied("wide edge", hundred_pixels(20, 100)),
  ])
  expect ledger.accounts.map(account => "{account.name}: {account.status.label}")
    == ["small: short", "wide edge: short", "edge: short", "large: adequate", "fallow: no crop"]
  expect (ledger.used.parts, ledger.used.total) == ([12, 180, 90, 901, 0], 1183)
  expect (ledger.short.parts, ledger.short.total) == ([8, 20, 10, 99, 0], 137)
}

test "a district that's mostly hidden isn't ranked, but the water that was seen counts" {
  ledger = ledger_of([
    tallied("clouded", hundred_pixels(10, 900, unseen: 51)),
    tallied("cut off", Tally { ..hundred_pixels(10, 900), pixels: 40, land: 40 }, beyond: 60.0),
    tallied("outside", Tally {}),
    tallied("half seen", hundred_pixels(50, 0, unseen: 50)),
  ])
  expect ledger.accounts.map(account => "{account.name} {account.seen} {account.status.name}") == [
    "half seen 50.0 adequate",
    "clouded 49.0 hidden",
    "cut off 40.0 hidden",
    "outside 0.0 hidden",
  ]
  expect ledger.used.total == 520
}

test "a district is ranked from half of its land, to the nearest 0.1%, whatever its lakes" {
  (land, unseen, beyond, verdict) = each(
    (4996, 5004, 0.0, "50.0 short"),
    (4994, 5006, 0.0, "49.9 too little seen"),
    (10, 0, 0.0, "100.0 short"),
    (0, 0, 0.0, "100.0 no crop"),
    (0, 1, 0.0, "0.0 too little seen"),
    (0, 0, 1.0, "0.0 too little seen"),
  )
  tally = Tally { ..hundred_pixels(land, 500), pixels: 1_000_000, land, unseen }
  account = ledger_of([tallied("lakeside", tally, beyond: beyond)]).accounts[0]
  expect "{account.seen} {account.status.label}" == verdict
}

test "a canal's head and tail are each pooled by need, from their ranked districts" {
  ledger = ledger_of([
    tallied("a", hundred_pixels(10, 300), "Even", :head),
    tallied("b", hundred_pixels(10, 399), "Even", :tail),
    tallied("c", hundred_pixels(10, 500), "Headless", :tail),
    tallied("d", hundred_pixels(90, 0), "Main", :head),
    tallied("e", hundred_pixels(10, 500), "Main", :head),
    tallied("f", hundred_pixels(100, 900), "Main", :middle),
    tallied("g", hundred_pixels(10, 150), "Main", :tail),
    tallied("h", hundred_pixels(10, 900, unseen: 90), "Main", :tail),
    tallied("i", hundred_pixels(10, 100), "Odd", :head),
    tallied("j", hundred_pixels(10, 0), "Odd", :tail),
  ])
  expect ledger.canals() == [
    Canal { name: "Main", head: 5.0, tail: 15.0 },
    Canal { name: "Even", head: 30.0, tail: 39.9 },
    Canal { name: "Odd", head: 10.0, tail: 0.0 },
    Canal { name: "Headless", head: none, tail: 50.0 },
  ]
  expect ledger.canals().map(canal => canal.evenness())
    == [:tail_worse, :even, :head_worse, :unknown]
}
