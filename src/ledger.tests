// Each pixel is a hectare.
const frame = Frame { columns: 100, rows: 100, west: 0.0, south: 0.0, cell_size: 100.0 }

// A district, and how many of its pixels are beyond the scene.
data Strip { district: District, beyond: F64 }

fn strip(name: Str, canal: Str = "Main", reach: Reach = :head, beyond: F64 = 0.0) -> Strip {
  Strip { district: District { name, canal, reach }, beyond }
}

// Of 100 pixels, `crop` need 1 mm and lack `lack` micrometers of it.
fn crops(crop: Int, lack: Int, unseen: Int = 0) -> Tally {
  Tally {
    pixels: 100,
    land: 100 - unseen,
    unseen,
    crop,
    used: crop * (1000 - lack),
    needed: crop * 1000,
    short: crop * lack,
  }
}

fn ledger_of(rows: [(Strip, Tally)]) -> Ledger {
  Ledger.of(
    rows.map(row => row.0.district),
    rows.map(row => row.1),
    rows.map(row => row.1.pixels),
    rows.map(row => row.0.beyond),
    frame,
  )
}

test "districts are ranked by the share that they lack, and then by the volume" {
  ledger = ledger_of([
    (strip("large"), crops(100, 99)),
    (strip("fallow"), crops(0, 0)),
    (strip("small"), crops(2, 400)),
    (strip("edge"), crops(10, 100)),
    (strip("wide edge"), crops(20, 100)),
  ])
  expect ledger.accounts.map(account => "{account.name}: {account.status.label}")
    == ["small: short", "wide edge: short", "edge: short", "large: adequate", "fallow: no crop"]
  expect (ledger.used.parts, ledger.used.total) == ([12, 180, 90, 901, 0], 1183)
  expect (ledger.short.parts, ledger.short.total) == ([8, 20, 10, 99, 0], 137)
}

test "a district that's mostly hidden isn't ranked, but the water that was seen counts" {
  ledger = ledger_of([
    (strip("clouded"), crops(10, 900, unseen: 51)),
    (strip("cut off", beyond: 60.0), Tally { ..crops(10, 900), pixels: 40, land: 40 }),
    (strip("outside"), Tally {}),
    (strip("half seen"), crops(50, 0, unseen: 50)),
  ])
  expect ledger.accounts.map(account => "{account.name} {account.seen} {account.status.name}") == [
    "half seen 50.0 adequate",
    "clouded 49.0 hidden",
    "cut off 40.0 hidden",
    "outside 0.0 hidden",
  ]
  expect ledger.used.total == 520
}

test "a district is ranked from half of its land, to the nearest 0.1%, whatever its lakes" {
  (land, unseen, beyond, verdict) = each(
    (4996, 5004, 0.0, "50.0 short"),
    (4994, 5006, 0.0, "49.9 too little seen"),
    (10, 0, 0.0, "100.0 short"),
    (0, 0, 0.0, "100.0 no crop"),
    (0, 1, 0.0, "0.0 too little seen"),
    (0, 0, 1.0, "0.0 too little seen"),
  )
  tally = Tally { ..crops(land, 500), pixels: 1_000_000, land, unseen }
  account = ledger_of([(strip("lakeside", beyond: beyond), tally)]).accounts[0]
  expect "{account.seen} {account.status.label}" == verdict
}

test "a canal's head and tail are each pooled by need, from their ranked districts" {
  ledger = ledger_of([
    (strip("a", "Even", :head), crops(10, 300)),
    (strip("b", "Even", :tail), crops(10, 399)),
    (strip("c", "Headless", :tail), crops(10, 500)),
    (strip("d", "Main", :head), crops(90, 0)),
    (strip("e", "Main", :head), crops(10, 500)),
    (strip("f", "Main", :middle), crops(100, 900)),
    (strip("g", "Main", :tail), crops(10, 150)),
    (strip("h", "Main", :tail), crops(10, 900, unseen: 90)),
    (strip("i", "Odd", :head), crops(10, 100)),
    (strip("j", "Odd", :tail), crops(10, 0)),
  ])
  expect ledger.canals() == [
    Canal { name: "Main", head: 5.0, tail: 15.0 },
    Canal { name: "Even", head: 30.0, tail: 39.9 },
    Canal { name: "Odd", head: 10.0, tail: 0.0 },
    Canal { name: "Headless", head: none, tail: 50.0 },
  ]
  expect ledger.canals().map(canal => canal.evenness())
    == [:tail_worse, :even, :head_worse, :unknown]
}
