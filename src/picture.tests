import ./geojson { Point, Polygon }

test "each depth has its color on the scale, and deeper ones have the last" {
  colors = palette()
  for i, color in stops { expect colors[Int(shade_of(u16(2000 * i)))] == color }
  expect shade_of(20_000) == shade_of(10_000)
  expect colors.size == boundary_shade + 1
}

test "a line shows water, cloud and where a district starts" {
  frame = Frame { columns: 5, rows: 2, west: 0.0, south: 0.0, cell_size: 1.0 }
  ring = [(3.0, 0.0), (5.0, 0.0), (5.0, 2.0), (3.0, 2.0)].map(((x, y)) => Point { x, y })
  var zones = Zones.new(frame, 1), painter = Painter.new(frame, Rows { start: 1, end: 2 })
  _ = zones.add([Polygon { rings: [ring] }], distant_limit: 0.0)
  used = [energy.open_water, energy.unseen, 0, 100, 100]
  painter.add_row(1, zones.runs(Rows { start: 1, end: 2 })[0], zones, column => used[column])
  expect painter.shades == [water_shade, unseen_shade, 0, boundary_shade, 2]
}

test "a district's northern edge is drawn, wherever the painter starts" {
  frame = Frame { columns: 1, rows: 3, west: 0.0, south: 0.0, cell_size: 1.0 }
  ring = [(0.0, 0.0), (1.0, 0.0), (1.0, 2.0), (0.0, 2.0)].map(((x, y)) => Point { x, y })
  var zones = Zones.new(frame, 2), painter = Painter.new(frame, Rows { start: 0, end: 3 })
  _ = zones.add([Polygon { rings: [ring] }], distant_limit: 0.0)
  first = each(0..3)
  for i, runs in zones.runs(Rows { start: first, end: 3 }) {
    painter.add_row(first + i, runs, zones, _ => 0)
  }

  expect painter.shades == [0, boundary_shade, u8(0)][first..]
}
