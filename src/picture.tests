import ./districts { District, Point, Polygon }

test "each depth has its color on the scale, and deeper ones have the last" {
  colors = palette()
  for i, color in stops { expect colors[Int(shade_of(u16(2000 * i)))] == color }
  expect shade_of(20_000) == shade_of(10_000)
  expect colors.size == boundary_shade + 1
}

test "a line shows water, cloud and where a district starts" {
  frame = Frame { columns: 5, rows: 2, west: 0.0, south: 0.0, cell_size: 1.0 }
  ring = [(3.0, 0.0), (5.0, 0.0), (5.0, 2.0), (3.0, 2.0)].map(((x, y)) => Point { x, y })
  east = District { name: "a", canal: "a", reach: :head, polygons: [Polygon { rings: [ring] }] }
  var shades = List<u8>()
  used = [energy.open_water, energy.unseen, 0, 100, 100]
  add_line(edit shades, used, 1, Zones.of([east], frame), frame)
  expect shades == [water_shade, unseen_shade, 0, boundary_shade, 2]
}
