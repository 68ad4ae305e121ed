import random
import ./samples { dry_soil, summer_air }

fn group_of(pixel: Pixel) -> Group {
  Group {
    temperature: [pixel.temperature; group_size],
    greenness: [pixel.greenness; group_size],
    reflectance: [pixel.reflectance; group_size],
  }
}

test "the mean of pixels that are all alike is that pixel, however many there are" (seed: u64) {
  var rng = random.new(seed)
  pixel = Pixel {
    temperature: F32(304.0 + 95.0 * rng.float()),
    greenness: F32(0.0625 + 0.9375 * rng.float()),
    reflectance: F32(0.12 + 0.3 * rng.float()),
  }

  var pool = Pool.empty(summer_air)
  pool.put(group_of(pixel), u16(rng.below(1 << 16)) | 1, Place { column: 0, row: 0 })
  for _ in 0..58 {
    expect pool.mean() == pixel
    pool.add(copy pool)
  }
}

test "a whole group of the hottest, greenest land has room in the sums" {
  pixel = Pixel { temperature: 399.99997, greenness: 1.0, reflectance: 0.44999996 }
  var pool = Pool.empty(summer_air)
  pool.put(group_of(pixel), 0xffff, Place { column: 0, row: 0 })
  expect (pool.count, pool.mean()) == (16, pixel)
}

test "the first place is the first in reading order, whichever was found first" {
  var north = Pool.empty(summer_air), south = Pool.empty(summer_air)
  north.put(group_of(dry_soil), 1, Place { column: 9, row: 3 })
  north.put(group_of(dry_soil), 1, Place { column: 8, row: 3 })
  south.put(group_of(dry_soil), 1, Place { column: 2, row: 4 })
  var all = Pool.empty(summer_air)
  for part in each([north, south], [south, north]) {
    all.add(part)
    all.add(Pool.empty(summer_air))
  }

  expect (all.count, all.first) == (3, Place { column: 8, row: 3 })
}
