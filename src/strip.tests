test "a strip gives back its stretches, whether their ends move a little or a lot" (
  moves: List<(u8, i8, i8)>,
) {
  var strip = Strip.empty()
  var stretch = Stretch { row: 1 << 30, start: 1 << 30, end: 1 << 30 }
  var given = List<Stretch>()
  for (kind, west, east) in moves {
    stretch.zone += Int(kind % 8 == 0)
    stretch.row += if kind % 8 == 1 { -3 } else { 1 }
    stretch.start += if kind % 8 == 2 { 1000 * Int(west) } else { Int(west) % 10 }
    stretch.end += Int(east) % 10
    strip.push(stretch)
    given.push(stretch)
  }

  expect strip.unpacked().list() == given
}
