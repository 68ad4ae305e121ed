// The stretches of zones in some adjacent rows, packed into a byte or so each. Each is stored
// as its difference from the one before.
import leb128

// The columns from `start` up to `end` of one row, which are inside a zone's boundary.
pub data Stretch { zone: Size = 0, row: Size = 0, start: Size = 0, end: Size = 0 }

// Most stretches are just below the last, and their ends have moved by no more than this. Such a
// one takes a single byte, and any other takes `escape` and its four differences.
const max_shift = 7
const shifts = 2 * max_shift + 1
const escape: u8 = 255

pub type Strip {
  bytes: List<u8> = [],
  last: Stretch = Stretch {},
  pub readonly stretches: ProofOnly<List<Stretch>> = proof_only([]),
}
  claim @bytes == packed(@stretches) and @last == last_of(@stretches)

spec fn last_of(stretches: [Stretch]) -> Stretch { stretches.last() else Stretch {} }

spec fn packed_difference(n: Int) -> [u8] {
  leb128.encoding(if n < 0 { -2 * n - 1 } else { 2 * n })
}

spec fn packed_after(last: Stretch, next: Stretch) -> [u8] {
  claim result.size >= 1

  (west, east) = (next.start - last.start, next.end - last.end)
  is_below = next.zone == last.zone and next.row == last.row + 1
  if is_below and -7 <= west <= 7 and -7 <= east <= 7 { return [u8((west + 7) * 15 + east + 7)] }
  [escape]
    + packed_difference(next.zone - last.zone)
    + packed_difference(next.row - last.row)
    + packed_difference(west)
    + packed_difference(east)
}

spec fn packed(stretches: [Stretch]) -> [u8] {
  last = stretches.last() else return []
  earlier = stretches[..stretches.size - 1]
  packed(earlier) + packed_after(last_of(earlier), last)
}

proof fn packed_in_order(stretches: [Stretch], count: Int) {
  require 0 <= count <= stretches.size
  claim packed(stretches[..count]).is_prefix_of(packed(stretches))
  claim if count < stretches.size { packed(stretches[..count]).size < packed(stretches).size }

  if count < stretches.size { packed_in_order(stretches[..stretches.size - 1], count) }
}

pub fn Strip.empty() -> Strip {
  claim result.stretches.size == 0

  Strip {}
}

pub fn Strip.is_empty(self) -> Bool { @bytes.is_empty() }

inline fn put_difference(edit bytes: List<u8>, difference: Int) {
  claim bytes == old bytes + packed_difference(difference)

  leb128.put_zigzag(edit bytes, difference)
}

pub fn Strip.push(edit self, stretch: Stretch) {
  claim @stretches == old @stretches + [stretch]

  (west, east) = (stretch.start - @last.start, stretch.end - @last.end)
  is_below = stretch.zone == @last.zone and stretch.row == @last.row + 1
  if is_below and max(west.abs(), east.abs()) <= max_shift {
    @bytes.push(u8((west + max_shift) * shifts + east + max_shift))
  } else {
    @bytes.push(escape)
    put_difference(edit @bytes, stretch.zone - @last.zone)
    put_difference(edit @bytes, stretch.row - @last.row)
    put_difference(edit @bytes, west)
    put_difference(edit @bytes, east)
  }

  @last = stretch
  @stretches = proof_only(@stretches + [stretch])
}

// Moves `number` on to what it is in the next stretch, which only the proof knows.
inline fn add_difference(bytes: [u8], edit at: Int, edit number: Size, next: ProofOnly<Size>) {
  proved require appears_at(bytes, packed_difference(next - number), at)
  claim number == next and at == old at + packed_difference(next - old number).size

  proof leb128.reads_back(bytes[at..], leb128.zigzag(next - number))
  number += leb128.from_zigzag(
    leb128.read(bytes, edit at) else panic("a strip holds whole stretches")
  )
}

inline fn unpack(bytes: [u8], edit at: Int, edit stretch: Stretch, next: ProofOnly<Stretch>) {
  proved require appears_at(bytes, packed_after(stretch, next), at)
  claim stretch == next and at == old at + packed_after(old stretch, next).size

  code = bytes[at]
  at += 1
  if code == escape {
    add_difference(bytes, edit at, edit stretch.zone, proof_only(next.zone))
    add_difference(bytes, edit at, edit stretch.row, proof_only(next.row))
    add_difference(bytes, edit at, edit stretch.start, proof_only(next.start))
    add_difference(bytes, edit at, edit stretch.end, proof_only(next.end))
  } else {
    stretch.row += 1
    stretch.start += Int(code) / shifts - max_shift
    stretch.end += Int(code) % shifts - max_shift
  }
}

// Gives back a strip's stretches, in the order that they were pushed.
pub type Unpacker {
  strip: read Strip,
  at: Int = 0,
  stretch: Stretch = Stretch {},
  left: ProofOnly<List<Stretch>>,
}
  claim @left.size <= @strip.stretches.size and @left == @strip.stretches[@done().size..]
  claim @at == packed(@done()).size and @stretch == last_of(@done())

spec fn Unpacker.done(self) -> [Stretch] {
  @strip.stretches[..max(@strip.stretches.size - @left.size, 0)]
}

pub spec fn Unpacker.remaining(self) -> [Stretch] { @left }

pub fn Strip.unpacked(self) -> Unpacker {
  claim result.remaining() == @stretches

  Unpacker { strip: self, left: @stretches }
}

pub Unpacker is Iterator {
  inline fn next(edit self) -> Stretch? {
    claim if result is some(stretch) {
      (old self).remaining() == [stretch] + @remaining()
    } else {
      (old self).remaining().size == 0 and @remaining().size == 0
    }

    proof packed_in_order(@strip.stretches, @done().size)
    if @at >= @strip.bytes.size { return none }
    proof packed_in_order(@strip.stretches, @done().size + 1)
    unpack(@strip.bytes, edit @at, edit @stretch, proof_only(@left[0]))
    @left = proof_only(@left[1..])
    @stretch
  }
}
