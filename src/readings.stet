// Notices when two readings of a row differ, whichever passes or cores they were for. A file's size
// and time can't be relied on for that, since a write through a memory map may change neither.
import crc

// A checksum of a row's numbers in each of the three grids.
pub type Checksums = [u64; 3]

pub fn checksum(numbers: [u8]) -> u64 { crc.crc64(0, numbers) }

pub locked port Readings = FirstReadings { start, first }

default Readings = FirstReadings {}

pub type FirstReadings { by_row: List<Checksums?> = [] }

// Only one scene can be read at a time.
pub fn FirstReadings.start(edit self, rows: Size) { @by_row = List.filled(rows, none) }

// Returns the checksums of a row's first reading, which are `latest` if there was no earlier one.
pub fn FirstReadings.first(edit self, row: Size, latest: Checksums) -> Checksums {
  claim result == ((old @by_row)[row] else latest) and @by_row[row] == result
  claim every other, kept in old @by_row { other == row or @by_row[other] == kept }

  first = @by_row[row] else latest
  @by_row[row] = first
  first
}
