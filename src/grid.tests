import ./samples { encode }

fn Header.decode(self, bytes: [u8]) -> List<F32> { samples.decode(self, copy bytes) }

const sample = "NCOLS 4\r\nnrows\t3\r\n\r\nxllcorner 500000\r\nyllcorner 3.2e6\r\ncellsize 30\r\n"
const frame = Frame { columns: 4, rows: 3, west: 500_000.0, south: 3_200_000.0, cell_size: 30.0 }

test "a header is read in any case and spacing" {
  expect Header.parse(sample).frame == frame
  expect Header.parse(sample.replace("xllcorner 500000", "xllcenter 500015")).frame == frame
}

test "a written header reads back" {
  expect Header.parse(frame.header_text()) == Header { frame, no_data, is_big_endian: false }
}

test "a bad header is refused with its reason" {
  (good, bad, reason) = each(
    ("NCOLS 4", "", "ncols is missing"),
    ("NCOLS 4", "ncols 0", "ncols must be a whole number from 1 to a billion"),
    ("NCOLS 4", "ncols 4 5", "line 1 isn't a name and a value"),
    ("NCOLS 4", "nrows 3", "nrows is given twice"),
    ("NCOLS 4", "ncols 2000000", "the grid doesn't fit on the Earth"),
    ("3.2e6", "1e300", "the grid doesn't fit on the Earth"),
    ("3.2e6", "nan", "yllcorner must be a number"),
    ("cellsize 30", "cellsize 0.00027", "cellsize must be in meters, and more than 0.01"),
    ("cellsize 30", "cellsize 30\nbyteorder VMS", "byteorder must be LSBFIRST or MSBFIRST"),
    ("cellsize 30", "cellsize 30\nnodata_value none", "nodata_value must be a number"),
  )
  expect Header.parse(sample.replace(good, bad)) fails BadHeader { reason: found }
    and found == reason
}

test "grids line up only if they cover the same cells" {
  expect frame.lines_up_with(Frame { ..frame, west: 500_000.001 })
  expect not frame.lines_up_with(Frame { ..frame, south: 3_200_015.0 })
  expect not frame.lines_up_with(Frame { ..frame, cell_size: 31.0 })
  expect not frame.lines_up_with(Frame { ..frame, columns: 8, rows: 6, cell_size: 15.0 })
}

test "numbers are decoded in either byte order, and missing ones become NaN" {
  little = Header.parse("{sample}nodata_value 0").decode([0, 0, 0xc0, 0x3f, 0, 0, 0, 0])
  expect little[0] == 1.5 and little[1].is_nan()
  big = Header.parse("{sample}byteorder MSBFIRST").decode([0x3f, 0xc0, 0, 0, 0, 0, 0, 0])
  expect big == [1.5, 0.0]
}

// Ways to write a mark, and the number that each one means.
const marks: List<(Str, F32)> = [
  ("0", 0.0),
  ("-0.0", 0.0),
  ("0.5", 0.5),
  ("-9999", -9999.0),
  ("-9.999E3", -9999.0),
  ("-3.4028235e38", -F32.max_value()),
  ("-3.4028234663853e+38", -F32.max_value()),
  ("nan", F32.nan()),
  ("NaN", F32.nan()),
]

// Which of the marks' numbers a header takes for gaps.
fn gaps_by(lines: Str) -> List<Bool> {
  header = Header.parse("{sample}nodatum 0.5\n{lines}")
  header.decode(encode(marks.map(mark => mark.1))).map(number => number.is_nan())
}

test "every mark that a header gives is obeyed, by either name, or else the header is refused" {
  (name, other_name) =
    each(("NODATA", "NODATA_value"), ("nodata_VALUE", "nodata"), ("NoData", "NoData_Value"))
  ((text, number), (other_text, other)) = (marks[each(0..marks.size)], marks[each(0..marks.size)])
  gaps = marks.map(mark => mark.1 == number or mark.1.is_nan())
  expect gaps_by("{name} {text}") == gaps

  both = "{name} {text}\n{other_name} {other_text}"
  if number == other or (number.is_nan() and other.is_nan()) {
    expect gaps_by(both) == gaps
  } else {
    expect gaps_by(both) fails BadHeader { .. }
  }

  expect gaps_by("{name} none") fails BadHeader { .. }
  expect gaps_by("{name} {text}\n{other_name} none") fails BadHeader { .. }
}

test "the lowest float can mark what's missing, as ArcGIS writes it" {
  header = Header.parse("{sample}NODATA_value -3.4028234663853e+38")
  expect header.decode(encode([-F32.max_value()]))[0].is_nan()
}

test "encoded numbers read back" (values: List<F32>) {
  decoded = Header.parse(sample).decode(encode(values))
  expect decoded.map(value => value.bits()) == values.map(value => value.bits())
}
