// GridFloat grids. NAME.hdr says where a grid lies, and NAME.flt holds its 32-bit floats, a row at
// a time from north to south.

pub const bytes_per_pixel = 4

// What the grids that this program writes hold where there's no estimate.
pub const no_data: F32 = -9999.0

// In meters. No projection of the Earth is wider, and this keeps every volume inside an Int.
const equator = 40_100_000.0

// In meters. A smaller cell is almost surely in degrees, which would make every volume zero.
const min_cell_size = 0.01

// Two grids line up if they're nowhere further apart than this share of a cell.
const alignment_tolerance = 0.01

// A number of columns or rows.
pub type Extent = Int where 1 <= it <= 1_000_000_000

// Where a grid lies, in meters. `west` and `south` are its outer edges.
pub data Frame { columns: Extent, rows: Extent, west: F64, south: F64, cell_size: F64 }

// The rows from `start` up to `end`.
pub data Rows { start: Size, end: Size } where start <= end

pub data Header { frame: Frame, no_data: F32, is_big_endian: Bool }

pub data BadHeader { reason: Text }

BadHeader is Shown {
  fn text(self) -> Text { @reason }
}

pub fn Frame.east(self) -> F64 { @west + F64(@columns) * @cell_size }
pub fn Frame.north(self) -> F64 { @south + F64(@rows) * @cell_size }

// In square meters.
pub fn Frame.cell_area(self) -> F64 { @cell_size * @cell_size }

// The fewest rows that have this many pixels.
pub fn Frame.rows_holding(self, pixels: Size) -> Size { pixels.ceil_div(@columns) }

// Divides the rows into sections of `height`, from north to south.
pub fn Frame.sections(self, height: Size) -> List<Rows> {
  // Each row is in exactly one.
  claim result.size > 0 and result[0].start == 0 and result[result.size - 1].end == @rows
  claim every i in 1..result.size { result[i].start == result[i - 1].end }

  List.filled_by(@rows.ceil_div(height), index => Rows {
    start: index * height,
    end: min((index + 1) * height, @rows),
  })
}

// The size of the .flt file.
pub fn Frame.file_size(self) -> Int { @columns * @rows * bytes_per_pixel }

pub fn Frame.lines_up_with(self, other: Frame) -> Bool {
  slack = @cell_size * alignment_tolerance
  @columns == other.columns
    and @rows == other.rows
    and (@west - other.west).abs() <= slack
    and (@east() - other.east()).abs() <= slack
    and (@south - other.south).abs() <= slack
    and (@north() - other.north()).abs() <= slack
}

// The header of a grid that this program writes.
pub fn Frame.header_text(self) -> Text {
  """
    ncols {@columns}
    nrows {@rows}
    xllcorner {@west}
    yllcorner {@south}
    cellsize {@cell_size}
    NODATA_value {no_data}
    byteorder LSBFIRST

    """
}

// A header's values, by their names in lower case.
type HeaderValues { by_name: Map<Text, Text> }

fn HeaderValues.parse(text: Str) -> HeaderValues {
  var by_name = Map<Text, Text>()
  for index, line in text.lines() {
    if line.is_blank() { continue }
    [name, value] = line.lower_ascii().words().map(word => copy word)
      else fail BadHeader { reason: "line {index + 1} isn't a name and a value" }

    if by_name.has(name) { fail BadHeader { reason: "{name} is given twice" } }
    by_name[name] = value
  }

  HeaderValues { by_name }
}

fn HeaderValues.text(self, name: Str) -> Str {
  @by_name.get(name) else fail BadHeader { reason: "{name} is missing" }
}

fn HeaderValues.extent(self, name: Str) -> Extent {
  if @text(name).to_int() is some(count) and Extent.of(count) is some(extent) { return extent }
  fail BadHeader { reason: "{name} must be a whole number from 1 to a billion" }
}

fn HeaderValues.number(self, name: Str) -> F64 {
  if @text(name).to_float() is some(number) and number.is_finite() { return number }
  fail BadHeader { reason: "{name} must be a number" }
}

// The lower edge on the axis "x" or "y". A header gives either that or the first cell's center.
fn HeaderValues.lower_edge(self, axis: Str, cell_size: F64) -> F64 {
  center = "{axis}llcenter"
  if @by_name.has(center) { @number(center) - cell_size / 2.0 } else { @number("{axis}llcorner") }
}

fn HeaderValues.frame(self) -> Frame {
  columns = @extent("ncols")
  rows = @extent("nrows")
  cell_size = @number("cellsize")
  if cell_size <= min_cell_size {
    fail BadHeader { reason: "cellsize must be in meters, and more than {min_cell_size}" }
  }

  west = @lower_edge("x", cell_size)
  south = @lower_edge("y", cell_size)
  if F64(max(columns, rows)) * cell_size > equator or max(west.abs(), south.abs()) > 2.0 * equator {
    fail BadHeader { reason: "the grid doesn't fit on the Earth" }
  }

  Frame { columns, rows, west, south, cell_size }
}

fn HeaderValues.mark(self, name: Str) -> F32? {
  text = try @by_name.get(name)
  if text == "nan" { return F32.nan() }
  mark = text.to_f32() else fail BadHeader { reason: "{name} must be a number" }
  mark
}

// The mark for a missing pixel goes by two names.
fn HeaderValues.no_data(self) -> F32 {
  (short, long) = (@mark("nodata"), @mark("nodata_value"))
  if (short, long) is (some(a), some(b)) and a != b and not (a.is_nan() and b.is_nan()) {
    fail BadHeader { reason: "nodata and nodata_value must be the same" }
  }

  long else short else F32.nan()
}

fn HeaderValues.is_big_endian(self) -> Bool {
  match @by_name.get("byteorder") else "lsbfirst" {
    "lsbfirst" => false
    "msbfirst" => true
    else => fail BadHeader { reason: "byteorder must be LSBFIRST or MSBFIRST" }
  }
}

pub fn Header.parse(text: Str) -> Header {
  values = HeaderValues.parse(text)
  Header { frame: values.frame(), no_data: values.no_data(), is_big_endian: values.is_big_endian() }
}

// Makes part of a .flt file little-endian, with NaN for the numbers that it marks as missing.
pub simd fn Header.normalize(self, edit bytes: [u8]) {
  for i in 0..bytes.size / bytes_per_pixel {
    stored = bytes.load_le32(i * bytes_per_pixel)
    bits = if @is_big_endian { stored.swap_bytes() } else { stored }
    is_missing = F32.from_bits(bits) == @no_data
    bytes.store_le32(i * bytes_per_pixel, if is_missing { F32.nan().bits() } else { bits })
  }
}
