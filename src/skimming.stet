// A quick way to read features, from GeoJSON that arrives in pieces.
//
// Nearly all of such a file is coordinates. They're read here as they pass, and each geometry's are
// replaced by its number. That leaves a small document, which `geojson` parses and checks. This
// gives up on a file that's wrong or unusual in any way, and `geojson.parse` then decides.
import json
import ./geojson { Feature, Point, Polygon }

const blank = ascii_set(" \t\r\n")
const digits = ascii_set("0123456789")
const quote_or_backslash = ascii_set("\"\\")

// A whole number of this many digits is exact as an F64, and so are these powers. One division of
// the two is then rounded as the decimal itself would be.
const max_exact_digits = 15
const powers_of_ten: List<F64> = List.filled_by(max_exact_digits, n => F64(10.pow(n)))

// Each method returns none, or false, if the text ends first or isn't what it looks for.
type Cursor { text: [u8], at: Size }

// The end of the text reads as 0, which no token has.
inline fn Cursor.peek(self) -> u8 { @text.get(@at) else 0 }

inline fn Cursor.eat(edit self, byte: u8) -> Bool {
  is_next = @peek() == byte
  if is_next { @at += 1 }
  is_next
}

inline fn Cursor.skip_blanks(edit self) {
  while @peek() <= ' ' and blank.has(@peek()) { @at += 1 }
}

inline fn Cursor.eat_token(edit self, byte: u8) -> Bool {
  if @eat(byte) { return true }
  @skip_blanks()
  @eat(byte)
}

// Appends digits to `value`, and returns how many. A value that has wrapped is never used.
inline fn Cursor.eat_digits(edit self, edit value: Int) -> Int {
  start = @at
  while @peek().is_digit() {
    value = value *% 10 +% Int(@peek() - '0')
    @at += 1
  }

  @at - start
}

inline fn Cursor.coordinate(edit self) -> F64? {
  @skip_blanks()
  start = @at
  is_negative = @eat('-')
  starts_with_zero = @peek() == '0'
  var value = 0, places = 0
  whole_digits = @eat_digits(edit value)
  if whole_digits == 0 or (starts_with_zero and whole_digits > 1) { return none }
  if @eat('.') {
    places = @eat_digits(edit value)
    if places == 0 { return none }
  }

  has_exponent = @eat('e') or @eat('E')
  if has_exponent {
    _ = @eat('+') or @eat('-')
    if not @peek().is_digit() { return none }
    @at = @text.skip(@at, digits)
  }

  number = if has_exponent or whole_digits + places > max_exact_digits {
    try @text[start..@at].to_float()
  } else {
    magnitude = F64(value) / powers_of_ten[places]
    if is_negative { -magnitude } else { magnitude }
  }

  if number.abs() <= geojson.max_coordinate { number } else { none }
}

inline fn Cursor.point(edit self) -> Point? {
  if not @eat_token('[') { return none }
  x = try @coordinate()
  if not @eat_token(',') { return none }
  y = try @coordinate()
  while not @eat_token(']') {
    if not @eat(',') { return none }
    _ = try @coordinate()
  }

  Point { x, y }
}

// Reads a list of at least one item.
inline fn Cursor.list<T: Owned>(edit self, item: fn(edit Cursor) -> T?) -> List<T>? {
  if not @eat_token('[') { return none }
  var items = List<T>()
  loop {
    items.push(try item(edit self))
    if not @eat_token(',') { break }
  }

  if @eat(']') { items } else { none }
}

fn Cursor.ring(edit self) -> List<Point>? {
  var local = Cursor { text: @text, at: @at }  // A local cursor stays in registers.
  points = try local.list((edit cursor) => cursor.point())
  @at = local.at
  if points.size >= 3 { points } else { none }
}

fn Cursor.polygon(edit self) -> Polygon? {
  Polygon { rings: try @list((edit cursor) => cursor.ring()) }
}

// Whether the next number is inside four lists, as a MultiPolygon's are.
fn Cursor.is_at_multipolygon(self) -> Bool {
  var ahead = Cursor { text: @text, at: @at }
  for _ in 0..4 {
    if not ahead.eat_token('[') { return false }
  }

  true
}

// Returns the string that starts at the cursor, with its quotes.
fn Cursor.string(edit self) -> [u8]? {
  start = @at
  @at += 1
  loop {
    @at += try (try @text.slice(@at, @text.size)).find_in(quote_or_backslash)
    if @eat('"') { return @text[start..@at] }
    @at += 2
  }
}

fn is_coordinates(quoted: [u8]) -> Bool {
  if not quoted.has('\\') { return quoted == `"coordinates"`.bytes }
  quoted.utf8() is some(text) and json.unquote(text) == "coordinates"
}

// `kinds` has the type that each shape's geometry has to have.
pub type Skimmer { skeleton: List<u8> = [], kinds: List<Text> = [] }

pub fn Skimmer.new() -> Skimmer { Skimmer {} }

// Reads the string at the cursor, and the value after it if that's a geometry's coordinates.
fn Skimmer.add_string(edit self, edit cursor: Cursor, add_shape: fn([Polygon])) -> Bool {
  quoted = cursor.string() else return false
  if not is_coordinates(quoted) {
    @skeleton.extend(quoted)
    return true
  }

  if not cursor.eat_token(':') { return false }
  is_multipolygon = cursor.is_at_multipolygon()
  kind = if is_multipolygon { "MultiPolygon" } else { "Polygon" }
  polygons: List<Polygon> = if is_multipolygon {
    cursor.list((edit inner) => inner.polygon()) else return false
  } else {
    [cursor.polygon() else return false]
  }

  // The space keeps whatever follows from becoming part of the number.
  @skeleton.extend("\"coordinates\":{@kinds.size} ")
  @kinds.push(kind)
  add_shape(polygons)
  true
}

// Reads what it can of `text`, and returns how many bytes that was. Pass the rest again, with more
// after it. If any is left at the end of the file, this has given up.
pub fn Skimmer.add(edit self, text: [u8], add_shape: fn([Polygon])) -> Size {
  var cursor = Cursor { text, at: 0 }
  loop {
    quote = cursor.at + text[cursor.at..].find_or_end('"')
    @skeleton.extend(text[cursor.at..quote])
    cursor.at = quote
    if quote == text.size or not @add_string(edit cursor, add_shape) { return quote }
  }
}

// Returns the features, if the shapes that were found are theirs, one each and in order.
pub fn Skimmer.finish<T: Feature>(self) -> List<T>? {
  var count = 0
  all = geojson.parse_features<T>(@skeleton, geometry => {
    kind = @kinds[geometry.at("coordinates").int(0, @kinds.size - 1)]
    if geometry.at("coordinates").int() != count or geometry.at("type").text() != kind {
      fail geometry.error("isn't the shape that was found")
    }

    count += 1
  }) catch _ {
    return none
  }

  if count == @kinds.size { all } else { none }
}
