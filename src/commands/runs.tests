// Runs the program on the scene that a test wrote, and reads its results.
import server/scenarios { CommandResult, read_file, read_file_bytes, run_command, write_file }
import ../grid { Header }
import ../samples

pub const with_fields = "--fields fields.geojson"
pub const with_watered = "--watered watered.geojson"

pub fn run_scene(options: Str = "") -> CommandResult {
  run_command("scene out {options}".trim_end())
}

pub fn map_bytes() -> List<u8>? { read_file_bytes("out/water_use.flt") }

// Returns the map's millimeters, with NaN where it has none.
pub fn read_map() -> List<F32> {
  header = Header.parse(read_file("out/water_use.hdr") else panic("there's a header"))
  samples.decode(header, map_bytes() else panic("there's a map"))
}

// Expects a run to print no results, save no map and leave an earlier run's file alone. Returns
// what it said.
fn failed_run(exit_code: Int, options: Str) -> Text {
  write_file("out/field_use.csv", "yesterday's")
  result = run_scene(options)
  expect (result.exit_code, result.stdout) == (exit_code, "")
  expect read_file("out/field_use.csv") == "yesterday's" and map_bytes() is none
  result.stderr
}

pub fn expect_refusal(reason: Str, options: Str = "") {
  expect failed_run(1, options)
    .starts_with("fieldwater: the scene is refused, as it has {reason}\n")
}

pub fn expect_bad_input(message: Str, options: Str = "") {
  expect failed_run(2, options) == "fieldwater: {message}\n"
}

// The cells of each row after the heading, none of which may be quoted.
fn read_csv(path: Str) -> List<List<Text>> {
  text = read_file(path) else panic("there's a CSV")
  text.lines()[1..].map(line => line.split(',').map(cell => copy cell))
}

// A row of districts.csv.
pub data DistrictRow {
  rank: Text,
  district: Text,
  canal: Text,
  reach: Text,
  seen_percent: Text,
  crop_ha: Text,
  used_m3: Text,
  short_m3: Text,
  short_percent: Text,
  status: Text,
}

pub fn district_row(name: Str) -> DistrictRow {
  rows = read_csv("out/districts.csv").map(cells => {
    [
      rank,
      district,
      canal,
      reach,
      seen_percent,
      crop_ha,
      used_m3,
      short_m3,
      short_percent,
      status,
    ] = cells else panic("a row has ten cells")
    DistrictRow {
      rank,
      district,
      canal,
      reach,
      seen_percent,
      crop_ha,
      used_m3,
      short_m3,
      short_percent,
      status,
    }
  })

  rows.first_where(row => row.district == name) else panic("the district has a row")
}

// Expects districts.csv to have this line.
pub fn expect_district_line(line: Str) {
  expect read_file("out/districts.csv") is some(text) and text.contains("\n{line}\n")
}

// The cells of a row of field_use.csv that tests look at one by one.
pub data FieldRow {
  district: Text,
  field: Text,
  area_ha: Text,
  used_m3: Text,
  short_m3: Text,
  status: Text,
}

pub fn field_rows() -> List<FieldRow> {
  read_csv("out/field_use.csv").map(cells => {
    [district, _, field, area_ha, used_m3, short_m3, _, _, _, _, status] =
      cells else panic("a row has eleven cells")
    FieldRow { district, field, area_ha, used_m3, short_m3, status }
  })
}

pub fn whole(cell: Str) -> Int { cell.to_int() else panic("it's a whole number") }

pub fn number(cell: Str) -> F64 { cell.to_float() else panic("it's a number") }
