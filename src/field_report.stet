// What the user reads about fields.
import csv
import unicode
import ./billing { Row }
import ./fields { PlacedField }
import ./grid { Frame }
import ./layout { Layout }
import ./ledger { Ledger }
import ./report
import ./standings { Standing }
import ./tally { Tally }

// The table shows only this many fields.
const max_printed = 20

type Millimeters = Decimal(1)

// The mean over the land that was seen.
fn depth_cell(tally: Tally) -> Text {
  if tally.land == 0 { return "" }
  "{Millimeters.units((tally.used + 50 * tally.land) / (100 * tally.land))}"
}

// What's shown of a whole field. The rest of a district has it all blank.
data FieldCells {
  name: Text = "",
  rank: Text = "",
  seen: Text = "",
  depth: Text = "",
  shortfall: Text = "",
  status: Text = "",
}

fn field_cells(all: [PlacedField], ranking: [Standing], place: Size) -> FieldCells {
  standing = ranking[place]
  FieldCells {
    name: all[standing.field].field.name,
    rank: if standing.status.is_ranked { "{place + 1}" } else { "" },
    seen: "{standing.seen}",
    depth: depth_cell(standing.tally),
    shortfall: report.shortfall_cell(standing.status, standing.tally),
    status: standing.status.label,
  }
}

fn counts_line(ranking: [Standing]) -> Text {
  ranked = ranking.count(standing => standing.status.is_ranked)
  short = ranking.count(standing => standing.status is :short)
  "Fields: {ranking.size.with_commas()} listed, {ranked.with_commas()} ranked, "
    + "{short.with_commas()} short\n"
}

// The counts, and a table of the first fields. A field's volumes are the sums of its rows.
pub fn summary(rows: [Row], layout: Layout, ranking: [Standing]) -> Text {
  var lines: List<List<Text>> = [
    ["Rank", "Field", "District", "Seen %", "Used mm", "Used m3", "Short m3", "Short %", "Status"],
  ]
  printed_rows = rows.filter(row => row.field is some(place) and place < max_printed)
  for place, standing in ranking.first_items(max_printed) {
    field = field_cells(layout.fields, ranking, place)
    own = printed_rows.filter(row => row.field == place)
    lines.push([
      field.rank,
      field.name,
      if standing.district is some(at) { layout.districts[at].district.name } else { "" },
      field.seen,
      field.depth,
      own.sum(row => row.used).with_commas(),
      own.sum(row => row.short).with_commas(),
      field.shortfall,
      field.status,
    ])
  }

  first_fields =
    unicode.format_table(lines, [:right, :left, :left, :right, :right, :right, :right, :right])
  "{counts_line(ranking)}\n{first_fields}"
}

const csv_header = "district,canal,field,area_ha,used_m3,short_m3,"
  + "rank,seen_percent,used_mm,short_percent,status"

spec fn are_cells_of(cells: [Text], row: Row, book: Ledger) -> Bool {
  cells is [name, canal, _, _, used, short, ..]
    and used == signed_decimal(row.used)
    and short == signed_decimal(row.short)
    and if row.district is some(district) {
      book.accounts.get(district) is some(account)
        and name == account.name
        and canal == account.canal
    } else {
      name == "" and canal == ""
    }
}

fn csv_cells(
  row: Row,
  book: Ledger,
  all: [PlacedField],
  ranking: [Standing],
  frame: Frame,
) -> List<Text> {
  claim are_cells_of(result, row, book)

  field = if row.field is some(place) { field_cells(all, ranking, place) } else { FieldCells {} }
  [
    if row.district is some(district) { book.accounts[district].name } else { "" },
    if row.district is some(district) { book.accounts[district].canal } else { "" },
    field.name,
    (F64(row.tally.pixels) * frame.cell_area() / 10_000.0).to_fixed(2),
    "{row.used}",
    "{row.short}",
    field.rank,
    field.seen,
    field.depth,
    field.shortfall,
    field.status,
  ]
}

pub fn use_csv(
  rows: [Row],
  book: Ledger,
  all: [PlacedField],
  ranking: [Standing],
  frame: Frame,
) -> Text {
  claim csv.Writer.write_row.calls.size == rows.size
  claim before csv.Writer.write_row(_, cells) {
    i = csv.Writer.write_row.calls.size
    i < rows.size and are_cells_of(cells, rows[i], book)
  }

  var writer = csv.Writer.for_people(',', line_ending: :lf)
  for at, row in rows {
    invariant csv.Writer.write_row.calls.size == at

    writer.write_row(csv_cells(row, book, all, ranking, frame))
  }

  "{csv_header}\n{writer.take_text()}"
}
