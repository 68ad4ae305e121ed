// What the user reads.
import csv
import unicode
import ./grid { Frame }
import ./ledger { Account, Ledger }
import ./pool { Pool }
import ./references { References }
import ./statuses { Percent, Status }
import ./surface { Census }
import ./tally { Tally }

pub fn census_line(census: Census) -> Text {
  "Pixels: {census.land.with_commas()} land, {census.water.with_commas()} open water, "
    + "{census.cloud.with_commas()} cloud or shadow, {census.missing.with_commas()} missing or out of range\n"
}

fn reference_line(title: Str, reference: Pool) -> Text {
  proved require reference.count > 0

  (mean, first) = (reference.mean(), reference.first)
  "{title} reference: {mean.temperature.to_fixed(2)} K, greenness {mean.greenness.to_fixed(2)}, "
    + "mean of {reference.count.with_noun("pixel")}, "
    + "first at column {first.column}, row {first.row}\n"
}

pub fn reference_lines(chosen: References) -> Text {
  wet_title = if chosen.given is none { "Wet" } else { "Given wet" }
  reference_line(wet_title, chosen.wet) + reference_line("Dry", chosen.dry)
}

fn percent_cell(percent: Percent?) -> Text {
  if percent is some(known) { "{known}" } else { "" }
}

// What isn't ranked shows no percentage, which would only be that of a corner of it.
pub fn shortfall_cell(status: Status, tally: Tally) -> Text {
  if status.is_ranked { percent_cell(statuses.shortfall_percent(tally)) } else { "" }
}

spec fn is_row_of(row: [Text], account: Account, used: [u8], short: [u8]) -> Bool {
  row.size == 10
    and (row[1], row[2], row[9]) == (account.name, account.canal, account.status.label)
    and row[6] == used
    and row[7] == short
}

// A row for each district, in order of rank. `whole` formats a volume.
fn district_rows(book: Ledger, frame: Frame, whole: fn(Int) -> Text) -> List<List<Text>> {
  claim result.size == book.accounts.size
  claim every i, row in result {
    is_row_of(row, book.accounts[i], whole(book.used.parts[i]), whole(book.short.parts[i]))
  }

  var rows = List<List<Text>>()
  for index, account in book.accounts {
    rows.push([
      if account.status.is_ranked { "{index + 1}" } else { "" },
      account.name,
      account.canal,
      account.reach.name,
      "{account.seen}",
      (F64(account.tally.crop) * frame.cell_area() / 10_000.0).to_fixed(1),
      whole(book.used.parts[index]),
      whole(book.short.parts[index]),
      shortfall_cell(account.status, account.tally),
      account.status.label,
    ])
  }

  rows
}

// A heading, a row for each district, and one for the region, whose volumes are the sums of theirs.
spec fn is_table_of(rows: [List<Text>], book: Ledger) -> Bool {
  rows.size == book.accounts.size + 2
    and rows[0] is [_, "District", "Canal", _, _, _, "Used m3", "Short m3", _, "Status"]
    and (every i, account in book.accounts {
      is_row_of(
        rows[i + 1],
        account,
        decimal_with_commas(book.used.parts[i]),
        decimal_with_commas(book.short.parts[i]),
      )
    })
    and rows[rows.size - 1] is [_, "Region", _, _, _, _, used, short]
    and used == decimal_with_commas(book.used.parts.sum())
    and short == decimal_with_commas(book.short.parts.sum())
}

pub fn district_table(book: Ledger, frame: Frame) -> Text {
  claim any unicode.format_table(cells, _) returned text {
    result == text and is_table_of(cells, book)
  }

  var rows: List<List<Text>> = [
    [
      "Rank", "District", "Canal", "Reach", "Seen %", "Crop ha", "Used m3", "Short m3", "Short %",
      "Status",
    ],
  ]
  rows.append(district_rows(book, frame, volume => volume.with_commas()))
  rows.push([
    "",
    "Region",
    "",
    "",
    "",
    "",
    book.used.total.with_commas(),
    book.short.total.with_commas(),
  ])
  unicode.format_table(rows, [:right, :left, :left, :left, :right, :right, :right, :right, :right])
}

pub fn canal_table(book: Ledger) -> Text {
  var rows: List<List<Text>> = [["Canal", "Head short %", "Tail short %", "Gap", "Verdict"]]
  for canal in book.canals() {
    rows.push([
      canal.name,
      percent_cell(canal.head),
      percent_cell(canal.tail),
      percent_cell(canal.gap()),
      canal.evenness().label,
    ])
  }

  unicode.format_table(rows, [:left, :right, :right, :right])
}

const csv_header =
  "rank,district,canal,reach,seen_percent,crop_ha,used_m3,short_m3,short_percent,status"

// It has no row for the region, so that a column's sum is the regional total.
pub fn district_csv(book: Ledger, frame: Frame) -> Text {
  claim csv.Writer.write_row.calls.size == book.accounts.size
  claim before csv.Writer.write_row(_, cells) {
    i = csv.Writer.write_row.calls.size
    i < book.accounts.size
      and is_row_of(
        cells,
        book.accounts[i],
        signed_decimal(book.used.parts[i]),
        signed_decimal(book.short.parts[i]),
      )
  }

  var writer = csv.Writer.for_people(',', line_ending: :lf)
  rows = district_rows(book, frame, volume => "{volume}")
  prove every i, row in rows {
    is_row_of(
      row,
      book.accounts[i],
      signed_decimal(book.used.parts[i]),
      signed_decimal(book.short.parts[i]),
    )
  }

  for at, row in rows {
    invariant csv.Writer.write_row.calls.size == at

    writer.write_row(row)
  }

  "{csv_header}\n{writer.take_text()}"
}
