// The files that a run saves in OUT, and what it prints.
import file_changes
import io
import ./billing
import ./draft
import ./energy { Balance }
import ./field_report
import ./grid { Frame }
import ./layout { Layout }
import ./ledger { Ledger }
import ./parts { PartTallies }
import ./picture
import ./report
import ./scene { Scene }
import ./standings
import ./survey { Tallies }

fn map_path(out: Path) -> Path { "{out}/water_use.flt" }
fn header_path(out: Path) -> Path { "{out}/water_use.hdr" }
fn picture_path(out: Path) -> Path { "{out}/water_use.png" }
pub fn districts_path(out: Path) -> Path { "{out}/districts.csv" }
pub fn field_use_path(out: Path) -> Path { "{out}/field_use.csv" }

// If this run fails partway, no file of an earlier one is left to pass for its own. The map stays
// until it's replaced, but can't be read without its header.
pub fn clear(out: Path) {
  io.remove(field_use_path(out))
  io.remove(districts_path(out))
  io.remove(picture_path(out))
  io.remove(header_path(out))
}

// Makes the map, and saves it with its header and its picture.
pub fn save_map(input: Scene, layout: Layout, balance: Balance, out: Path) -> Tallies {
  sketch = file_changes.create_unnamed(out)
  tallies = draft.save(out, map_path(out), input.frame.file_size(), map => {
    survey.estimate(input, layout, balance, map, sketch)
  })

  io.save(header_path(out), input.frame.header_text())
  io.save_with(picture_path(out), add => picture.write(sketch, input.frame, add))
  tallies
}

pub fn save_districts(book: Ledger, frame: Frame, out: Path) {
  io.save(districts_path(out), report.district_csv(book, frame))
}

// Saves field_use.csv, and returns what's to be printed after the canals.
pub fn save_fields(
  layout: Layout,
  tallies: PartTallies,
  book: Ledger,
  frame: Frame,
  out: Path,
) -> Text {
  claim if layout.fields.is_empty() { succeeds and result == "" and io.save never called }

  // The rows that are saved add up to this ledger.
  claim if succeeds and not layout.fields.is_empty() {
    any field_report.use_csv(saved, used_book, _, _, _) returned text {
      identical(used_book, book)
        and billing.are_fair(saved, book, billing.cell_area(frame))
        and any io.save(path, bytes) returned _ { path == field_use_path(out) and bytes == text }
    }
  }

  if layout.fields.is_empty() { return "" }
  ranking = standings.rank(layout.fields, tallies)
  rows = billing.rows(book, ranking, tallies, frame)
  io.save(field_use_path(out), field_report.use_csv(rows, book, layout.fields, ranking, frame))
  "\n{field_report.summary(rows, layout, ranking)}"
}

pub fn print(preface: Str, book: Ledger, frame: Frame, about_fields: Str) {
  io.with_stdout(add => {
    add("{preface}\n{report.district_table(book, frame)}\n{report.canal_table(book)}")
    add(about_fields)
  })
}
