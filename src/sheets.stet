// Reads and writes the desk's CSV files. Columns are found by name, and any others are only kept.
import allocator { Desk, Status }
import csv
import ./named_csv { BadLine, Choice, Layout, each_row, filled }

const byte_order_mark = "\u{feff}"

pub type Sheet = copies | courses | requests | reservations

table Sheet.columns(self) -> List<Text> {
  :copies       => ["barcode", "edition"]
  :courses      => ["course", "edition"]
  :requests     => ["student", "course"]
  :reservations => ["student", "barcode", "status"]
}

const statuses = Choice { column: "status", allowed: Status.all.map(status => "{status.name}") }

// Adds a file's rows to the desk. A sheet may refer to those that come before it in `Sheet`.
pub fn load(edit desk: Desk, sheet: Sheet, text: Str) -> ignorable Layout fails BadLine {
  columns = sheet.columns()
  choice: Choice? = if sheet is :reservations { statuses } else { none }
  each_row(text, columns, choice, (values, _, _) => {
    for at, column in columns { _ = filled(values[at], column) }
    match sheet {
      :copies => desk.add_copy(values[0], values[1])
      :courses => desk.accept_edition(values[0], values[1])
      :requests => desk.add_request(values[0], values[1])
      :reservations => {
        status = Status.from_name(values[2]) else fail statuses.refusal()
        desk.add_reservation(values[0], values[1], status)
      }
    }
  })
}

// Returns the requests' or the reservations' file again, with these rows of values. A student keeps
// the extra cells that they have in `original`, unless they've `joined` the line since.
pub fn rewrite(sheet: Sheet, original: Str, rows: [List<Text>], joined: Set<Text>) -> Text {
  var earlier = Map<Text, List<Text>>()
  layout = each_row(original, sheet.columns(), (values, cells, _) => {
    if not joined.has(values[0]) { earlier[values[0]] = cells }
  }) catch _ {
    panic("the file has already been loaded")
  }

  var text = start_file(original, layout)
  for values in rows {
    csv.add_exact_row(edit text, layout.row(values, earlier.get(values[0])), ',', :lf)
  }

  text
}

// Returns the copies' file without these barcodes' rows. The others' cells stay as they were read.
pub fn without_copies(original: Str, barcodes: Set<Text>) -> Text {
  claim if barcodes.is_empty() { result == original }

  if barcodes.is_empty() { return original }
  var rows = ""
  layout = each_row(original, Sheet.copies.columns(), (values, cells, _) => {
    if not barcodes.has(values[0]) { csv.add_exact_row(edit rows, cells, ',', :lf) }
  }) catch _ {
    panic("the file has already been loaded")
  }

  start_file(original, layout) + rows
}

// Returns the header row, after any byte-order mark that `original` has.
fn start_file(original: Str, layout: Layout) -> Text {
  var text: Text = if original.starts_with(byte_order_mark) { byte_order_mark } else { "" }
  csv.add_exact_row(edit text, layout.header, ',', :lf)
  text
}
