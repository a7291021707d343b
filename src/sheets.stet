// The desk's four files: the columns that each needs, and how its rows are added to a `Desk`.
import allocator { Desk, Status }
import ./named_csv { BadLine, BadRow, Choice, Layout, Outline, Row, Span, check_filled }

pub type Sheet = copies | courses | requests | reservations

table Sheet.columns(self) -> List<Text> {
  :copies       => ["barcode", "edition"]
  :courses      => ["course", "edition"]
  :requests     => ["student", "course"]
  :reservations => ["student", "barcode", "status"]
}

const statuses = Choice { column: "status", allowed: Status.all.map(status => "{status.name}") }

// A file that `load` has accepted.
pub type LoadedFile {
  sheet: Sheet,
  pub readonly text: Text,
  pub readonly layout: Layout,
  pub readonly spans: List<Span>,
}

// Adds a file's rows to the desk. A sheet may refer to those that come before it in `Sheet`.
pub fn load(edit desk: Desk, sheet: Sheet, take text: Text) -> ignorable LoadedFile fails BadLine {
  columns = sheet.columns()
  Outline { layout, spans } = sheet.each_row(text, row => {
    for at, column in columns { check_filled(row.values[at], column) }
    add_record(edit desk, sheet, row.values)
  })

  LoadedFile { sheet, text, layout, spans }
}

// Parses the text again. Only a save needs the rows twice, and keeping them from `load` makes every
// run about a tenth slower, with a third more memory.
pub fn LoadedFile.each_row(self, visit: fn(Row)) {
  _ = @sheet.each_row(@text, visit) catch _ { panic("the file has already been loaded") }
}

fn Sheet.each_row<E: Shown>(self, text: Str, add: fn(Row) fails E) -> Outline fails BadLine {
  named_csv.each_row(text, @columns(), layout => @check_header(layout), add)
}

// The other sheets have no column of fixed values, by which to tell a joined row from column names.
fn Sheet.check_header(self, layout: Layout) fails BadRow {
  if self is :reservations { layout.check_for_joined_row(statuses) }
}

fn add_record(edit desk: Desk, sheet: Sheet, values: [Str]) {
  match sheet {
    :copies => desk.add_copy(values[0], values[1])
    :courses => desk.accept_edition(values[0], values[1])
    :requests => desk.add_request(values[0], values[1])
    :reservations => {
      status = Status.from_name(values[2]) else fail statuses.refusal()
      desk.add_reservation(values[0], values[1], status)
    }
  }
}
