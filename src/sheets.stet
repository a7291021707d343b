// Reads the desk's four CSV files. Columns are found by name, and any others are ignored.
import allocator { BadRecord, Desk, Status }
import csv

pub type Sheet = copies | courses | requests | reservations
pub data BadLine { line: Int, problem: Text }

type Name = Text where not it.is_blank(), "can't be blank"

data CopyRow { barcode: Name, edition: Name }
data CourseRow { course: Name, edition: Name }
data RequestRow { student: Name, course: Name }
data ReservationRow { student: Name, barcode: Name, status: Status }

CopyRow is csv.Csv
CourseRow is csv.Csv
RequestRow is csv.Csv
ReservationRow is csv.Csv

// Adds a file's rows to the desk. A sheet may refer to those that come before it in `Sheet`.
pub fn load(edit desk: Desk, sheet: Sheet, text: Str) fails BadLine {
  match sheet {
    :copies => each_row<CopyRow>(text, row => desk.add_copy(row.barcode, row.edition))
    :courses => each_row<CourseRow>(text, row => desk.accept_edition(row.course, row.edition))
    :requests => each_row<RequestRow>(text, row => desk.add_request(row.student, row.course))
    :reservations => each_row<ReservationRow>(text, row => {
      desk.add_reservation(row.student, row.barcode, row.status)
    })
  }
}

fn each_row<Row: csv.Csv + Owned>(text: Str, add: fn(Row) fails BadRecord) fails BadLine {
  var reader = csv.named_reader(text, ',') catch e { fail bad_syntax(e) }

  // Decoding only checks the header if a row follows it. Without this, a lone reservation with no
  // header would be taken for one, and its promise lost.
  for column in csv.column_names<Row>() {
    if not reader.names.any(name => name.trim() == column) {
      fail BadLine { line: 1, problem: "the header has no column named {column}" }
    }
  }

  while reader.next() catch e { fail bad_syntax(e) } {
    if reader.row.all(cell => cell.is_blank()) { continue }
    row = reader.decode<Row>(csv.RecordOptions { trim_cells: true }) catch e { fail bad_cell(e) }

    add(row) catch e { fail BadLine { line: reader.line, problem: "{e}" } }
  }
}

fn bad_syntax(error: csv.ParseError) -> BadLine {
  BadLine { line: error.line, problem: "{error.kind.message()}" }
}

fn bad_cell(error: csv.RecordError) -> BadLine {
  hint = if error.hint.is_empty() { "" } else { " ({error.hint})" }
  BadLine { line: error.line, problem: "{error.column} {error.message}{hint}" }
}
