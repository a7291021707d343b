// Reads the desk's four CSV files. Columns are found by name, and any others are ignored.
import allocator { BadRecord, Desk, Status }
import csv
import unicode

pub type Sheet = copies | courses | requests | reservations
pub data BadLine { line: Int, problem: Text }

data BadStatus {}

BadStatus is Shown {
  fn text(self) -> Text {
    "status must be one of the allowed values (reserved, collected)"
  }
}

// Adds a file's rows to the desk. A sheet may refer to those that come before it in `Sheet`.
pub fn load(edit desk: Desk, sheet: Sheet, text: Str) fails BadLine {
  match sheet {
    :copies => each_row(text, ["barcode", "edition"], row => desk.add_copy(row[0], row[1]))
    :courses => each_row(text, ["course", "edition"], row => desk.accept_edition(row[0], row[1]))
    :requests => each_row(text, ["student", "course"], row => desk.add_request(row[0], row[1]))
    :reservations => each_row(text, ["student", "barcode", "status"], row => {
      status = Status.from_name(row[2]) else fail BadStatus {}
      desk.add_reservation(row[0], row[1], status)
    })
  }
}

// Passes on each row's values in the order of `columns`. None of them is blank.
fn each_row(text: Str, columns: [Str], add: fn([Str]) fails BadRecord | BadStatus) fails BadLine {
  strict = csv.repair(text, ',', csv.Leniency { trim_around_quotes: true })

  // A `named_reader` would refuse an empty row of another width, and extra columns with one name.
  var reader = csv.reader(strict, ',')
  if not next_filled_row(edit reader) { fail missing_column(columns[0], 1) }
  width = reader.row.size
  positions = columns.map(column => find_column(reader.row, column, reader.line))
  while next_filled_row(edit reader) {
    if is_header(reader.row, columns) {
      fail BadLine { line: reader.line, problem: "this row repeats the header" }
    }

    // A stray or missing comma would put a value in the wrong column.
    if reader.row.size != width {
      fail bad_syntax(csv.ParseError { line: reader.line, kind: :wrong_cell_count })
    }

    values = positions.map(at => unpadded(reader.row[at]))
    if values.find_where(value => value.is_empty()) is some(at) {
      fail BadLine { line: reader.line, problem: "{columns[at]} can't be blank" }
    }

    add(values) catch e { fail BadLine { line: reader.line, problem: "{e}" } }
  }
}

// Moves to the next row that has anything in it. Returns false if there's none.
fn next_filled_row(edit reader: csv.Reader) -> Bool fails BadLine {
  while reader.next() catch e { fail bad_syntax(e) } {
    if looks_like_several_rows(reader.row) {
      problem = "a quote here joins lines that look like separate rows"
      fail BadLine { line: reader.line, problem }
    }

    if reader.row.any(cell => not unpadded(cell).is_empty()) { return true }
  }

  false
}

// Two stray quotes, such as ditto marks, make one cell of all that's between them, which would lose
// those rows. The sign of that is more than one line with enough commas for a whole row.
fn looks_like_several_rows(row: [Text]) -> Bool {
  row.any(cell => cell.has('\n'))
    and row.join(",").lines().count(line => line.count(",") >= row.size - 1) > 1
}

// Joined exports may order their columns differently, so a name counts in any cell.
fn is_header(row: [Text], columns: [Str]) -> Bool {
  columns.all(column => row.any(cell => unpadded(cell) == column))
}

fn find_column(header: [Text], column: Str, line: Int) -> Int fails BadLine {
  if header.count(name => unpadded(name) == column) > 1 {
    fail BadLine { line, problem: "the header has more than one column named {column}" }
  }

  header.find_where(name => unpadded(name) == column) else fail missing_column(column, line)
}

// Drops the spaces and invisible marks around a cell, which often come with pasted text. A
// variation selector isn't a format character, so it stays with its letter.
fn unpadded(cell: Str) -> Str {
  unicode.trim_where(cell, character => {
    character.is_space()
      or (unicode.is_default_ignorable(character) and unicode.category(character) is :format)
  })
}

fn missing_column(column: Str, line: Int) -> BadLine {
  BadLine { line, problem: "the header has no column named {column}" }
}

fn bad_syntax(error: csv.ParseError) -> BadLine {
  BadLine { line: error.line, problem: "{error.kind.message()}" }
}
