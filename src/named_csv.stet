// Reads a CSV file whose header names its columns, and refuses the slips that would lose a row.
import csv
import ./padding { unpadded }

pub data BadLine { line: Int, problem: Text }

pub data BadRow { problem: Text }

pub BadRow is Shown {
  fn text(self) -> Text { @problem }
}

// A needed column that takes one of a few values.
pub data Choice { column: Text, allowed: List<Text> }

pub fn Choice.refusal(self) -> BadRow {
  BadRow { problem: "{@column} must be one of the allowed values ({@allowed.join(", ")})" }
}

// A row or a header of several lines.
pub data Span { first_line: Int, last_line: Int }

// The columns that a file needs, its header as it's written, and where each column is in that.
pub type Layout { columns: List<Text>, pub readonly header: List<Text>, positions: List<Int> }

// What reading a file finds, apart from its rows.
pub data Outline { layout: Layout, spans: List<Span> }

pub data Row {
  values: [Str],  // The needed cells, without their padding, in the order that they were asked for.
  cells: [Text],  // Every cell, as it's written.
  line: Int,
}

// Passes the header to `check_header`, and then each row that has anything in it to `add`. If
// either fails, the failure gets its line.
pub fn each_row<E: Shown>(
  text: Str,
  columns: [Text],
  check_header: fn(Layout) fails BadRow,
  add: fn(Row) fails E,
) -> Outline fails BadLine {
  strict = csv.repair(text, ',', csv.Leniency { trim_around_quotes: true })

  // A `named_reader` would refuse an empty row of another width, and extra columns with one name.
  var reader = csv.reader(strict, ','), spans = List<Span>()
  if not next_filled_row(edit reader, edit spans) { fail missing_column(columns[0], 1) }
  positions = columns.map(column => find_column(reader.row, column, reader.line))
  layout = Layout { columns, header: reader.row, positions }
  check_header(layout) catch e { fail BadLine { line: reader.line, problem: e.problem } }

  while next_filled_row(edit reader, edit spans) {
    if is_header(reader.row, columns) {
      fail BadLine { line: reader.line, problem: "this row repeats the header" }
    }

    // A stray or missing comma would put a value in the wrong column.
    if reader.row.size != layout.header.size {
      fail bad_syntax(csv.ParseError { line: reader.line, kind: :wrong_cell_count })
    }

    values = layout.positions.map(at => unpadded(reader.row[at]))
    add(Row { values, cells: reader.row, line: reader.line }) catch e {
      fail BadLine { line: reader.line, problem: "{e}" }
    }
  }

  Outline { layout, spans }
}

pub fn check_filled(value: Str, column: Str) fails BadRow {
  if value.is_empty() { fail BadRow { problem: "{column} can't be blank" } }
}

// If a header has no line break, the next row is joined to it, and the header's last cell and the
// row's first become the middle one. The sign of that is an allowed value in that row's `choice`.
pub fn Layout.check_for_joined_row(self, choice: Choice) fails BadRow {
  middle = @header.size / 2
  if @header.size % 2 == 0 or @positions.any(at => at >= middle) { return }
  at = @positions[@columns.find(choice.column) else panic("it's a needed column")]
  cell = unpadded(@header[middle + at])
  if choice.allowed.any(value => if at == 0 { cell.ends_with(value) } else { cell == value }) {
    fail BadRow { problem: "a row seems joined to the header" }
  }
}

// Returns a row's cells, with these values in the needed columns. The others are as in `earlier`,
// or blank. It fails if `each_row` would refuse that row.
pub fn Layout.cells_for(self, values: [Text], earlier: List<Text>? = none) -> List<Text>
    fails BadRow {
  var cells = earlier else List<Text>.filled(@header.size, "")
  for column, at in @positions { cells[at] = values[column] }
  if is_header(cells, @columns) {
    fail BadRow { problem: "the row for {values[0]} would look like a header" }
  }

  if looks_like_several_rows(cells) {
    fail BadRow { problem: "the row for {values[0]} would look like several rows" }
  }

  cells
}

// Fails if a new row with these values wouldn't read back.
pub fn Layout.check_can_hold(self, values: [Text]) fails BadRow { _ = @cells_for(values) }

// Moves to the next row that has anything in it. Returns false if there's none. It adds each row of
// several lines to `spans`, even an empty one.
fn next_filled_row(edit reader: csv.Reader, edit spans: List<Span>) -> Bool fails BadLine {
  while reader.next() catch e { fail bad_syntax(e) } {
    if looks_like_several_rows(reader.row) {
      problem = "a quote here joins lines that look like separate rows"
      fail BadLine { line: reader.line, problem }
    }

    breaks = reader.row.sum(cell => cell.count("\n"))
    if breaks > 0 {
      spans.push(Span { first_line: reader.line, last_line: reader.line + breaks })
    }

    if reader.row.any(cell => not unpadded(cell).is_empty()) { return true }
  }

  false
}

// Two stray quotes, such as ditto marks, make one cell of all that's between them, which would lose
// those rows. The sign of that is more than one line with enough commas for a whole row.
fn looks_like_several_rows(row: [Text]) -> Bool {
  row.any(cell => cell.has('\n'))
    and row.join(",").lines().count(line => line.count(",") >= row.size - 1) > 1
}

// A second export in one file may order its columns differently, so a name counts in any cell.
fn is_header(row: [Text], columns: [Text]) -> Bool {
  columns.all(column => row.any(cell => unpadded(cell) == column))
}

fn find_column(header: [Text], column: Str, line: Int) -> Int fails BadLine {
  if header.count(name => unpadded(name) == column) > 1 {
    fail BadLine { line, problem: "the header has more than one column named {column}" }
  }

  header.find_where(name => unpadded(name) == column) else fail missing_column(column, line)
}

fn missing_column(column: Str, line: Int) -> BadLine {
  BadLine { line, problem: "the header has no column named {column}" }
}

fn bad_syntax(error: csv.ParseError) -> BadLine {
  BadLine { line: error.line, problem: "{error.kind.message()}" }
}
