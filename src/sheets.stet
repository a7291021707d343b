// Reads and writes the desk's CSV files. Columns are found by name, and any others are only kept.
import allocator { Desk, Status }
import csv
import unicode

const byte_order_mark = "\u{feff}"

pub type Sheet = copies | courses | requests | reservations
pub data BadLine { line: Int, problem: Text }

pub data BadRow { problem: Text }

pub BadRow is Shown {
  fn text(self) -> Text { @problem }
}

table Sheet.columns(self) -> List<Text> {
  :copies       => ["barcode", "edition"]
  :courses      => ["course", "edition"]
  :requests     => ["student", "course"]
  :reservations => ["student", "barcode", "status"]
}

// A needed column that takes one of a few values.
pub data Choice { column: Text, allowed: List<Text> }

const statuses = Choice { column: "status", allowed: Status.all.map(status => "{status.name}") }

pub fn Choice.refusal(self) -> BadRow {
  BadRow { problem: "{@column} must be one of the allowed values ({@allowed.join(", ")})" }
}

// A row or a header of several lines.
pub data Span { first_line: Int, last_line: Int }

// The columns that a file needs, its header as it's written, where each column is in that, and the
// rows that take several lines.
pub type Layout {
  columns: List<Text>,
  header: List<Text>,
  positions: List<Int>,
  pub readonly spans: List<Span>,
}

// Adds a file's rows to the desk. A sheet may refer to those that come before it in `Sheet`.
pub fn load(edit desk: Desk, sheet: Sheet, text: Str) -> ignorable Layout fails BadLine {
  columns = sheet.columns()
  choice: Choice? = if sheet is :reservations { statuses } else { none }
  each_row(text, columns, choice, (values, _, _) => {
    for at, column in columns { _ = filled(values[at], column) }
    match sheet {
      :copies => desk.add_copy(values[0], values[1])
      :courses => desk.accept_edition(values[0], values[1])
      :requests => desk.add_request(values[0], values[1])
      :reservations => {
        status = Status.from_name(values[2]) else fail statuses.refusal()
        desk.add_reservation(values[0], values[1], status)
      }
    }
  })
}

// Returns the requests' or the reservations' file again, with these rows of values. A student keeps
// the extra cells that they have in `original`, unless they've `joined` the line since.
pub fn rewrite(sheet: Sheet, original: Str, rows: [List<Text>], joined: Set<Text>) -> Text {
  var earlier = Map<Text, List<Text>>()
  layout = each_row(original, sheet.columns(), (values, cells, _) => {
    if not joined.has(values[0]) { earlier[values[0]] = cells }
  }) catch _ {
    panic("the file has already been loaded")
  }

  var text = start_file(original, layout)
  for values in rows {
    csv.add_exact_row(edit text, layout.row(values, earlier.get(values[0])), ',', :lf)
  }

  text
}

// Returns the copies' file without these barcodes' rows. The others' cells stay as they were read.
pub fn without_copies(original: Str, barcodes: Set<Text>) -> Text {
  claim if barcodes.is_empty() { result == original }

  if barcodes.is_empty() { return original }
  var rows = ""
  layout = each_row(original, Sheet.copies.columns(), (values, cells, _) => {
    if not barcodes.has(values[0]) { csv.add_exact_row(edit rows, cells, ',', :lf) }
  }) catch _ {
    panic("the file has already been loaded")
  }

  start_file(original, layout) + rows
}

// Returns the header row, after any byte-order mark that `original` has.
fn start_file(original: Str, layout: Layout) -> Text {
  var text: Text = if original.starts_with(byte_order_mark) { byte_order_mark } else { "" }
  csv.add_exact_row(edit text, layout.header, ',', :lf)
  text
}

// Passes on each row's values in the order of `columns`, all of its cells as they're written, and
// its line. A failure gets that line. Only a `choice` can show that a row is joined to the header.
pub fn each_row<E: Shown>(
  text: Str,
  columns: [Text],
  choice: Choice? = none,
  add: fn([Str], [Text], Int) fails E,
) -> Layout fails BadLine {
  strict = csv.repair(text, ',', csv.Leniency { trim_around_quotes: true })

  // A `named_reader` would refuse an empty row of another width, and extra columns with one name.
  var reader = csv.reader(strict, ','), spans = List<Span>()
  if not next_filled_row(edit reader, edit spans) { fail missing_column(columns[0], 1) }
  header = reader.row
  positions = columns.map(column => find_column(header, column, reader.line))
  if choice is some(known) and has_joined_row(header, positions, known) {
    fail BadLine { line: reader.line, problem: "a row seems joined to the header" }
  }

  while next_filled_row(edit reader, edit spans) {
    if is_header(reader.row, columns) {
      fail BadLine { line: reader.line, problem: "this row repeats the header" }
    }

    // A stray or missing comma would put a value in the wrong column.
    if reader.row.size != header.size {
      fail bad_syntax(csv.ParseError { line: reader.line, kind: :wrong_cell_count })
    }

    values = positions.map(at => unpadded(reader.row[at]))
    add(values, reader.row, reader.line) catch e {
      fail BadLine { line: reader.line, problem: "{e}" }
    }
  }

  Layout { columns, header, positions, spans }
}

pub fn filled(value: Str, column: Str) -> Str fails BadRow {
  if value.is_empty() { fail BadRow { problem: "{column} can't be blank" } }
  value
}

// Returns a row with these values in the needed columns. The others are as in `earlier`, or blank.
// It fails if `each_row` would refuse that row.
pub fn Layout.row(self, values: [Text], earlier: List<Text>? = none) -> List<Text> fails BadRow {
  var cells = earlier else List<Text>.filled(@header.size, "")
  for column, at in @positions { cells[at] = values[column] }
  if is_header(cells, @columns) {
    fail BadRow { problem: "the row for {values[0]} would look like a header" }
  }

  if looks_like_several_rows(cells) {
    fail BadRow { problem: "the row for {values[0]} would look like several rows" }
  }

  cells
}

// Moves to the next row that has anything in it. Returns false if there's none. It adds each row of
// several lines to `spans`, even an empty one.
fn next_filled_row(edit reader: csv.Reader, edit spans: List<Span>) -> Bool fails BadLine {
  while reader.next() catch e { fail bad_syntax(e) } {
    if looks_like_several_rows(reader.row) {
      problem = "a quote here joins lines that look like separate rows"
      fail BadLine { line: reader.line, problem }
    }

    breaks = reader.row.sum(cell => cell.count("\n"))
    if breaks > 0 {
      spans.push(Span { first_line: reader.line, last_line: reader.line + breaks })
    }

    if reader.row.any(cell => not unpadded(cell).is_empty()) { return true }
  }

  false
}

// Two stray quotes, such as ditto marks, make one cell of all that's between them, which would lose
// those rows. The sign of that is more than one line with enough commas for a whole row.
fn looks_like_several_rows(row: [Text]) -> Bool {
  row.any(cell => cell.has('\n'))
    and row.join(",").lines().count(line => line.count(",") >= row.size - 1) > 1
}

// Joined exports may order their columns differently, so a name counts in any cell.
fn is_header(row: [Text], columns: [Text]) -> Bool {
  columns.all(column => row.any(cell => unpadded(cell) == column))
}

// With no line break between them, the header's last cell and the row's first become the middle
// one.
fn has_joined_row(header: [Text], positions: [Int], choice: Choice) -> Bool {
  middle = header.size / 2
  if header.size % 2 == 0 or positions.any(at => at >= middle) { return false }
  at = header.find_where(name => unpadded(name) == choice.column) else panic("it's a needed column")
  cell = unpadded(header[middle + at])
  choice.allowed.any(value => if at == 0 { cell.ends_with(value) } else { cell == value })
}

fn find_column(header: [Text], column: Str, line: Int) -> Int fails BadLine {
  if header.count(name => unpadded(name) == column) > 1 {
    fail BadLine { line, problem: "the header has more than one column named {column}" }
  }

  header.find_where(name => unpadded(name) == column) else fail missing_column(column, line)
}

// Drops the spaces and invisible marks around a cell, which often come with pasted text.
fn unpadded(cell: Str) -> Str {
  unicode.trim_where(cell, character => character.is_space() or is_invisible_mark(character))
}

// A variation selector isn't a format character, so it stays with its letter.
pub fn is_invisible_mark(character: Char) -> Bool {
  unicode.is_default_ignorable(character) and unicode.category(character) is :format
}

fn missing_column(column: Str, line: Int) -> BadLine {
  BadLine { line, problem: "the header has no column named {column}" }
}

fn bad_syntax(error: csv.ParseError) -> BadLine {
  BadLine { line: error.line, problem: "{error.kind.message()}" }
}
