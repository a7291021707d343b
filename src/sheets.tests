import random

fn loaded_desk() -> Desk {
  var desk = Desk.new()
  load(edit desk, :copies, "barcode,edition\nc1,8e\nc2,9e\n")
  load(edit desk, :courses, "course,edition\nmath,8e\nmath,9e\n")
  load(edit desk, :requests, "student,course\nann,math\nbo,math\n")
  desk
}

fn complaint(sheet: Sheet, text: Str) -> Text {
  var desk = loaded_desk()
  load(edit desk, sheet, text) catch e { return "{e.line}: {e.problem}" }
  "accepted"
}

// Reads a file as `load` does, but with no desk for its rows to agree with.
pub fn parsed(sheet: Sheet, text: Str) -> LoadedFile {
  Outline { layout, spans } = sheet.each_row(text, _ => {})
  LoadedFile { sheet, text, layout, spans }
}

test "each sheet's rows reach the desk" {
  var desk = loaded_desk()
  load(edit desk, :reservations, "student,barcode,status\nann,c2,collected\nbo,c1,reserved\n")
  expect desk.copies.into_list() == [("c1", "8e"), ("c2", "9e")]
  expect desk.courses["math"] == ["8e", "9e"]
  expect desk.requests.into_list() == [("ann", "math"), ("bo", "math")]
  expect desk.reservations.map((student, held) => "{student} {held.barcode} {held.status.name}")
    == ["ann c2 collected", "bo c1 reserved"]
}

test "a spreadsheet's export is read, with its quotes, spaces, extra columns and empty rows" {
  var desk = Desk.new()
  load(
    edit desk,
    :copies,
    "\u{feff}shelf, edition ,barcode\r\nA,\"Calculus, 8e\", c1 \r\n,,\r\n\r\n",
  )
  expect desk.copies.into_list() == [("c1", "Calculus, 8e")]
}

test "an empty row is ignored, whatever its width, and even above the header" {
  expect complaint(:copies, each("barcode,edition\nc3,8e\n \n", ",\nbarcode,edition\nc3,8e\n"))
    == "accepted"
}

test "extra columns are ignored, even if they share a name" {
  expect complaint(:copies, "barcode,note,edition,note\nc3,torn,8e,signed\n") == "accepted"
}

test "a bad header is reported with its own line" {
  expect complaint(:copies, "\n\nbarcode\n") == "3: the header has no column named edition"
}

test "a file needs its header, even if it has no rows" {
  expect complaint(:reservations, "student,barcode,status\n") == "accepted"
  expect complaint(:reservations, each("", "ann,c1,collected\n"))
    == "1: the header has no column named student"
  expect complaint(:reservations, "student,barcode\n") == "1: the header has no column named status"
}

test "a column that's needed can't be there twice, since either could be meant" {
  expect complaint(:copies, "barcode,edition, edition\nc3,8e,9e\n")
    == "1: the header has more than one column named edition"
}

test "a bad row is reported with its line" {
  expect complaint(:copies, "barcode,edition\nc3,8e\n\nc1,8e\n") == "4: copy c1 is listed twice"
  expect complaint(:copies, "barcode,edition\n ,8e\n") == "2: barcode can't be blank"
  expect complaint(:copies, "barcode,edition\nc3,\u{200e}\n") == "2: edition can't be blank"
  expect complaint(:copies, "barcode,edition\nc3\n")
    == "2: a row has a different number of cells than the header"
  expect complaint(:requests, "student,course\ncy,art\n") == "2: there's no course named art"
  expect complaint(:reservations, "student,barcode,status\nann,c1,\n") == "2: status can't be blank"
  expect complaint(:reservations, "student,barcode,status\nann,c1,yes\n")
    == "2: status must be one of the allowed values (reserved, collected)"
}

test "damaged input is read or refused, and never causes a panic" (position: u16, new_byte: u8?) {
  var input = copy "student,barcode,status\r\n\"ann\",c1,collected\nbo, c2,reserved\n".bytes
  index = Int(position) % input.size
  if new_byte is some(byte) { input[index] = byte } else { input.truncate(index) }
  _ = complaint(:reservations, input.utf8_lossy())
}

// A file's rows, header first.
pub type Rows = List<List<Text>>

// The rows of each sheet, for a desk whose names are odd but have no padding of their own.
fn odd_rows(sheet: Sheet) -> Rows {
  (edition, student) = ("Calculus,\u{a0}\"8e\"", "葛\u{e0100}")
  match sheet {
    :copies => [["barcode", "edition"], ["c 1", edition], ["C\n1", "9e"]]
    :courses => [["course", "edition"], ["Économie", "9e"], ["Économie", edition]]
    :requests => [["student", "course"], [student, "Économie"], ["葛", "Économie"]]
    :reservations => [
      ["student", "barcode", "status"],
      ["葛", "c 1", "collected"],
      [student, "C\n1", "reserved"],
    ]
  }
}

// What the desk holds of a sheet, as rows without a header.
fn stored_rows(desk: Desk, sheet: Sheet) -> Rows {
  match sheet {
    :copies => desk.copies.map((barcode, edition) => [barcode, edition])
    :courses => desk.courses.keys()
      .flat_map(course => { desk.courses[course].map(edition => [course, edition]) })
    :requests => desk.requests.map((student, course) => [student, course])
    :reservations =>
      desk.reservations.map((student, held) => { [student, held.barcode, "{held.status.name}"] })
  }
}

// Spaces of several kinds, and the zero-width and direction marks that come with pasted text.
const unseen = " \t\u{b}\u{a0}\u{ad}\u{61c}\u{2009}\u{200b}\u{200e}\u{200f}\u{202a}\u{202c}"
  + "\u{202f}\u{2060}\u{2066}\u{2069}\u{3000}\u{feff}"

// Draws a few of these characters, or none.
fn draw_padding(edit rng: random.Rng, characters: Str) -> Text {
  rng.sample(characters.char_list(), rng.below(3)).map(character => "{character}").join("")
}

// Draws one of the ways to write a cell.
fn draw_cell(edit rng: random.Rng, value: Str) -> Text {
  padded = draw_padding(edit rng, unseen) + value + draw_padding(edit rng, unseen)
  if rng.chance(0.5) and padded.find_in(ascii_set(",\"\n")) is none { return padded }
  quoted = "\"" + padded.replace("\"", "\"\"") + "\""
  draw_padding(edit rng, " \t") + quoted + draw_padding(edit rng, " \t")
}

fn draw_text(edit rng: random.Rng, rows: Rows) -> Text {
  rows.map(row => row.map(value => draw_cell(edit rng, value)).join(",") + "\n").join("")
}

test "the desk gets each value as it's meant, however its cell is padded or quoted" (seed: u64) {
  var rng = random.new(seed), desk = Desk.new()
  for sheet in Sheet.all {
    rows = odd_rows(sheet)
    load(edit desk, sheet, draw_text(edit rng, rows))
    expect stored_rows(desk, sheet) == rows[1..]
  }
}

// Adds columns that the desk doesn't need, and shuffles them in with the others.
fn draw_columns(edit rng: random.Rng, rows: Rows) -> Rows {
  extras: List<Text> = rng.sample(["note", "note", "note", "", "", "shelf"], rng.below(5))
  var order = List.filled_by(rows[0].size + extras.size, at => at)
  rng.shuffle(edit order)
  List.filled_by(rows.size, at => {
    cells = rows[at] + if at == 0 { extras } else { List.filled(extras.size, "torn") }
    order.map(column => cells[column])
  })
}

// Draws a few empty rows of any width, or none.
fn draw_gap(edit rng: random.Rng) -> Text {
  widths = List.filled_by(rng.below(3), _ => rng.below(8))
  draw_text(edit rng, widths.map(width => List.filled(width, "")))
}

// Returns the text of these rows with empty ones among them, and the line where each row starts.
fn draw_with_gaps(edit rng: random.Rng, rows: Rows) -> (Text, List<Int>) {
  var text = draw_gap(edit rng), lines = List<Int>()
  for row in rows {
    lines.push(text.count("\n") + 1)
    text += draw_text(edit rng, [row]) + draw_gap(edit rng)
  }

  (text, lines)
}

test "the desk gets the same values whatever the extra columns and empty rows" (seed: u64) {
  var rng = random.new(seed), desk = Desk.new()
  for sheet in Sheet.all {
    rows = draw_columns(edit rng, odd_rows(sheet))
    (text, _) = draw_with_gaps(edit rng, rows)
    load(edit desk, sheet, text)
    expect stored_rows(desk, sheet) == odd_rows(sheet)[1..]
  }
}

test "among extra columns and empty rows, a fault is still refused at its own line" (seed: u64) {
  var rng = random.new(seed)
  var rows = draw_columns(edit rng, odd_rows(:copies))
  wrong_width = "a row has a different number of cells than the header"
  (at, row, problem) = each(
    (0, rows[0].filter(name => name != "barcode"), "the header has no column named barcode"),
    (0, rows[0] + ["barcode"], "the header has more than one column named barcode"),
    (1, copy rows[1][1..], wrong_width),
    (1, rows[1] + ["8e"], wrong_width),
    (2, rows[1], "copy c 1 is listed twice"),
  )
  rows[at] = row
  (text, lines) = draw_with_gaps(edit rng, rows)
  expect complaint(:copies, text) == "{lines[at]}: {problem}"
}

// Notes that someone might type without knowing that a quote means something in CSV.
const typed_notes: List<Text> = ["", "torn", "\"", " \" ", "\"torn", "tear of 2\""]

test "whatever is typed in a column of notes, a file is read in full or refused" (seed: u64) {
  var rng = random.new(seed)
  rows: Rows = [["barcode", "edition"], ["c1", "8e"], ["c2", "9e"], ["c3", "8e"], ["c4", "9e"]]
  for _ in 0..100 {
    column = rng.below(3)
    notes = rows.map(_ => typed_notes[rng.below(typed_notes.size)])
    var text = "", desk = Desk.new()
    for at, row in rows {
      cells = row[..column] + [notes[at]] + row[column..]
      text += cells.join(",") + "\n".repeat(rng.between(1, 2))
    }

    load(edit desk, :copies, text) catch _ {
      expect notes.any(note => note.has('"'))
      continue
    }

    expect stored_rows(desk, :copies) == rows[1..]
  }
}

test "a note may have several lines, and commas too" {
  expect complaint(:copies, "barcode,edition,note\nc3,8e,\"torn, wet, old\nsigned, dated\"\n")
    == "accepted"
}

// The second export may have other columns than the first, in another order.
test "two exports in one file are refused at the second header, whatever their columns" (
  seed: u64,
) {
  var rng = random.new(seed), desk = Desk.new()
  for sheet in Sheet.all {
    rows = draw_columns(edit rng, odd_rows(sheet))
    first = rows[..rng.between(1, rows.size)]
    second = if rng.chance(0.5) { rows } else { draw_columns(edit rng, odd_rows(sheet)) }
    (text, lines) = draw_with_gaps(edit rng, first + second)
    var scratch = copy desk
    line = lines[first.size]
    expect load(edit scratch, sheet, text) fails BadLine {
      line,
      problem: "this row repeats the header",
    }

    load(edit desk, sheet, draw_text(edit rng, rows))
  }
}

test "whatever the columns, reservations that lack the header's line break are refused" (
  seed: u64,
) {
  var rng = random.new(seed)
  for status in Status.all {
    rows = draw_columns(edit rng, [Sheet.reservations.columns(), ["ann", "c1", "{status.name}"]])
    gap = draw_gap(edit rng)
    (header, row) = (gap + draw_text(edit rng, [rows[0]]), draw_text(edit rng, [rows[1]]))
    expect complaint(:reservations, header + row) == "accepted"
    expect complaint(:reservations, header.trim_suffix("\n") + row)
      .starts_with("{gap.count("\n") + 1}: ")
  }
}

test "a header is only refused as joined if its second half has a status in the right cell" {
  for header in [
    "student,barcode,status,a,b, reserved\u{200e},c",
    "status,student,barcode,reserved,a,b,c",
    "status,student,barcode,date collected ,a,b,c",
  ] {
    expect complaint(:reservations, header) == "1: a row seems joined to the header"
  }

  for header in [
    "student,barcode,status,a,b,reserved",
    "student,barcode,status,a,b,c,reserved,d",
    "student,a,status,barcode,b,reserved,c",
    "student,barcode,status,reserved,reserved,a,reserved",
    "student,barcode,status,a,b,date reserved,c",
    "student,barcode,status,a,b,Reserved,c",
    "student,barcode,status,a,b,withdraw,c",
    "status,student,barcode,reserved on,a,b,c",
  ] {
    expect complaint(:reservations, header) == "accepted"
  }
}

test "a row with only some of the column names is data" {
  expect complaint(:copies, "barcode,edition\nbarcode,8e\nc3,edition\nedition,edition\n")
    == "accepted"
  expect complaint(:requests, "student,course,note\nstudent,math,student\n") == "accepted"
}
