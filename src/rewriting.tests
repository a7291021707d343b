import random
import ./named_csv { BadLine }
import ./padding { unpadded }
import ./sheets { Rows, Sheet, parsed }

test "a rewritten file keeps its columns, and a student's extra cells unless they've asked again" {
  original =
    "note,barcode, student ,status,note\n a ,c1, ann ,reserved,\"b,c\"\n\nd,c2,bo,collected,e\n"
  rows: Rows = [["cy", "c1", "reserved"], ["ann", "c3", "collected"], ["bo", "c2", "reserved"]]
  expect rewrite(parsed(:reservations, original), rows, Set.of(["bo"])).lines() == [
    "note,barcode, student ,status,note",
    ",c1,cy,reserved,",
    " a ,c3,ann,collected,\"b,c\"",
    ",c2,bo,reserved,",
  ]
}

test "a rewritten file keeps its byte-order mark, and its header even if it has no rows" {
  expect rewrite(parsed(:requests, "\u{feff}course,student\r\nmath,ann\r\n"), [], Set())
    == "\u{feff}course,student\n"
}

test "a row that wouldn't load isn't written" {
  original = "student,barcode,status,note\nstudent,c1,reserved,status\n"
  expect rewrite(
    parsed(:reservations, original),
    [["student", "barcode", "reserved"]],
    Set(),
  ) fails BadRow { problem: "the row for student would look like a header" }
  expect rewrite(
    parsed(:reservations, original),
    [["a,b,c,d\ne", "c1", "reserved"]],
    Set(),
  ) fails BadRow { problem: "the row for a,b,c,d\ne would look like several rows" }
}

// Pieces of cells that mean something to a CSV reader, or to this one.
const awkward: List<Text> = [
  "a",
  ",",
  "\"",
  " ",
  "\t",
  "\n",
  "\r",
  "\r\n",
  "\\",
  "\u{0}",
  "\u{feff}",
  "student",
  "course",
]

fn draw_awkward(edit rng: random.Rng) -> Text {
  List.filled_by(rng.between(1, 4), _ => awkward[rng.below(awkward.size)]).join("")
}

// Quotes every cell, which is the plainest way to write any row.
fn quoted_row(cells: [Text]) -> Text {
  cells.map(cell => "\"" + cell.replace("\"", "\"\"") + "\"").join(",") + "\n"
}

fn read_rows(sheet: Sheet, text: Str) -> Rows {
  file = parsed(sheet, text)
  var rows: Rows = [file.layout.header]
  file.each_row(row => rows.push(row.cells))
  rows
}

test "whatever its cells hold, a rewritten row reads back, or else no file could hold it" (
  seed: u64,
) {
  var rng = random.new(seed)
  for _ in 0..100 {
    header: List<Text> = [draw_awkward(edit rng), "course", "student"]
    (note, student) = (draw_awkward(edit rng), "{unpadded(draw_awkward(edit rng))}")
    original = quoted_row(header) + quoted_row([note, "math", student])
    _ = read_rows(:requests, original) catch _ { continue }
    course = "{unpadded(draw_awkward(edit rng))}"
    row: List<Text> = [note, course, student]
    if student.is_empty() or course.is_empty() { continue }
    text = rewrite(parsed(:requests, original), [[student, course]], Set()) catch _ {
      expect read_rows(:requests, quoted_row(header) + quoted_row(row)) fails BadLine { .. }
      continue
    }

    expect read_rows(:requests, text) == [header, row]
  }
}

test "a copy's row is left out, and the others keep their order and their cells" {
  mark = each("", "\u{feff}")
  (header, first, last) = ("note,edition, barcode ,note", " a ,8e, c3 ,\"c2,\r\nc4\"", "c2,c2,c1,")
  original = "{mark}{header}\r\n{first}\r\n\r\n\"wet\nand torn\",8e,c2\u{a0},\r\n{last}"
  expect without_copies(parsed(:copies, original), Set.of(["c2"]))
    == "{mark}{header}\n{first}\n{last}\n"
  expect without_copies(parsed(:copies, original), Set.of(["c1", "c2", "c3"])) == "{mark}{header}\n"
  expect without_copies(parsed(:copies, original), Set()) == original
}

test "whatever their cells hold, the copies that are left read back" (seed: u64) {
  var rng = random.new(seed)
  for _ in 0..100 {
    header: List<Text> = [draw_awkward(edit rng), "edition", "barcode"]
    row = List.filled_by(3, _ => draw_awkward(edit rng))
    original = quoted_row(header) + ",8e,gone\n" + quoted_row(row)
    rows = read_rows(:copies, original) catch _ { continue }
    expect read_rows(:copies, without_copies(parsed(:copies, original), Set.of(["gone"])))
      == [header] + rows[2..]
  }
}
