fn loaded_desk() -> Desk {
  var desk = Desk.new()
  load(edit desk, :copies, "barcode,edition\nc1,8e\nc2,9e\n")
  load(edit desk, :courses, "course,edition\nmath,8e\nmath,9e\n")
  load(edit desk, :requests, "student,course\nann,math\nbo,math\n")
  desk
}

fn complaint(sheet: Sheet, text: Str) -> Text {
  var desk = loaded_desk()
  load(edit desk, sheet, text) catch e { return "{e.line}: {e.problem}" }
  "accepted"
}

test "each sheet's rows reach the desk" {
  var desk = loaded_desk()
  load(edit desk, :reservations, "student,barcode,status\nann,c2,collected\nbo,c1,reserved\n")
  expect desk.copies.into_list() == [("c1", "8e"), ("c2", "9e")]
  expect desk.courses["math"] == ["8e", "9e"]
  expect desk.requests.into_list() == [("ann", "math"), ("bo", "math")]
  expect desk.reservations.map((student, held) => "{student} {held.barcode} {held.status.name}")
    == ["ann c2 collected", "bo c1 reserved"]
}

test "a spreadsheet's export is read, with its quotes, spaces, extra columns and empty rows" {
  var desk = Desk.new()
  load(
    edit desk,
    :copies,
    "\u{feff}shelf, edition ,barcode\r\nA,\"Calculus, 8e\", c1 \r\n,,\r\n\r\n",
  )
  expect desk.copies.into_list() == [("c1", "Calculus, 8e")]
}

test "a file needs its header, even if it has no rows" {
  expect complaint(:reservations, "student,barcode,status\n") == "accepted"
  expect complaint(:reservations, each("", "ann,c1,collected\n"))
    == "1: the header has no column named student"
  expect complaint(:reservations, "student,barcode\n") == "1: the header has no column named status"
}

test "a bad row is reported with its line" {
  expect complaint(:copies, "barcode,edition\nc3,8e\n\nc1,8e\n") == "4: copy c1 is listed twice"
  expect complaint(:copies, "barcode,edition\n ,8e\n") == "2: barcode can't be blank"
  expect complaint(:copies, "barcode,edition\nc3\n")
    == "2: a row has a different number of cells than the header"
  expect complaint(:requests, "student,course\ncy,art\n") == "2: there's no course named art"
  expect complaint(:reservations, "student,barcode,status\nann,c1,\n")
    == "2: status is empty, but must be one of the allowed values (reserved, collected)"
  expect complaint(:reservations, "student,barcode,status\nann,c1,yes\n")
    == "2: status must be one of the allowed values (reserved, collected)"
}

test "damaged input is read or refused, and never causes a panic" (position: u16, new_byte: u8?) {
  var input = copy "student,barcode,status\r\n\"ann\",c1,collected\nbo, c2,reserved\n".bytes
  index = Int(position) % input.size
  if new_byte is some(byte) { input[index] = byte } else { input.truncate(index) }
  _ = complaint(:reservations, input.utf8_lossy())
}
