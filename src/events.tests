import random
import ./sheets

const header = "event,student,barcode,course\n"

// Ann has reserved c1, Bo has collected c2, and Cy waits. Returns the line after the events, or
// else the refusal.
fn outcome(text: Str) -> Text {
  var desk = Desk.new()
  sheets.load(edit desk, :copies, "barcode,edition\nc1,8e\nc2,8e\n")
  sheets.load(edit desk, :courses, "course,edition\nmath,8e\ncourse,8e\n")
  requests = sheets.load(edit desk, :requests, "student,course\nann,math\nbo,math\ncy,math\n")
  sheets.load(edit desk, :reservations, "student,barcode,status\nann,c1,reserved\nbo,c2,collected")
  _ = apply(edit desk, text, requests.layout) catch e { return "{e.line}: {e.problem}" }
  desk.requests
    .map((student, _) => {
      held = desk.reservations.get(student) else return "{student}"
      "{student} {held.status.name}"
    })
    .join(", ")
}

test "each event is applied, and ignores the cells that it doesn't use" {
  unused = each("", "anything")
  expect outcome("{header}request,di,{unused},math") == "ann reserved, bo collected, cy, di"
  expect outcome("{header}collect,ann,c1,{unused}") == "ann collected, bo collected, cy"
  expect outcome("{header}return,,c2,{unused}") == "ann reserved, cy"
  expect outcome("{header}exchange,,c2,{unused}") == "ann reserved, bo reserved, cy"
  expect outcome("{header}cancel,ann,{unused},{unused}") == "bo collected, cy"
  expect outcome("{header}withdraw,{unused},c1,{unused}") == "ann reserved, bo collected, cy"
}

test "events apply in order" {
  expect outcome(header) == "ann reserved, bo collected, cy"
  expect outcome("{header}return,bo,c2,\nrequest,bo,,math") == "ann reserved, cy, bo"
  expect outcome("{header}request,bo,,math\nreturn,bo,c2,") == "2: bo already has a request"
  expect outcome("{header}exchange,bo,c2,\ncancel,bo,,") == "ann reserved, cy"
}

test "a refused event is reported with its line and its reason" {
  (row, problem) = each(
    ("request,di,,art", "there's no course named art"),
    ("collect,cy,c1,", "copy c1 isn't reserved for cy"),
    ("collect,bo,c2,", "bo has already collected copy c2"),
    ("return,,c1,", "copy c1 isn't collected"),
    ("exchange,ann,c1,", "copy c1 isn't collected"),
    ("return,ann,c2,", "ann doesn't hold copy c2"),
    ("exchange,ann,c2,", "ann doesn't hold copy c2"),
    ("cancel,di,,", "di has no request"),
    ("cancel,bo,,", "bo has already collected copy c2"),
    ("withdraw,ann,,math", "barcode can't be blank"),
    ("withdraw,,c9,", "there's no copy with the barcode c9"),
    ("withdraw,bo,c2,", "bo has already collected copy c2"),
    (",ann,c1,math", "event can't be blank"),
    ("request,,c1,math", "student can't be blank"),
    ("request,di,c1,\u{200e}", "course can't be blank"),
    ("collect,,c1,math", "student can't be blank"),
    ("collect,ann,,math", "barcode can't be blank"),
    ("return,bo,,math", "barcode can't be blank"),
    ("exchange,bo,,math", "barcode can't be blank"),
    ("cancel,,c1,math", "student can't be blank"),
  )
  expect outcome("{header}\n{row}\n") == "3: {problem}"
}

test "a later event that needs a withdrawn copy is refused" {
  (event, problem) = each(
    ("collect", "has already been withdrawn"),
    ("withdraw", "has already been withdrawn"),
    ("return", "isn't collected"),
    ("exchange", "isn't collected"),
  )
  expect outcome("{header}withdraw,,c1,\n{event},ann,c1,") == "3: copy c1 {problem}"
}

test "an unknown event is refused" {
  expect outcome("{header}{each("renew", "Collect", "return_copy")},ann,c1,math")
    == "2: event must be one of the allowed values"
      + " (request, collect, return, exchange, cancel, withdraw)"
}

test "a request is refused if the requests' file couldn't hold its row" {
  expect outcome("{header}request,student,,course")
    == "2: the row for student would look like a header"
  expect outcome("{header}request,\"Lee, Di\nJr\",,math")
    == "2: the row for Lee, Di\nJr would look like several rows"
}

test "the file is read by the same rules as the others" {
  expect outcome(
    "\u{feff}time,course,barcode, student ,event\r\n,,\r\n9:05,, ,\u{a0}cy, cancel\r\n"
  ) == "ann reserved, bo collected"
  expect outcome("event,student,barcode\n") == "1: the header has no column named course"
  expect outcome("{header}course,barcode,student,event") == "2: this row repeats the header"
  expect outcome("{header}cancel,cy") == "2: a row has a different number of cells than the header"
  expect outcome("{header}cancel,cy,,\"\ncancel,ann,,\"\n")
    == "2: a quote here joins lines that look like separate rows"
}

test "whatever the columns, an event that lacks the header's line break is refused" (seed: u64) {
  var rng = random.new(seed)
  names = ["event", "student", "barcode", "course", "note", "", "time"]
  for event in [
    "request,di,,math",
    "collect,ann,c1,",
    "return,,c2,",
    " exchange ,bo,c2,",
    "cancel\u{200e},cy,,",
    "withdraw,,c1,",
  ] {
    line = "{event},wet,,9:05"
    cells = line.split(',').list()
    var order = List.filled_by(rng.between(4, 7), at => at)
    rng.shuffle(edit order)
    (top, row) = (order.map(at => names[at]).join(","), order.map(at => cells[at]).join(","))
    expect outcome("{top}\n{row}").starts_with("ann ")

    // The rule stops short of a blank cell that's joined to a needed column's name.
    if row.starts_with(",") and order[order.size - 1] < 4 {
      expect outcome(top + row) == outcome(top)
    } else {
      expect outcome(top + row).starts_with("1: ")
    }
  }
}
