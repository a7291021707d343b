// Reads the CSV file of what happened at the counter.
import allocator { Counter, Desk }
import ./named_csv { BadLine, BadRow, Choice, Layout, Row, Span, check_filled }

const columns: List<Text> = ["event", "student", "barcode", "course"]

type Kind = request | collect | return | exchange | cancel | withdraw

const kinds = Choice { column: "event", allowed: Kind.all.map(kind => "{kind.name}") }

// What the events did that the desk's records don't show.
pub data Changes {
  newcomers: Set<Text> = Set(),       // The students who asked for a book, or asked again.
  withdrawn: Map<Text, Int> = Map(),  // The line of the file that withdrew each barcode.
}

pub data AppliedFile { changes: Changes, spans: List<Span> }

// Applies the file's events. `requests` is the layout of the requests' file.
pub fn apply(edit desk: Desk, text: Str, requests: Layout) -> AppliedFile fails BadLine {
  var counter = Counter.new(desk), changes = Changes {}
  outline = named_csv.each_row(
    text,
    columns,
    layout => layout.check_for_joined_row(kinds),
    row => apply_event(edit counter, edit changes, row, requests),
  )

  desk = counter.desk()
  AppliedFile { changes, spans: outline.spans }
}

fn apply_event(edit counter: Counter, edit changes: Changes, row: Row, requests: Layout) {
  kind = Kind.from_name(filled(row.values[0], "event")) else fail kinds.refusal()
  (student, barcode, course) = (row.values[1], row.values[2], row.values[3])
  named: Str? = if student.is_empty() { none } else { student }
  match kind {
    :request => {
      // A request that couldn't be saved is refused now, while its line is known.
      requests.check_can_hold([filled(student, "student"), filled(course, "course")])
      counter.request(student, course)
      changes.newcomers.add(student)
    }
    :collect => counter.collect(filled(student, "student"), filled(barcode, "barcode"))
    :return => counter.return_copy(filled(barcode, "barcode"), named)
    :exchange => counter.exchange(filled(barcode, "barcode"), named)
    :cancel => counter.cancel(filled(student, "student"))
    :withdraw => {
      counter.withdraw(filled(barcode, "barcode"))
      changes.withdrawn[barcode] = row.line
    }
  }
}

fn filled(value: Str, column: Str) -> Str fails BadRow {
  check_filled(value, column)
  value
}
