// Reads the CSV file of what happened at the counter.
import allocator { Counter, Desk }
import ./sheets { BadLine, BadRow, Layout, filled }

// Applies the file's events, and returns the students who joined the line. `requests` is the layout
// of the requests' file.
pub fn apply(edit desk: Desk, text: Str, requests: Layout) -> Set<Text> fails BadLine {
  var counter = Counter.new(desk), joined = Set<Text>()
  _ = sheets.each_row(text, ["event", "student", "barcode", "course"], (values, _) => {
    (student, barcode, course) = (values[1], values[2], values[3])
    named: Str? = if student.is_empty() { none } else { student }
    match filled(values[0], "event") {
      "request" => {
        _ = requests.row([filled(student, "student"), filled(course, "course")])
        counter.request(student, course)
        joined.add(student)
      }
      "collect" => counter.collect(filled(student, "student"), filled(barcode, "barcode"))
      "return" => counter.return_copy(filled(barcode, "barcode"), named)
      "exchange" => counter.exchange(filled(barcode, "barcode"), named)
      "cancel" => counter.cancel(filled(student, "student"))
      else => fail BadRow {
        problem: "event must be one of the allowed values"
          + " (request, collect, return, exchange, cancel)",
      }
    }
  })

  desk = counter.desk()
  joined
}
