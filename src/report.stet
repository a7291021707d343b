// Lays out an allocation for the people at the desk.
import allocator { Allocation, Desk }
import unicode

pub fn render(desk: Desk, allocation: Allocation) -> Text {
  assignments = allocation.assignments.map((student, barcode) => {
    row([student, barcode, desk.copies[barcode], describe_change(desk, allocation, student)])
  })

  moves = allocation.moves.map((student, move) => row([student, move.from, "->", move.to]))
  waiting = allocation.waiting.map(student => row([student, desk.requests[student]]))
  stranded = allocation.stranded.map(student => {
    held = desk.reservations[student]
    row([student, held.barcode, desk.copies[held.barcode], held.status.name])
  })

  var sections: List<Text> = [
    section("Assignments", assignments),
    section("Moves", moves),
    section("Waiting", waiting),
  ]
  if not stranded.is_empty() { sections.push(section("Stranded", stranded)) }
  sections.join("\n")
}

fn describe_change(desk: Desk, allocation: Allocation, student: Str) -> Str {
  if not desk.reservations.has(student) { return "new" }
  if desk.has_collected(student) { return "collected" }
  if allocation.moves.has(student) { "moved" } else { "kept" }
}

// The empty first column indents the row.
fn row(cells: [Str]) -> List<Text> { [""] + cells.map(cell => "{cell}") }

// The table replaces control characters, so a name can't forge a line or drive the terminal.
fn section(title: Str, rows: [List<Text>]) -> Text {
  "{title}: {rows.size}\n{unicode.format_table(rows, [])}"
}
