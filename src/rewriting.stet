// Works out the text of tomorrow's four files from today's, keeping their extra columns.
import allocator { Desk }
import csv
import ./events { Changes }
import ./named_csv { BadRow }
import ./sheets { LoadedFile }

const byte_order_mark = "\u{feff}"

// Today's four files.
pub data Originals {
  copies: LoadedFile,
  courses: LoadedFile,
  requests: LoadedFile,
  reservations: LoadedFile,
}

// The text of each file.
pub data Files { copies: Text, courses: Text, requests: Text, reservations: Text }

// Returns these files with the desk's requests and reservations, and without the withdrawn copies.
// The students who made a request since the files were read get new rows.
pub fn Originals.updated(self, desk: Desk, changes: Changes) -> Files fails BadRow {
  requests: List<List<Text>> = desk.requests.map((student, course) => [student, course])
  reservations: List<List<Text>> =
    desk.reservations.map((student, held) => [student, held.barcode, "{held.status.name}"])
  Files {
    copies: without_copies(@copies, Set.of(changes.withdrawn.keys())),
    courses: @courses.text,
    requests: rewrite(@requests, requests, changes.newcomers),
    reservations: rewrite(@reservations, reservations, changes.newcomers),
  }
}

// Returns the requests' or the reservations' file again, with these rows of values. A student keeps
// the extra cells that they have in `original`, unless they're one of the `newcomers`.
fn rewrite(original: LoadedFile, rows: [List<Text>], newcomers: Set<Text>) -> Text {
  var earlier = Map<Text, List<Text>>()
  original.each_row(row => {
    student = row.values[0]
    if not newcomers.has(student) { earlier[student] = row.cells }
  })

  var text = start_file(original)
  for values in rows {
    csv.add_exact_row(
      edit text,
      original.layout.cells_for(values, earlier.get(values[0])),
      ',',
      :lf,
    )
  }

  text
}

// Returns the copies' file without these barcodes' rows. The others' cells stay as they were read.
fn without_copies(original: LoadedFile, barcodes: Set<Text>) -> Text {
  claim if barcodes.is_empty() { result == original.text }

  if barcodes.is_empty() { return original.text }
  var text = start_file(original)
  original.each_row(row => {
    if not barcodes.has(row.values[0]) { csv.add_exact_row(edit text, row.cells, ',', :lf) }
  })

  text
}

// Returns the header row, after any byte-order mark that `original` has.
fn start_file(original: LoadedFile) -> Text {
  var text: Text = if original.text.starts_with(byte_order_mark) { byte_order_mark } else { "" }
  csv.add_exact_row(edit text, original.layout.header, ',', :lf)
  text
}
