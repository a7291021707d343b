// Reads the files that a run is given, and applies its events.
import allocator { Desk, NoReplacement }
import io
import ./events { AppliedFile, Changes }
import ./named_csv { Layout }
import ./rewriting { Originals }
import ./sheets { LoadedFile, Sheet }
import ./warnings

pub data Paths { copies: Path, courses: Path, requests: Path, reservations: Path, events: Path? }

pub fn Paths.all(self) -> List<Path> {
  var paths: List<Path> = [@copies, @courses, @requests, @reservations]
  if @events is some(path) { paths.push(path) }
  paths
}

pub data Inputs {
  paths: Paths,
  originals: Originals,
  desk: Desk,  // As the events left it.
  changes: Changes,
  row_warnings: List<Text>,
}

pub data BadInput { message: Text }

// Stops at the first file or row that's refused.
pub fn Inputs.load(take paths: Paths) -> Inputs fails BadInput {
  var desk = Desk.new()
  copies = load_sheet(edit desk, :copies, paths.copies)
  courses = load_sheet(edit desk, :courses, paths.courses)
  requests = load_sheet(edit desk, :requests, paths.requests)
  reservations = load_sheet(edit desk, :reservations, paths.reservations)
  var row_warnings = warnings.about_rows(paths.copies, copies.spans)
    + warnings.about_rows(paths.courses, courses.spans)
    + warnings.about_rows(paths.requests, requests.spans)
    + warnings.about_rows(paths.reservations, reservations.spans)

  var changes = Changes {}
  if paths.events is some(path) {
    applied = apply_events(edit desk, path, requests.layout)
    row_warnings += warnings.about_rows(path, applied.spans)
    changes = applied.changes
  }

  originals = Originals { copies, courses, requests, reservations }
  Inputs { paths, originals, desk, changes, row_warnings }
}

// Only an allocation can show that a withdrawn copy has no replacement. This blames its event.
pub fn Inputs.refused_withdrawal(self, problem: NoReplacement) -> BadInput {
  path = @paths.events else panic("only an event withdraws a copy")
  bad_line(path, @changes.withdrawn[problem.barcode], problem.text())
}

fn load_sheet(edit desk: Desk, sheet: Sheet, path: Path) -> LoadedFile fails BadInput {
  text = read_text(path)
  sheets.load(edit desk, sheet, text) catch e { fail bad_line(path, e.line, e.problem) }
}

fn apply_events(edit desk: Desk, path: Path, requests: Layout) -> AppliedFile fails BadInput {
  text = read_text(path)
  events.apply(edit desk, text, requests) catch e { fail bad_line(path, e.line, e.problem) }
}

fn read_text(path: Path) -> Text fails BadInput {
  io.read_text(path) catch e { fail BadInput { message: e.unquoted() } }
}

fn bad_line(path: Path, line: Int, problem: Str) -> BadInput {
  BadInput { message: "{path}:{line}: {problem}" }
}
