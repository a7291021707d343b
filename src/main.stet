// allocate COPIES COURSES REQUESTS RESERVATIONS [--events FILE] [--save FOLDER]
//
// Reads the desk's CSV files, and prints the assignments, the moves, who's still waiting and who's
// stranded. It can apply the counter's events first, and save tomorrow's files afterward.
import allocator { Desk }
import cli
import io
import system
import ./events
import ./report
import ./rewriting
import ./saving
import ./sheets { LoadedFile, Sheet }
import ./warnings

// Matches students to textbook copies, and moves uncollected reservations to serve as many as
// possible. Each file is CSV with a header row, and none of them is changed.
data Options {
  copies: cli.File,        // columns: barcode, edition
  courses: cli.File,       // columns: course, edition (a row for each edition that it accepts)
  requests: cli.File,      // columns: student, course (earliest request first)
  reservations: cli.File,  // columns: student, barcode, status (reserved or collected)
  events: cli.File?,       // apply these first. Columns: event, student, barcode, course
  save: cli.File?,         // create this folder, with tomorrow's four files
}

Options is cli.Cli {
  copies as "COPIES",
  courses as "COURSES",
  requests as "REQUESTS",
  reservations as "RESERVATIONS",
  events as "--events FILE",
  save as "--save FOLDER"
}

fn Options.inputs(self) -> List<cli.File> {
  var files: List<cli.File> = [@copies, @courses, @requests, @reservations]
  if @events is some(file) { files.push(file) }
  files
}

// The ways that a run can fail. Each one holds the message for the user.
type Failure = stranded(Text) | bad_input(Text) | write_failed(Text)

fn bad_line(file: cli.File, line: Int, problem: Str) -> Failure {
  :bad_input("{file.path()}:{line}: {problem}")
}

fn read_text(file: cli.File) -> Text {
  io.read_text(file.path()) catch e { fail Failure.bad_input(e.unquoted()) }
}

fn load_file(
  edit desk: Desk,
  sheet: Sheet,
  file: cli.File,
  edit row_warnings: List<Text>,
) -> LoadedFile {
  text = read_text(file)
  loaded = sheets.load(edit desk, sheet, text) catch e { fail bad_line(file, e.line, e.problem) }
  row_warnings += warnings.about_rows(file.path(), loaded.spans)
  loaded
}

fn apply_events(
  edit desk: Desk,
  file: cli.File,
  requests: LoadedFile,
  edit row_warnings: List<Text>,
) -> events.Changes {
  text = read_text(file)
  applied = events.apply(edit desk, text, requests.layout) catch e {
    fail bad_line(file, e.line, e.problem)
  }

  row_warnings += warnings.about_rows(file.path(), applied.spans)
  applied.changes
}

fn run(options: Options) {
  // No move is recorded unseen.
  claim before saving.save(_, _) { io.with_stdout returned _ }
  claim never uses files except [files.read, saving.save]

  if options.save is some(folder) and saving.is_taken(folder.path()) {
    fail Failure.bad_input("{folder.text()}: something already has that name")
  }

  var desk = Desk.new(), row_warnings = List<Text>()
  copies = load_file(edit desk, :copies, options.copies, edit row_warnings)
  courses = load_file(edit desk, :courses, options.courses, edit row_warnings)
  requests = load_file(edit desk, :requests, options.requests, edit row_warnings)
  reservations = load_file(edit desk, :reservations, options.reservations, edit row_warnings)
  changes = match options.events {
    some(file) => apply_events(edit desk, file, requests, edit row_warnings)
    none => events.Changes {}
  }

  // This may still refuse a withdrawal, so nothing is printed before it.
  allocation = allocator.allocate(desk) catch e {
    file = options.events else panic("only an event withdraws a copy")
    fail bad_line(file, changes.withdrawn[e.barcode], e.text())
  }

  for warning in row_warnings + warnings.about_names(desk) { print_message("warning: {warning}") }

  io.with_stdout(printer => printer(report.render(desk, allocation))) catch e {
    fail Failure.write_failed("the output is incomplete: {e.text()}")
  }

  if options.save is some(folder) {
    today = rewriting.Originals { copies, courses, requests, reservations }
    after = allocator.records_after(desk, allocation) catch _ {
      panic("it's this desk's allocation")
    }

    {
      for input in options.inputs() { saving.check_is_spared(folder.path(), input.path()) }
      saving.save(folder.path(), today.updated(after, changes))
    } catch e {
      fail Failure.write_failed("{folder.text()} couldn't be saved: {e}")
    }
  }

  stranded = allocation.stranded.size
  if stranded > 0 {
    subject = if stranded == 1 { "student is" } else { "students are" }
    fail Failure.stranded("{stranded} {subject} stranded")
  }
}

// Prints one line on standard error, with any control characters escaped.
fn print_message(message: Str) { Log.line("allocate: {system.unquoted_line(message)}") }

fn report_error(exit_code: u8, message: Str) -> u8 {
  print_message(message)
  exit_code
}

fn main() -> u8 {
  options = cli.read<Options>("allocate", reject_repeats: true) catch e { return cli.report(e) }
  run(options) catch failure {
    return match failure {
      :stranded(message) => report_error(1, message)
      :bad_input(message) => report_error(2, message)
      :write_failed(message) => report_error(3, message)
    }
  }

  0
}
