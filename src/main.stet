// allocate COPIES COURSES REQUESTS RESERVATIONS [--events FILE] [--save FOLDER]
//
// Reads the desk's CSV files, and prints the assignments, the moves, who's still waiting and who's
// stranded. It can apply the counter's events first, and save tomorrow's files afterward.
import allocator
import cli
import io
import system
import ./inputs { Inputs, Paths }
import ./report
import ./saving
import ./warnings

// Matches students to textbook copies, and moves uncollected reservations to serve as many as
// possible. Each file is CSV with a header row, and none of them is changed.
data Options {
  copies: cli.File,        // columns: barcode, edition
  courses: cli.File,       // columns: course, edition (a row for each edition that it accepts)
  requests: cli.File,      // columns: student, course (earliest request first)
  reservations: cli.File,  // columns: student, barcode, status (reserved or collected)
  events: cli.File?,       // apply these first. Columns: event, student, barcode, course
  save: cli.File?,         // create this folder, with tomorrow's four files
}

Options is cli.Cli {
  copies as "COPIES",
  courses as "COURSES",
  requests as "REQUESTS",
  reservations as "RESERVATIONS",
  events as "--events FILE",
  save as "--save FOLDER"
}

fn Options.paths(self) -> Paths {
  Paths {
    copies: @copies.path(),
    courses: @courses.path(),
    requests: @requests.path(),
    reservations: @reservations.path(),
    events: @events?.path(),
  }
}

// The ways that a run can fail. Each one holds the message for the user.
type Failure = stranded(Text) | bad_input(Text) | write_failed(Text)

fn run(options: Options) {
  // No move is recorded unseen.
  claim before saving.save(_, _, _) { io.with_stdout returned _ }
  claim never uses files except [files.read, saving.save]

  if options.save is some(folder) and saving.is_taken(folder.path()) {
    fail Failure.bad_input("{folder.text()}: something already has that name")
  }

  today = Inputs.load(options.paths()) catch e { fail Failure.bad_input(e.message) }

  // This may still refuse a withdrawal, so nothing is printed before it.
  allocation = allocator.allocate(today.desk) catch e {
    fail Failure.bad_input(today.refused_withdrawal(e).message)
  }

  print_warnings(today.row_warnings)
  print_warnings(warnings.about_names(today.desk))
  io.with_stdout(printer => printer(report.render(today.desk, allocation))) catch e {
    fail Failure.write_failed("the output is incomplete: {e.text()}")
  }

  if options.save is some(folder) {
    saving.save(folder.path(), today, allocation) catch e {
      fail Failure.write_failed("{folder.text()} couldn't be saved: {e}")
    }
  }

  stranded = allocation.stranded.size
  if stranded > 0 {
    subject = if stranded == 1 { "student is" } else { "students are" }
    fail Failure.stranded("{stranded} {subject} stranded")
  }
}

// Prints one line on standard error, with any control characters escaped.
fn print_message(message: Str) { Log.line("allocate: {system.unquoted_line(message)}") }

fn print_warnings(messages: [Text]) {
  for message in messages { print_message("warning: {message}") }
}

fn report_error(exit_code: u8, message: Str) -> u8 {
  print_message(message)
  exit_code
}

fn main() -> u8 {
  options = cli.read<Options>("allocate", reject_repeats: true) catch e { return cli.report(e) }
  run(options) catch failure {
    return match failure {
      :stranded(message) => report_error(1, message)
      :bad_input(message) => report_error(2, message)
      :write_failed(message) => report_error(3, message)
    }
  }

  0
}
