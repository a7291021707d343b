// What the tests of the whole command share.
import server/scenarios { CommandResult, read_file, run_command, write_file }
import ../main { with_machine }

pub const all_files = "copies.csv courses.csv requests.csv reservations.csv"
const demo: [(Str, [u8])] = embed "../../demo/"

pub fn files_in(folder: Str) -> Text { all_files.words().map(name => "{folder}/{name}").join(" ") }

pub fn saved_files(folder: Str) -> List<Text?> {
  files_in(folder).words().map(path => read_file(path))
}

// Writes the four files, with these rows below their headers.
pub fn write_records(copies: Str, courses: Str, requests: Str, reservations: Str) {
  write_file("copies.csv", "barcode,edition\n{copies}")
  write_file("courses.csv", "course,edition\n{courses}")
  write_file("requests.csv", "student,course\n{requests}")
  write_file("reservations.csv", "student,barcode,status\n{reservations}")
}

// Runs the command with these rows of events, in events.csv.
pub fn run_events(arguments: Str, rows: Str) -> CommandResult {
  write_file("events.csv", "event,student,barcode,course\n{rows}")
  run_command("{arguments} --events events.csv")
}

pub fn refusal(file: Str, line: Int, problem: Str) -> CommandResult {
  CommandResult { exit_code: 2, stderr: "allocate: {file}:{line}: {problem}\n" }
}

// Runs a test's commands on a machine that starts with the demo's files.
pub fn with_demo(scene: fn()) {
  with_machine(() => {
    for (name, contents) in demo { write_file(name, contents) }
    scene()
  })
}

// Runs a test's commands on Monday's records, which have extra columns.
pub fn with_monday(scene: fn()) {
  with_machine(() => {
    write_file("copies.csv", "barcode,edition,shelf\nC1,calc-7e,A\nC2,calc-8e,A\nB1,bio-3e,B\n")
    write_file(
      "courses.csv",
      "course,edition\nMATH110,calc-7e\nMATH110,calc-8e\nMATH090,calc-7e\nBIO100,bio-3e\n",
    )
    write_file(
      "requests.csv",
      "email,student,course\nann@example.edu,ann,MATH110\nbo@example.edu,bo,BIO100\n"
        + ",cy,MATH090\ndi@example.edu,di,BIO100\n",
    )
    write_file("reservations.csv", "student,barcode,status\nbo,B1,collected\nann,C1,reserved\n")
    scene()
  })
}

// Bo and then Ann have asked for the only copy.
pub fn with_one_copy(scene: fn()) {
  with_machine(() => {
    write_records("C1,calc-8e\n", "MATH110,calc-8e\n", "bo,MATH110\nann,MATH110\n", "")
    write_file("events.csv", "event,student,barcode,course\n")
    scene()
  })
}
