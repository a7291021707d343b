// The warnings about rows of several lines, and about names that look alike.
import random
import server/scenarios { CommandResult, read_file, run_command, write_file }
import ../main { with_machine }
import ./helpers {
  all_files, refusal, run_events, with_demo, with_monday, with_one_copy, write_records,
}

fn span_warning(file: Str, first: Int, last: Int) -> Text {
  "allocate: warning: {file}:{first}: a quote continues this row to line {last}\n"
}

fn name_warning(kind: Str, spellings: [Text]) -> Text {
  quoted = spellings.map(spelling => "\"{spelling}\"").join(", ")
  "allocate: warning: these look alike, but count as different {kind}: {quoted}\n"
}

test "ditto marks that hide a withdrawal get a warning" with scenarios {
  stdout = "Assignments: 1\n  ann  C3  calc-8e  new\n\nMoves: 0\n\nWaiting: 0\n"
  with_machine(() => {
    write_records("C1,calc-8e\nC2,calc-8e\nC3,calc-8e\n", "MATH110,calc-8e\n", "ann,MATH110\n", "")
    rows = "withdraw,,C1,,wet\nwithdraw,,C2,,\"\nwithdraw,,C3,\"\n"
    write_file("events.csv", "event,student,barcode,course,note\n{rows}")
    expect run_command("{all_files} --events events.csv")
      == CommandResult { stdout, stderr: span_warning("events.csv", 3, 4) }
  })
}

test "so does a real note of two lines" with scenarios {
  stdout = "Assignments: 1\n  bo  C1  calc-8e  new\n\nMoves: 0\n\nWaiting: 1\n  ann  MATH110\n"
  with_one_copy(() => {
    write_file("copies.csv", "barcode,edition,note\nC1,calc-8e,\"wet\nand torn\"\n")
    expect run_command(all_files)
      == CommandResult { stdout, stderr: span_warning("copies.csv", 2, 3) }
  })
}

// Adds a drawn note to each of a file's rows, and a blank row. Returns the warnings that are due.
fn draw_notes(edit rng: random.Rng, file: Str) -> Text {
  notes = ["", "wet", "\"a\rb\"", "\"a\nb\"", " \"a\r\n\r\nb\" ", "\"\n\"", "\"\"\"\n\n\n\""]
  original = read_file(file) else panic("the file was written")
  var rows = original.lines().map(row => "{row},{notes[rng.below(notes.size)]}")
  rows.insert(rng.between(0, rows.size), if rng.chance(0.5) { "" } else { ",,\"\n\"" })

  var text = "", warnings = ""
  for row in rows {
    first = text.count("\n") + 1
    text += row + if rng.chance(0.5) { "\n" } else { "\r\n" }
    last = text.count("\n")
    if last > first { warnings += span_warning(file, first, last) }
  }

  write_file(file, if rng.chance(0.5) { text } else { text.trim_end() })
  warnings
}

test "each row of several lines, in any file, gets one warning and changes nothing else"
    with scenarios {
  var rng = random.new(u64(each(0..30)))
  with_monday(() => {
    plain = run_events(all_files, "collect,ann,C1,\nrequest,eve,,MATH110\n")
    var stderr = ""
    for file in "{all_files} events.csv".words() { stderr += draw_notes(edit rng, file) }
    expect run_command("{all_files} --events events.csv --save tue")
      == CommandResult { ..plain, stderr }
  })
}

test "a name with and without a combining accent gets a warning, and is still two students"
    with scenarios {
  stdout = "Assignments: 2\n  Jose\u{301}  C1  calc-8e  new\n  Jos\u{e9}  C2  calc-8e  new\n\n"
    + "Moves: 0\n\nWaiting: 1\n  bo  MATH110\n"
  stderr = name_warning("students", ["Jose<U+0301>", "Jos<U+00E9>"])
  with_machine(() => {
    write_records("C1,calc-8e\nC2,calc-8e\n", "MATH110,calc-8e\n", "Jose\u{301},MATH110\n", "")
    expect run_events(all_files, "request,Jos\u{e9},,MATH110\nrequest,bo,,MATH110\n")
      == CommandResult { stdout, stderr }
  })
}

test "a barcode with an invisible mark inside gets a warning, and is still two copies"
    with scenarios {
  stdout =
    "Assignments: 2\n  bo   C1  calc-8e  new\n  ann  C1  calc-8e  new\n\nMoves: 0\n\nWaiting: 0\n"
  stderr = name_warning("barcodes", ["C1", "C<U+200E>1"])
  with_one_copy(() => {
    write_file("copies.csv", "barcode,edition\nC1,calc-8e\nC\u{200e}1,calc-8e\n")
    expect run_command(all_files) == CommandResult { stdout, stderr }
  })
}

// Each of these looks different from the others. It lists the ways to type it, and how a warning
// shows each.
const looks: List<List<(Text, Text)>> = [
  [("e", "e"), ("\u{200e}e", "<U+200E>e"), ("e\u{ad}\u{feff}", "e<U+00AD><U+FEFF>")],
  [("E", "E"), ("E\u{e0001}", "E<U+E0001>")],
  [("\u{e9}", "<U+00E9>"), ("e\u{301}", "e<U+0301>"), ("e\u{200d}\u{301}", "e<U+200D><U+0301>")],
  [("\u{1ec7}", "<U+1EC7>"), ("e\u{302}\u{323}", "e<U+0302><U+0323>")],
  [("\u{ac00}", "<U+AC00>"), ("\u{1100}\u{1161}", "<U+1100><U+1161>")],
  [("K", "K"), ("\u{212a}", "<U+212A>")],
  [("e ", "e ")],
  [("e\u{a0}", "e<U+00A0>")],
  [("e-", "e-")],
  [("e\u{fe0f}", "e<U+FE0F>")],
  [("\u{ff45}", "<U+FF45>")],
]

data DrawnName { look: Int, typed: Text, shown: Text }

fn draw_names(edit rng: random.Rng) -> List<DrawnName> {
  var names = List<DrawnName>()
  for look, ways in looks {
    for (typed, shown) in ways {
      if rng.chance(0.8) {
        names.push(DrawnName { look, typed: "x{typed}1", shown: "x{shown}1" })
      }
    }
  }

  rng.shuffle(edit names)
  names
}

fn name_warnings(kind: Str, names: [DrawnName]) -> Text {
  sets = names.group_by(name => name.look).values().filter(set => set.size > 1)
  sets.map(set => name_warning(kind, set.map(name => name.shown))).join("")
}

test "just the names that look the same get a warning, and each is still served" with scenarios {
  var rng = random.new(u64(each(0..30)))
  (students, barcodes) = (draw_names(edit rng), draw_names(edit rng))
  with_machine(() => {
    copies = barcodes.map(name => "{name.typed},8e\n").join("")
    write_records(copies, "math,8e\n", students.map(name => "{name.typed},math\n").join(""), "")
    result = run_command("{all_files} --save tue")
    expect result.stderr
      == name_warnings("students", students) + name_warnings("barcodes", barcodes)
    expect result.exit_code == 0
    expect result.stdout.starts_with("Assignments: {min(students.size, barcodes.size)}\n")
    for name in ["copies.csv", "requests.csv"] { expect read_file("tue/{name}") == read_file(name) }
  })
}

test "an ISBN with and without hyphens gets a warning, and is still two editions" with scenarios {
  with_machine(() => {
    write_records(
      "C1,978-0-13-468599-1\nC2,calc-8e\n",
      "MATH110,9780134685991\nMATH120,calc-8e\n",
      "ann,MATH110\nbo,MATH120\n",
      "",
    )
    stdout = "Assignments: 1\n  bo  C2  calc-8e  new\n\nMoves: 0\n\nWaiting: 1\n  ann  MATH110\n"
    stderr = name_warning("editions", ["978-0-13-468599-1", "9780134685991"])
    expect run_command(all_files) == CommandResult { stdout, stderr }
  })
}

test "so do two spellings among the copies" with scenarios {
  with_machine(() => {
    write_records("C1,calc-8e\nC2,Calc 8E\n", "MATH110,calc-8e\n", "ann,MATH110\nbo,MATH110\n", "")
    stdout = "Assignments: 1\n  ann  C1  calc-8e  new\n\nMoves: 0\n\nWaiting: 1\n  bo  MATH110\n"
    stderr = name_warning("editions", ["calc-8e", "Calc 8E"])
    expect run_command(all_files) == CommandResult { stdout, stderr }
  })
}

test "each warning is one whole line, however long or odd its spellings are" with scenarios {
  long = "x".repeat(3000)
  with_demo(() => {
    rows = "C1,\"a\n\u{1b}b\"\nC2,{long}\nC3,\"A\n\u{1b}b\"\nC4,{long}-\n"
    write_file("copies.csv", "barcode,edition\n{rows}")
    write_file("reservations.csv", "student,barcode,status\n")
    spans = span_warning("copies.csv", 2, 3) + span_warning("copies.csv", 5, 6)
    odd = name_warning("editions", [`a\x0a\x1bb`, `A\x0a\x1bb`])
    expect run_command(all_files).stderr
      == spans + odd + name_warning("editions", [long, "{long}-"])
  })
}

// Runs a test's commands on records that get each kind of warning, and have a stranded student.
fn with_every_warning(scene: fn()) {
  with_machine(() => {
    write_records(
      "C\u{ad}1,8e\nC1,8E\n",
      "math,8e\n\"fine\nart\",art\n",
      "a\u{200b}l,math\nal,math\nbo,math\n",
      "bo,C1,collected\nal,C\u{ad}1,reserved\n",
    )
    scene()
  })
}

test "the warnings are of rows, students, barcodes and editions, as the events left them"
    with scenarios {
  rows = span_warning("courses.csv", 3, 4)
  stranded = "allocate: 1 student is stranded\n"
  with_every_warning(() => {
    result = run_events(all_files, "cancel,a\u{200b}l,,\"\n\"\nrequest,a\u{200b}l,,math\n")
    expect result.exit_code == 1
    expect result.stderr
      == rows
        + span_warning("events.csv", 2, 3)
        + name_warning("students", ["al", "a<U+200B>l"])
        + name_warning("barcodes", ["C<U+00AD>1", "C1"])
        + name_warning("editions", ["8e", "8E"])
        + stranded
    expect run_events(all_files, "cancel,al,,\nwithdraw,,C\u{ad}1,\n").stderr
      == rows + name_warning("editions", ["8E", "8e"]) + stranded
  })
}

test "a refused run prints no warning" with scenarios {
  with_every_warning(() => {
    expect run_events(all_files, "cancel,cy,,\n") == refusal("events.csv", 2, "cy has no request")
    expect run_events(all_files, "withdraw,,C\u{ad}1,\n") == refusal(
      "events.csv",
      2,
      "copy C\u{ad}1 is reserved for al, and no other copy can replace it",
    )
  })
}
