// What `--events` does to a run, including its withdrawals.
import server/scenarios { CommandResult, read_file, run_command, write_file }
import ../main { with_machine }
import ./helpers {
  all_files, files_in, refusal, run_events, saved_files, with_monday, write_records,
}

test "the report describes the desk after its events" with scenarios {
  stdout = """
    Assignments: 2
      ann  C1  calc-7e  collected
      di   B1  bio-3e   new

    Moves: 0

    Waiting: 2
      cy  MATH090
      bo  BIO100

    """
  with_monday(() => {
    rows = "collect,ann,C1,\nreturn,,B1,\nrequest,bo,,BIO100\n"
    expect run_events(all_files, rows) == CommandResult { stdout }
  })
}

test "a refused event is bad input, and nothing is reported" with scenarios {
  with_monday(() => {
    expect run_events(all_files, "collect,ann,C1,\ncancel,ann,,\n")
      == refusal("events.csv", 3, "ann has already collected copy C1")
  })
}

test "nothing is saved after a refused event" with scenarios {
  with_monday(() => {
    expect run_events("{all_files} --save tue", "cancel,eve,,\n").exit_code == 2
    expect run_command("{all_files} --save tue").exit_code == 0
  })
}

test "a request whose row would look like a header is refused, even with no save" with scenarios {
  with_machine(() => {
    write_records("C1,calc-8e\n", "course,calc-8e\n", "", "")
    expect run_events(all_files, "request,student,,course\n")
      == refusal("events.csv", 2, "the row for student would look like a header")
  })
}

test "a withdrawn copy goes to nobody, that day or from the saved records" with scenarios {
  stdout = "Assignments: 1\n  ann  C2  calc-8e  new\n\nMoves: 0\n\nWaiting: 1\n  bo  MATH110\n"
  with_machine(() => {
    write_records("", "MATH110,calc-8e\n", "ann,MATH110\nbo,MATH110\n", "")
    write_file("copies.csv", "barcode,edition,shelf\nC1,calc-8e,A\nC2,calc-8e,B\n")
    expect run_events("{all_files} --save tue", "withdraw,,C1,\n") == CommandResult { stdout }
    expect read_file("tue/copies.csv") == "barcode,edition,shelf\nC2,calc-8e,B\n"
    expect run_command(files_in("tue")) == CommandResult { stdout: stdout.replace("new", "kept") }
    expect run_events(files_in("tue"), "withdraw,,C1,\n")
      == refusal("events.csv", 2, "there's no copy with the barcode C1")
  })
}

test "a chain of moves replaces an edition's last copy, and the courses stay" with scenarios {
  today = "Assignments: 2\n  ann  C2  calc-8e  moved\n  bo   C3  calc-9e  moved\n\n"
    + "Moves: 2\n  ann  C1  ->  C2\n  bo   C2  ->  C3\n\nWaiting: 0\n"
  tomorrow = "Assignments: 2\n  ann  C2  calc-8e  kept\n  bo   C3  calc-9e  kept\n\n"
    + "Moves: 0\n\nWaiting: 1\n  cy  MATH090\n"
  with_machine(() => {
    write_records(
      "C1,calc-7e\nC2,calc-8e\nC3,calc-9e\n",
      "MATH090,calc-7e\nMATH110,calc-7e\nMATH110,calc-8e\nMATH120,calc-8e\nMATH120,calc-9e\n",
      "ann,MATH110\nbo,MATH120\n",
      "ann,C1,reserved\nbo,C2,reserved\n",
    )
    expect run_events("{all_files} --save next", "withdraw,bo,C1,water damage\n")
      == CommandResult { stdout: today }
    expect read_file("next/courses.csv") == read_file("courses.csv")
    expect run_events(files_in("next"), "request,cy,,MATH090\n")
      == CommandResult { stdout: tomorrow }
  })
}

test "a collected copy can only be withdrawn after an exchange or a return" with scenarios {
  stdout = "Assignments: 1\n  ann  C2  calc-8e  moved\n\nMoves: 1\n  ann  C1  ->  C2\n\n"
    + "Waiting: 1\n  di  BIO100\n"
  with_machine(() => {
    write_records(
      "C1,calc-8e\nC2,calc-8e\nB1,bio-3e\n",
      "MATH110,calc-8e\nBIO100,bio-3e\n",
      "ann,MATH110\nbo,BIO100\ndi,BIO100\n",
      "ann,C1,collected\nbo,B1,collected\n",
    )
    expect run_events(all_files, "withdraw,,C1,\n")
      == refusal("events.csv", 2, "ann has already collected copy C1")
    expect run_events(all_files, "exchange,ann,C1,\nwithdraw,,C1,\nreturn,,B1,\nwithdraw,,B1,\n")
      == CommandResult { stdout }
  })
}

test "a withdrawn copy can't be collected, or withdrawn again" with scenarios {
  with_machine(() => {
    write_records("", "MATH110,calc-8e\n", "ann,MATH110\n", "ann,C1,reserved\n")
    write_file("copies.csv", "barcode,edition,shelf\nC1,calc-8e,A\nC2,calc-8e,B\n")
    expect run_events(all_files, "withdraw,,C1,\ncollect,ann,C1,\n")
      == refusal("events.csv", 3, "copy C1 has already been withdrawn")
    expect run_events(all_files, "withdraw,,C2,\nrequest,bo,,MATH110\nwithdraw,,C2,\n")
      == refusal("events.csv", 4, "copy C2 has already been withdrawn")
  })
}

// Ann, Bo and Cy hold all but C4, which only Bo can use.
fn with_one_spare(scene: fn()) {
  with_machine(() => {
    write_records(
      "C1,8e\nC2,8e\nC3,8e\nC4,9e\n",
      "strict,8e\nflexible,8e\nflexible,9e\n",
      "ann,strict\nbo,flexible\ncy,strict\n",
      "ann,C1,reserved\nbo,C2,reserved\ncy,C3,collected\n",
    )
    scene()
  })
}

test "a withdrawal is refused if the day's events leave no replacement" with scenarios {
  (rows, line) = each(
    ("withdraw,,C4,\n\nwithdraw,,C1,\n", 4),
    ("withdraw,,C1,\nwithdraw,,C4,\n", 2),
    ("withdraw,,C1,\ncollect,bo,C2,\n", 2),
  )
  with_one_spare(() => {
    expect run_events("{all_files} --save tue", rows) == refusal(
      "events.csv",
      line,
      "copy C1 is reserved for ann, and no other copy can replace it",
    )
    expect saved_files("tue").all(file => file is none)
  })
}

test "a later event can free a replacement, or end the need for one" with scenarios {
  (later, saved) = each(
    ("return,,C3,", "ann,C3,reserved\nbo,C2,reserved\n"),
    ("cancel,bo,,", "ann,C2,reserved\ncy,C3,collected\n"),
    ("cancel,ann,,", "bo,C2,reserved\ncy,C3,collected\n"),
  )
  with_one_spare(() => {
    rows = "withdraw,,C4,\nwithdraw,,C1,\n{later}\n"
    expect run_events("{all_files} --save tue", rows).exit_code == 0
    expect read_file("tue/reservations.csv") == "student,barcode,status\n{saved}"
    expect read_file("tue/copies.csv") == "barcode,edition\nC2,8e\nC3,8e\n"
  })
}

test "a holder's cancellation frees a replacement, and a waiting student's doesn't" with scenarios {
  stdout = "Assignments: 1\n  ann  C2  calc-8e  moved\n\nMoves: 1\n  ann  C1  ->  C2\n\n"
    + "Waiting: 1\n  cy  MATH110\n"
  with_machine(() => {
    write_records(
      "C1,calc-8e\nC2,calc-8e\n",
      "MATH110,calc-8e\n",
      "cy,MATH110\nann,MATH110\nbo,MATH110\n",
      "ann,C1,reserved\nbo,C2,reserved\n",
    )
    expect run_events(all_files, "withdraw,,C1,\ncancel,cy,,\n")
      == refusal("events.csv", 2, "copy C1 is reserved for ann, and no other copy can replace it")
    expect run_events(all_files, "withdraw,,C1,\ncancel,bo,,\n") == CommandResult { stdout }
  })
}

test "a withdrawn copy is replaced first, even if that strands an earlier request" with scenarios {
  stdout = "Assignments: 1\n  bo  C3  calc-8e  moved\n\nMoves: 1\n  bo  C2  ->  C3\n\n"
    + "Waiting: 0\n\nStranded: 1\n  ann  C1  calc-7e  reserved\n"
  stderr = "allocate: 1 student is stranded\n"
  with_machine(() => {
    write_records(
      "C1,calc-7e\nC2,calc-8e\nC3,calc-8e\n",
      "MATH110,calc-8e\n",
      "ann,MATH110\nbo,MATH110\n",
      "ann,C1,reserved\nbo,C2,reserved\n",
    )
    expect run_events(all_files, "withdraw,,C2,\n")
      == CommandResult { exit_code: 1, stdout, stderr }
  })
}

test "a student whose copy is withdrawn keeps their place and their extra cells" with scenarios {
  requests = "student,course,email\nann,strict,ann@example.edu\nbo,flexible,\n"
  header = "student,barcode,status,note"
  with_one_spare(() => {
    write_file("requests.csv", requests)
    write_file("reservations.csv", "{header}\nann,C1,reserved,urgent\n")
    expect run_events("{all_files} --save tue", "withdraw,,C1,\n").exit_code == 0
    expect read_file("tue/requests.csv") == requests
    expect read_file("tue/reservations.csv")
      == "{header}\nann,C2,reserved,urgent\nbo,C3,reserved,\n"
  })
}
