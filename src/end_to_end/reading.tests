// How the command reads its files, and what it refuses in them.
import server/scenarios { CommandResult, run_command, write_file }
import ../main { with_machine }
import ./helpers { all_files, refusal, with_demo, with_one_copy, write_records }

test "a spreadsheet's exports are read, whatever their columns, padding and line endings"
    with scenarios {
  stdout =
    "Assignments: 1\n  bo  C1  Calculus, 8e  kept\n\nMoves: 0\n\nWaiting: 1\n  ann  MATH110\n"
  with_machine(() => {
    write_file(
      "copies.csv",
      "\u{feff}shelf, edition ,barcode\r\nA,\"Calculus, 8e\", C1\u{a0}\r\n,,\r\n\r\n",
    )
    write_file("courses.csv", "edition,course\r\n\"Calculus, 8e\",MATH110\r\n")
    write_file("requests.csv", "\r\nstudent,course\r\n\u{200e}ann,MATH110\r\nbo,MATH110")
    write_file("reservations.csv", "status,barcode,student\r\n reserved ,C1,bo\r\n")
    expect run_command(all_files) == CommandResult { stdout }
  })
}

test "bad input exits with 2, and says where it is" with scenarios {
  with_demo(() => {
    write_file("reservations.csv", "student,barcode,status\nann,C102,reserved\nbo,C102,reserved\n")
    expect run_command(all_files)
      == refusal("reservations.csv", 3, "copy C102 is already promised to ann")
    expect run_command("copies.csv courses.csv requests.csv x")
      == CommandResult { exit_code: 2, stderr: "allocate: x: no such file or folder\n" }
  })
}

test "an edition that was pasted with invisible padding still serves a student" with scenarios {
  edition = each("biology-3e\u{a0}", "\u{200e} biology-3e", " \"biology-3e\" ")
  with_demo(() => {
    write_file("copies.csv", "barcode,edition\nB201,{edition}\n")
    write_file("requests.csv", "student,course\nfay,BIO100\n")
    write_file("reservations.csv", "student,barcode,status\n")
    stdout = "Assignments: 1\n  fay  B201  biology-3e  new\n\nMoves: 0\n\nWaiting: 0\n"
    expect run_command(all_files) == CommandResult { stdout }
  })
}

test "invisible padding doesn't turn a collected copy into a second one" with scenarios {
  with_demo(() => {
    write_file("copies.csv", "barcode,edition\nB201,biology-3e\nB201\u{a0},biology-3e\n")
    write_file("requests.csv", "student,course\ncy,BIO100\nfay,BIO100\n")
    write_file("reservations.csv", "student,barcode,status\ncy,B201,collected\n")
    expect run_command(all_files) == refusal("copies.csv", 3, "copy B201 is listed twice")
  })
}

test "ditto marks in a column of notes can't hide a reservation" with scenarios {
  ditto = each("\"", " \"")
  with_demo(() => {
    rows = "ann,C101,reserved,by phone\nbo,C102,reserved,{ditto}\nfay,B201,collected,{ditto}\n"
    write_file("reservations.csv", "student,barcode,status,note\n{rows}")
    expect run_command(all_files)
      == refusal("reservations.csv", 3, "a quote here joins lines that look like separate rows")
  })
}

test "a header that's repeated, as by a second export, doesn't become a student" with scenarios {
  with_machine(() => {
    write_records(
      "C1,calc-8e\nbarcode,edition\nC2,calc-8e\n",
      "MATH110,calc-8e\ncourse,edition\nMATH120,calc-8e\n",
      "ann,MATH110\nstudent,course\nbo,MATH120\n",
      "",
    )
    expect run_command(all_files) == refusal("copies.csv", 3, "this row repeats the header")
  })
}

test "a row that's joined to the header is refused" with scenarios {
  (file, text) = each(
    ("reservations.csv", "student,barcode,status,noteann,C1,collected,x\n"),
    ("reservations.csv", "status,student,barcode,email,notecollected,ann,C1,,\n"),
    ("events.csv", "event,student,barcode,course,notewithdraw,,C1,,wet\n"),
  )
  with_one_copy(() => {
    write_file(file, text)
    expect run_command("{all_files} --events events.csv")
      == refusal(file, 1, "a row seems joined to the header")
  })
}

test "extra columns may be named after a status" with scenarios {
  stdout =
    "Assignments: 1\n  ann  C1  calc-8e  collected\n\nMoves: 0\n\nWaiting: 1\n  bo  MATH110\n"
  with_one_copy(() => {
    header = "student,barcode,status,collected,email,date reserved,note"
    write_file("reservations.csv", "{header}\nann,C1,collected,Jan 5,,Jan 4,\n")
    expect run_command(all_files) == CommandResult { stdout }
  })
}
