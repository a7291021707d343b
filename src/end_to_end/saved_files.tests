// What `--save` carries over to the next day.
import server/scenarios { CommandResult, read_file, run_command, write_file }
import ../main { with_machine }
import ./helpers { all_files, files_in, run_events, with_monday, write_records }

test "Monday's records carry over to Tuesday, and with Tuesday's events to Wednesday"
    with scenarios {
  monday = """
    Assignments: 3
      ann  C2  calc-8e  moved
      bo   B1  bio-3e   collected
      cy   C1  calc-7e  new

    Moves: 1
      ann  C1  ->  C2

    Waiting: 1
      di  BIO100

    """
  overnight = """
    Assignments: 3
      ann  C2  calc-8e  kept
      bo   B1  bio-3e   collected
      cy   C1  calc-7e  kept

    Moves: 0

    Waiting: 1
      di  BIO100

    """
  tuesday = """
    Assignments: 3
      ann  C2  calc-8e  collected
      di   B1  bio-3e   new
      eve  C1  calc-7e  new

    Moves: 0

    Waiting: 1
      bo  BIO100

    """
  with_monday(() => {
    before = all_files.words().map(name => read_file(name))
    expect run_command("{all_files} --save tue") == CommandResult { stdout: monday }
    expect run_command(files_in("tue")) == CommandResult { stdout: overnight }

    rows = "collect,ann,C2,\nreturn,,B1,\nrequest,bo,,BIO100\nrequest,eve,,MATH110\ncancel,cy,,\n"
    expect run_events("{files_in("tue")} --save wed", rows) == CommandResult { stdout: tuesday }
    expect run_command("{all_files} --save wed")
      == CommandResult { exit_code: 2, stderr: "allocate: wed: something already has that name\n" }
    expect run_command(files_in("wed")) == CommandResult { stdout: tuesday.replace("new", "kept") }

    for name in ["copies.csv", "courses.csv"] { expect read_file("wed/{name}") == read_file(name) }
    expect read_file("wed/requests.csv")
      == "email,student,course\nann@example.edu,ann,MATH110\ndi@example.edu,di,BIO100\n"
        + ",bo,BIO100\n,eve,MATH110\n"
    expect read_file("wed/reservations.csv")
      == "student,barcode,status\nann,C2,collected\ndi,B1,reserved\neve,C1,reserved\n"
    expect all_files.words().map(name => read_file(name)) == before
  })
}

test "an exchange replaces a dropped edition, and the save happens though someone is stranded"
    with scenarios {
  rest = "Waiting: 1\n  ann  MATH110\n\nStranded: 1\n  Lee, Cy  C2  calc-6e  collected\n"
  today = "Assignments: 2\n  bo  C3  calc-8e  moved\n  di  C1  calc-6e  new\n\n"
    + "Moves: 1\n  bo  C1  ->  C3\n\n{rest}"
  tomorrow =
    "Assignments: 2\n  bo  C3  calc-8e  kept\n  di  C1  calc-6e  kept\n\nMoves: 0\n\n{rest}"
  stderr = "allocate: 1 student is stranded\n"
  with_machine(() => {
    write_records(
      "C1,calc-6e\nC2,calc-6e\nC3,calc-8e\n",
      "MATH110,calc-8e\nMATH090,calc-6e\n",
      "ann,MATH110\nbo,MATH110\n\"Lee, Cy\",MATH110\n",
      "bo,C1,collected\n\"Lee, Cy\",C2,reserved\n",
    )
    write_file(
      "events.csv",
      "course,barcode,student,event,time\n,C1,bo,exchange,9:05\n,C2,\"Lee, Cy\",collect,9:30\n"
        + "MATH090,,di,request,10:00\n",
    )
    expect run_command("{all_files} --events events.csv --save next")
      == CommandResult { exit_code: 1, stdout: today, stderr }
    expect run_command(files_in("next")) == CommandResult { exit_code: 1, stdout: tomorrow, stderr }
  })
}

test "a reservation's extra cells last through a move or an exchange, but not past its end"
    with scenarios {
  (rows, bo) = each(
    ("exchange,,B1,\n", "reserved,by phone,B1,bo"),
    ("return,,B1,\ncancel,di,,\nrequest,bo,,BIO100\n", "reserved,,B1,bo"),
  )
  with_monday(() => {
    header = "status,note,barcode,student"
    write_file("reservations.csv", "{header}\ncollected,by phone,B1,bo\nreserved,urgent,C1,ann\n")
    expect run_events("{all_files} --save tue", rows).exit_code == 0
    (ann, cy) = ("reserved,urgent,C2,ann", "reserved,,C1,cy")
    expect read_file("tue/reservations.csv")
      == if rows.contains("return") {
        "{header}\n{ann}\n{cy}\n{bo}\n"
      } else {
        "{header}\n{ann}\n{bo}\n{cy}\n"
      }
  })
}
