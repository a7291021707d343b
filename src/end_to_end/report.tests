// The report and its sections, with and without stranded students.
import server/scenarios { CommandResult, run_command, write_file }
import ../main { with_machine }
import ./helpers { all_files, with_demo, write_records }

test "the demo prints its assignments, its moves and who's waiting" with scenarios {
  expected = """
    Assignments: 5
      ann  C102  calculus-8e  moved
      bo   C103  calculus-9e  moved
      cy   B201  biology-3e   collected
      di   B202  biology-3e   kept
      eve  C101  calculus-7e  new

    Moves: 2
      ann  C101  ->  C102
      bo   C102  ->  C103

    Waiting: 1
      fay  BIO100

    """
  with_demo(() => {
    expect run_command(all_files) == CommandResult { stdout: expected }
  })
}

test "a course's latest request moves, to the first free copy that's listed" with scenarios {
  stdout = """
    Assignments: 3
      ann  C2  calc-7e  kept
      bo   C9  calc-8e  moved
      cy   C1  calc-7e  new

    Moves: 1
      bo  C1  ->  C9

    Waiting: 0

    """
  with_machine(() => {
    write_records(
      "C1,calc-7e\nC2,calc-7e\nC9,calc-8e\nC3,calc-8e\n",
      "MATH110,calc-7e\nMATH110,calc-8e\nMATH090,calc-7e\n",
      "ann,MATH110\nbo,MATH110\ncy,MATH090\n",
      "bo,C1,reserved\nann,C2,reserved\n",
    )
    expect run_command(all_files) == CommandResult { stdout }
  })
}

test "with no requests, each section is empty" with scenarios {
  with_demo(() => {
    write_file("requests.csv", "student,course\n")
    write_file("reservations.csv", "student,barcode,status\n")
    expect run_command(all_files)
      == CommandResult { stdout: "Assignments: 0\n\nMoves: 0\n\nWaiting: 0\n" }
  })
}

test "a name can't forge a line of the report" with scenarios {
  with_demo(() => {
    write_file("requests.csv", "student,course\n\"ann\nMoves: 9\",BIO100\n")
    write_file("reservations.csv", "student,barcode,status\n")
    expect run_command(all_files).stdout.lines()[1]
      == "  ann\u{fffd}Moves: 9  B201  biology-3e  new"
  })
}

test "those who collected a dropped edition are stranded, and the others are served"
    with scenarios {
  stdout = """
    Assignments: 3
      cy   B2  bio-4e   moved
      di   B1  bio-3e   new
      eve  C3  calc-8e  new

    Moves: 1
      cy  B1  ->  B2

    Waiting: 0

    Stranded: 2
      ann  C1  calc-7e  collected
      bo   C2  calc-7e  collected

    """
  with_machine(() => {
    write_records(
      "C1,calc-7e\nC2,calc-7e\nC3,calc-8e\nB1,bio-3e\nB2,bio-4e\n",
      "MATH110,calc-8e\nBIO100,bio-3e\nBIO100,bio-4e\nBIO200,bio-3e\n",
      "ann,MATH110\nbo,MATH110\ncy,BIO100\ndi,BIO200\neve,MATH110\n",
      "bo,C2,collected\nann,C1,collected\ncy,B1,reserved\n",
    )
    stderr = "allocate: 2 students are stranded\n"
    expect run_command(all_files) == CommandResult { exit_code: 1, stdout, stderr }
  })
}

test "a stranded student's copy doesn't go to someone who could use it" with scenarios {
  stdout = """
    Assignments: 0

    Moves: 0

    Waiting: 1
      bo  MATH090

    Stranded: 1
      ann  C1  calc-7e  reserved

    """
  with_machine(() => {
    write_records(
      "C1,calc-7e\n",
      "MATH110,calc-8e\nMATH090,calc-7e\n",
      "bo,MATH090\nann,MATH110\n",
      "ann,C1,reserved\n",
    )
    stderr = "allocate: 1 student is stranded\n"
    expect run_command(all_files) == CommandResult { exit_code: 1, stdout, stderr }
  })
}

test "a replaced copy goes to a newcomer, and a stranded one doesn't" with scenarios {
  stdout = """
    Assignments: 2
      ann  C3  calc-8e  moved
      di   C1  calc-7e  new

    Moves: 1
      ann  C1  ->  C3

    Waiting: 1
      cy  MATH110

    Stranded: 1
      bo  C2  calc-7e  reserved

    """
  with_machine(() => {
    write_records(
      "C1,calc-7e\nC2,calc-7e\nC3,calc-8e\n",
      "MATH110,calc-8e\nMATH090,calc-7e\n",
      "cy,MATH110\nann,MATH110\nbo,MATH110\ndi,MATH090\n",
      "bo,C2,reserved\nann,C1,reserved\n",
    )
    stderr = "allocate: 1 student is stranded\n"
    expect run_command(all_files) == CommandResult { exit_code: 1, stdout, stderr }
  })
}

test "a later holder's copy can't replace an earlier one's if that leaves them nothing"
    with scenarios {
  stdout = """
    Assignments: 2
      bo  C9  calc-9e  moved
      cy  C8  calc-8e  moved

    Moves: 2
      bo  C8  ->  C9
      cy  C9  ->  C8

    Waiting: 0

    Stranded: 1
      ann  C7  calc-7e  reserved

    """
  with_machine(() => {
    write_records(
      "C7,calc-7e\nC8,calc-8e\nC9,calc-9e\n",
      "MATH110,calc-9e\nMATH120,calc-8e\nMATH120,calc-9e\n",
      "ann,MATH110\nbo,MATH110\ncy,MATH120\n",
      "ann,C7,reserved\nbo,C8,reserved\ncy,C9,reserved\n",
    )
    stderr = "allocate: 1 student is stranded\n"
    expect run_command(all_files) == CommandResult { exit_code: 1, stdout, stderr }
  })
}

test "a later holder may be given another copy, ahead of their turn, to free theirs"
    with scenarios {
  stdout = """
    Assignments: 2
      ann  C8  calc-8e  moved
      cy   C9  calc-9e  moved

    Moves: 2
      ann  C7  ->  C8
      cy   C8  ->  C9

    Waiting: 0

    Stranded: 1
      bo  C6  calc-6e  reserved

    """
  with_machine(() => {
    write_records(
      "C6,calc-6e\nC7,calc-7e\nC8,calc-8e\nC9,calc-9e\n",
      "MATH110,calc-8e\nMATH120,calc-9e\n",
      "ann,MATH110\nbo,MATH120\ncy,MATH120\n",
      "ann,C7,reserved\nbo,C6,reserved\ncy,C8,reserved\n",
    )
    stderr = "allocate: 1 student is stranded\n"
    expect run_command(all_files) == CommandResult { exit_code: 1, stdout, stderr }
  })
}
