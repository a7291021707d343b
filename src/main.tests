// These tests run the real main on a simulated machine.
import io
import sim
import tasks
import server/scenarios {
  CommandResult, main_host, read_file, run_command, start_command, write_file,
}
import ./saving { max_disk_calls }
import ./end_to_end/helpers {
  all_files, files_in, run_events, saved_files, with_demo, with_monday, write_records,
}

// Runs a test's commands on a machine that starts with no files.
pub fn with_machine(scene: fn()) { scenarios.run(main, autostart: false, scene) }

// A run that left them out would give promised copies away.
test "the reservations can't be left out" with scenarios {
  with_demo(() => {
    result = run_command("copies.csv courses.csv requests.csv")
    expect result.exit_code == 2 and result.stderr.contains("RESERVATIONS")
  })
}

test "a reader that goes away ends the tool with 141" with scenarios {
  with_demo(() => {
    process = start_command(all_files)
    process.close_output()
    expect process.wait_for_exit(1m) == 141
  })
}

test "a second file of events is refused, and doesn't hide the first" with scenarios {
  with_monday(() => {
    for name in ["a.csv", "b.csv"] { write_file(name, "event,student,barcode,course\n") }
    result = run_command("{all_files} --events a.csv --events b.csv")
    expect result.exit_code == 2 and result.stdout == "" and result.stderr.contains("--events")
  })
}

test "Monday's records carry over to Tuesday, and with Tuesday's events to Wednesday"
    with scenarios {
  monday = """
    Assignments: 3
      ann  C2  calc-8e  moved
      bo   B1  bio-3e   collected
      cy   C1  calc-7e  new

    Moves: 1
      ann  C1  ->  C2

    Waiting: 1
      di  BIO100

    """
  overnight = """
    Assignments: 3
      ann  C2  calc-8e  kept
      bo   B1  bio-3e   collected
      cy   C1  calc-7e  kept

    Moves: 0

    Waiting: 1
      di  BIO100

    """
  tuesday = """
    Assignments: 3
      ann  C2  calc-8e  collected
      di   B1  bio-3e   new
      eve  C1  calc-7e  new

    Moves: 0

    Waiting: 1
      bo  BIO100

    """
  with_monday(() => {
    before = all_files.words().map(name => read_file(name))
    expect run_command("{all_files} --save tue") == CommandResult { stdout: monday }
    expect run_command(files_in("tue")) == CommandResult { stdout: overnight }

    rows = "collect,ann,C2,\nreturn,,B1,\nrequest,bo,,BIO100\nrequest,eve,,MATH110\ncancel,cy,,\n"
    expect run_events("{files_in("tue")} --save wed", rows) == CommandResult { stdout: tuesday }
    expect run_command("{all_files} --save wed")
      == CommandResult { exit_code: 2, stderr: "allocate: wed: something already has that name\n" }
    expect run_command(files_in("wed")) == CommandResult { stdout: tuesday.replace("new", "kept") }

    for name in ["copies.csv", "courses.csv"] { expect read_file("wed/{name}") == read_file(name) }
    expect read_file("wed/requests.csv")
      == "email,student,course\nann@example.edu,ann,MATH110\ndi@example.edu,di,BIO100\n"
        + ",bo,BIO100\n,eve,MATH110\n"
    expect read_file("wed/reservations.csv")
      == "student,barcode,status\nann,C2,collected\ndi,B1,reserved\neve,C1,reserved\n"
    expect all_files.words().map(name => read_file(name)) == before
  })
}

test "an exchange replaces a dropped edition, and the save happens though someone is stranded"
    with scenarios {
  rest = "Waiting: 1\n  ann  MATH110\n\nStranded: 1\n  Lee, Cy  C2  calc-6e  collected\n"
  today = "Assignments: 2\n  bo  C3  calc-8e  moved\n  di  C1  calc-6e  new\n\n"
    + "Moves: 1\n  bo  C1  ->  C3\n\n{rest}"
  tomorrow =
    "Assignments: 2\n  bo  C3  calc-8e  kept\n  di  C1  calc-6e  kept\n\nMoves: 0\n\n{rest}"
  stderr = "allocate: 1 student is stranded\n"
  with_machine(() => {
    write_records(
      "C1,calc-6e\nC2,calc-6e\nC3,calc-8e\n",
      "MATH110,calc-8e\nMATH090,calc-6e\n",
      "ann,MATH110\nbo,MATH110\n\"Lee, Cy\",MATH110\n",
      "bo,C1,collected\n\"Lee, Cy\",C2,reserved\n",
    )
    write_file(
      "events.csv",
      "course,barcode,student,event,time\n,C1,bo,exchange,9:05\n,C2,\"Lee, Cy\",collect,9:30\n"
        + "MATH090,,di,request,10:00\n",
    )
    expect run_command("{all_files} --events events.csv --save next")
      == CommandResult { exit_code: 1, stdout: today, stderr }
    expect run_command(files_in("next")) == CommandResult { exit_code: 1, stdout: tomorrow, stderr }
  })
}

test "a reservation's extra cells last through a move or an exchange, but not past its end"
    with scenarios {
  (rows, bo) = each(
    ("exchange,,B1,\n", "reserved,by phone,B1,bo"),
    ("return,,B1,\ncancel,di,,\nrequest,bo,,BIO100\n", "reserved,,B1,bo"),
  )
  with_monday(() => {
    header = "status,note,barcode,student"
    write_file("reservations.csv", "{header}\ncollected,by phone,B1,bo\nreserved,urgent,C1,ann\n")
    expect run_events("{all_files} --save tue", rows).exit_code == 0
    (ann, cy) = ("reserved,urgent,C2,ann", "reserved,,C1,cy")
    expect read_file("tue/reservations.csv")
      == if rows.contains("return") {
        "{header}\n{ann}\n{cy}\n{bo}\n"
      } else {
        "{header}\n{ann}\n{bo}\n{cy}\n"
      }
  })
}

test "a save that fails or is killed never leaves four files, unless it had finished"
    with scenarios {
  with_monday(() => {
    report = run_command("{all_files} --save whole").stdout
    result = simulate(() => run_command("{all_files} --save tue"))

    // A second disk error can stop the cleanup. saving.tests shows that one alone never does.
    if result.stderr.contains("what's there may have to be removed") {
      expect result.exit_code == 3 and result.stdout == report
      main_host().run_function(() => io.remove_tree("tue"))
    }

    if saved_files("tue").all(file => file is not none) {
      expect saved_files("tue") == saved_files("whole")
      expect result.stdout == report and result.exit_code is not 2 | 3
    } else {
      expect result.exit_code != 0
      expect run_command("{all_files} --save tue") == CommandResult { stdout: report }
      expect saved_files("tue") == saved_files("whole")
    }
  })
}

test "a save into a missing folder fails with 3, after the report, even if someone is stranded"
    with scenarios {
  reservations = each("", "ann,B1,collected\n")
  with_monday(() => {
    write_file("reservations.csv", "student,barcode,status\n{reservations}")
    stdout = run_command(all_files).stdout
    stderr = "allocate: week/tue couldn't be saved: no such file or folder\n"
    expect run_command("{all_files} --save week/tue")
      == CommandResult { exit_code: 3, stdout, stderr }
  })
}

test "records that wouldn't load aren't saved" with scenarios {
  with_monday(() => {
    write_file("requests.csv", "course,student\nBIO100,\"a,b,c\nd\"\n")
    write_file("reservations.csv", "student,barcode,status\n")
    result = run_command("{all_files} --save tue")
    expect result.exit_code == 3 and result.stderr.contains("would look like several rows")
    expect saved_files("tue").all(file => file is none)
  })
}

test "nothing is saved if the report's reader goes away" with scenarios {
  with_monday(() => {
    process = start_command("{all_files} --save tue")
    process.close_output()
    expect process.wait_for_exit(1m) == 141
    expect saved_files("tue").all(file => file is none)
  })
}

test "of two runs that save under one name at once, just one succeeds" with scenarios {
  with_monday(() => {
    write_file("events.csv", "event,student,barcode,course\ncancel,ann,,\n")
    commands: List<Text> = [all_files, "{all_files} --events events.csv"]
    for at, command in commands {
      expect run_command("{command} --save alone{at}").exit_code == 0
    }

    codes = simulate(only: [], () => {
      tasks.map(commands, command => run_command("{command} --save tue").exit_code)
    })

    winner = codes.find(0) else panic("neither run saved")
    expect codes[1 - winner] is 2 | 3
    expect saved_files("tue") == saved_files("alone{winner}")
  })
}

// Lets this many calls to the disk through, and then fails the next few.
fn fail_disk_after(calls: Int, failures: Int) {
  main_host().edit_disk(disk => { disk.failing_calls = [calls] + List.filled(failures - 1, 0) })
}

fn mend_disk() {
  main_host().edit_disk(disk => { disk.failing_calls = [] })
}

test "whenever the disk fails, a run leaves its inputs and an earlier run's folder" with scenarios {
  failures = each(1, 2, max_disk_calls)
  with_monday(() => {
    expect run_command("{all_files} --save tue").exit_code == 0
    saved = saved_files("tue")
    for calls in 0..max_disk_calls {
      fail_disk_after(calls, failures)

      // The first look at the name has to fail too, or the run would end there.
      main_host().edit_disk(disk => disk.failing_calls.insert(0, 0))
      expect run_command("{files_in("tue")} --save tue").exit_code is 2 | 3
      mend_disk()
      expect saved_files("tue") == saved
    }
  })
}

test "whenever another run saves the same files, and the disk then fails, its folder stays"
    with scenarios {
  operation = each(1..=max_disk_calls)
  with_monday(() => {
    expect run_command("{all_files} --save whole").exit_code == 0
    for calls in 0..max_disk_calls {
      folder = "tue{calls}"
      command = "{all_files} --save {folder}"
      (_, other) = sim.pause_at_file_operation(
        operation,
        1m,
        () => run_command(command),
        _ => {
          exit_code = run_command(command).exit_code
          fail_disk_after(calls, 1)
          exit_code
        },
      )

      has_failed = main_host().edit_disk(disk => disk.failing_calls.is_empty())
      mend_disk()
      if operation == max_disk_calls { expect other is none }  // So no operation was left out.
      if other != 0 { break }
      expect saved_files(folder) == saved_files("whole")
      if not has_failed { break }
    }
  })
}

// Kills a save once it has written the copies, and returns where they were left.
fn kill_save(folder: Str) -> Text {
  for operation in 1..=max_disk_calls {
    command = "{all_files} --save {folder}"
    _ = sim.pause_at_file_operation(
      operation,
      1m,
      () => run_command(command),
      _ => main_host().kill(),
    )
    for path in main_host().edit_disk(disk => disk.files.keys()) {
      if path.ends_with("/copies.csv") and read_file(path) == read_file("copies.csv") {
        return path
      }
    }
  }

  panic("the copies were never written")
}

test "a save doesn't clear away a killed one's file that is its own input" with scenarios {
  folder: Text = each("tue", "./tue/", "long".repeat(62))
  with_monday(() => {
    copies = kill_save(folder)
    inputs = all_files.replace("copies.csv", copies)
    result = run_command("{inputs} --save {folder}")
    expect read_file(copies) == read_file("copies.csv")
    expect result.exit_code == 3 and result.stderr.contains("that would remove {copies}")

    expect run_command("{inputs} --save wed").exit_code == 0
    expect read_file(copies) == read_file("copies.csv")
    expect run_command("{all_files} --save {folder}").exit_code == 0
    expect read_file(copies) is none
  })
}
