// Saves that fail, are killed or race with another run.
import io
import sim
import tasks
import server/scenarios {
  CommandResult, main_host, read_file, run_command, start_command, write_file,
}
import ../main { with_machine }
import ../saving { max_disk_calls }
import ./helpers { all_files, files_in, saved_files, with_monday, write_records }

test "a save into a missing folder fails with 3, after the report" with scenarios {
  stdout = "Assignments: 1\n  ann  C1  calc-8e  new\n\nMoves: 0\n\nWaiting: 0\n"
  stderr = "allocate: week/tue couldn't be saved: no such file or folder\n"
  with_machine(() => {
    write_records("C1,calc-8e\n", "MATH110,calc-8e\n", "ann,MATH110\n", "")
    expect run_command("{all_files} --save week/tue")
      == CommandResult { exit_code: 3, stdout, stderr }
  })
}

test "a save into a missing folder fails with 3, after the report, even if someone is stranded"
    with scenarios {
  reservations = each("", "ann,B1,collected\n")
  with_monday(() => {
    write_file("reservations.csv", "student,barcode,status\n{reservations}")
    stdout = run_command(all_files).stdout
    stderr = "allocate: week/tue couldn't be saved: no such file or folder\n"
    expect run_command("{all_files} --save week/tue")
      == CommandResult { exit_code: 3, stdout, stderr }
  })
}

// This student's row in the reservations would look like several rows.
fn write_unsavable_request() {
  write_file("requests.csv", "course,student\nBIO100,\"a,b,c\nd\"\n")
  write_file("reservations.csv", "student,barcode,status\n")
}

test "records that wouldn't load aren't saved" with scenarios {
  with_monday(() => {
    write_unsavable_request()
    result = run_command("{all_files} --save tue")
    expect result.exit_code == 3 and result.stderr.contains("would look like several rows")
    expect saved_files("tue").all(file => file is none)
  })
}

test "nothing is saved if the report's reader goes away" with scenarios {
  with_monday(() => {
    process = start_command("{all_files} --save tue")
    process.close_output()
    expect process.wait_for_exit(1m) == 141
    expect saved_files("tue").all(file => file is none)
  })
}

test "a save that fails or is killed never leaves four files, unless it had finished"
    with scenarios {
  with_monday(() => {
    report = run_command("{all_files} --save whole").stdout
    result = simulate(() => run_command("{all_files} --save tue"))

    // A second disk error can stop the cleanup. saving.tests shows that one alone never does.
    if result.stderr.contains("what's there may have to be removed") {
      expect result.exit_code == 3 and result.stdout == report
      main_host().run_function(() => io.remove_tree("tue"))
    }

    if saved_files("tue").all(file => file is not none) {
      expect saved_files("tue") == saved_files("whole")
      expect result.stdout == report and result.exit_code is not 2 | 3
    } else {
      expect result.exit_code != 0
      expect run_command("{all_files} --save tue") == CommandResult { stdout: report }
      expect saved_files("tue") == saved_files("whole")
    }
  })
}

test "of two runs that save under one name at once, just one succeeds" with scenarios {
  with_monday(() => {
    write_file("events.csv", "event,student,barcode,course\ncancel,ann,,\n")
    commands: List<Text> = [all_files, "{all_files} --events events.csv"]
    for at, command in commands {
      expect run_command("{command} --save alone{at}").exit_code == 0
    }

    codes = simulate(only: [], () => {
      tasks.map(commands, command => run_command("{command} --save tue").exit_code)
    })

    winner = codes.find(0) else panic("neither run saved")
    expect codes[1 - winner] is 2 | 3
    expect saved_files("tue") == saved_files("alone{winner}")
  })
}

// Lets this many calls to the disk through, and then fails the next few.
fn fail_disk_after(calls: Int, failures: Int) {
  main_host().edit_disk(disk => { disk.failing_calls = [calls] + List.filled(failures - 1, 0) })
}

fn mend_disk() {
  main_host().edit_disk(disk => { disk.failing_calls = [] })
}

test "whenever the disk fails, a run leaves its inputs and an earlier run's folder" with scenarios {
  failures = each(1, 2, max_disk_calls)
  with_monday(() => {
    expect run_command("{all_files} --save tue").exit_code == 0
    saved = saved_files("tue")
    for calls in 0..max_disk_calls {
      fail_disk_after(calls, failures)

      // The first look at the name has to fail too, or the run would end there.
      main_host().edit_disk(disk => disk.failing_calls.insert(0, 0))
      expect run_command("{files_in("tue")} --save tue").exit_code is 2 | 3
      mend_disk()
      expect saved_files("tue") == saved
    }
  })
}

test "whenever another run saves the same files, and the disk then fails, its folder stays"
    with scenarios {
  operation = each(1..=max_disk_calls)
  with_monday(() => {
    expect run_command("{all_files} --save whole").exit_code == 0
    for calls in 0..max_disk_calls {
      folder = "tue{calls}"
      command = "{all_files} --save {folder}"
      (_, other) = sim.pause_at_file_operation(
        operation,
        1m,
        () => run_command(command),
        _ => {
          exit_code = run_command(command).exit_code
          fail_disk_after(calls, 1)
          exit_code
        },
      )

      has_failed = main_host().edit_disk(disk => disk.failing_calls.is_empty())
      mend_disk()
      if operation == max_disk_calls { expect other is none }  // So no operation was left out.
      if other != 0 { break }
      expect saved_files(folder) == saved_files("whole")
      if not has_failed { break }
    }
  })
}

// Kills a save once it has written the copies, and returns where they were left.
fn kill_save(folder: Str) -> Text {
  for operation in 1..=max_disk_calls {
    command = "{all_files} --save {folder}"
    _ = sim.pause_at_file_operation(
      operation,
      1m,
      () => run_command(command),
      _ => main_host().kill(),
    )
    for path in main_host().edit_disk(disk => disk.files.keys()) {
      if path.ends_with("/copies.csv") and read_file(path) == read_file("copies.csv") {
        return path
      }
    }
  }

  panic("the copies were never written")
}

// This also checks that saving.stet names the hidden folder as `file_trees` does. A name of 238
// bytes is the longest that fits.
test "a save doesn't clear away a killed one's file that is its own input" with scenarios {
  folder: Text = each("tue", "./tue/", "x".repeat(238), "x".repeat(239), "long".repeat(62))
  with_monday(() => {
    copies = kill_save(folder)
    inputs = all_files.replace("copies.csv", copies)
    result = run_command("{inputs} --save {folder}")
    expect read_file(copies) == read_file("copies.csv")
    expect result.exit_code == 3 and result.stderr.contains("that would remove {copies}")

    expect run_command("{inputs} --save wed").exit_code == 0
    expect read_file(copies) == read_file("copies.csv")
    expect run_command("{all_files} --save {folder}").exit_code == 0
    expect read_file(copies) is none
  })
}

test "an input that a save would remove is reported ahead of records that wouldn't load"
    with scenarios {
  with_monday(() => {
    copies = kill_save("tue")
    write_unsavable_request()
    result = run_command("{all_files.replace("copies.csv", copies)} --save tue")
    expect result.exit_code == 3 and result.stderr.contains("that would remove {copies}")
  })
}
