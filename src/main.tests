// The command line and the standard output. These tests, and the rest in end_to_end/, run the real
// main on a simulated machine.
import server/scenarios { run_command, start_command, write_file }
import ./end_to_end/helpers { all_files, with_demo, with_monday }

// Runs a test's commands on a machine that starts with no files.
pub fn with_machine(scene: fn()) { scenarios.run(main, autostart: false, scene) }

// A run that left them out would give promised copies away.
test "the reservations can't be left out" with scenarios {
  with_demo(() => {
    result = run_command("copies.csv courses.csv requests.csv")
    expect result.exit_code == 2 and result.stderr.contains("RESERVATIONS")
  })
}

test "a reader that goes away ends the tool with 141" with scenarios {
  with_demo(() => {
    process = start_command(all_files)
    process.close_output()
    expect process.wait_for_exit(1m) == 141
  })
}

test "a second file of events is refused, and doesn't hide the first" with scenarios {
  with_monday(() => {
    for name in ["a.csv", "b.csv"] { write_file(name, "event,student,barcode,course\n") }
    result = run_command("{all_files} --events a.csv --events b.csv")
    expect result.exit_code == 2 and result.stdout == "" and result.stderr.contains("--events")
  })
}
