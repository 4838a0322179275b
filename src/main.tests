// These tests run the real main on a simulated machine.
import extra/tui
import server/scenarios { HostProcess, becomes_true, run_command, start_command, write_file }
import ./helpers

fn write_workplace() {
  write_file("ward/staff.csv", helpers.staff_csv)
  write_file("ward/leave.csv", helpers.leave_csv)
  write_file("ward/cover.csv", helpers.cover_csv)
  write_file("ward/shifts.csv", helpers.shifts_csv)
}

fn screen(program: HostProcess) -> Text {
  var pane = tui.Pane.new(80, 24, 0)
  _ = pane.push(program.terminal_output().bytes)
  pane.frame(0).text()
}

// Types the keys, and waits for the screen to show the text.
fn press(program: HostProcess, keys: Str, expected: Str) {
  program.type_text(keys)
  expect becomes_true(5s, () => screen(program).contains(expected))
}

fn start() -> HostProcess {
  program = start_command("ward 2027-02", has_terminal: true)
  press(program, "", "February 2027")
  program
}

test "it shows the month, and q quits" with scenarios {
  scenarios.run(main, autostart: false, () => {
    write_workplace()
    program = start()
    program.type_text("q")
    expect program.wait_for_exit(1s) == 0
  })
}

test "it says what stops it from starting" with scenarios {
  scenarios.run(main, autostart: false, () => {
    missing = run_command("ward")
    expect missing.exit_code == 1 and missing.stderr.contains("staff.csv")

    write_workplace()
    expect run_command("ward " + each("2027-13", "9999-12")).exit_code == 2
    piped = run_command("ward")
    expect piped.exit_code == 1 and piped.stderr.contains("can't use the terminal")
  })
}
