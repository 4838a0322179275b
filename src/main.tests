// Runs the real main on a simulated machine, for the tests in tests/.
import json
import extra/tui
import server/scenarios { HostProcess, becomes_true, read_file, start_command, write_file }
import ./helpers
import ./saved

// Runs a scene on a machine with an empty disk, whose clocks are on UTC.
pub fn on_machine(scene: fn()) { scenarios.run(main, autostart: false, scene) }

pub fn in_london(scene: fn()) {
  scenarios.run(main, autostart: false, settings: ["TZ=GMT0BST,M3.5.0/1,M10.5.0"], scene)
}

pub fn write_workplace() {
  write_file("ward/staff.csv", helpers.staff_csv)
  write_file("ward/leave.csv", helpers.leave_csv)
  write_file("ward/cover.csv", helpers.cover_csv)
  write_file("ward/shifts.csv", helpers.shifts_csv)
}

pub fn write_sample() {
  write_file("ward/staff.csv", helpers.sample_staff)
  write_file("ward/leave.csv", helpers.sample_leave)
  write_file("ward/cover.csv", helpers.sample_cover)
  write_file("ward/shifts.csv", helpers.sample_shifts)
}

pub fn add_row(name: Str, row: Str) {
  contents = read_file("ward/{name}") else panic("{name} has been written")
  write_file("ward/{name}", "{contents}{row}\n")
}

pub fn remove_file(name: Str) {
  scenarios.main_host()
    .edit_disk(disk => { expect disk.files.swap_remove("ward/{name}") is not none })
}

// Returns Ann's February in a file, up to her last shift.
pub fn anns_shifts(name: Str = "rota.json") -> Text? {
  found = json.decode_saved<saved.Saved>(try read_file("ward/{name}"))
  codes = try (try found.people.get("Ann")).get(helpers.day("2027-02-01").year_month())
  codes.trim_chars(".")
}

pub fn events_of(name: Str) -> Int? {
  (try read_file("ward/calendars/{name}.ics")).count("BEGIN:VEVENT")
}

pub fn calendar_of(name: Str) -> Text? { read_file("ward/calendars/{name}.ics") }

// A program's window is 80 by 24 unless a test has resized it.
pub fn screen_of(program: HostProcess, size: (Int, Int) = (80, 24)) -> Text {
  var pane = tui.Pane.new(size.0, size.1, 0)
  _ = pane.push(program.terminal_output().bytes)
  pane.frame(0).text()
}

// Types the keys, and waits for the screen to show the text.
pub fn press(program: HostProcess, keys: Str, expected: Str) {
  program.type_text(keys)
  expect becomes_true(5s, () => screen_of(program).contains(expected))
}

// Types the keys, and returns the screen once it has settled.
pub fn screen_after(program: HostProcess, keys: Str) -> Text {
  program.type_text(keys)
  scenarios.wait(200ms)
  screen_of(program)
}

pub fn start() -> HostProcess {
  program = start_command("ward 2027-02", has_terminal: true)
  press(program, "", "February 2027")
  program
}

// Starts the program, and returns whether it has a notice in place of the keys.
pub fn starts_with_notice() -> Bool { not screen_of(start()).contains("? help  q quit") }

// Starts the program, types the keys, saves and quits.
pub fn save_after(keys: Str) {
  program = start()
  press(program, keys + "s", "Saved")
  program.type_text("q")
  expect program.wait_for_exit(5s) == 0
}

// Returns the names that a list of the sample's people offers, in order.
pub fn listed(shown: Str) -> List<Text> {
  shown.lines()
    .filter(line => line.contains("│") and line.contains("h this ") and not line.contains("would"))
    .map(line => line.split_text("│").list()[1].words().list()[..2].join(" "))
}

pub const list_title = "Who could fill"
