// These tests run the real main on a simulated machine.
import json
import extra/tui
import server/scenarios { HostProcess, becomes_true, read_file, start_command, write_file }
import ./helpers
import ./saved
import ./tests/keyboard { down, home, left }

// Runs a scene on a machine with an empty disk, whose clocks are on UTC.
pub fn on_machine(scene: fn()) { scenarios.run(main, autostart: false, scene) }

pub fn in_london(scene: fn()) {
  scenarios.run(main, autostart: false, settings: ["TZ=GMT0BST,M3.5.0/1,M10.5.0"], scene)
}

pub fn write_workplace() {
  write_file("ward/staff.csv", helpers.staff_csv)
  write_file("ward/leave.csv", helpers.leave_csv)
  write_file("ward/cover.csv", helpers.cover_csv)
  write_file("ward/shifts.csv", helpers.shifts_csv)
}

pub fn write_sample() {
  write_file("ward/staff.csv", helpers.sample_staff)
  write_file("ward/leave.csv", helpers.sample_leave)
  write_file("ward/cover.csv", helpers.sample_cover)
  write_file("ward/shifts.csv", helpers.sample_shifts)
}

pub fn add_row(name: Str, row: Str) {
  contents = read_file("ward/{name}") else panic("{name} has been written")
  write_file("ward/{name}", "{contents}{row}\n")
}

pub fn remove_file(name: Str) {
  scenarios.main_host()
    .edit_disk(disk => { expect disk.files.swap_remove("ward/{name}") is not none })
}

// Returns Ann's February in a file, up to her last shift.
pub fn anns_shifts(name: Str = "rota.json") -> Text? {
  found = json.decode_saved<saved.Saved>(try read_file("ward/{name}"))
  codes = try (try found.people.get("Ann")).get(helpers.day("2027-02-01").year_month())
  codes.trim_chars(".")
}

pub fn events_of(name: Str) -> Int? {
  (try read_file("ward/calendars/{name}.ics")).count("BEGIN:VEVENT")
}

pub fn calendar_of(name: Str) -> Text? { read_file("ward/calendars/{name}.ics") }

pub fn screen_of(program: HostProcess) -> Text {
  var pane = tui.Pane.new(80, 24, 0)
  _ = pane.push(program.terminal_output().bytes)
  pane.frame(0).text()
}

// Types the keys, and waits for the screen to show the text.
pub fn press(program: HostProcess, keys: Str, expected: Str) {
  program.type_text(keys)
  expect becomes_true(5s, () => screen_of(program).contains(expected))
}

// Types the keys, and returns the screen once it has settled.
pub fn screen_after(program: HostProcess, keys: Str) -> Text {
  program.type_text(keys)
  scenarios.wait(200ms)
  screen_of(program)
}

pub fn start() -> HostProcess {
  program = start_command("ward 2027-02", has_terminal: true)
  press(program, "", "February 2027")
  program
}

// Starts the program, and returns whether it has a notice in place of the keys.
pub fn starts_with_notice() -> Bool { not screen_of(start()).contains("? help  q quit") }

// Starts the program, types the keys, saves and quits.
pub fn save_after(keys: Str) {
  program = start()
  press(program, keys + "s", "Saved")
  program.type_text("q")
  expect program.wait_for_exit(5s) == 0
}

// Returns the names that a list of the sample's people offers, in order.
pub fn listed(shown: Str) -> List<Text> {
  shown.lines()
    .filter(line => line.contains("│") and line.contains("h this ") and not line.contains("would"))
    .map(line => line.split_text("│").list()[1].words().list()[..2].join(" "))
}

pub const list_title = "Who could fill"

const shifts_warning = "shifts.csv has changed"

fn move_the_early() {
  write_file("ward/shifts.csv", helpers.sample_shifts.replace("07:00", "06:00"))
}

test "a save that finds a change in shifts.csv says both" with scenarios {
  in_london(() => {
    write_sample()
    program = start()
    press(program, "e", "Unsaved")
    move_the_early()
    press(program, "s", "Saved rota.json")
    expect screen_of(program).contains(shifts_warning)
      and not screen_of(program).contains("Unsaved")
  })
}

test "save and quit stays open to show a warning that it finds" with scenarios {
  in_london(() => {
    write_sample()
    program = start()
    press(program, "eq", "save and quit")
    move_the_early()
    program.type_text("s")
    expect program.wait_for_exit(5s) is none
    expect read_file("ward/rota.json") is some(text) and text.contains("\"E...")
    expect screen_of(program).contains("Saved rota.json")
      and screen_of(program).contains(shifts_warning)
    program.type_text("q")
    expect program.wait_for_exit(1s) == 0
  })
}

test "nothing else keeps the program open: other ways to quit, an old warning or good leave"
    with scenarios {
  in_london(() => {
    write_sample()
    program = start()
    (before, file, after, exit_code) = each(
      ("", "shifts.csv", "q", 0),
      ("eq", "shifts.csv", "d", 0),
      ("e", "shifts.csv", "\x03", 130),
      ("e", "shifts.csv", "qs", 0),
      ("eq", "leave.csv", "s", 0),
    )
    _ = screen_after(program, before)
    add_row(file, "")
    program.type_text(after)
    expect program.wait_for_exit(5s) == exit_code
  })
}

test "a mistake in leave.csv is shown beside the message of the key that finds it" with scenarios {
  in_london(() => {
    write_sample()
    program = start()
    (before, key, message) = each(
      ("", "s", "Saved rota.json"),
      ("", "u", "There's nothing to undo."),
      ("pE", "\r", "Left out 7 shifts because of leave."),
    )
    _ = screen_after(program, before)
    add_row("leave.csv", "Amara Okafor,2027-02-01,07/02/2027")
    press(program, key, message)
    expect screen_of(program).contains("leave.csv, row 8")
  })
}

test "new leave that falls on a later month's shifts is pointed out, after a restart too"
    with scenarios {
  in_london(() => {
    write_sample()
    program = start()
    press(program, "]{down}eee{down}{home}eees", "Saved")
    expect not screen_after(program, "[").contains("flagged")
    add_row("leave.csv", "Carmen Ruiz,2027-03-02,\nBen Whitlock,2027-03-02,2027-03-31")
    words = "3 later shifts are flagged. First: Ben Whitlock, Tue 2 Mar 2027"
    expect screen_after(program, left).contains(words)

    for month in ["2026-11", "2027-02", "2027-03", "2027-04"] {
      restarted = start_command("ward {month}", has_terminal: true)
      press(restarted, "", "Limits in a row")
      shown = screen_of(restarted)
      expect if month < "2027-03" { shown.contains(words) } else { not shown.contains("flagged") }
    }
  })
}
