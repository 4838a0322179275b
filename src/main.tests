// These tests run the real main on a simulated machine.
import json
import extra/tui
import server/scenarios {
  HostProcess, becomes_true, read_file, run_command, start_command, write_file,
}
import ./helpers
import ./saved
import ./tests/keyboard { down, escape, home, left }

// Runs a scene on a machine with an empty disk, whose clocks are on UTC.
pub fn on_machine(scene: fn()) { scenarios.run(main, autostart: false, scene) }

pub fn in_london(scene: fn()) {
  scenarios.run(main, autostart: false, settings: ["TZ=GMT0BST,M3.5.0/1,M10.5.0"], scene)
}

pub fn write_workplace() {
  write_file("ward/staff.csv", helpers.staff_csv)
  write_file("ward/leave.csv", helpers.leave_csv)
  write_file("ward/cover.csv", helpers.cover_csv)
  write_file("ward/shifts.csv", helpers.shifts_csv)
}

pub fn write_sample() {
  write_file("ward/staff.csv", helpers.sample_staff)
  write_file("ward/leave.csv", helpers.sample_leave)
  write_file("ward/cover.csv", helpers.sample_cover)
  write_file("ward/shifts.csv", helpers.sample_shifts)
}

pub fn add_row(name: Str, row: Str) {
  contents = read_file("ward/{name}") else panic("{name} has been written")
  write_file("ward/{name}", "{contents}{row}\n")
}

pub fn remove_file(name: Str) {
  scenarios.main_host()
    .edit_disk(disk => { expect disk.files.swap_remove("ward/{name}") is not none })
}

// Returns Ann's February in a file, up to her last shift.
pub fn anns_shifts(name: Str = "rota.json") -> Text? {
  found = json.decode_saved<saved.Saved>(try read_file("ward/{name}"))
  codes = try (try found.people.get("Ann")).get(helpers.day("2027-02-01").year_month())
  codes.trim_chars(".")
}

pub fn events_of(name: Str) -> Int? {
  (try read_file("ward/calendars/{name}.ics")).count("BEGIN:VEVENT")
}

pub fn calendar_of(name: Str) -> Text? { read_file("ward/calendars/{name}.ics") }

pub fn screen_of(program: HostProcess) -> Text {
  var pane = tui.Pane.new(80, 24, 0)
  _ = pane.push(program.terminal_output().bytes)
  pane.frame(0).text()
}

// Types the keys, and waits for the screen to show the text.
pub fn press(program: HostProcess, keys: Str, expected: Str) {
  program.type_text(keys)
  expect becomes_true(5s, () => screen_of(program).contains(expected))
}

// Types the keys, and returns the screen once it has settled.
pub fn screen_after(program: HostProcess, keys: Str) -> Text {
  program.type_text(keys)
  scenarios.wait(200ms)
  screen_of(program)
}

pub fn start() -> HostProcess {
  program = start_command("ward 2027-02", has_terminal: true)
  press(program, "", "February 2027")
  program
}

// Starts the program, and returns whether it has a notice in place of the keys.
pub fn starts_with_notice() -> Bool { not screen_of(start()).contains("? help  q quit") }

// Starts the program, types the keys, saves and quits.
pub fn save_after(keys: Str) {
  program = start()
  press(program, keys + "s", "Saved")
  program.type_text("q")
  expect program.wait_for_exit(5s) == 0
}

// Returns the names that a list of the sample's people offers, in order.
pub fn listed(shown: Str) -> List<Text> {
  shown.lines()
    .filter(line => line.contains("│") and line.contains("h this ") and not line.contains("would"))
    .map(line => line.split_text("│").list()[1].words().list()[..2].join(" "))
}

pub const list_title = "Who could fill"

test "leave that's added while the program is open is seen by the next key" with scenarios {
  on_machine(() => {
    write_sample()
    program = start()
    press(program, "{down}e", "Unsaved")
    add_row("leave.csv", "Amara Okafor,2027-02-01,\nBen Whitlock,2027-02-01,")
    shown = screen_after(program, left)
    expect shown.contains("Ben Whitlock   · *E  ·") and shown.contains("On early       0! 0!")
    expect shown.contains("read again")

    list = screen_after(program, "\r")
    expect list.contains("Early: short of 1 senior")
    expect listed(list) == ["Carmen Ruiz", "Dev Patel", "Elin Berg", "Farid Haddad"]

    _ = screen_after(program, escape)
    undone = screen_after(program, "u")
    expect undone.contains("Amara Okafor   · ~~~ ·") and undone.contains("Ben Whitlock   · ~~~ ·")
  })
}

test "a list that was open when the leave changed gives nobody a shift" with scenarios {
  on_machine(() => {
    write_sample()
    program = start()
    press(program, "\r", "Enter gives the shift to Amara Okafor.")
    add_row("leave.csv", "Amara Okafor,2027-02-01,")
    shown = screen_after(program, "\r")
    expect not shown.contains(list_title) and shown.contains("On early       0! 0!")
    expect shown.contains("read again") and shown.contains("nobody was given a shift")
    program.type_text("q")
    expect program.wait_for_exit(1s) == 0
  })
}

test "no list opens while leave.csv has a mistake, and the last good leave stays" with scenarios {
  on_machine(() => {
    write_sample()
    program = start()
    add_row("leave.csv", "Nobody Known,2027-02-01,")
    shown = screen_after(program, "\r")
    expect not shown.contains(list_title) and shown.contains("leave.csv, row 8")
    expect shown.contains("Grace Liu     ~~~~~~")
    press(program, "es", "Saved")
    expect events_of("Amara Okafor") == 1

    write_file("ward/leave.csv", helpers.sample_leave)
    press(program, "\r", list_title)
  })
}

test "no list opens once staff.csv has changed, until a restart" with scenarios {
  on_machine(() => {
    write_sample()
    program = start()
    write_file("ward/staff.csv", helpers.sample_staff)
    press(program, "\r", list_title)
    _ = screen_after(program, escape)

    amara = "Amara Okafor,senior; nurse,"
    write_file("ward/staff.csv", helpers.sample_staff.replace("{amara}168", "{amara}4"))
    shown = screen_after(program, "\r")
    expect not shown.contains(list_title) and shown.contains("staff.csv")
    expect shown.contains("Save, quit and start again")
    press(start(), "\r", "Amara Okafor      It would make 8h of 4h this month")
  })
}

const nurses = ["Ann", "Bo", "Cy"]

table File | path: Str         | contents: Str {
  staff    | "ward/staff.csv"  | "name,skills,hours,per\nAnn,nurse,9,week\nBo,nurse,9,week\nCy,nurse,9,week\n"
  leave    | "ward/leave.csv"  | "name,from,to\n"
  cover    | "ward/cover.csv"  | "shift,skill,needed,days\nearly,nurse,4,\n"
  shifts   | "ward/shifts.csv" | helpers.shifts_csv
}

// What's in the folder: who has leave on 1 February, and what's wrong with one of the files.
type Fault = extra_row | not_utf8 | denied
data Folder { is_away: [Bool; 3], fault: (File, Fault)? }

fn Folder.write(self) {
  for file in File.all {
    var contents: Text = file.contents
    for row, name in nurses {
      if file is :leave and @is_away[row] { contents.add("{name},2027-02-01,\n") }
    }

    if @fault == (file, Fault.extra_row) { contents.add("\nNobody,,") }
    write_file(
      file.path,
      if @fault == (file, Fault.not_utf8) { [0xff] } else { contents.into_bytes() },
    )
  }

  scenarios.main_host().edit_disk(disk => {
    disk.denied = if @fault is some((file, :denied)) { [file.path] } else { [] }
  })
}

table Key | bytes: Str {
  enter   | "\r"
  escape  | keyboard.escape
  home    | keyboard.home
  undo    | "u"
  save    | "s"
}

// What the program should hold, with the cursor on the nurses' shortage on 1 February.
data Model {
  folder: Folder,
  is_away: [Bool; 3],
  given: List<Size> = [],
  is_list_open: Bool = false,
  is_unsaved: Bool = false,
}

fn Model.free(self) -> List<Size> {
  [0, 1, 2].filter_map(row => if @is_away[row] or @given.has(row) { none } else { Size(row) })
}

fn Model.press(edit self, key: Key, folder: Folder) {
  if folder.fault is not some((:leave, _)) { @is_away = folder.is_away }
  if @is_list_open {
    if folder != @folder or key is :escape {
      @is_list_open = false
    } else if key is :enter and @free().first() is some(row) {
      @given.push(row)
      (@is_list_open, @is_unsaved) = (false, true)
    }
  } else if key is :enter {
    @is_list_open = folder.fault is none
  } else if key is :undo and @given.pop() is not none {
    @is_unsaved = true
  } else if key is :save {
    @is_unsaved = false
  }

  @folder = folder
}

fn Model.check(self, shown: Str) {
  lines = shown.lines()
  for row in 0..nurses.size {
    cell = match (@given.has(row), @is_away[row]) {
      (true, true) => "*E "
      (true, false) => " E "
      (false, true) => "~~~"
      (false, false) => " · "
    }

    expect lines[2 + row].starts_with("{nurses[row].pad_end(14)} · {cell}")
  }

  expect shown.contains(list_title) == @is_list_open and shown.contains("Unsaved") == @is_unsaved

  // Any name below the staff's rows is a suggestion, unless it has a reason or was just chosen.
  offers =
    lines[5..].filter(line => not ["It would", "Already", "takes"].any(word => line.contains(word)))
  offered = nurses.filter(name => offers.any(line => line.contains(name)))
  expect offered == if @folder.fault is none { @free().map(row => nurses[row]) } else { [] }
}

// The folder may be written again before each key.
type Steps = List<(Folder?, Key)> where it.size <= 12

test "whatever happens to the files between keys, only those free in them now are offered" (
  steps: Steps,
) with scenarios {
  on_machine(() => {
    var folder = Folder { is_away: [false; 3], fault: none }
    var model = Model { folder, is_away: folder.is_away }
    folder.write()
    program = start()
    to_shortage = down.repeat(6)
    _ = screen_after(program, to_shortage)
    for (written, key) in [(none, Key.enter)] + steps {
      if written is some(contents) {
        folder = contents
        folder.write()
      }

      before = copy model
      model.press(key, folder)
      var shown = screen_after(program, key.bytes)
      if folder.fault is not some((:leave, _)) {
        was_faulty = before.folder.fault is some((:leave, _))
        expect shown.contains("read again") == (was_faulty or before.is_away != model.is_away)
      }

      if folder.fault is some((file, _))
          and (folder.fault != before.folder.fault or key is :enter or before.is_list_open) {
        expect shown.contains("{file.name}.csv")
      }

      if model.given.size < before.given.size { shown = screen_after(program, to_shortage) }
      model.check(shown)
    }
  })
}

test "a pattern keeps clear of leave that was added while its box was open" with scenarios {
  on_machine(() => {
    write_sample()
    program = start()
    press(program, "{down}pe", "Repeat from")
    add_row("leave.csv", "Ben Whitlock,2027-02-02,2027-02-03")
    shown = screen_after(program, "\r")
    expect shown.contains("Ben Whitlock   ·  E ~~~~~~ E ")
    expect shown.contains("read again") and shown.contains("Left out 2 shifts because of leave.")
  })
}

test "Enter says what the start would of leave.csv, even if staff.csv has changed" with scenarios {
  on_machine(() => {
    write_sample()
    program = start()
    add_row("staff.csv", "Tom New,nurse,168,month")
    add_row("leave.csv", "Tom New,2027-02-01,")
    shown = screen_after(program, "\r")
    expect shown.contains("staff.csv has changed") and not shown.contains("leave.csv")

    add_row("leave.csv", "Nobody Known,2027-02-01,")
    press(program, "\r", run_command("ward").stderr.trim().trim_prefix("rota: ")[..70])
  })
}

test "Ctrl-C still stops the program when it finds that a list is out of date" with scenarios {
  on_machine(() => {
    write_sample()
    program = start()
    press(program, "\r", list_title)
    add_row("leave.csv", "Amara Okafor,2027-02-01,")
    program.type_text("\x03")
    expect program.wait_for_exit(5s) == 130
  })
}

test "the notice of new leave can be seen when Enter opens a list as tall as the window"
    with scenarios {
  on_machine(() => {
    write_sample()
    for number in 0..20 { add_row("staff.csv", "Away {number},senior,168,month") }
    program = start()
    for number in 0..20 { add_row("leave.csv", "Away {number},2027-02-01,") }
    shown = screen_after(program, "\r")
    expect shown.contains(list_title) and shown.contains("read again")
  })
}

test "f adds nothing while leave.csv has a mistake, and then goes by the new leave" with scenarios {
  in_london(() => {
    write_sample()
    program = start()
    add_row("leave.csv", "Nobody Known,2027-02-01,")
    refused = screen_after(program, "f")
    expect refused.contains("leave.csv, row 8") and not refused.contains("Unsaved")
    expect screen_after(program, "\r") == refused and screen_after(program, "f") == refused

    write_file("ward/leave.csv", helpers.sample_leave + "Ben Whitlock,2027-02-01,2027-02-07")
    shown = screen_after(program, "f")
    expect shown.contains("Added ") and shown.contains("Unsaved")
    expect shown.contains("Ben Whitlock   · {"~~~".repeat(7)}")
  })
}

test "f adds nothing once a file that's only read at the start has changed" with scenarios {
  on_machine(() => {
    write_sample()
    program = start()
    name = each("staff.csv", "cover.csv", "shifts.csv")
    add_row(name, "")
    refused = screen_after(program, "f")
    expect refused.contains("{name} has changed") and not refused.contains("Unsaved")
    expect screen_after(program, "\r") == refused
  })
}

const shifts_warning = "shifts.csv has changed"

fn move_the_early() {
  write_file("ward/shifts.csv", helpers.sample_shifts.replace("07:00", "06:00"))
}

test "a save that finds a change in shifts.csv says both" with scenarios {
  in_london(() => {
    write_sample()
    program = start()
    press(program, "e", "Unsaved")
    move_the_early()
    press(program, "s", "Saved rota.json")
    expect screen_of(program).contains(shifts_warning)
      and not screen_of(program).contains("Unsaved")
  })
}

test "save and quit stays open to show a warning that it finds" with scenarios {
  in_london(() => {
    write_sample()
    program = start()
    press(program, "eq", "save and quit")
    move_the_early()
    program.type_text("s")
    expect program.wait_for_exit(5s) is none
    expect read_file("ward/rota.json") is some(text) and text.contains("\"E...")
    expect screen_of(program).contains("Saved rota.json")
      and screen_of(program).contains(shifts_warning)
    program.type_text("q")
    expect program.wait_for_exit(1s) == 0
  })
}

test "nothing else keeps the program open: other ways to quit, an old warning or good leave"
    with scenarios {
  in_london(() => {
    write_sample()
    program = start()
    (before, file, after, exit_code) = each(
      ("", "shifts.csv", "q", 0),
      ("eq", "shifts.csv", "d", 0),
      ("e", "shifts.csv", "\x03", 130),
      ("e", "shifts.csv", "qs", 0),
      ("eq", "leave.csv", "s", 0),
    )
    _ = screen_after(program, before)
    add_row(file, "")
    program.type_text(after)
    expect program.wait_for_exit(5s) == exit_code
  })
}

test "a mistake in leave.csv is shown beside the message of the key that finds it" with scenarios {
  in_london(() => {
    write_sample()
    program = start()
    (before, key, message) = each(
      ("", "s", "Saved rota.json"),
      ("", "u", "There's nothing to undo."),
      ("pE", "\r", "Left out 7 shifts because of leave."),
    )
    _ = screen_after(program, before)
    add_row("leave.csv", "Amara Okafor,2027-02-01,07/02/2027")
    press(program, key, message)
    expect screen_of(program).contains("leave.csv, row 8")
  })
}

test "new leave that falls on a later month's shifts is pointed out, after a restart too"
    with scenarios {
  in_london(() => {
    write_sample()
    program = start()
    press(program, "]{down}eee{down}{home}eees", "Saved")
    expect not screen_after(program, "[").contains("flagged")
    add_row("leave.csv", "Carmen Ruiz,2027-03-02,\nBen Whitlock,2027-03-02,2027-03-31")
    words = "3 later shifts are flagged. First: Ben Whitlock, Tue 2 Mar 2027"
    expect screen_after(program, left).contains(words)

    for month in ["2026-11", "2027-02", "2027-03", "2027-04"] {
      restarted = start_command("ward {month}", has_terminal: true)
      press(restarted, "", "Limits in a row")
      shown = screen_of(restarted)
      expect if month < "2027-03" { shown.contains(words) } else { not shown.contains("flagged") }
    }
  })
}
