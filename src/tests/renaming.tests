// Changing someone's name, with their earlier one in staff.csv's `formerly` column.
import server/scenarios { becomes_true, read_file, run_command, write_file }
import ../helpers
import ../main {
  add_row, calendar_of, in_london, listed, on_machine, press, remove_file, save_after, screen_after,
  screen_of, start, starts_with_notice, write_sample,
}
import ./keyboard { down, end, escape, home, left, right }

fn rename(before: Str, after: Str) {
  write_file("ward/staff.csv", helpers.sample_renamed(before, after, formerly: before))
}

fn fill_and_rename_ben() {
  write_sample()
  save_after("f")
  rename("Ben Whitlock", "Ben Hale")
}

// Returns the days in February on which a calendar has a shift.
fn days_in(calendar: Str) -> List<Int> {
  calendar.lines().filter_map(line => (try line.strip_prefix("DTSTART:202702"))[..2].to_int())
}

test "a line break in an earlier name stops the program from starting" with scenarios {
  in_london(() => {
    write_sample()
    staff = helpers.sample_renamed("Ben Whitlock", "Ben Whitlock", formerly: "\"Ben\nSmith\"")
    write_file("ward/staff.csv", staff)
    refused = run_command("ward 2027-02")
    expect refused.exit_code == 1 and refused.stderr.contains(`staff.csv, row 3: "formerly"`)
  })
}

test "leave.csv may use either name, at the start and while the program is open" with scenarios {
  in_london(() => {
    write_sample()
    rename("Grace Liu", "Grace Chen")
    expect not starts_with_notice()
    program = start()
    to_5_feb = "Grace Chen    {"~~~".repeat(6)}"
    expect screen_of(program).contains("{to_5_feb}{" · ".repeat(7)}")

    add_row("leave.csv", "Grace Chen,2027-02-10,\nGrace Liu,2027-02-11,")
    expect screen_after(program, left).contains("{to_5_feb}{" · ".repeat(4)}~~~~~~ · ")
    details = screen_after(program, down.repeat(helpers.grace))
    expect details.contains("Grace Chen, Mon 1 Feb") and not details.contains("Liu")
  })
}

test "rest is counted from a shift that was saved under an earlier name" with scenarios {
  in_london(() => {
    write_sample()
    save_after("{down}[{end}n")
    staff = helpers.sample_renamed("Ben Whitlock", "Ben Hale", formerly: "ben whitlock")
    write_file("ward/staff.csv", staff)
    list = screen_after(start(), "\t{down}\r")
    expect list.contains("Late: short of 1 senior") and not listed(list).has("Ben Hale")
    expect list.lines().any(line => line.contains("Ben Hale") and line.contains("6h 45m"))
  })
}

test "two shifts on a day under two names stop the start, until its advice is followed"
    with scenarios {
  on_machine(() => {
    write_sample()
    save_after("{down}ee.e")
    write_file("ward/staff.csv", helpers.sample_staff.replace("Ben Whitlock", "Ben Hale"))
    save_after("{down}lel")
    with_both = read_file("ward/rota.json")
    rename("Ben Whitlock", "Ben Hale")
    refused = run_command("ward 2027-02")
    expect refused.exit_code == 1 and read_file("ward/rota.json") == with_both
    expect refused.stderr.ends_with("on Ben Hale's row, save, and fill it in again: 2027-02-01\n")

    write_file("ward/staff.csv", helpers.sample_renamed("Ben Whitlock", "Ben Hale", formerly: ""))
    save_after("{down}.")
    rename("Ben Whitlock", "Ben Hale")
    expect screen_of(start()).contains("Ben Hale       ·  E  E  L! E! · ")
  })
}

test "a filled month is the same after a change of name, and the start gives both names"
    with scenarios {
  in_london(() => {
    write_sample()
    save_after("f")
    before = start()
    rename("Ben Whitlock", "Ben Hale")
    after = start()
    shown = screen_of(after)
    expect shown.contains("Ben Hale has the shifts that were saved under Ben Whitlock.")
    expect shown.contains("The calendars are out of date.")
    expect not shown.contains("aren't counted") and not shown.contains("Unsaved")

    // The month is wider than the screen.
    for keys in [down, end] {
      row = screen_after(before, keys).lines()[2 + helpers.ben]
      expect row.starts_with("Ben Whitlock") and row.contains("/168")
      expect screen_after(after, keys).contains(row.replace("Whitlock", "Hale    "))
    }

    press(after, "{home}f", "Added 0 shifts. No post is unfilled from 1 to 28 Feb.")
    after.type_text("q")
    expect after.wait_for_exit(5s) == 0
  })
}

test "a change of name changes no flag, shortage, list or fill" with scenarios {
  in_london(() => {
    write_sample()
    add_row("leave.csv", "Ben Whitlock,2027-02-03,")
    save_after("{down}[{end}n]{home}elnnnnn")
    keys = [down, "\r", escape, end, "\r", escape, home, "f", end]
    before = start()
    screens = keys.map(key => screen_after(before, key))

    // This name is as long, and at the other end of the alphabet.
    rename("Ben Whitlock", "Zed Whitlock")
    after = start()
    for at, key in keys {
      expect screen_after(after, key) == screens[at].replace("Ben ", "Zed ")
    }
  })
}

test "a save after a change of name has the new name alone, and writes both calendars"
    with scenarios {
  in_london(() => {
    fill_and_rename_ben()
    days = days_in(calendar_of("Ben Whitlock") else panic("it was saved"))
    save_after("{down}{right.repeat(days[0] - 1)}.")
    expect read_file("ward/rota.json") is some(text)
      and text.contains("Ben Hale")
      and not text.contains("Ben Whitlock")
    expect calendar_of("Ben Hale") is some(calendar)
      and calendar_of("Ben Whitlock") == calendar
      and calendar.contains("X-WR-CALNAME:Shifts for Ben Hale")
      and days_in(calendar) == days[1..]
    expect not starts_with_notice()

    with_column = screen_of(start())
    write_file("ward/staff.csv", helpers.sample_staff.replace("Ben Whitlock", "Ben Hale"))
    expect screen_of(start()) == with_column
  })
}

test "a calendar under an earlier name doesn't come back once it's deleted" with scenarios {
  in_london(() => {
    fill_and_rename_ben()
    remove_file("calendars/Ben Whitlock.ics")
    save_after("")
    expect calendar_of("Ben Hale") is not none and calendar_of("Ben Whitlock") is none
    expect not starts_with_notice()
  })
}

test "the start says when only the calendar under an earlier name is out of date" with scenarios {
  in_london(() => {
    fill_and_rename_ben()
    stale = calendar_of("Ben Whitlock") else panic("it was saved")
    save_after("")
    write_file("ward/calendars/Ben Whitlock.ics", stale)
    expect screen_of(start()).contains("The calendars are out of date.")
  })
}

test "when copies from before and after a change of name save at once, neither's work is lost"
    with scenarios {
  on_machine(() => {
    write_sample()
    save_after("{down}e")
    before = start()
    rename("Ben Whitlock", "Ben Hale")
    programs = [before, start()]
    programs[0].type_text("{down}{right}ls")
    programs[1].type_text("{down}{right}ns")
    expect becomes_true(
      5s,
      () => programs.any(program => screen_of(program).contains("Someone else")),
    )

    with_saved = screen_of(start())
    write_file("ward/rota.json", read_file("ward/unsaved-1.json") else panic("it was set aside"))
    both = with_saved + screen_of(start())
    expect both.contains("Ben Hale       ·  E  L  · ")
      and both.contains("Ben Hale       ·  E  N  · ")
  })
}
