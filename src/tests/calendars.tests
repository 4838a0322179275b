// The calendars that a save writes, and what the start says of them.
import server/scenarios { read_file, write_file }
import ../helpers
import ../main {
  add_row, anns_shifts, calendar_of, events_of, in_london, on_machine, press, remove_file,
  save_after, screen_of, start, starts_with_notice, write_sample, write_workplace,
}
import ./keyboard { down }

test "each save writes everyone's calendar, with every month's shifts" with scenarios {
  on_machine(() => {
    write_workplace()
    program = start()
    press(program, "e]l{down}ns", "Saved")
    expect events_of("Ann") == 2 and events_of("Bo") == 1 and events_of("Di") == 0
    program.type_text("uqs")
    expect program.wait_for_exit(5s) == 0 and events_of("Ann") == 2 and events_of("Bo") == 0
  })
}

test "a change of case in staff.csv leaves no calendar with old shifts" with scenarios {
  on_machine(() => {
    write_workplace()
    press(start(), "ns", "Saved")
    write_file("ward/staff.csv", helpers.staff_csv.replace("Ann", "ANN"))
    press(start(), "ees", "Saved")
    expect events_of("ANN") == 2 and events_of("Ann") == 2
  })
}

test "a calendar that can't be saved is reported, and the rest are saved" with scenarios {
  on_machine(() => {
    write_workplace()
    write_file("ward/calendars/Ann.ics/in the way", "")
    press(start(), "eqs", "The rota is saved, but not every calendar")
    expect anns_shifts() == "E" and events_of("Di") == 0
  })
}

test "the start says when the calendars are out of date, and s rewrites them" with scenarios {
  in_london(() => {
    write_sample()
    first = start()
    first.type_text("eelqs")
    expect first.wait_for_exit(5s) == 0 and not starts_with_notice()

    add_row("shifts.csv", "early,06:00,14:00,2027-02-02")
    amaras = "ward/calendars/Amara Okafor.ics"
    stale = read_file(amaras)
    second = start()
    expect screen_of(second).contains("The calendars are out of date. Press s to rewrite them.")
    expect read_file(amaras) == stale

    press(second, "s", "Saved")
    expect read_file(amaras) is some(text)
      and text.contains("DTSTART:20270201T070000Z")
      and text.contains("DTSTART:20270202T060000Z")
    expect not starts_with_notice()

    remove_file("calendars/Ben Whitlock.ics")
    expect screen_of(start()).contains("The calendars are out of date.")
  })
}

test "the start warns if rota.json is missing and a save would replace calendars" with scenarios {
  in_london(() => {
    write_sample()
    write_file("ward/calendars/Somebody Else.ics", "")
    expect not starts_with_notice()
    save_after("f")
    contents = read_file("ward/rota.json") else panic("it was saved")
    bens = calendar_of("Ben Whitlock")
    remove_file("rota.json")
    program = start()
    shown = screen_of(program)
    expect shown.contains("rota.json is missing, and saving will replace the staff's calendars.")
    expect not shown.contains("Press s") and not shown.contains("s save")
    program.type_text("q")
    expect program.wait_for_exit(1s) == 0 and calendar_of("Ben Whitlock") == bens

    write_file("ward/rota.json", contents)
    expect not starts_with_notice()

    remove_file("rota.json")
    save_after("{down}e")
    expect events_of("Ben Whitlock") == 1 and not starts_with_notice()
  })
}
