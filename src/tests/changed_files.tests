// What each key finds when the supervisor changes her files while the program is open.
import server/scenarios { run_command, write_file }
import ../helpers
import ../main {
  add_row, events_of, in_london, list_title, listed, on_machine, press, screen_after, start,
  write_sample,
}
import ./keyboard { down, escape, left }

test "leave that's added while the program is open is seen by the next key" with scenarios {
  on_machine(() => {
    write_sample()
    program = start()
    press(program, "{down}e", "Unsaved")
    add_row("leave.csv", "Amara Okafor,2027-02-01,\nBen Whitlock,2027-02-01,")
    shown = screen_after(program, left)
    expect shown.contains("Ben Whitlock   · *E  ·") and shown.contains("On early       0! 0!")
    expect shown.contains("read again")

    list = screen_after(program, "\r")
    expect list.contains("Early: short of 1 senior")
    expect listed(list) == ["Carmen Ruiz", "Dev Patel", "Elin Berg", "Farid Haddad"]

    _ = screen_after(program, escape)
    undone = screen_after(program, "u")
    expect undone.contains("Amara Okafor   · ~~~ ·") and undone.contains("Ben Whitlock   · ~~~ ·")
  })
}

test "a pattern keeps clear of leave that was added while its box was open" with scenarios {
  on_machine(() => {
    write_sample()
    program = start()
    press(program, "{down}pe", "Repeat from")
    add_row("leave.csv", "Ben Whitlock,2027-02-02,2027-02-03")
    shown = screen_after(program, "\r")
    expect shown.contains("Ben Whitlock   ·  E ~~~~~~ E ")
    expect shown.contains("read again") and shown.contains("Left out 2 shifts because of leave.")
  })
}

test "the notice of new leave can be seen when Enter opens a list as tall as the window"
    with scenarios {
  on_machine(() => {
    write_sample()
    for number in 0..20 { add_row("staff.csv", "Away {number},senior,168,month") }
    program = start()
    for number in 0..20 { add_row("leave.csv", "Away {number},2027-02-01,") }
    shown = screen_after(program, "\r")
    expect shown.contains(list_title) and shown.contains("read again")
  })
}

test "a list that was open when the leave changed gives nobody a shift" with scenarios {
  on_machine(() => {
    write_sample()
    program = start()
    press(program, "\r", "Enter gives the shift to Amara Okafor.")
    add_row("leave.csv", "Amara Okafor,2027-02-01,")
    shown = screen_after(program, "\r")
    expect not shown.contains(list_title) and shown.contains("On early       0! 0!")
    expect shown.contains("read again") and shown.contains("nobody was given a shift")
    program.type_text("q")
    expect program.wait_for_exit(1s) == 0
  })
}

test "Ctrl-C still stops the program when it finds that a list is out of date" with scenarios {
  on_machine(() => {
    write_sample()
    program = start()
    press(program, "\r", list_title)
    add_row("leave.csv", "Amara Okafor,2027-02-01,")
    program.type_text("\x03")
    expect program.wait_for_exit(5s) == 130
  })
}

test "no list opens while leave.csv has a mistake, and the last good leave stays" with scenarios {
  on_machine(() => {
    write_sample()
    program = start()
    add_row("leave.csv", "Nobody Known,2027-02-01,")
    shown = screen_after(program, "\r")
    expect not shown.contains(list_title) and shown.contains("leave.csv, row 8")
    expect shown.contains("Grace Liu     ~~~~~~")
    press(program, "es", "Saved")
    expect events_of("Amara Okafor") == 1

    write_file("ward/leave.csv", helpers.sample_leave)
    press(program, "\r", list_title)
  })
}

test "no list opens once staff.csv has changed, until a restart" with scenarios {
  on_machine(() => {
    write_sample()
    program = start()
    write_file("ward/staff.csv", helpers.sample_staff)
    press(program, "\r", list_title)
    _ = screen_after(program, escape)

    amara = "Amara Okafor,senior; nurse,"
    write_file("ward/staff.csv", helpers.sample_staff.replace("{amara}168", "{amara}4"))
    shown = screen_after(program, "\r")
    expect not shown.contains(list_title) and shown.contains("staff.csv")
    expect shown.contains("Save, quit and start again")
    press(start(), "\r", "Amara Okafor      It would make 8h of 4h this month")
  })
}

test "Enter says what the start would of leave.csv, even if staff.csv has changed" with scenarios {
  on_machine(() => {
    write_sample()
    program = start()
    add_row("staff.csv", "Tom New,nurse,168,month")
    add_row("leave.csv", "Tom New,2027-02-01,")
    shown = screen_after(program, "\r")
    expect shown.contains("staff.csv has changed") and not shown.contains("leave.csv")

    add_row("leave.csv", "Nobody Known,2027-02-01,")
    press(program, "\r", run_command("ward").stderr.trim().trim_prefix("rota: ")[..70])
  })
}

test "f adds nothing while leave.csv has a mistake, and then goes by the new leave" with scenarios {
  in_london(() => {
    write_sample()
    program = start()
    add_row("leave.csv", "Nobody Known,2027-02-01,")
    refused = screen_after(program, "f")
    expect refused.contains("leave.csv, row 8") and not refused.contains("Unsaved")
    expect screen_after(program, "\r") == refused and screen_after(program, "f") == refused

    write_file("ward/leave.csv", helpers.sample_leave + "Ben Whitlock,2027-02-01,2027-02-07")
    shown = screen_after(program, "f")
    expect shown.contains("Added ") and shown.contains("Unsaved")
    expect shown.contains("Ben Whitlock   · {"~~~".repeat(7)}")
  })
}

test "f adds nothing once a file that's only read at the start has changed" with scenarios {
  on_machine(() => {
    write_sample()
    program = start()
    name = each("staff.csv", "cover.csv", "shifts.csv")
    add_row(name, "")
    refused = screen_after(program, "f")
    expect refused.contains("{name} has changed") and not refused.contains("Unsaved")
    expect screen_after(program, "\r") == refused
  })
}
