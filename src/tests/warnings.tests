// A warning about the supervisor's files is seen, whatever the key that finds it goes on to do.
import server/scenarios { read_file, write_file }
import ../helpers
import ../main { add_row, in_london, press, screen_after, screen_of, start, write_sample }
import ../sources { News }
import ../view { Screen, numbered }
import ./keyboard { down, page_down, page_up, right }

const shifts_warning = "shifts.csv has changed"

fn move_the_early() {
  write_file("ward/shifts.csv", helpers.sample_shifts.replace("07:00", "06:00"))
}

// Keys that lead to the grid, the footer and each box, with and without something to undo or save.
const situations = ["", "e", "\t", "pE", "px", "r9", "d7 4", "\r", "?", "eq"]

test "a save that finds a change in shifts.csv says both" with scenarios {
  in_london(() => {
    write_sample()
    program = start()
    press(program, "e", "Unsaved")
    move_the_early()
    press(program, "s", "Saved rota.json")
    expect screen_of(program).contains(shifts_warning)
      and not screen_of(program).contains("Unsaved")
  })
}

test "a mistake in leave.csv is shown beside the message of the key that finds it" with scenarios {
  in_london(() => {
    write_sample()
    program = start()
    (before, key, message) = each(
      ("", "s", "Saved rota.json"),
      ("", "u", "There's nothing to undo."),
      ("pE", "\r", "Left out 7 shifts because of leave."),
    )
    _ = screen_after(program, before)
    add_row("leave.csv", "Amara Okafor,2027-02-01,07/02/2027")
    press(program, key, message)
    expect screen_of(program).contains("leave.csv, row 8")
  })
}

test "a warning goes at the next key, but the details still name nobody" with scenarios {
  in_london(() => {
    write_sample()
    program = start()
    program.resize(125, 35)
    _ = screen_after(program, "\t" + down.repeat(3))
    move_the_early()
    _ = screen_after(program, right + right)
    shown = screen_of(program, (125, 35))
    expect not shown.contains(shifts_warning)
    expect shown.contains("""
      Wed 3 Feb: senior is short. Enter says why nobody is suggested.
      Early, 1 short.
      Late, 1 short.
      Night, 1 short.

      """)
  })
}

test "save and quit stays open to show a warning that it finds" with scenarios {
  in_london(() => {
    write_sample()
    program = start()
    press(program, "eq", "save and quit")
    move_the_early()
    program.type_text("s")
    expect program.wait_for_exit(5s) is none
    expect read_file("ward/rota.json") is some(text) and text.contains("\"E...")
    expect screen_of(program).contains("Saved rota.json")
      and screen_of(program).contains(shifts_warning)
    program.type_text("q")
    expect program.wait_for_exit(1s) == 0
  })
}

test "nothing else keeps the program open: other ways to quit, an old warning or good leave"
    with scenarios {
  in_london(() => {
    write_sample()
    program = start()
    (before, file, after, exit_code) = each(
      ("", "shifts.csv", "q", 0),
      ("eq", "shifts.csv", "d", 0),
      ("e", "shifts.csv", "\x03", 130),
      ("e", "shifts.csv", "qs", 0),
      ("eq", "leave.csv", "s", 0),
    )
    _ = screen_after(program, before)
    add_row(file, "")
    program.type_text(after)
    expect program.wait_for_exit(5s) == exit_code
  })
}

test "whichever key finds a warning, the screen has all of it, and the key's own message too" {
  (size, situation) = (each((80, 16), (80, 24), (125, 35)), each(situations))
  warnings = numbered("This is a warning about file number", each(1, 4))
  var explorer = Screen(size)
  _ = explorer.press(situation)
  for event in explorer.session.active_events() {
    if event is not :key(_, _) { continue }  // The program turns the mouse off.
    var usual = Screen(size), warned = Screen(size)
    _ = (usual.press(situation), warned.press(situation))
    warned.news = News { obstacle: warnings.join("\n") }
    usual.session.send_event(event)
    warned.session.send_event(event)
    (_, shown) = (usual.press(""), warned.press(""))

    is_save_and_quit = situation == "eq" and event is :key(:char('s'), _)
    expect warned.session.has_quit() == (usual.session.has_quit() and not is_save_and_quit)
    if warned.session.has_quit() { continue }
    for line in warnings { expect shown.count(line) == 1 }

    // A list or a fill gives nobody a shift now, so it has no shift to tell of.
    if warned.app.rota.workers == usual.app.rota.workers {
      expect shown.contains(usual.app.notices.message)
    }
  }
}

test "a warning is in view if the key that finds it scrolls a long notice" {
  var screen = Screen((80, 24), message: numbered("Notice", 40).join("\n"))
  _ = screen.press(page_down.repeat(each(0, 3)))
  screen.news = News { obstacle: numbered("Warning", each(1, 40)).join("\n") }
  expect screen.press(each(page_down, page_up)).contains("Warning 00")
}
