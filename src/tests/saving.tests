// Saving the rota, quitting, and setting aside work that wasn't saved.
import server/scenarios { becomes_true, read_file, run_command, write_file }
import ../main {
  anns_shifts, events_of, in_london, on_machine, press, save_after, screen_of, start,
  starts_with_notice, write_sample, write_workplace,
}
import ../view { Screen }
import ./keyboard { down, escape }

test "the shifts and the minimum rest are there the next time" with scenarios {
  on_machine(() => {
    write_workplace()
    first = start()
    first.type_text("lenr7:30\rqs")
    expect first.wait_for_exit(5s) == 0
    scenarios.power_loss()
    second = start()
    expect screen_of(second).contains("Rest 7h 30m") and screen_of(second).contains("·  L  E  N  ·")
    second.type_text("eqd")
    expect second.wait_for_exit(5s) == 0 and anns_shifts() == "LEN"
  })
}

test "the limits on shifts in a row are there the next time" with scenarios {
  in_london(() => {
    write_sample()
    first = start()
    first.type_text("{down}eeeeeeeed7 4\rqs")
    expect first.wait_for_exit(5s) == 0
    shown = screen_of(start())
    expect shown.contains("Ben Whitlock   ·  E  E  E  E  E  E  E  E> · ")
    expect shown.contains("Limits in a row: 7 days, 4 nights")
  })
}

test "a rota from before there were limits opens with 6 and 4, and as it was saved" with scenarios {
  in_london(() => {
    write_sample()
    press(start(), "{down}nnnnns", "Saved")
    older = `{"min_rest_minutes":660,"people":{"Ben Whitlock":{"2027-02":"NNNNN......................."}}}`
    write_file("ward/rota.json", older)
    shown = screen_of(start())
    expect shown.contains("Limits in a row: 6 days, 4 nights")
    expect shown.contains("Ben Whitlock   ·  N  N  N  N  N> · ")
    expect not shown.contains("Unsaved") and not starts_with_notice()
  })
}

test "a damaged rota.json is left alone" with scenarios {
  on_machine(() => {
    write_workplace()
    write_file("ward/rota.json", "shopping list")
    refused = run_command("ward", has_terminal: true)
    expect refused.exit_code == 1 and read_file("ward/rota.json") == "shopping list"
  })
}

test "a save that fails says so, doesn't quit and can be tried again" with scenarios {
  on_machine(() => {
    write_workplace()
    program = start()
    press(program, "es", "Saved")
    scenarios.set_disk_fault(:full, checks_next_run: false)
    press(program, "eqs", "Not saved")
    expect anns_shifts() == "E" and program.exit_code() is none
    scenarios.set_disk_fault(:ok)
    press(program, "s", "Saved")
    expect anns_shifts() == "EE"
  })
}

test "when two people save at once, one is told, and neither's work is lost" with scenarios {
  on_machine(() => {
    write_workplace()
    programs = [start(), start()]
    programs[0].type_text("es")
    programs[1].type_text("ns")
    expect becomes_true(
      5s,
      () => programs.any(program => screen_of(program).contains("Someone else")),
    )
    expect (anns_shifts(), anns_shifts("unsaved-1.json")) is (some("E"), some("N"))
      | (some("N"), some("E"))
  })
}

test "a kill, a power cut or a failing disk leaves the old rota or the new one" with scenarios {
  on_machine(() => {
    write_workplace()
    first = start()
    first.type_text("eqs")
    expect first.wait_for_exit(5s) == 0

    second = start()
    press(second, "ln", "Unsaved")
    exit_code = simulate(() => {
      second.type_text("qs")
      second.wait_for_exit(30s)
    })

    scenarios.power_loss()
    expect anns_shifts() == "LN" or (exit_code != 0 and anns_shifts() == "E")
    expect events_of("Ann") == 2 or (exit_code != 0 and events_of("Ann") == 1)
  })
}

test "q asks first if anything is unsaved" {
  var screen = Screen()
  expect screen.press(each("e", "r9\r", "d7 4\r", "esu") + "q")
    .contains("The rota has unsaved changes")
  expect screen.press(escape).contains("Unsaved") and not screen.session.has_quit()
  expect not screen.press("s").contains("Unsaved")
  _ = screen.press("q")
  expect screen.session.has_quit()
}

test "unsaved work is set aside after Ctrl-C or a signal" with scenarios {
  on_machine(() => {
    write_workplace()
    first = start()
    first.type_text("e\x03")
    expect first.wait_for_exit(5s) == 130

    second = start()
    expect screen_of(second).contains("unsaved-1.json has unsaved work")
    press(second, "n", "Unsaved")
    second.signal(each(:term, :hup))
    expect second.wait_for_exit(10s) is not none and read_file("ward/rota.json") is none
    expect anns_shifts("unsaved-1.json") == "E" and anns_shifts("unsaved-2.json") == "N"
  })
}

test "a fill that ends normally leaves no unsaved file" with scenarios {
  in_london(() => {
    write_sample()
    save_after("eellf")
    expect read_file("ward/unsaved-1.json") is none and not starts_with_notice()
  })
}

test "the start offers the latest unsaved work, and says what using it would replace"
    with scenarios {
  on_machine(() => {
    write_workplace()
    (first, second) = (start(), start())
    press(first, "es", "Saved")
    press(second, "ns", "yours is in unsaved-1.json")
    press(second, "ns", "yours is in unsaved-2.json")
    expect anns_shifts("unsaved-2.json") == "NN"

    shown = screen_of(start())
    expect shown.contains("unsaved-2.json has unsaved work")
    expect shown.contains("That replaces the saved rota")
  })
}
