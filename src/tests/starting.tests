// What stops the program from starting, and what the start says of the supervisor's files.
import server/scenarios { read_file, run_command, write_file }
import ../helpers
import ../main {
  add_row, in_london, on_machine, press, screen_after, screen_of, start, starts_with_notice,
  write_sample, write_workplace,
}
import ./keyboard { down, page_down }

// Adds columns to one of the files, with the same cells in every row.
fn add_columns(name: Str, headings: Str, cells: Str) {
  contents = read_file("ward/{name}") else panic("{name} has been written")
  lines = contents.lines()
  rows = lines[1..].map(line => "{line},{cells}\n")
  write_file("ward/{name}", "{lines[0]},{headings}\n{rows.join("")}")
}

test "it shows the month, and q quits" with scenarios {
  on_machine(() => {
    write_workplace()
    program = start()
    program.type_text("q")
    expect program.wait_for_exit(1s) == 0
  })
}

test "it says what stops it from starting" with scenarios {
  on_machine(() => {
    missing = run_command("ward")
    expect missing.exit_code == 1 and missing.stderr.contains("staff.csv")

    write_workplace()
    expect run_command("ward " + each("2027-13", "9999-12")).exit_code == 2
    piped = run_command("ward")
    expect piped.exit_code == 1 and piped.stderr.contains("can't use the terminal")
  })
}

test "ditto marks in a notes column are refused, and lose no leave" with scenarios {
  on_machine(() => {
    write_sample()
    dittos = """
      name,from,to,notes
      Hugo Martin,2027-02-12,,annual
      Grace Liu,2027-02-08,,"
      Amara Okafor,2027-02-01,2027-02-07,"
      """
    write_file("ward/leave.csv", dittos)
    refused = run_command("ward 2027-02")
    expect refused.exit_code == 1 and refused.stderr.contains("leave.csv, row 3")
    expect refused.stderr.contains("stray quote mark")

    write_file("ward/leave.csv", dittos.replace("\"", "\"annual, agreed\""))
    shown = screen_of(start())
    expect shown.contains("Amara Okafor   · {"~~~".repeat(7)} · ")
    expect shown.contains("Grace Liu     {" · ".repeat(8)}~~~ · ")
    expect shown.contains("Hugo Martin   {" · ".repeat(12)}~~~ · ")
  })
}

test "two columns of notes may have the same heading, in all four files" with scenarios {
  in_london(() => {
    write_sample()
    for name in ["staff.csv", "leave.csv", "cover.csv", "shifts.csv"] {
      add_columns(name, "notes,Notes", "a,b")
      expect not starts_with_notice()
    }
  })
}

test "a line break in either column of notes stops the start, as a second column of hours does"
    with scenarios {
  in_london(() => {
    write_sample()
    (headings, cells, problem) = each(
      ("notes,Notes", "\"a\nb\",c", "staff.csv, row 2: a cell runs over several lines"),
      ("notes,Notes", "a,\"b\nc\"", "staff.csv, row 2: a cell runs over several lines"),
      ("hours,notes", "1,b", "staff.csv: two columns have the same name, on line 1"),
    )
    add_columns("staff.csv", headings, cells)
    refused = run_command("ward 2027-02")
    expect refused.exit_code == 1 and refused.stderr.contains(problem)
  })
}

test "shifts that aren't counted are pointed out, even if there's unsaved work too" with scenarios {
  on_machine(() => {
    write_workplace()
    first = start()
    press(first, "{down}ns", "Saved")
    first.type_text("e\x03")
    expect first.wait_for_exit(5s) == 130

    write_file("ward/staff.csv", helpers.staff_csv.replace("Bo,", "Bob,"))
    shown = screen_of(start())
    expect shown.contains("their shifts aren't counted: Bo") and shown.contains("unsaved-1.json")
  })
}

test "the start names a skill that's never needed, and one that nobody has" with scenarios {
  on_machine(() => {
    write_sample()
    expect not starts_with_notice()

    write_file("ward/staff.csv", helpers.sample_staff.replace("Grace Liu,nurse", "Grace Liu,nruse"))
    add_row("cover.csv", "night,midwife,1,")
    program = start()
    expect screen_of(program).contains(`cover.csv never names "nruse" (Grace Liu).`)
    expect screen_of(program).contains(`Nobody has "midwife", which cover.csv needs.`)
    press(program, "e", "Amara Okafor   ·  E ")
  })
}

test "however many skills there are to name, all can be read, and the grid stays usable"
    with scenarios {
  on_machine(() => {
    write_sample()
    count = each(1, 15, 100)
    for number in 0..count {
      add_row("staff.csv", "Extra{number},skill{number},168,month")
    }

    program = start()
    var pages = ""
    loop {
      shown = screen_after(program, "")
      expect shown.contains("February 2027") and shown.contains("On early")
      expect shown.contains("Amara Okafor   · ") and shown.contains("Ben Whitlock   · ")
      pages.add(shown)
      if not shown.contains("Page Down") or screen_after(program, page_down) == shown { break }
    }

    for number in 0..count {
      expect pages.contains("\"skill{number}\"") and pages.contains("(Extra{number})")
    }

    typed = screen_after(program, "e")
    expect typed.contains("Amara Okafor   ·  E ") and typed.contains("? help  q quit")
  })
}
