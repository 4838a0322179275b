import ./helpers { day, shifts_csv }

const staff_headings = "name,skills,hours,per\n"

fn staff_mistake(rows: Str, headings: Str = staff_headings) -> Text {
  _ = read_staff(headings + rows) catch e { return e.message }
  "no mistake"
}

test "staff are read with their skills and contracts" {
  expect read_staff(staff_headings + "Ann,Nurse; first aid;nurse,37.5,Week\nBo,,160,month\n") == [
    Person {
      name: "Ann",
      skills: ["nurse", "first aid"],
      contract: Contract { minutes: 2250, per: :week },
    },
    Person { name: "Bo", skills: [], contract: Contract { minutes: 9600, per: :month } },
  ]
}

test "mistakes in staff.csv are refused" {
  expect staff_mistake("") == "staff.csv: nobody is listed"
  expect staff_mistake("Zoë,,1,week\nZOË,,1,week\n") == "staff.csv, row 3: ZOË is listed twice"
  expect staff_mistake("Ann,,1,day\n")
    == `staff.csv, row 2: "per" should be week or month, not "day"`
  expect staff_mistake("Ann,,,week\n").contains(`"hours" should be`)
  expect staff_mistake(each(",,1,week\n", "A\x1bn,,1,week\n")).contains(`"name" should be`)
}

const with_formerly = "name,skills,hours,per,Formerly\n"

test "an earlier name is read, unless it's blank or the person's own" {
  expect read_staff(with_formerly + "Ann,,1,week, Ann Lee ")[0].earlier_name == "Ann Lee"
  blank = each("", " ", "Zoë", "ZOE\u{308}")
  expect read_staff(with_formerly + "Zoë,,1,week,{blank}\nBo,,1,week,")
    == read_staff(staff_headings + "Zoë,,1,week\nBo,,1,week")
}

test "an earlier name has to be on one line" {
  name = each("Ann\nLee", "Ann\r\nLee", "Ann\tLee", "A\x1bn")
  expect staff_mistake("Ann,,1,week,\"{name}\"", with_formerly)
    .starts_with(`staff.csv, row 2: "formerly" should be a name on one line`)
}

test "an earlier name can't be one that someone else has or had" {
  name = each("ann", "ANN LEE", "cy")
  expect staff_mistake("Ann,,1,week,Ann Lee\nBo,,1,week,{name}\nCy,,1,week,", with_formerly)
    == `staff.csv, row 3: "formerly" should be a name that nobody else has or had, not "`
      + name
      + `"`
}

test "a cell that could hold a row is refused, with or without the column of earlier names" {
  row = "Ann,\"a,b,\nc,d\",1,week"
  expect staff_mistake(row).contains("stray quote mark")
  expect staff_mistake(row + ",", with_formerly) == staff_mistake(row)
}

test "skills on separate lines of a cell aren't taken for one skill" {
  expect staff_mistake("Ann,\"senior\nnurse\",160,month\n")
    .starts_with(`staff.csv, row 2: "skills" should be`)
}

// What may come between two words in a cell of skills.
table Joint      | written: Str | is_separator: Bool | is_hidden: Bool {
  semicolon      | ";"          | true               | false
  comma          | ","          | true               | false
  space          | " "          | false              | false
  tab            | "\t"         | false              | true
  line_feed      | "\n"         | false              | true
  cr_lf          | "\r\n"       | false              | true
  line_separator | "\u{2028}"   | false              | true
}

test "a skill is read as it looks on one line, or refused, in both files" (
  first: Joint,
  rest: List<Joint>,
) {
  joints = [first] + rest.first_items(2)
  words = "first{joints.map(joint => joint.written).join("")}aid"
  staff = "{staff_headings}Ann,\"{words}\",160,month"
  cover = "shift,skill,needed,days\nearly,\"{words}\",1,"
  if joints.any(joint => joint.is_separator) {
    expect read_staff(staff)[0].skills == ["first", "aid"]
    expect read_cover(cover) fails sheet.Mistake { .. }
  } else if joints.any(joint => joint.is_hidden) {
    expect read_staff(staff) fails sheet.Mistake { .. }
    expect read_cover(cover) fails sheet.Mistake { .. }
  } else {
    expect read_staff(staff)[0].skills == [words] and read_cover(cover)[0].skill == words
  }
}

fn leave_of_bo(rows: Str) -> List<Leave> {
  var people = read_staff(helpers.staff_csv)
  add_leave(edit people, "name,from,to\n" + rows)
  people[1].leave
}

test "leave is a range of days, or one day" {
  expect leave_of_bo("bo,2027-02-01,2027-03-02\nAnn,2027-02-05,\nBo,2027-01-09,\n") == [
    Leave { first: day("2027-02-01"), last: day("2027-03-02") },
    Leave { first: day("2027-01-09"), last: day("2027-01-09") },
  ]
}

test "leave may be under either of a person's names, in any case" {
  var people = read_staff(with_formerly + "Ann,,1,week,\nBo,,1,week,Bob")
  add_leave(edit people, "name,from,to\nBOB,2027-02-01,\nbo,2027-02-03,")
  expect people[0].leave.is_empty()
  expect people[1].leave.map(leave => leave.first) == [day("2027-02-01"), day("2027-02-03")]

  // A blank `formerly` isn't a name.
  expect add_leave(edit people, "name,from,to\n,2027-02-01,") fails sheet.Mistake { .. }
}

test "mistakes in leave.csv are refused" {
  expect leave_of_bo(
    each("Bob,2027-02-01,", "Bo,2027-02-02,2027-02-01", "Bo,2027-02-29,", "Bo,,")
  ) fails sheet.Mistake { .. }
}

fn shifts_mistake(text: Str) -> Text {
  _ = read_shifts(text) catch e { return e.message }
  "no mistake"
}

test "a time may be written as a spreadsheet writes it" {
  expect read_shifts(shifts_csv.replace("06:00", each("6:00", "06:00:00")))
    == read_shifts(shifts_csv)
}

test "mistakes in shifts.csv are refused" {
  expect shifts_mistake(shifts_csv + "\nLate,13:00,21:00,").contains("row 5: the late shift is")
  expect shifts_mistake(shifts_csv + "\nday,13:00,21:00,").contains(`"shift" should be`)
  expect shifts_mistake(shifts_csv + "\nlate,13:00,21:00,1/3/27").contains(`"from" should be`)
  expect shifts_mistake(shifts_csv + "2027-02-01").contains("the night shift needs a row")
  expect shifts_mistake(shifts_csv.replace("06:00", each("6", "24:00", "06:00:30", "")))
    .contains(`"start" should be`)
}

expect weekdays("") == [1, 2, 3, 4, 5, 6, 7] and weekdays("Fri-Mon; wed Sat") == [5, 6, 7, 1, 3]
expect weekdays(each("Mo", "Mon-", "Mon - Fri", "1")) is none

test "mistakes in cover.csv are refused" {
  rows = each(
    "early,nurse,-1,",
    "early,nurse,65536,",
    "early,,1,",
    "early,nurse;carer,1,",
    "early,nurse,1,weekdays",
    "early,nurse,1,Mon-Fri\nearly,Nurse,2,Fri-Sun",
  )
  expect read_cover("shift,skill,needed,days\n{rows}") fails sheet.Mistake { .. }
}

test "ditto marks for skills don't lose a person" {
  expect read_staff(
    "name,hours,per,skills\nAnn,160,month,nurse\nBo,160,month,\"\nCy,160,month,\""
  ) fails sheet.Mistake { .. }
}

// Each file, with a column of notes. Every row gives one record.
table File | lines: Str {
  staff    | "name,skills,hours,per,notes A,x,1,week, B,x,1,week,a C,,1,week, D,x,1,week,"
  renamed  | "name,skills,hours,per,formerly,notes A,x,1,week,E, B,x,1,week,,a C,,1,week,, D,x,1,week,F,"
  leave    | "name,from,to,notes Ann,2027-02-01,, Bo,2027-02-01,,a Cy,2027-02-01,, Di,2027-02-01,,"
  cover    | "shift,skill,needed,days,notes late,w,1,Mon, late,x,1,Mon,a late,y,1,Mon, late,z,1,Mon,"
  shifts   | "shift,start,end,from,notes late,1:00,2:00,2027-02-01, late,1:00,2:00,,a early,1:00,2:00,, night,1:00,2:00,,"
}

// Returns its cells, with the first `turns` columns moved to the end.
fn File.cells(self, turns: Size) -> List<List<Text>> {
  @lines.words().map(line => {
    cells = line.split(',').map(cell => "{cell}")
    List.filled_by(cells.size, at => cells[(at + turns) % cells.size])
  })
}

fn File.count_records(self, cells: [List<Text>], separator: Str) -> Size {
  text = cells.map(row => row.join(separator)).join("\r\n")
  match self {
    :staff | :renamed => read_staff(text).size
    :cover => read_cover(text).size
    :shifts => read_shifts(text).size
    :leave => {
      var people = read_staff(helpers.staff_csv)
      add_leave(edit people, text)
      people.flat_map(person => person.leave).size
    }
  }
}

test "two stray quote marks on different rows are refused, wherever they are" {
  (file, separator) = (each(File.all), each(",", ";", "\t", "|"))
  cells = file.cells(each(0..6))
  expect file.count_records(cells, separator) == 4
  width = cells[0].size
  for second in 0..cells.size * width {
    for first in 0..second / width * width {
      (row, column) = (first / width, first % width)
      var marked = copy cells
      marked[row][column] = "\""
      marked[second / width][second % width] = "\""
      count = file.count_records(marked, separator) catch e {
        if row == 0 or cells[0][column] == "notes" {
          name = if file is :renamed { "staff" } else { file.name }
          expect e.message.starts_with("{name}.csv, row {row + 1}: ")
          expect e.message.contains("stray quote mark")
        }

        continue
      }

      panic("it read {count} of the 4 rows in {marked}")
    }
  }
}

test "a heading or a note may hold anything but a line break" {
  (file, row) = (each(File.all), each(0, 2))
  note = each("\n", "a\r\nb", "a\rb", "a\n", "a, b; c, d, \"\"e\"\"\tf")
  var cells = file.cells(0)
  cells[row][cells[0].size - 1] = "\"{note}\""
  if note.has('\n') or note.has('\r') {
    expect file.count_records(cells, ",") fails sheet.Mistake { .. }
  } else {
    expect file.count_records(cells, ",") == 4
  }
}
