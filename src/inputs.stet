// Reads the files in which the supervisor describes her workplace.
import time { Date, TimeOfDay }
import unicode
import ./hours
import ./rota { Requirement }
import ./sheet
import ./shifts { Shift, ShiftTimes }
import ./staff { Contract, Leave, Period, Person }

pub fn read_staff(text: Str) -> List<Person> {
  // No name means two people, so nobody can be given another's shifts, leave or calendar.
  claim if succeeds { not result.is_empty() and staff.share_no_name(result) }

  var people = List<Person>(), names = Set<Text>()
  rows = sheet.rows("staff.csv", text, ["name", "skills", "hours", "per"], optional: ["formerly"])
  for row in rows {
    name = row.cell("name")
    if name.is_empty() or not is_one_line(name) {
      fail row.unexpected("name", "a name on one line")
    }

    if not names.add(unicode.name_key(name)) { fail row.mistake("{name} is listed twice") }
    minutes = hours.parse(row.cell("hours"))
      else fail row.unexpected("hours", "a number such as 160, 37.5 or 37:30")
    per = Period.from_name(row.cell("per").lower_ascii())
      else fail row.unexpected("per", "week or month")
    skills = skills_in(row, "skills")
    people.push(Person { name, skills, contract: Contract { minutes, per } })
  }

  if people.is_empty() {
    fail sheet.Mistake { message: "staff.csv: nobody is listed" }
  }

  // These come last, since one may be the name of someone further down.
  for at, row in rows {
    invariant staff.share_no_name(people) and are_all_in(people, names)

    earlier_name = earlier_name_in(row) else continue
    if not names.add(unicode.name_key(earlier_name)) {
      fail row.unexpected("formerly", "a name that nobody else has or had")
    }

    people[at].earlier_name = earlier_name
  }

  people
}

spec fn are_all_in(people: [Person], names: Set<Text>) -> Bool {
  every person in people {
    every key: Text {
      if person.is_called(key) { names.has(key) }
    }
  }
}

// A name that has only changed its case is still the same name.
fn earlier_name_in(row: sheet.Row) -> Text? {
  name = row.cell("formerly")
  if not is_one_line(name) { fail row.unexpected("formerly", "a name on one line") }
  if name.is_empty() or unicode.name_key(name) == unicode.name_key(row.cell("name")) { return none }
  name
}

fn is_one_line(text: Str) -> Bool { not text.chars.any(char => char.is_unsafe_to_print()) }

const skill_separators = ascii_set(",;")

// A line break could be between two skills or inside one, so it needs a separator beside it.
fn skills_in(row: sheet.Row, column: Str) -> List<Text> {
  var skills = List<Text>()
  for skill in row.cell(column).split_in(skill_separators) {
    if not skill.is_blank() { skills.push_unique(unicode.name_key(skill)) }
  }

  if not skills.all(skill => is_one_line(skill)) { fail row.unexpected(column, "on one line") }
  skills
}

// Leave for an unknown name is refused, since a misspelling would get someone suggested on leave.
pub fn add_leave(edit people: List<Person>, text: Str) {
  positions = staff.rows_by_name(people)
  for row in sheet.rows("leave.csv", text, ["name", "from", "to"]) {
    at = positions.get(unicode.name_key(row.cell("name")))
      else fail row.unexpected("name", "someone in staff.csv")
    first = date_in(row, "from")
    last = if row.cell("to").is_empty() { first } else { date_in(row, "to") }
    if last < first { fail row.mistake("the leave ends before it begins") }
    people[at].leave.push(Leave { first, last })
  }
}

pub fn read_shifts(text: Str) -> List<ShiftTimes> {
  var all = List<ShiftTimes>()
  for row in sheet.rows("shifts.csv", text, ["shift", "start", "end", "from"]) {
    shift = shift_in(row)
    from: Date? = if row.cell("from").is_empty() { none } else { date_in(row, "from") }
    if all.any(other => other.shift == shift and other.from == from) {
      fail row.mistake("the {shift.name} shift is listed twice")
    }

    all.push(ShiftTimes { shift, from, start: time_in(row, "start"), end: time_in(row, "end") })
  }

  for shift in Shift.all {
    if not all.any(times => times.shift == shift and times.from is none) {
      fail sheet.Mistake {
        message: "shifts.csv: the {shift.name} shift needs a row with no \"from\" date",
      }
    }
  }

  all
}

pub fn read_cover(text: Str) -> List<Requirement> {
  var all = List<Requirement>()
  for row in sheet.rows("cover.csv", text, ["shift", "skill", "needed", "days"]) {
    shift = shift_in(row)
    [skill] = skills_in(row, "skill") else fail row.unexpected("skill", "one skill")
    count = post_count(row.cell("needed"))
      else fail row.unexpected("needed", "a whole number from 0 to 65535")
    days = weekdays(row.cell("days"))
      else fail row.unexpected("days", "blank, or days such as Mon-Fri or Sat Sun")
    for weekday in days {
      if all.any(
        other => other.shift == shift and other.skill == skill and other.weekday == weekday
      ) {
        fail row.mistake("an earlier row has the same shift and skill, on one of these days")
      }

      all.push(Requirement { shift, skill, weekday, count })
    }
  }

  all
}

fn post_count(cell: Str) -> u16? { u16.of(try cell.parse_digits(10)) }

const weekday_names = ["mon", "tue", "wed", "thu", "fri", "sat", "sun"]
const day_separators = ascii_set(" ,;")

// Reads days such as "Mon Wed" or "Fri-Mon" as numbers, where Monday is 1. Blank means every day.
fn weekdays(cell: Str) -> List<Int>? {
  lower = cell.lower_ascii()
  var days = List<Int>()
  for part in lower.split_in(day_separators) {
    if part.is_empty() { continue }
    (from, to) = part.cut('-')
    first = try weekday_names.find(from)
    last = try weekday_names.find(to else from)
    for step in 0..=(last - first).floor_mod(7) { days.push_unique((first + step) % 7 + 1) }
  }

  if days.is_empty() { [1, 2, 3, 4, 5, 6, 7] } else { days }
}

fn shift_in(row: sheet.Row) -> Shift {
  Shift.from_name(row.cell("shift").lower_ascii())
    else fail row.unexpected("shift", "early, late or night")
}

fn date_in(row: sheet.Row, column: Str) -> Date {
  Date.parse(row.cell(column)) else fail row.unexpected(column, "a date such as 2027-02-28")
}

// Spreadsheets often drop the zero from 07:00, or add seconds.
fn time_in(row: sheet.Row, column: Str) -> TimeOfDay {
  cell = row.cell(column)
  padded = if cell.find(':') == 1 { "0{cell}" } else { "{cell}" }
  if TimeOfDay.parse(padded) is some(found) and found.second == 0 and found.ms == 0 { return found }
  fail row.unexpected(column, "a time from 00:00 to 23:59")
}
