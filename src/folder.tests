// Plans, saves and opens a folder again and again, and compares its files with a table of days.
import system { FakeDisk }
import ./calendar
import ./dates { Day }
import ./helpers
import ./shifts { Shift }
import ./start_message

with Fs, Disk, FileInfo, FileControl = FakeDisk.new()

// Names that could be taken for each other, or for a path, each with its calendar's file.
pub table Name | written: Str | file: Str {
  plain        | "Ann"        | "Ann.ics"
  dotted       | ".Ann"       | "%2eAnn.ics"
  slashed      | "Ann/B"      | "Ann%2fB.ics"
  escaped      | "Ann%2fB"    | "Ann%252fB.ics"
  accented     | "Änn, 山; B" | "Änn, 山; B.ics"
}

// A week in which London's clocks go back, early on its fifth day, and then the month ends.
const day_count = 7

type DayIndex = Size where it < day_count

// To restart is to save, quit, change staff.csv and open the rota again.
type Step = set(Name, DayIndex, Shift?) | save | restart(first: Name, has_left: Name?)
type Steps = List<Step> where it.size <= 24

pub fn date_of(day: Int) -> Day {
  helpers.day("2027-10-27").plus_days(day) else panic("it's in 2027")
}

// Returns the time in UTC, for an hour on the clock that's counted from the first midnight.
fn utc(hour: Int) -> Text {
  in_utc = if hour < 4 * 24 { hour - 1 } else { hour }
  "{date_of(in_utc / 24)}".replace("-", "") + "T{(in_utc % 24).zero_pad(2)}0000Z"
}

data Event { start: Text, end: Text, summary: Text }

fn expected_events(week: [Shift?]) -> List<Event> {
  var events = List<Event>()
  for day, planned in week {
    shift = planned else continue
    start = day * 24 + 6 + 8 * Int(shift)
    events.push(Event { start: utc(start), end: utc(start + 8), summary: "{shift.title} shift" })
  }

  events
}

fn values(file: Str, property: Str) -> List<Text> {
  contents = io.read_text("ward/calendars/{file}")
  contents.lines().filter_map(line => line.strip_prefix("{property}:").map(value => "{value}"))
}

fn saved_events(file: Str) -> List<Event> {
  (starts, ends) = (values(file, "DTSTART"), values(file, "DTEND"))
  summaries = values(file, "SUMMARY")
  expect values(file, "BEGIN").count(kind => kind == "VEVENT") == starts.size
  List.filled_by(starts.size, at => Event {
    start: starts[at],
    end: ends[at],
    summary: summaries[at],
  })
}

pub fn open_with(staff: [Name]) -> (Rota, Store) {
  open_with_names(staff.map(name => name.written))
}

pub fn open_with_names(names: [Str], shifts_csv: Str = helpers.shifts_csv) -> (Rota, Store) {
  rows = names.map(name => "\"{name}\",nurse,160,month\n").join("")
  open_with_files("name,skills,hours,per\n" + rows, shifts_csv)
}

pub fn open_with_files(staff_csv: Str, shifts_csv: Str = helpers.shifts_csv) -> (Rota, Store) {
  io.make_folders("ward")
  io.save("ward/staff.csv", staff_csv)
  io.save("ward/leave.csv", "name,from,to")
  io.save("ward/cover.csv", helpers.cover_csv)
  io.save("ward/shifts.csv", shifts_csv)
  open("ward", sources.read_workplace("ward", helpers.timetable().zone).0)
}

// Returns each calendar, without the times at which it was saved.
pub fn calendars_on_disk() -> Map<Text, List<Text>> {
  var found = Map<Text, List<Text>>()
  for path, contents in Fs.files {
    if not path.ends_with(".ics") { continue }
    lines = contents.utf8_lossy().split('\n').map(line => "{line}")
    found[path] = lines.filter(line => not line.starts_with("DTSTAMP:"))
  }

  found
}

fn check_calendars(weeks: [List<Shift?>]) {
  expect io.list_names("ward/calendars") == Name.all.map(name => "{name.file}").sorted()
  for name in Name.all {
    expect saved_events(name.file) == expected_events(weeks[Int(name)])
  }

  // A phone that imports two of them would take events with one id for the same event.
  ids = Name.all.flat_map(name => values(name.file, "UID"))
  expect Set.of(ids).size == weeks.sum(week => week.count(shift => shift is not none))
}

test "each calendar has all of one person's shifts and nobody else's, as staff come and go" (
  steps: Steps,
) {
  var staff: List<Name> = Name.all.map(name => name)
  var weeks = List.filled(staff.size, List<Shift?>.filled(day_count, none))
  var (plan, store) = open_with(staff)
  store.save("ward", plan)
  for step in steps + [:save] {
    if step is :set(name, day, shift) {
      plan.set(staff.find(name) else continue, date_of(day), shift)
      weeks[Int(name)][day] = shift
      continue
    }

    store.save("ward", plan)
    check_calendars(weeks)
    :restart(first, has_left) = step else continue
    staff = [first] + Name.all.filter(name => name != first and name != has_left)
    (plan, store) = open_with(staff)
    for row, name in staff {
      expect List.filled_by(day_count, day => plan.shift_on(row, date_of(day))) == weeks[Int(name)]
    }
  }
}

// Ways to write one person's name. Without its accent, it's someone else's.
pub table Spelling | written: Str {
  usual            | "Zoë/Bς"
  capitals         | "ZOË/BΣ"
  small            | "zoë/bς"
  decomposed       | "Zoe\u{308}/Bς"
}

type Sessions = List<(Spelling, Shift?)> where it.size <= 6

test "every file that has been a person's calendar has their shifts, however they're respelled" (
  sessions: Sessions,
) {
  var files = Set<Text>()
  for (spelling, shift) in sessions {
    var (plan, store) = open_with_names([spelling.written, "Zoe/Bς"])
    plan.set(0, date_of(0), shift)
    plan.set(1, date_of(1), :late)
    store.save("ward", plan)
    _ = files.add(calendar.file_name(spelling.written))
    expect io.list_names("ward/calendars").size == files.size + 1
    for file in files { expect saved_events(file) == expected_events([shift]) }
    expect saved_events("Zoe%2fBς.ics") == expected_events([none, :late])
  }
}

// The first person takes a name, perhaps one of their files is deleted, and then a shift is saved.
data Rename { to: Name, deleted: Name?, day: DayIndex, shift: Shift? }
type Renames = List<Rename> where it.size <= 6

fn open_as(name: Name, earlier: Name) -> (Rota, Store) {
  first = "\"{name.written}\",nurse,160,month,\"{earlier.written.upper_ascii()}\""
  open_with_files("name,skills,hours,per,formerly\n{first}\nBo,nurse,160,month,")
}

test "through any changes of name, a save writes the new calendar, and the old one if it's there" (
  renames: Renames,
) {
  var earlier = Name.plain, week = List<Shift?>.filled(day_count, none)
  var (plan, store) = open_as(earlier, earlier)
  plan.set(1, date_of(1), :late)
  store.save("ward", plan)
  for step in renames {
    if step.deleted is some(name) { io.remove("ward/calendars/{name.file}") }
    (plan, store) = open_as(step.to, earlier)
    is_carried_over = step.to != earlier and week.any(shift => shift is not none)
    notice = "{step.to.written} has the shifts that were saved under {earlier.written}."
    expect start_message.text("ward", plan, store).contains(notice) == is_carried_over

    before = calendars_on_disk()
    plan.set(0, date_of(step.day), step.shift)
    week[step.day] = step.shift
    store.save("ward", plan)
    expect saved_events(step.to.file) == expected_events(week)
    expect saved_events("Bo.ics") == expected_events([none, :late])
    after = calendars_on_disk()
    for name in Name.all {
      path = "ward/calendars/{name.file}"
      is_written = name == step.to or (name == earlier and before.has(path))
      expect after.get(path)
        == if is_written { after.get("ward/calendars/{step.to.file}") } else { before.get(path) }
    }

    (plan, store) = open_as(step.to, earlier)
    message = start_message.text("ward", plan, store)
    expect not ["saved under", "counted", "out of date"].any(words => message.contains(words))
    earlier = step.to
  }
}
