// Plans, saves and opens a folder again and again, and compares its files with a table of days.
import system { FakeDisk }
import tasks
import ./calendar
import ./dates { Day }
import ./helpers
import ./shifts { Shift }
import ./start_message

with Fs, Disk, FileInfo, FileControl = FakeDisk.new()

// Names that could be taken for each other, or for a path, each with its calendar's file.
table Name | written: Str | file: Str {
  plain    | "Ann"        | "Ann.ics"
  dotted   | ".Ann"       | "%2eAnn.ics"
  slashed  | "Ann/B"      | "Ann%2fB.ics"
  escaped  | "Ann%2fB"    | "Ann%252fB.ics"
  accented | "Änn, 山; B" | "Änn, 山; B.ics"
}

// A week in which London's clocks go back, early on its fifth day, and then the month ends.
const day_count = 7

type DayIndex = Size where it < day_count

// To restart is to save, quit, change staff.csv and open the rota again.
type Step = set(Name, DayIndex, Shift?) | save | restart(first: Name, has_left: Name?)
type Steps = List<Step> where it.size <= 24

fn date_of(day: Int) -> Day {
  helpers.day("2027-10-27").plus_days(day) else panic("it's in 2027")
}

// Returns the time in UTC, for an hour on the clock that's counted from the first midnight.
fn utc(hour: Int) -> Text {
  in_utc = if hour < 4 * 24 { hour - 1 } else { hour }
  "{date_of(in_utc / 24)}".replace("-", "") + "T{(in_utc % 24).zero_pad(2)}0000Z"
}

data Event { start: Text, end: Text, summary: Text }

fn expected_events(week: [Shift?]) -> List<Event> {
  var events = List<Event>()
  for day, planned in week {
    shift = planned else continue
    start = day * 24 + 6 + 8 * Int(shift)
    events.push(Event { start: utc(start), end: utc(start + 8), summary: "{shift.title} shift" })
  }

  events
}

fn values(file: Str, property: Str) -> List<Text> {
  contents = io.read_text("ward/calendars/{file}")
  contents.lines().filter_map(line => line.strip_prefix("{property}:").map(value => "{value}"))
}

fn saved_events(file: Str) -> List<Event> {
  (starts, ends) = (values(file, "DTSTART"), values(file, "DTEND"))
  summaries = values(file, "SUMMARY")
  expect values(file, "BEGIN").count(kind => kind == "VEVENT") == starts.size
  List.filled_by(starts.size, at => Event {
    start: starts[at],
    end: ends[at],
    summary: summaries[at],
  })
}

fn open_with(staff: [Name]) -> (Rota, Store) { open_with_names(staff.map(name => name.written)) }

fn open_with_names(names: [Str], shifts_csv: Str = helpers.shifts_csv) -> (Rota, Store) {
  rows = names.map(name => "\"{name}\",nurse,160,month\n").join("")
  open_with_files("name,skills,hours,per\n" + rows, shifts_csv)
}

fn open_with_files(staff_csv: Str, shifts_csv: Str = helpers.shifts_csv) -> (Rota, Store) {
  io.make_folders("ward")
  io.save("ward/staff.csv", staff_csv)
  io.save("ward/leave.csv", "name,from,to")
  io.save("ward/cover.csv", helpers.cover_csv)
  io.save("ward/shifts.csv", shifts_csv)
  open("ward", sources.read_workplace("ward", helpers.timetable().zone).0)
}

fn check_calendars(weeks: [List<Shift?>]) {
  expect io.list_names("ward/calendars") == Name.all.map(name => "{name.file}").sorted()
  for name in Name.all {
    expect saved_events(name.file) == expected_events(weeks[Int(name)])
  }

  // A phone that imports two of them would take events with one id for the same event.
  ids = Name.all.flat_map(name => values(name.file, "UID"))
  expect Set.of(ids).size == weeks.sum(week => week.count(shift => shift is not none))
}

test "each calendar has all of one person's shifts and nobody else's, as staff come and go" (
  steps: Steps,
) {
  var staff: List<Name> = Name.all.map(name => name)
  var weeks = List.filled(staff.size, List<Shift?>.filled(day_count, none))
  var (plan, store) = open_with(staff)
  store.save("ward", plan)
  for step in steps + [:save] {
    if step is :set(name, day, shift) {
      plan.set(staff.find(name) else continue, date_of(day), shift)
      weeks[Int(name)][day] = shift
      continue
    }

    store.save("ward", plan)
    check_calendars(weeks)
    :restart(first, has_left) = step else continue
    staff = [first] + Name.all.filter(name => name != first and name != has_left)
    (plan, store) = open_with(staff)
    for row, name in staff {
      expect List.filled_by(day_count, day => plan.shift_on(row, date_of(day))) == weeks[Int(name)]
    }
  }
}

// Ways to write one person's name. Without its accent, it's someone else's.
table Spelling | written: Str {
  usual        | "Zoë/Bς"
  capitals     | "ZOË/BΣ"
  small        | "zoë/bς"
  decomposed   | "Zoe\u{308}/Bς"
}

type Sessions = List<(Spelling, Shift?)> where it.size <= 6

test "every file that has been a person's calendar has their shifts, however they're respelled" (
  sessions: Sessions,
) {
  var files = Set<Text>()
  for (spelling, shift) in sessions {
    var (plan, store) = open_with_names([spelling.written, "Zoe/Bς"])
    plan.set(0, date_of(0), shift)
    plan.set(1, date_of(1), :late)
    store.save("ward", plan)
    _ = files.add(calendar.file_name(spelling.written))
    expect io.list_names("ward/calendars").size == files.size + 1
    for file in files { expect saved_events(file) == expected_events([shift]) }
    expect saved_events("Zoe%2fBς.ics") == expected_events([none, :late])
  }
}

// The first person takes a name, perhaps one of their files is deleted, and then a shift is saved.
data Rename { to: Name, deleted: Name?, day: DayIndex, shift: Shift? }
type Renames = List<Rename> where it.size <= 6

fn open_as(name: Name, earlier: Name) -> (Rota, Store) {
  first = "\"{name.written}\",nurse,160,month,\"{earlier.written.upper_ascii()}\""
  open_with_files("name,skills,hours,per,formerly\n{first}\nBo,nurse,160,month,")
}

test "through any changes of name, a save writes the new calendar, and the old one if it's there" (
  renames: Renames,
) {
  var earlier = Name.plain, week = List<Shift?>.filled(day_count, none)
  var (plan, store) = open_as(earlier, earlier)
  plan.set(1, date_of(1), :late)
  store.save("ward", plan)
  for step in renames {
    if step.deleted is some(name) { io.remove("ward/calendars/{name.file}") }
    (plan, store) = open_as(step.to, earlier)
    is_carried_over = step.to != earlier and week.any(shift => shift is not none)
    notice = "{step.to.written} has the shifts that were saved under {earlier.written}."
    expect start_message.text("ward", plan, store).contains(notice) == is_carried_over

    before = calendars_on_disk()
    plan.set(0, date_of(step.day), step.shift)
    week[step.day] = step.shift
    store.save("ward", plan)
    expect saved_events(step.to.file) == expected_events(week)
    expect saved_events("Bo.ics") == expected_events([none, :late])
    after = calendars_on_disk()
    for name in Name.all {
      path = "ward/calendars/{name.file}"
      is_written = name == step.to or (name == earlier and before.has(path))
      expect after.get(path)
        == if is_written { after.get("ward/calendars/{step.to.file}") } else { before.get(path) }
    }

    (plan, store) = open_as(step.to, earlier)
    message = start_message.text("ward", plan, store)
    expect not ["saved under", "counted", "out of date"].any(words => message.contains(words))
    earlier = step.to
  }
}

type FileCount = Size where it <= 3

test "the start names everyone whose shifts aren't counted, whatever else there is to tell" (
  has_shift: [Bool; 5],
  has_left: [Bool; 4],
  set_aside_count: FileCount,
  can_list_folder: Bool,
) {
  var (plan, store) = open_with(Name.all)
  for row in 0..Name.all.size {
    if has_shift[row] { plan.set(row, date_of(0), :night) }
  }

  store.save("ward", plan)
  for _ in 0..set_aside_count { _ = store.set_aside("ward", plan) }

  // The first name stays, since it's part of the others.
  leavers = Name.all[1..].filter(name => has_left[Int(name) - 1])
  (restored, reopened) = open_with(Name.all.filter(name => not leavers.has(name)))
  if not can_list_folder { Fs.denied = ["ward"] }
  message = start_message.text("ward", restored, reopened)
  for name in Name.all[1..] {
    expect message.contains(name.written) == (leavers.has(name) and has_shift[Int(name)])
  }

  expect message.contains("can't read") == not can_list_folder
  expect message.contains("unsaved work") == (can_list_folder and set_aside_count > 0)
}

// `discard` removes one of the files that were set aside, which frees its number.
type Happening = set_aside | discard(u8) | save | keep_notes
type Happenings = List<Happening> where it.size <= 16

test "the start lists all unsaved work, latest first, and warns if using it would lose a rota" (
  happenings: Happenings,
) {
  var (plan, store) = open_with(Name.all)
  var latest_first = List<Text>()
  for happening in happenings {
    _ = tasks.sleep(1m)
    match happening {
      :set_aside => latest_first.insert(0, store.set_aside("ward", plan))
      :discard(at) => if not latest_first.is_empty() {
        io.remove("ward/{latest_first.remove(at % latest_first.size)}")
      }
      :save => store.save("ward", plan)
      :keep_notes => io.save("ward/unsaved-notes.txt", "Ask Ann about Friday")
    }
  }

  message = start_message.text("ward", plan, store)
  named = message.words().filter(word => word.starts_with("unsaved-"))
  expect named.map(word => "{word.trim_chars(ascii_set(".,"))}") == latest_first
  expect message.contains("replaces the saved rota")
    == (happenings.has(:save) and not latest_first.is_empty())
}

// What can happen to a folder between two starts.
type Mishap =
  | save(Shift?)         // The first person's shift is set, and saved.
  | use_unsaved(Shift?)  // The same, but it's set aside and renamed to rota.json.
  | move_the_early
  | respell(Spelling)
  | hire_or_dismiss
  | remove_calendar(u8)
  | cut_calendar(u8, u8)
  | add_to_calendar(u8)

type Mishaps = List<Mishap> where it.size <= 8

// Returns each calendar, without the times at which it was saved.
fn calendars_on_disk() -> Map<Text, List<Text>> {
  var found = Map<Text, List<Text>>()
  for path, contents in Fs.files {
    if not path.ends_with(".ics") { continue }
    lines = contents.utf8_lossy().split('\n').map(line => "{line}")
    found[path] = lines.filter(line => not line.starts_with("DTSTAMP:"))
  }

  found
}

test "the start says that the calendars are out of date exactly when a save would change one" (
  mishaps: Mishaps,
) {
  var spelling = Spelling.usual, has_colleague = true, shifts: Text = helpers.shifts_csv
  var (plan, store) = open_with_names([spelling.written, "Bo"])
  expect not start_message.text("ward", plan, store).contains("out of date")
  for mishap in [Mishap.save(:early)] + mishaps {
    _ = tasks.sleep(1m)
    files = calendars_on_disk().keys()
    match mishap {
      :save(shift) => {
        plan.set(0, date_of(0), shift)
        store.save("ward", plan)
      }
      :use_unsaved(shift) => {
        plan.set(0, date_of(0), shift)
        io.rename("ward/{store.set_aside("ward", plan)}", "ward/rota.json")
      }
      :move_the_early => shifts = helpers.shifts_csv.replace("early,06:00", "early,05:59")
      :respell(other) => spelling = other
      :hire_or_dismiss => has_colleague = not has_colleague
      :remove_calendar(_) | :cut_calendar(_, _) | :add_to_calendar(_) if files.is_empty() => {}
      :remove_calendar(at) => _ = Fs.files.swap_remove(files[at % files.size])
      :cut_calendar(at, size) => Fs.files[files[at % files.size]].truncate(size)
      :add_to_calendar(at) => Fs.files[files[at % files.size]].push(0xff)
    }

    names = [spelling.written, "Bo"]
    staff = names[..if has_colleague { 2 } else { 1 }]
    (plan, store) = open_with_names(staff, shifts)
    (on_disk, changes) = (copy Fs.files, Fs.changes_tried)
    is_said = start_message.text("ward", plan, store).contains("out of date")
    expect Fs.changes_tried == changes

    // A save is tried, and then taken back.
    before = calendars_on_disk()
    store.save("ward", plan)
    expect is_said == (calendars_on_disk() != before)
    Fs.files = on_disk
    (plan, store) = open_with_names(staff, shifts)
  }
}

// Bo's own calendar, in two cases and under an earlier name, and files that a save leaves alone.
const stray_files = ["Bo.ics", "BO.ics", "bob.ics", "Somebody Else.ics", "Bo.txt", "Ann.ics/notes"]

test "the start says that rota.json is missing exactly when it is, and a save would replace a file" {
  staff = "name,skills,hours,per,formerly\nAnn,nurse,160,month,\nBo,nurse,160,month,Bob"
  var (plan, store) = open_with_files(staff)
  has_rota = each(false, true)
  if has_rota { io.save("ward/rota.json", saved.encode(plan, Map())) }
  var paths = List<Text>()
  for name in stray_files {
    if each(false, true) { paths.push("ward/calendars/{name}") }
  }

  for path in paths { Fs.files[path] = [0] }
  (plan, store) = open_with_files(staff)
  changes = Fs.changes_tried
  message = start_message.text("ward", plan, store)
  expect Fs.changes_tried == changes

  store.save("ward", plan) catch e { expect e.message.contains("Ann.ics") }
  is_any_replaced = paths.any(path => Fs.files[path] != [0])
  expect message.contains("rota.json is missing") == (not has_rota and is_any_replaced)
  expect has_rota or not message.contains("Press s")
}

const skills = ["nurse", "nruse", "first aid"]

// How cover.csv names a skill.
type Demand = unnamed | none_needed | needed_on_sundays

test "the start names exactly the skills that one file has and the other lacks" (
  holds: [[Bool; 3]; 2],
  demands: [Demand; 3],
) {
  names = ["Ann", "Bo"]
  var staff = "name,skills,hours,per", cover = "shift,skill,needed,days"
  for row, name in names {
    held = [0, 1, 2].filter(at => holds[row][at]).map(at => skills[at].upper_ascii())
    staff.add("\n{name},{held.join(";")},160,month")
  }

  for at, skill in skills {
    if demands[at] is not :unnamed { cover.add("\nearly,{skill},0,") }
    if demands[at] is :needed_on_sundays { cover.add("\nnight,{skill},1,Sun") }
  }

  _ = open_with_names(names)
  io.save("ward/staff.csv", staff)
  io.save("ward/cover.csv", cover)
  (plan, store) = open("ward", sources.read_workplace("ward", helpers.timetable().zone).0)
  lines = start_message.text("ward", plan, store).lines()
  for at, skill in skills {
    holders = [0, 1].filter(row => holds[row][at]).map(row => names[row])
    said = lines.filter(line => line.contains(skill))
    if demands[at] is :unnamed and not holders.is_empty() {
      expect said is [line]
        and line.starts_with("cover.csv never names")
        and line.contains("\"{skill}\" ({holders.join(", ")})")
    } else if demands[at] is :needed_on_sundays and holders.is_empty() {
      expect said is [line] and line.starts_with("Nobody has")
    } else {
      expect said.is_empty()
    }
  }
}
