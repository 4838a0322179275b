// Compares what the start says with what has happened to a folder, or with what a save then does.
import io
import system { FakeDisk }
import tasks
import ./folder {
  Name, Spelling, calendars_on_disk, date_of, open_with, open_with_files, open_with_names,
}
import ./helpers
import ./saved
import ./shifts { Shift }

with Fs, Disk, FileInfo, FileControl = FakeDisk.new()

type FileCount = Size where it <= 3

test "the start names everyone whose shifts aren't counted, whatever else there is to tell" (
  has_shift: [Bool; 5],
  has_left: [Bool; 4],
  set_aside_count: FileCount,
  can_list_folder: Bool,
) {
  var (plan, store) = open_with(Name.all)
  for row in 0..Name.all.size {
    if has_shift[row] { plan.set(row, date_of(0), :night) }
  }

  store.save("ward", plan)
  for _ in 0..set_aside_count { _ = store.set_aside("ward", plan) }

  // The first name stays, since it's part of the others.
  leavers = Name.all[1..].filter(name => has_left[Int(name) - 1])
  (restored, reopened) = open_with(Name.all.filter(name => not leavers.has(name)))
  if not can_list_folder { Fs.denied = ["ward"] }
  message = text("ward", restored, reopened)
  for name in Name.all[1..] {
    expect message.contains(name.written) == (leavers.has(name) and has_shift[Int(name)])
  }

  expect message.contains("can't read") == not can_list_folder
  expect message.contains("unsaved work") == (can_list_folder and set_aside_count > 0)
}

// `discard` removes one of the files that were set aside, which frees its number.
type Happening = set_aside | discard(u8) | save | keep_notes
type Happenings = List<Happening> where it.size <= 16

test "the start lists all unsaved work, latest first, and warns if using it would lose a rota" (
  happenings: Happenings,
) {
  var (plan, store) = open_with(Name.all)
  var latest_first = List<Text>()
  for happening in happenings {
    _ = tasks.sleep(1m)
    match happening {
      :set_aside => latest_first.insert(0, store.set_aside("ward", plan))
      :discard(at) => if not latest_first.is_empty() {
        io.remove("ward/{latest_first.remove(at % latest_first.size)}")
      }
      :save => store.save("ward", plan)
      :keep_notes => io.save("ward/unsaved-notes.txt", "Ask Ann about Friday")
    }
  }

  message = text("ward", plan, store)
  named = message.words().filter(word => word.starts_with("unsaved-"))
  expect named.map(word => "{word.trim_chars(ascii_set(".,"))}") == latest_first
  expect message.contains("replaces the saved rota")
    == (happenings.has(:save) and not latest_first.is_empty())
}

// What can happen to a folder between two starts.
type Mishap =
  | save(Shift?)         // The first person's shift is set, and saved.
  | use_unsaved(Shift?)  // The same, but it's set aside and renamed to rota.json.
  | move_the_early
  | respell(Spelling)
  | hire_or_dismiss
  | remove_calendar(u8)
  | cut_calendar(u8, u8)
  | add_to_calendar(u8)

type Mishaps = List<Mishap> where it.size <= 8

test "the start says that the calendars are out of date exactly when a save would change one" (
  mishaps: Mishaps,
) {
  var spelling = Spelling.usual, has_colleague = true, shifts: Text = helpers.shifts_csv
  var (plan, store) = open_with_names([spelling.written, "Bo"])
  expect not text("ward", plan, store).contains("out of date")
  for mishap in [Mishap.save(:early)] + mishaps {
    _ = tasks.sleep(1m)
    files = calendars_on_disk().keys()
    match mishap {
      :save(shift) => {
        plan.set(0, date_of(0), shift)
        store.save("ward", plan)
      }
      :use_unsaved(shift) => {
        plan.set(0, date_of(0), shift)
        io.rename("ward/{store.set_aside("ward", plan)}", "ward/rota.json")
      }
      :move_the_early => shifts = helpers.shifts_csv.replace("early,06:00", "early,05:59")
      :respell(other) => spelling = other
      :hire_or_dismiss => has_colleague = not has_colleague
      :remove_calendar(_) | :cut_calendar(_, _) | :add_to_calendar(_) if files.is_empty() => {}
      :remove_calendar(at) => _ = Fs.files.swap_remove(files[at % files.size])
      :cut_calendar(at, size) => Fs.files[files[at % files.size]].truncate(size)
      :add_to_calendar(at) => Fs.files[files[at % files.size]].push(0xff)
    }

    names = [spelling.written, "Bo"]
    staff = names[..if has_colleague { 2 } else { 1 }]
    (plan, store) = open_with_names(staff, shifts)
    (on_disk, changes) = (copy Fs.files, Fs.changes_tried)
    is_said = text("ward", plan, store).contains("out of date")
    expect Fs.changes_tried == changes

    // A save is tried, and then taken back.
    before = calendars_on_disk()
    store.save("ward", plan)
    expect is_said == (calendars_on_disk() != before)
    Fs.files = on_disk
    (plan, store) = open_with_names(staff, shifts)
  }
}

// Bo's own calendar, in two cases and under an earlier name, and files that a save leaves alone.
const stray_files = ["Bo.ics", "BO.ics", "bob.ics", "Somebody Else.ics", "Bo.txt", "Ann.ics/notes"]

test "the start says that rota.json is missing exactly when it is, and a save would replace a file" {
  staff = "name,skills,hours,per,formerly\nAnn,nurse,160,month,\nBo,nurse,160,month,Bob"
  var (plan, store) = open_with_files(staff)
  has_rota = each(false, true)
  if has_rota { io.save("ward/rota.json", saved.encode(plan, Map())) }
  var paths = List<Text>()
  for name in stray_files {
    if each(false, true) { paths.push("ward/calendars/{name}") }
  }

  for path in paths { Fs.files[path] = [0] }
  (plan, store) = open_with_files(staff)
  changes = Fs.changes_tried
  message = text("ward", plan, store)
  expect Fs.changes_tried == changes

  store.save("ward", plan) catch e { expect e.message.contains("Ann.ics") }
  is_any_replaced = paths.any(path => Fs.files[path] != [0])
  expect message.contains("rota.json is missing") == (not has_rota and is_any_replaced)
  expect has_rota or not message.contains("Press s")
}

const skills = ["nurse", "nruse", "first aid"]

// How cover.csv names a skill.
type Demand = unnamed | none_needed | needed_on_sundays

test "the start names exactly the skills that one file has and the other lacks" (
  holds: [[Bool; 3]; 2],
  demands: [Demand; 3],
) {
  names = ["Ann", "Bo"]
  var staff = "name,skills,hours,per", cover = "shift,skill,needed,days"
  for row, name in names {
    held = [0, 1, 2].filter(at => holds[row][at]).map(at => skills[at].upper_ascii())
    staff.add("\n{name},{held.join(";")},160,month")
  }

  for at, skill in skills {
    if demands[at] is not :unnamed { cover.add("\nearly,{skill},0,") }
    if demands[at] is :needed_on_sundays { cover.add("\nnight,{skill},1,Sun") }
  }

  _ = open_with_names(names)
  io.save("ward/staff.csv", staff)
  io.save("ward/cover.csv", cover)
  (plan, store) = folder.open("ward", sources.read_workplace("ward", helpers.timetable().zone).0)
  lines = text("ward", plan, store).lines()
  for at, skill in skills {
    holders = [0, 1].filter(row => holds[row][at]).map(row => names[row])
    said = lines.filter(line => line.contains(skill))
    if demands[at] is :unnamed and not holders.is_empty() {
      expect said is [line]
        and line.starts_with("cover.csv never names")
        and line.contains("\"{skill}\" ({holders.join(", ")})")
    } else if demands[at] is :needed_on_sundays and holders.is_empty() {
      expect said is [line] and line.starts_with("Nobody has")
    } else {
      expect said.is_empty()
    }
  }
}
