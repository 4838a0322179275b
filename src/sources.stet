// Reads the four files that the supervisor keeps, and finds what she has changed in them since.
import io
import zone { Zone }
import ./inputs
import ./rota { Workplace }
import ./sheet { Mistake }
import ./shifts { Timetable }
import ./staff { Leave, Person }

// The contents that the workplace was made from. A file's size and time can miss a change.
pub type Sources {
  staff: Text,
  shifts: Text,
  cover: Text,

  // This is none while leave.csv has a mistake or can't be read.
  leave: Text?,
}

pub data News {
  // Each person's leave, in the order of the rows, if it has been read again.
  leave: List<List<Leave>>? = none,

  // Why nobody can be suggested, while the files say something that hasn't been read in.
  obstacle: Text? = none,
}

fn read(folder: Path, name: Str) -> Text {
  io.read_text("{folder}/{name}") catch e { fail unreadable(e) }
}

pub fn unreadable(e: io.Error) -> Mistake { Mistake { message: "can't read {e.unquoted()}" } }

fn people_in(staff: Str, leave: Str) -> List<Person> {
  var people = inputs.read_staff(staff)
  inputs.add_leave(edit people, leave)
  people
}

pub fn read_workplace(folder: Path, clocks: Zone) -> (Workplace, Sources) {
  (staff, leave) = (read(folder, "staff.csv"), read(folder, "leave.csv"))
  (shifts, cover) = (read(folder, "shifts.csv"), read(folder, "cover.csv"))
  workplace = Workplace {
    people: people_in(staff, leave),
    timetable: Timetable { times: inputs.read_shifts(shifts), zone: clocks },
    requirements: inputs.read_cover(cover),
  }

  (workplace, Sources { staff, shifts, cover, leave })
}

pub fn Sources.look_again(edit self, folder: Path) -> News {
  staff_change = change_in(folder, "staff.csv", @staff)
  var problems = [
    staff_change,
    change_in(folder, "shifts.csv", @shifts),
    change_in(folder, "cover.csv", @cover),
  ].filter_map(change => change)
  if not problems.is_empty() { problems.push("Save, quit and start again to fill a gap.") }

  leave = @new_leave(folder) catch e {
    // Leave for someone who has just been added to staff.csv is no mistake.
    if staff_change is none {
      problems.push(e.message)
    } else if mistake_in_people(folder) is some(message) {
      problems.push_unique(message)
    }

    none
  }

  News { leave, obstacle: if problems.is_empty() { none } else { problems.join("\n") } }
}

fn change_in(folder: Path, name: Str, before: Str) -> Text? {
  now = read(folder, name) catch e { return e.message }
  if now == before { none } else { "{name} has changed, and it's only read at the start." }
}

// Returns none if leave.csv is as it was at the last look.
fn Sources.new_leave(edit self, folder: Path) -> List<List<Leave>>? {
  before = @leave.take()
  now = read(folder, "leave.csv")
  leave = if before == now {
    none
  } else {
    some(people_in(@staff, now).map(person => person.leave))
  }

  @leave = now
  leave
}

// Returns what a fresh start would say of staff.csv and leave.csv.
fn mistake_in_people(folder: Path) -> Text? {
  _ = people_in(read(folder, "staff.csv"), read(folder, "leave.csv")) catch e { return e.message }
  none
}
