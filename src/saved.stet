// The rota as it's kept in rota.json.
import json { Json }
import time { YearMonth }
import unicode
import ./dates { Day }
import ./diary { Diary }
import ./hours { Minutes }
import ./pattern
import ./rota { Rota }
import ./runs { Limit, RunLimits }
import ./sheet { Mistake }
import ./shifts { Shift }
import ./staff { Person }

// Each month has a code for every day, as in "EELLN..". A month with no shifts is left out.
pub type Months = Map<YearMonth, Text>

// The defaults are for a rota that was saved before there were limits on shifts in a row.
pub data Saved {
  min_rest_minutes: Minutes,
  max_days_in_a_row: Limit = 6,
  max_nights_in_a_row: Limit = 4,
  people: Map<Text, Months>,
}

pub Saved is Json { is_saved = true }

// `former_staff` are kept as they were, so that a slip in staff.csv can't erase anyone's shifts.
pub fn encode(plan: Rota, former_staff: Map<Text, Months>) -> Text {
  var people = Map.of(plan.workers, worker => (worker.person.name, months_of(worker.diary)))
  for name, months in former_staff { people[name] = months }
  saved = Saved {
    min_rest_minutes: plan.min_rest,
    max_days_in_a_row: plan.run_limits.days,
    max_nights_in_a_row: plan.run_limits.nights,
    people,
  }

  json.pretty(json.encode(saved)) + "\n"
}

fn months_of(shifts: Diary) -> Months {
  var months = Months()
  for duty in shifts.duties {
    month = duty.day.year_month()
    if months.has(month) { continue }
    edit codes = months.get_or_insert(month, "")
    for day in dates.days_of(month) { codes.push_char(pattern.code(shifts.on(day)?.shift)) }
  }

  months
}

pub data Renaming { from: Text, to: Text }

// What was saved under names that nobody has now.
pub data OtherNames {
  former_staff: Map<Text, Months> = Map(),

  // The earlier names that had shifts, which have been carried over.
  renamings: List<Renaming> = [],
}

// Puts the saved shifts on an empty rota, except those of anyone who's no longer on its staff.
pub fn restore(edit plan: Rota, contents: [u8]) -> OtherNames {
  saved = json.decode_saved<Saved>(contents) catch e { fail mistake("{e}") }
  plan.min_rest = saved.min_rest_minutes
  plan.run_limits = RunLimits { days: saved.max_days_in_a_row, nights: saved.max_nights_in_a_row }
  rows = staff.rows_by_name(plan.workers.map(worker => worker.person))
  var others = OtherNames {}, names = Set<Text>()
  for name, months in saved.people {
    key = unicode.name_key(name)
    if not names.add(key) { fail mistake("{name} is listed twice") }
    if rows.get(key) is some(row) {
      person = plan.workers[row].person
      is_earlier = key != unicode.name_key(person.name)
      shifts = shifts_in(months, owner: if is_earlier { name } else { person.name })
      clashes = add_shifts(edit plan, row, shifts)
      if not clashes.is_empty() { fail two_shifts_a_day(person, clashes) }
      if is_earlier and not shifts.is_empty() {
        others.renamings.push(Renaming { from: name, to: person.name })
      }
    } else if not months.is_empty() {
      others.former_staff[name] = months
    }
  }

  others
}

fn shifts_in(months: Months, owner: Str) -> List<(Day, Shift)> {
  var shifts = List<(Day, Shift)>()
  for month, codes in months {
    days = dates.days_of(month)
    cells = pattern.parse(codes) else fail wrong_codes(owner, month)
    if cells.size != days.size { fail wrong_codes(owner, month) }
    for at, cell in cells {
      day = Day.of(days[at]) else fail mistake("{month} can't be planned")
      if cell is some(shift) { shifts.push((day, shift)) }
    }
  }

  shifts
}

// A row may already have the shifts from under the person's other name. Returns the days on which
// it has a different one.
fn add_shifts(edit plan: Rota, row: Size, shifts: [(Day, Shift)]) -> List<Day> {
  // Each shift is on the row afterwards, or else another is there and its day is returned.
  claim every at in 0..shifts.size {
    plan.shift_on(row, shifts[at].0) is some(held)
      and (held == shifts[at].1 or result.has(shifts[at].0))
  }

  // No shift that was there is lost or changed, and none is made up.
  claim plan.workers.size == (old plan).workers.size
  claim every other_row in 0..plan.workers.size {
    every day: Day {
      plan.shift_on(other_row, day) == (old plan).shift_on(other_row, day)
        or (other_row == row
          and (old plan).shift_on(row, day) is none
          and plan.shift_on(row, day) is some(shift)
          and shifts.has((day, shift)))
    }
  }

  var clashes = List<Day>()
  for (day, shift) in shifts {
    if plan.shift_on(row, day) is some(other) and other != shift {
      clashes.push(day)
    } else {
      plan.set(row, day, shift)
    }
  }

  clashes
}

fn wrong_codes(owner: Str, month: YearMonth) -> Mistake {
  mistake("{owner}'s {month} should have E, L, N or a dot for each day")
}

// Choosing between the two would lose a saved shift, so that's left to the supervisor.
fn two_shifts_a_day(person: Person, days: [Day]) -> Mistake {
  earlier_name = person.earlier_name else panic("each name has one code for a day")
  mistake(
    "{person.name} and {earlier_name} have different shifts on the same day. Blank \"formerly\" "
      + "in staff.csv, clear these days on {person.name}'s row, save, and fill it in again: "
      + days.map(day => "{day}").join(", ")
  )
}

fn mistake(problem: Str) -> Mistake { Mistake { message: "rota.json: {problem}" } }
