// The rota as it's kept in rota.json.
import json { Json }
import time { YearMonth }
import unicode
import ./dates { Day }
import ./diary { Diary }
import ./hours { Minutes }
import ./pattern
import ./rota { Rota }
import ./runs { Limit, RunLimits }
import ./sheet { Mistake }

// Each month has a code for every day, as in "EELLN..". A month with no shifts is left out.
pub type Months = Map<YearMonth, Text>

// The defaults are for a rota that was saved before there were limits on shifts in a row.
pub data Saved {
  min_rest_minutes: Minutes,
  max_days_in_a_row: Limit = 6,
  max_nights_in_a_row: Limit = 4,
  people: Map<Text, Months>,
}

pub Saved is Json { is_saved = true }

// `former_staff` are kept as they were, so that a slip in staff.csv can't erase anyone's shifts.
pub fn encode(plan: Rota, former_staff: Map<Text, Months>) -> Text {
  var people = Map.of(plan.workers, worker => (worker.person.name, months_of(worker.diary)))
  for name, months in former_staff { people[name] = months }
  saved = Saved {
    min_rest_minutes: plan.min_rest,
    max_days_in_a_row: plan.run_limits.days,
    max_nights_in_a_row: plan.run_limits.nights,
    people,
  }

  json.pretty(json.encode(saved)) + "\n"
}

fn months_of(shifts: Diary) -> Months {
  var months = Months()
  for duty in shifts.duties {
    month = duty.day.year_month()
    if months.has(month) { continue }
    edit codes = months.get_or_insert(month, "")
    for day in dates.days_of(month) { codes.push_char(pattern.code(shifts.on(day)?.shift)) }
  }

  months
}

// Puts the saved shifts on an empty rota. Returns those of anyone who's no longer on its staff.
pub fn restore(edit plan: Rota, contents: [u8]) -> Map<Text, Months> {
  saved = json.decode_saved<Saved>(contents) catch e { fail mistake("{e}") }
  plan.min_rest = saved.min_rest_minutes
  plan.run_limits = RunLimits { days: saved.max_days_in_a_row, nights: saved.max_nights_in_a_row }
  staff = plan.workers.map(worker => unicode.name_key(worker.person.name))
  var former_staff = Map<Text, Months>(), names = Set<Text>()
  for name, months in saved.people {
    if not names.add(unicode.name_key(name)) { fail mistake("{name} is listed twice") }
    if staff.find(unicode.name_key(name)) is some(row) {
      for month, codes in months { restore_month(edit plan, row, month, codes) }
    } else if not months.is_empty() {
      former_staff[name] = months
    }
  }

  former_staff
}

fn restore_month(edit plan: Rota, row: Size, month: YearMonth, codes: Str) {
  days = dates.days_of(month)
  shifts = pattern.parse(codes) else fail wrong_codes(plan, row, month)
  if shifts.size != days.size { fail wrong_codes(plan, row, month) }
  for at, shift in shifts {
    day = Day.of(days[at]) else fail mistake("{month} can't be planned")
    plan.set(row, day, shift)
  }
}

fn wrong_codes(plan: Rota, row: Size, month: YearMonth) -> Mistake {
  mistake("{plan.workers[row].person.name}'s {month} should have E, L, N or a dot for each day")
}

fn mistake(problem: Str) -> Mistake { Mistake { message: "rota.json: {problem}" } }
