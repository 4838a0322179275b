// A small workplace, and other things that several modules' tests share.
import time { Date }
import zone
import ./dates { Day }
import ./inputs
import ./pattern
import ./rota { Rota, Workplace }
import ./shifts { Timetable }

pub const staff_csv = """
  name,skills,hours,per
  Ann,senior;nurse,160,month
  Bo,nurse,24,week
  Cy,senior,160,month
  Di,carer,160,month
  """

// Their rows.
pub const ann = 0
pub const bo = 1
pub const cy = 2
pub const di = 3

pub const cover_csv = """
  shift,skill,needed,days
  early,senior,1,
  early,nurse,1,
  early,carer,1,Mon-Fri
  late,nurse,1,
  night,nurse,1,
  """

pub const leave_csv = "name,from,to\nAnn,2027-02-10,2027-02-12"

pub const shifts_csv = """
  shift,start,end,from
  early,06:00,14:00,
  late,14:00,22:00,
  night,22:00,06:00,
  """

// London's clocks go forward at 01:00 on 28 March 2027, and back at 02:00 on 31 October.
pub fn timetable(text: Str = shifts_csv) -> Timetable {
  london = zone.parse_posix("GMT0BST,M3.5.0/1,M10.5.0") else panic("that's a valid rule")
  Timetable { times: inputs.read_shifts(text), zone: london }
}

// Takes the contents of the four files.
pub fn workplace_from(
  staff: Str,
  cover: Str,
  leave: Str = "name,from,to",
  shifts: Str = shifts_csv,
) -> Workplace {
  var people = inputs.read_staff(staff)
  inputs.add_leave(edit people, leave)
  Workplace { people, timetable: timetable(shifts), requirements: inputs.read_cover(cover) }
}

pub fn workplace() -> Workplace { workplace_from(staff_csv, cover_csv, leave_csv) }

pub const sample_staff: Str = embed "../sample/staff.csv"
pub const sample_leave: Str = embed "../sample/leave.csv"
pub const sample_cover: Str = embed "../sample/cover.csv"
pub const sample_shifts: Str = embed "../sample/shifts.csv"

// The ward of twenty in sample/.
pub fn sample() -> Workplace {
  workplace_from(sample_staff, sample_cover, sample_leave, sample_shifts)
}

// Returns its staff.csv with one person's name changed, and a `formerly` column.
pub fn sample_renamed(before: Str, after: Str, formerly: Str) -> Text {
  var text = ""
  for at, line in sample_staff.lines() {
    if line.strip_prefix("{before},") is some(rest) {
      text.add("{after},{rest},{formerly}\n")
    } else {
      text.add(if at == 0 { "{line},formerly\n" } else { "{line},\n" })
    }
  }

  text
}

// Some of its rows.
pub const amara = 0
pub const ben = 1
pub const carmen = 2
pub const grace = 6

pub fn day(text: Str) -> Day { Date.parse(text) else panic("{text} isn't a date") }

// Returns one person's shifts in the month that has `date`, with a character for each day.
pub fn codes(plan: Rota, row: Size, date: Day = day("2027-02-01")) -> Text {
  dates.days_of(date.year_month()).map(one => "{pattern.code(plan.shift_on(row, one))}").join("")
}
