// A run of shift codes, such as EELLN.., that's repeated to the end of a month.
import ./dates { Day }
import ./rota { Change, Rota }
import ./rules
import ./shifts { Shift }

// A none is a day off.
pub type Pattern = List<Shift?> where it.size > 0

pub const day_off = '.'

// Spaces are only for the reader, so that weeks can be set apart.
pub fn parse(text: Str) -> Pattern? {
  var days = List<Shift?>()
  for char in text.chars {
    if char == ' ' { continue }
    days.push(if char == day_off { none } else { some(try Shift.from_code(char)) })
  }

  Pattern.of(days)
}

pub fn code(shift: Shift?) -> Char { shift?.code else day_off }

// Returns the codes of a person's seven days from `first`.
pub fn week_from(plan: Rota, row: Size, first: Day) -> Text {
  var codes = "", last = first.plus_days(6) else panic("year 9999 can't be planned")
  for day in first.through(last) { codes.push_char(code(plan.shift_on(row, day))) }
  codes
}

pub data Repeat { changes: List<Change> = [], shifts_left_out: Size = 0 }

// A shift that would fall on leave becomes a day off, and the pattern keeps its place.
pub fn repeat(plan: Rota, row: Size, first: Day, days: Pattern) -> Repeat {
  claim every change in result.changes {
    change.row == row and dates.is_rest_of_month(first, change.day)
  }

  var repeated = Repeat {}
  for at, day in dates.to_month_end(first) {
    var shift = days[at % days.size]
    if shift is some(chosen)
        and rules.breaks_leave(plan.workers[row].person, plan.timetable.duty(day, chosen)) {
      shift = none
      repeated.shifts_left_out += 1
    }

    repeated.changes.push(Change { row, day, shift })
  }

  repeated
}

expect parse("eL. n") == [some(Shift.early), some(Shift.late), none, some(Shift.night)]
expect parse(each("", " ", "EX", "É")) is none
