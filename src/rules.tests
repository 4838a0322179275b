import time { TimeOfDay }
import zone
import ./dates
import ./helpers { day, shifts_csv, timetable }
import ./shifts { Shift, ShiftTimes, Timetable }
import ./staff { Contract, Leave }

pub fn duty(date: Str, shift: Shift) -> Duty { timetable().duty(day(date), shift) }

pub fn diary_of(duties: [Duty]) -> Diary {
  var shifts = Diary.new()
  for one in duties { shifts.put(one) }
  shifts
}

pub const ann = Person {
  name: "Ann",
  skills: [],
  contract: Contract { minutes: 16 * 60, per: :week },
}

test "a rest of exactly the minimum is enough, and a minute less isn't" {
  late = duty("2027-02-01", :late)
  early = duty("2027-02-02", :early)
  expect short_rest([late], early, 480) is none
  expect short_rest([late], early, 481) == Rest { minutes: 480, other: late }
  expect short_rest([early], late, 481) == Rest { minutes: 480, other: early }
}

test "rest is counted from a night in the previous month and year" {
  expect shortest_rest([duty("2026-12-31", :night)], duty("2027-01-01", :late))?.minutes == 480
}

test "rest is real time when the clocks change" {
  expect shortest_rest([duty("2027-03-27", :late)], duty("2027-03-28", :early))?.minutes == 420
  expect shortest_rest([duty("2027-10-30", :late)], duty("2027-10-31", :early))?.minutes == 540
}

test "shifts that overlap are flagged even with no minimum" {
  long_night = timetable(shifts_csv.replace("22:00,06:00", "22:00,06:15"))
  night = long_night.duty(day("2027-02-01"), :night)
  expect short_rest([night], duty("2027-02-02", :early), 0)?.minutes == -15
}

test "a night that runs into leave breaks it" {
  away = Person { ..ann, leave: [Leave { first: day("2027-03-01"), last: day("2027-03-02") }] }
  expect not breaks_leave(away, duty("2027-02-28", :late))
  expect breaks_leave(away, duty("2027-02-28", :night))
  expect breaks_leave(away, duty("2027-03-02", :night))
  expect not breaks_leave(away, duty("2027-03-03", :early))
}

// Zones, each with the eves of its two changes of the clocks. All but London's touch midnight.
table Place | rule: Str                         | spring: Str  | autumn: Str {
  london    | "GMT0BST,M3.5.0/1,M10.5.0"        | "2027-03-27" | "2027-10-30"
  havana    | "CST5CDT,M3.2.0/0,M11.1.0/1"      | "2027-03-13" | "2027-11-06"
  santiago  | "<-04>4<-03>,M9.1.6/24,M4.1.6/24" | "2027-09-04" | "2027-04-03"
  nuuk      | "<-02>2<-01>,M3.5.0/-1,M10.5.0/0" | "2027-03-27" | "2027-10-30"
}

// Half hours since midnight.
const awkward_times = [0, 1, 2, 3, 4, 16, 44, 46, 47]

pub fn half_hour(count: Int) -> TimeOfDay { TimeOfDay.from_ms_since_midnight(count * 30 * 60_000) }

test "a shift breaks leave exactly when some minute of it is on a day of leave" {
  place = each(Place.all)
  clocks = zone.parse_posix(place.rule) else panic("that's a valid rule")
  eve = day(each(place.spring, place.autumn))
  date = each(eve, dates.day_after(eve))
  for start in awkward_times {
    for end in awkward_times {
      times = ShiftTimes { shift: :night, from: none, start: half_hour(start), end: half_hour(end) }
      night = Timetable { times: [times], zone: clocks }.duty(date, :night)
      var worked: List<Date> = [date]
      for minute in night.start..night.end by 30 {
        worked.push_unique(clocks.to_local(Moment.from_seconds(minute * 60)).date)
      }

      for off in [dates.day_before(date), date, dates.day_after(date)] {
        away = Person { ..ann, leave: [Leave { first: off, last: off }] }
        expect breaks_leave(away, night) == worked.has(off)
      }
    }
  }
}

test "a night that starts at a skipped midnight breaks the leave that ends then" {
  havana = zone.parse_posix(Place.havana.rule) else panic("that's a valid rule")
  times = timetable(shifts_csv.replace("22:00,06:00", "00:00,08:00")).times
  night = Timetable { times, zone: havana }.duty(day("2027-03-14"), :night)
  away = Person { ..ann, leave: [Leave { first: day("2027-03-13"), last: day("2027-03-13") }] }
  expect havana.format("%d %H:%M", Moment.from_seconds(night.start * 60)) == "13 23:00"
  expect breaks_leave(away, night)
}

test "a week runs from Monday to Sunday, across the end of a month" {
  duties = ["2027-03-28", "2027-03-29", "2027-04-04", "2027-04-05"].map(date => duty(date, :night))
  expect minutes_worked(duties, :week, day("2027-04-01")) == 960
  expect minutes_worked(duties, :month, day("2027-04-01")) == 960
  expect minutes_worked(duties, :month, day("2028-04-01")) == 0
}

test "hours are flagged from the shift that passes the limit" {
  duties = [1, 2, 3, 4, 8].map(number => duty("2027-02-0{number}", :early))
  diary = diary_of(duties)
  schedule = Schedule { person: ann, diary, min_rest: 0, run_limits: RunLimits {} }
  expect duties.map(one => schedule.flags(one).is_over_hours) == [false, false, true, true, false]
}
