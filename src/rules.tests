import ./helpers { day, shifts_csv, timetable }
import ./shifts { Shift }
import ./staff { Contract, Leave }

fn duty(date: Str, shift: Shift) -> Duty { timetable().duty(day(date), shift) }

const ann = Person { name: "Ann", skills: [], contract: Contract { minutes: 16 * 60, per: :week } }

test "a rest of exactly the minimum is enough, and a minute less isn't" {
  late = duty("2027-02-01", :late)
  early = duty("2027-02-02", :early)
  expect short_rest([late], early, 480) is none
  expect short_rest([late], early, 481) == Rest { minutes: 480, other: late }
  expect short_rest([early], late, 481) == Rest { minutes: 480, other: early }
}

test "rest is counted from a night in the previous month and year" {
  expect shortest_rest([duty("2026-12-31", :night)], duty("2027-01-01", :late))?.minutes == 480
}

test "rest is real time when the clocks change" {
  expect shortest_rest([duty("2027-03-27", :late)], duty("2027-03-28", :early))?.minutes == 420
  expect shortest_rest([duty("2027-10-30", :late)], duty("2027-10-31", :early))?.minutes == 540
}

test "shifts that overlap are flagged even with no minimum" {
  long_night = timetable(shifts_csv.replace("22:00,06:00", "22:00,06:15"))
  night = long_night.duty(day("2027-02-01"), :night)
  expect short_rest([night], duty("2027-02-02", :early), 0)?.minutes == -15
}

test "a night that runs into leave breaks it" {
  away = Person { ..ann, leave: [Leave { first: day("2027-03-01"), last: day("2027-03-02") }] }
  expect not breaks_leave(away, duty("2027-02-28", :late))
  expect breaks_leave(away, duty("2027-02-28", :night))
  expect breaks_leave(away, duty("2027-03-02", :night))
  expect not breaks_leave(away, duty("2027-03-03", :early))
}

test "a week runs from Monday to Sunday, across the end of a month" {
  duties = ["2027-03-28", "2027-03-29", "2027-04-04", "2027-04-05"].map(date => duty(date, :night))
  expect minutes_worked(duties, :week, day("2027-04-01")) == 960
  expect minutes_worked(duties, :month, day("2027-04-01")) == 960
  expect minutes_worked(duties, :month, day("2028-04-01")) == 0
}

test "hours are flagged from the shift that passes the limit" {
  duties = [1, 2, 3, 4, 8].map(number => duty("2027-02-0{number}", :early))
  expect duties.map(each_duty => flags(ann, duties, each_duty, 0).is_over_hours)
    == [false, false, true, true, false]
}
