import ./helpers { day, shifts_csv, timetable }
import ./rules { Flags, ann, diary_of, duty, half_hour }
import ./runs { RunLimits }
import ./shifts { Shift, ShiftTimes, Timetable }
import ./staff { Contract, Leave, Period, Person }

type HalfHours = Int where 0 <= it < 48
type Hours = Int where 0 <= it <= 200
type RestMinutes = Int where 0 <= it <= 3000
type FewDays = Int where 0 <= it <= 7

test "one pass finds the later shifts that have flags, whatever the shifts' times" (
  clock: [(HalfHours, HalfHours); 3],
  planned: [Shift?; 20],
  limit: Hours,
  per: Period,
  min_rest: RestMinutes,
  days: FewDays,
  nights: FewDays,
  days_shown: FewDays,
) {
  times = Shift.all.map(shift => {
    (start, end) = clock[Int(shift)]
    ShiftTimes { shift, from: none, start: half_hour(start), end: half_hour(end) }
  })

  clocks = Timetable { ..timetable(), times }
  autumn = day("2027-10-22").through(day("2027-11-10"))
  var duties = List<Duty>()
  for at, shift in planned { duties.push(clocks.duty(autumn[at], shift else continue)) }
  leave: List<Leave> = [Leave { first: autumn[15], last: autumn[15] }]
  person = Person { ..ann, contract: Contract { minutes: limit * 60, per }, leave }
  (last, diary) = (autumn[days_shown], diary_of(duties))
  schedule = Schedule { person, diary, min_rest, run_limits: RunLimits { days, nights } }
  no_flags = Flags { breaks_leave: false, short_rest: none, is_over_hours: false, long_runs: [] }
  expect flagged_duties(schedule, last)
    == duties.filter(one => last < one.day and schedule.flags(one) != no_flags)
}

test "a later shift's short rest is found, even if it's from the shift before the last" {
  long_night = timetable(shifts_csv.replace("22:00,06:00", "22:00,22:00"))
  duties = [
    long_night.duty(day("2027-02-27"), :night),
    duty("2027-02-28", :early),
    duty("2027-03-01", :early),
  ]
  diary = diary_of(duties)
  schedule = Schedule { person: ann, diary, min_rest: 660, run_limits: RunLimits {} }
  expect flagged_duties(schedule, day("2027-02-28")) == [duties[2]]
}
