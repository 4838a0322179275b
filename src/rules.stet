// The workplace's rules on leave, rest, hours and shifts in a row, as they apply to one person.
import time { Date }
import ./diary { Diary }
import ./hours { Minutes }
import ./runs { Kind, LongRun, RunLimits }
import ./shifts { Duty, Shift }
import ./staff { Period, Person }

// One person's shifts, with all that the rules judge them by.
pub data Schedule {
  person: read Person,
  diary: read Diary,
  min_rest: Minutes,
  run_limits: RunLimits,
}

// The rules in the spec's words. Only claims use these, and the code below is proved against them.

pub spec fn keeps_leave(person: Person, duty: Duty) -> Bool {
  every leave in person.leave { duty.last_day < leave.first or leave.last < duty.first_day() }
}

pub spec fn keeps_rest(duties: [Duty], duty: Duty, min_rest: Int) -> Bool {
  every other in duties {
    if other.day != duty.day {
      other.end + min_rest <= duty.start or duty.end + min_rest <= other.start
    }
  }
}

spec fn share_period(per: Period, a: Date, b: Date) -> Bool {
  match per {
    :week => a.day_number() - a.weekday() == b.day_number() - b.weekday()
    :month => a.year == b.year and a.month == b.month
  }
}

pub spec fn worked_in_period(duties: [Duty], per: Period, day: Date) -> Int {
  duties.sum(duty => if share_period(per, duty.day, day) { duty.end - duty.start } else { 0 })
}

// Whether the shifts of `day`'s week or month, up to and including that day's, pass the limit.
pub spec fn is_over_by(person: Person, duties: [Duty], day: Date) -> Bool {
  duties.sum(duty => if duty.day <= day and share_period(person.contract.per, duty.day, day) {
    duty.end - duty.start
  } else {
    0
  }) > person.contract.minutes
}

// Whether the person may work `duty` as well as their other shifts.
pub spec fn Schedule.is_legal(self, duty: Duty) -> Bool {
  (every other in @diary.duties { other.day != duty.day })
    and keeps_leave(@person, duty)
    and keeps_rest(@diary.duties, duty, @min_rest)
    and worked_in_period(@diary.duties, @person.contract.per, duty.day) + duty.end - duty.start
      <= @person.contract.minutes
    and runs.keeps_limits(@diary.duties, duty, @run_limits)
}

// Whether `duty`, which is one of their shifts, respects every rule, given all the others.
pub spec fn Schedule.is_lawful(self, duty: Duty) -> Bool {
  keeps_leave(@person, duty)
    and keeps_rest(@diary.duties, duty, @min_rest)
    and worked_in_period(@diary.duties, @person.contract.per, duty.day) <= @person.contract.minutes
    and runs.keeps_limits(@diary.duties, duty, @run_limits)
}

pub fn is_on_leave(person: Person, day: Date) -> Bool {
  person.leave.any(leave => leave.first <= day <= leave.last)
}

pub fn breaks_leave(person: Person, duty: Duty) -> Bool {
  claim result == not keeps_leave(person, duty)

  person.leave.any(leave => leave.first <= duty.last_day and duty.first_day() <= leave.last)
}

// The rest between a shift and `other`, which is negative if they overlap.
pub data Rest { minutes: Int, other: Duty }

// Returns the shortest rest on either side of `duty`, or none if there's no shift on another day.
pub fn shortest_rest(duties: [Duty], duty: Duty) -> Rest? {
  other =
    try duties.filter(other => other.day != duty.day).min_by(other => rest_between(duty, other))
  Rest { minutes: rest_between(duty, other), other }
}

pub fn rest_between(a: Duty, b: Duty) -> Int { max(a.start - b.end, b.start - a.end) }

pub fn short_rest(duties: [Duty], duty: Duty, min_rest: Minutes) -> Rest? {
  claim (result is none) == keeps_rest(duties, duty, min_rest)

  if shortest_rest(duties, duty) is some(rest) and rest.minutes < min_rest { rest } else { none }
}

pub fn is_same_period(per: Period, a: Date, b: Date) -> Bool {
  claim result == share_period(per, a, b)

  match per {
    :week => week_number(a) == week_number(b)
    :month => a.year_month() == b.year_month()
  }
}

// Day 0 was a Thursday, so its week began three days earlier.
fn week_number(day: Date) -> Int { (day.day_number() + 3).floor_div(7) }

// Returns the time worked in the week or month that has `day`. A shift counts where it starts.
pub fn minutes_worked(duties: [Duty], per: Period, day: Date) -> Minutes {
  claim result == worked_in_period(duties, per, day)

  duties.sum(duty => if is_same_period(per, duty.day, day) { duty.minutes() } else { 0 })
}

// The rules that a shift on the rota breaks. Hours are only flagged from the shift that passes the
// limit, since flagging the whole month would hide where the trouble starts.
pub data Flags {
  breaks_leave: Bool,
  short_rest: Rest?,
  is_over_hours: Bool,
  long_runs: List<LongRun>,
}

pub spec fn Flags.are_right(self, schedule: Schedule, duty: Duty) -> Bool {
  duties = schedule.diary.duties
  @breaks_leave == not keeps_leave(schedule.person, duty)
    and (@short_rest is none) == keeps_rest(duties, duty, schedule.min_rest)
    and @is_over_hours == is_over_by(schedule.person, duties, duty.day)
    and every kind: Kind {
      @long_runs.any(run => run.kind == kind)
        == runs.is_past_limit(duties, duty, kind, schedule.run_limits)
    }
}

pub spec fn Schedule.is_flagged(self, duty: Duty) -> Bool {
  not keeps_leave(@person, duty)
    or not keeps_rest(@diary.duties, duty, @min_rest)
    or is_over_by(@person, @diary.duties, duty.day)
    or runs.is_past_limit(@diary.duties, duty, :days, @run_limits)
    or runs.is_past_limit(@diary.duties, duty, :nights, @run_limits)
}

pub fn Schedule.flags(self, duty: Duty) -> Flags {
  claim result.are_right(self, duty)

  // The count for later months goes by the same rules as the cells.
  claim @is_flagged(duty)
    == (result.breaks_leave
      or result.short_rest is not none
      or result.is_over_hours
      or not result.long_runs.is_empty())

  duties = @diary.duties
  so_far = duties[..duties.partition_point(other => other.day <= duty.day)]
  Flags {
    breaks_leave: breaks_leave(@person, duty),
    short_rest: short_rest(duties, duty, @min_rest),
    is_over_hours: minutes_worked(so_far, @person.contract.per, duty.day)
      > @person.contract.minutes,
    long_runs: runs.flagged_runs(@diary, duty, @run_limits),
  }
}

// No overwork goes unflagged, and there's no false alarm: a week or a month has a flagged shift
// exactly when its total is over the limit.
pub proof fn overwork_is_flagged(person: Person, duties: [Duty], day: Date) {
  claim (worked_in_period(duties, person.contract.per, day) > person.contract.minutes)
    == any duty in duties {
      share_period(person.contract.per, duty.day, day) and is_over_by(person, duties, duty.day)
    }

  per = person.contract.per
  if duties.filter(duty => share_period(per, duty.day, day)).max_by(duty => duty.day.day_number())
      is some(latest) {
    prove (worked_in_period(duties, per, day) > person.contract.minutes)
      == is_over_by(person, duties, latest.day)
  }
}

// Why a person can't be given one more shift.
pub type Objection =
  | already_working(Shift)
  | on_leave
  | short_rest(Rest)
  | over_hours
  | long_run(LongRun)

pub fn Schedule.objection(self, duty: Duty) -> Objection? {
  claim (result is none) == @is_legal(duty)

  duties = @diary.duties
  if duties.first_where(other => other.day == duty.day) is some(other) {
    return :already_working(other.shift)
  }

  if breaks_leave(@person, duty) { return :on_leave }
  if short_rest(duties, duty, @min_rest) is some(rest) { return :short_rest(rest) }
  total = minutes_worked(duties, @person.contract.per, duty.day) + duty.minutes()
  if total > @person.contract.minutes { return :over_hours }
  :long_run(try runs.first_overlong_run_if_added(@diary, duty, @run_limits))
}

// Taking a suggestion does no harm to the shifts around it: each that was lawful still is.
pub proof fn a_legal_shift_does_no_harm(before: Schedule, after: Schedule, duty: Duty, at: Int) {
  require before.is_legal(duty), 0 <= at <= before.diary.duties.size
  require after.diary.duties == before.diary.duties[..at] + [duty] + before.diary.duties[at..]
  require after.person == before.person
  require after.min_rest == before.min_rest, after.run_limits == before.run_limits

  spec was = before.diary.duties
  spec now = after.diary.duties
  claim every other in now {
    after.is_lawful(other) or (was.has(other) and not before.is_lawful(other))
  } by {
    runs.no_run_grows_too_long(was, now, duty, other, :days, before.run_limits)
    runs.no_run_grows_too_long(was, now, duty, other, :nights, before.run_limits)
  }
}
