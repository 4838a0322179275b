// Finds the flagged shifts in the months after the one that's on the screen.
import time { Date }
import ./dates { Day }
import ./diary { Diary }
import ./hours { Minutes }
import ./rota { Rota, Worker }
import ./rules
import ./runs { Kind, RunLimits }
import ./shifts { Duty }
import ./staff { Person }

spec fn is_flagged(rota: Rota, worker: Worker, duty: Duty) -> Bool {
  rules.is_flagged(worker.person, worker.diary.duties, duty, rota.min_rest, rota.run_limits)
}

// Says what's flagged after the month of `shown`, if anything is.
pub fn report(rota: Rota, shown: Day) -> Text? {
  claim (result is none) == every worker in rota.workers {
    every duty in worker.diary.duties {
      (duty.day.year, duty.day.month) <= (shown.year, shown.month)
        or not is_flagged(rota, worker, duty)
    }
  }

  (count, earliest) = count_and_earliest(rota, shown.year_month().last_day())
  (row, day) = try earliest
  shifts = count.with_noun("later shift is", "later shifts are")
  "{shifts} flagged. First: {rota.workers[row].person.name}, {dates.day_text(day)} {day.year}"
}

spec fn flagged_of(rota: Rota, worker: Worker, last: Date) -> [Duty] {
  worker.diary.duties.filter(duty => last < duty.day and is_flagged(rota, worker, duty))
}

// Whether the cell has one of the workers' flagged shifts, and no other is on an earlier day, or
// above it on the same day. With no cell, they have none.
spec fn is_earliest(cell: (Size, Day)?, rota: Rota, workers: [Worker], last: Date) -> Bool {
  (row, day) = cell else return every worker in workers { flagged_of(rota, worker, last).size == 0 }
  row < workers.size
    and (any duty in flagged_of(rota, workers[row], last) { duty.day == day })
    and every other, worker in workers {
      every duty in flagged_of(rota, worker, last) {
        day < duty.day or (day == duty.day and row <= other)
      }
    }
}

// Returns how many shifts are flagged after `last`, and the row and day of the earliest.
fn count_and_earliest(rota: Rota, last: Date) -> (Int, (Size, Day)?) {
  claim result.0 == rota.workers.sum(worker => flagged_of(rota, worker, last).size)
  claim is_earliest(result.1, rota, rota.workers, last)

  var count = 0, earliest: (Size, Day)? = none
  for row, worker in rota.workers {
    invariant is_earliest(earliest, rota, rota.workers[..row], last)

    duties = flagged_duties(worker.person, worker.diary, last, rota.min_rest, rota.run_limits)
    prove duties == flagged_of(rota, worker, last)
    count += duties.size
    first = duties.min_by(duty => duty.day) else continue
    if earliest is some((_, day)) and day <= first.day { continue }
    earliest = (row, first.day)
  }

  (count, earliest)
}

// Returns one person's flagged shifts after `last`. This goes through the diary once, since
// `rules.flags` goes through it for each shift, and there may be years of them.
fn flagged_duties(
  person: Person,
  diary: Diary,
  last: Date,
  min_rest: Minutes,
  run_limits: RunLimits,
) -> List<Duty> {
  claim result == diary.duties.filter(
    duty => last < duty.day and rules.is_flagged(person, diary.duties, duty, min_rest, run_limits)
  )

  if (diary.duties.last()?.day else last) <= last { return [] }
  per = person.contract.per
  is_by_time = is_in_time_order(diary.duties)
  var found = List<Duty>(), worked = 0
  for at, duty in diary.duties {
    invariant worked
      == if at == 0 {
        0
      } else {
        rules.worked_in_period(diary.duties[..at], per, diary.duties[at - 1].day)
      }

    invariant found == diary.duties[..at].filter(
      done => last < done.day and rules.is_flagged(person, diary.duties, done, min_rest, run_limits)
    )

    if at > 0 and not rules.is_same_period(per, diary.duties[at - 1].day, duty.day) { worked = 0 }
    worked += duty.minutes()
    if duty.day <= last { continue }
    prove worked == rules.worked_in_period(diary.duties[..at + 1], per, duty.day)
    proof later_shifts_add_no_hours(person, diary, at)
    if rules.breaks_leave(person, duty)
        or has_short_rest(diary, at, min_rest, is_by_time)
        or worked > person.contract.minutes
        or Kind.days.is_flagged_at(diary, at, run_limits)
        or Kind.nights.is_flagged_at(diary, at, run_limits) {
      found.push(duty)
    }
  }

  found
}

// Whether the shifts start and end in the order of their days, so that each one's shortest rest is
// with a shift next to it. A long night that outlasts the next day's early spoils that.
spec fn go_by_time(duties: [Duty]) -> Bool {
  every i in 0..duties.size {
    every j in 0..i {
      duties[j].start <= duties[i].start and duties[j].end <= duties[i].end
    }
  }
}

fn is_in_time_order(duties: [Duty]) -> Bool {
  claim if result { go_by_time(duties) }

  for at in 1..duties.size {
    (before, after) = (duties[at - 1], duties[at])
    if after.start < before.start or after.end < before.end { return false }
  }

  true
}

fn has_short_rest(diary: Diary, at: Size, min_rest: Minutes, is_by_time: Bool) -> Bool {
  proved require at < diary.duties.size
  proved require if is_by_time { go_by_time(diary.duties) }
  claim result == not rules.keeps_rest(diary.duties, diary.duties[at], min_rest)

  duty = diary.duties[at]
  closest = if is_by_time {
    diary.duties[max(at - 1, 0)..min(at + 2, diary.duties.size)]
  } else {
    diary.duties
  }

  closest.any(other => other.day != duty.day and rules.rest_between(duty, other) < min_rest)
}

proof fn later_shifts_add_no_hours(person: Person, diary: Diary, at: Size) {
  require at < diary.duties.size
  claim rules.is_over_by(person, diary.duties, diary.duties[at].day)
    == (rules.worked_in_period(diary.duties[..at + 1], person.contract.per, diary.duties[at].day)
      > person.contract.minutes)
}
