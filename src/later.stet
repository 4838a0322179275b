// Finds the flagged shifts in the months after the one that's on the screen.
import time { Date }
import ./dates { Day }
import ./rota { Rota, Worker }
import ./rules { Schedule }
import ./runs { Kind }
import ./shifts { Duty }

// Says what's flagged after the month of `shown`, if anything is.
pub fn report(rota: Rota, shown: Day) -> Text? {
  claim (result is none) == every worker in rota.workers {
    every duty in worker.diary.duties {
      (duty.day.year, duty.day.month) <= (shown.year, shown.month)
        or not rota.schedule_of(worker).is_flagged(duty)
    }
  }

  (count, earliest) = count_and_earliest(rota, shown.year_month().last_day())
  (row, day) = try earliest
  shifts = count.with_noun("later shift is", "later shifts are")
  "{shifts} flagged. First: {rota.workers[row].person.name}, {dates.day_text(day)} {day.year}"
}

spec fn flagged_of(rota: Rota, worker: Worker, last: Date) -> [Duty] {
  worker.diary.duties.filter(duty => last < duty.day and rota.schedule_of(worker).is_flagged(duty))
}

// Whether the cell has one of the workers' flagged shifts, and no other is on an earlier day, or
// above it on the same day. With no cell, they have none.
spec fn is_earliest(cell: (Size, Day)?, rota: Rota, workers: [Worker], last: Date) -> Bool {
  (row, day) = cell else return every worker in workers { flagged_of(rota, worker, last).size == 0 }
  row < workers.size
    and (any duty in flagged_of(rota, workers[row], last) { duty.day == day })
    and every other, worker in workers {
      every duty in flagged_of(rota, worker, last) {
        day < duty.day or (day == duty.day and row <= other)
      }
    }
}

// Returns how many shifts are flagged after `last`, and the row and day of the earliest.
fn count_and_earliest(rota: Rota, last: Date) -> (Int, (Size, Day)?) {
  claim result.0 == rota.workers.sum(worker => flagged_of(rota, worker, last).size)
  claim is_earliest(result.1, rota, rota.workers, last)

  var count = 0, earliest: (Size, Day)? = none
  for row, worker in rota.workers {
    invariant is_earliest(earliest, rota, rota.workers[..row], last)

    duties = flagged_duties(rota.schedule_of(worker), last)
    prove duties == flagged_of(rota, worker, last)
    count += duties.size
    first = duties.min_by(duty => duty.day) else continue
    if earliest is some((_, day)) and day <= first.day { continue }
    earliest = (row, first.day)
  }

  (count, earliest)
}

// Returns one person's flagged shifts after `last`. This goes through the diary once, since
// `Schedule.flags` goes through it for each shift, and there may be years of them.
fn flagged_duties(schedule: Schedule, last: Date) -> List<Duty> {
  claim result
    == schedule.diary.duties.filter(duty => last < duty.day and schedule.is_flagged(duty))

  duties = schedule.diary.duties
  if (duties.last()?.day else last) <= last { return [] }
  per = schedule.person.contract.per
  is_by_time = is_in_time_order(duties)
  var found = List<Duty>(), worked = 0
  for at, duty in duties {
    invariant worked
      == if at == 0 {
        0
      } else {
        rules.worked_in_period(duties[..at], per, duties[at - 1].day)
      }

    invariant found == duties[..at].filter(done => last < done.day and schedule.is_flagged(done))

    if at > 0 and not rules.is_same_period(per, duties[at - 1].day, duty.day) { worked = 0 }
    worked += duty.minutes()
    if duty.day <= last { continue }
    prove worked == rules.worked_in_period(duties[..at + 1], per, duty.day)
    proof later_shifts_add_no_hours(schedule, at)
    if rules.breaks_leave(schedule.person, duty)
        or has_short_rest(schedule, at, is_by_time)
        or worked > schedule.person.contract.minutes
        or Kind.days.is_flagged_at(schedule.diary, at, schedule.run_limits)
        or Kind.nights.is_flagged_at(schedule.diary, at, schedule.run_limits) {
      found.push(duty)
    }
  }

  found
}

// Whether the shifts start and end in the order of their days, so that each one's shortest rest is
// with a shift next to it. A long night that outlasts the next day's early spoils that.
spec fn go_by_time(duties: [Duty]) -> Bool {
  every i in 0..duties.size {
    every j in 0..i {
      duties[j].start <= duties[i].start and duties[j].end <= duties[i].end
    }
  }
}

fn is_in_time_order(duties: [Duty]) -> Bool {
  claim if result { go_by_time(duties) }

  for at in 1..duties.size {
    (before, after) = (duties[at - 1], duties[at])
    if after.start < before.start or after.end < before.end { return false }
  }

  true
}

fn has_short_rest(schedule: Schedule, at: Size, is_by_time: Bool) -> Bool {
  proved require at < schedule.diary.duties.size
  proved require if is_by_time { go_by_time(schedule.diary.duties) }
  claim result
    == not rules.keeps_rest(schedule.diary.duties, schedule.diary.duties[at], schedule.min_rest)

  duties = schedule.diary.duties
  duty = duties[at]
  closest = if is_by_time { duties[max(at - 1, 0)..min(at + 2, duties.size)] } else { duties }
  closest.any(
    other => other.day != duty.day and rules.rest_between(duty, other) < schedule.min_rest
  )
}

proof fn later_shifts_add_no_hours(schedule: Schedule, at: Size) {
  require at < schedule.diary.duties.size

  spec duties = schedule.diary.duties
  spec contract = schedule.person.contract
  claim rules.is_over_by(schedule.person, duties, duties[at].day)
    == (rules.worked_in_period(duties[..at + 1], contract.per, duties[at].day) > contract.minutes)
}
