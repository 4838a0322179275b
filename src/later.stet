// Finds the flagged shifts in the months after the one that's on the screen.
import time { Date }
import ./dates { Day }
import ./rota { Rota, Worker }
import ./rules
import ./shifts { Duty }

spec fn is_flagged(rota: Rota, worker: Worker, duty: Duty) -> Bool {
  rules.is_flagged(worker.person, worker.diary.duties, duty, rota.min_rest, rota.run_limits)
}

// Says what's flagged after the month of `shown`, if anything is.
pub fn report(rota: Rota, shown: Day) -> Text? {
  claim (result is none) == every worker in rota.workers {
    every duty in worker.diary.duties {
      (duty.day.year, duty.day.month) <= (shown.year, shown.month)
        or not is_flagged(rota, worker, duty)
    }
  }

  (count, earliest) = flagged_after(rota, shown.year_month().last_day())
  (row, day) = try earliest
  shifts = count.with_noun("later shift is", "later shifts are")
  "{shifts} flagged. First: {rota.workers[row].person.name}, {dates.day_text(day)} {day.year}"
}

spec fn flagged_of(rota: Rota, worker: Worker, last: Date) -> [Duty] {
  worker.diary.duties.filter(duty => last < duty.day and is_flagged(rota, worker, duty))
}

// Whether the cell has one of the workers' flagged shifts, and no other is on an earlier day, or
// above it on the same day. With no cell, they have none.
spec fn is_earliest(cell: (Size, Day)?, rota: Rota, workers: [Worker], last: Date) -> Bool {
  (row, day) = cell else return every worker in workers { flagged_of(rota, worker, last).size == 0 }
  row < workers.size
    and (any duty in flagged_of(rota, workers[row], last) { duty.day == day })
    and every other, worker in workers {
      every duty in flagged_of(rota, worker, last) {
        day < duty.day or (day == duty.day and row <= other)
      }
    }
}

// Returns how many shifts are flagged after `last`, and the row and day of the earliest.
fn flagged_after(rota: Rota, last: Date) -> (Int, (Size, Day)?) {
  claim result.0 == rota.workers.sum(worker => flagged_of(rota, worker, last).size)
  claim is_earliest(result.1, rota, rota.workers, last)

  var count = 0, earliest: (Size, Day)? = none
  for row, worker in rota.workers {
    invariant is_earliest(earliest, rota, rota.workers[..row], last)

    duties = rules.flagged_after(worker.person, worker.diary, last, rota.min_rest, rota.run_limits)
    prove duties == flagged_of(rota, worker, last)
    count += duties.size
    first = duties.min_by(duty => duty.day) else continue
    if earliest is some((_, day)) and day <= first.day { continue }
    earliest = (row, first.day)
  }

  (count, earliest)
}
