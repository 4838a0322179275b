// Finds the flagged shifts in the months after the one that's on the screen.
import time { Date }
import ./dates { Day }
import ./rota { Rota }
import ./rules
import ./shifts { Duty }

// How many there are, and the cell of the earliest.
data Flagged { count: Int, row: Size, day: Day }

// Says what's flagged after the month of `shown`, if anything is.
pub fn report(rota: Rota, shown: Day) -> Text? {
  Flagged { count, row, day } = try flagged_after(rota, shown.year_month().last_day())
  shifts = count.with_noun("later shift is", "later shifts are")
  "{shifts} flagged. First: {rota.workers[row].person.name}, {dates.day_text(day)} {day.year}"
}

fn flagged_after(rota: Rota, last: Date) -> Flagged? {
  var count = 0, earliest: (Size, Day)? = none
  for row in 0..rota.workers.size {
    duties = flagged_on_row(rota, row, last)
    count += duties.size
    first = duties.first() else continue
    if earliest is some((_, day)) and day <= first.day { continue }
    earliest = (row, first.day)
  }

  (row, day) = try earliest
  Flagged { count, row, day }
}

fn flagged_on_row(rota: Rota, row: Size, last: Date) -> List<Duty> {
  worker = rota.workers[row]
  rules.flagged_after(worker.person, worker.diary.duties, last, rota.min_rest, rota.run_limits)
}
