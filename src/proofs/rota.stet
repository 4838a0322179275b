// The lemmas about changes to a rota.
part of rota

proof fn first_change_comes_first(first: Change, rest: [Change]) {
  claim every row: Int, day: Date, before: Shift? {
    cell_after([first] + rest, row, day, before) == cell_after(
      rest,
      row,
      day,
      if first.row == row and first.day == day { first.shift } else { before },
    )
  }

  if rest.size > 0 { first_change_comes_first(first, rest[..rest.size - 1]) }
}

proof fn giving_a_legal_shift_does_no_harm(before: Rota, after: Rota, row: Size, duty: Duty) {
  require before.may_work(row, duty), after.adds(before, row, duty)
  claim after.does_no_harm(before)

  only_one_diary_grows(before, after, row, duty)
  (was, now) = (before.schedule_of(before.workers[row]), after.schedule_of(after.workers[row]))
  prove every at in 0..=was.diary.duties.size {
    if now.diary.duties == was.diary.duties[..at] + [duty] + was.diary.duties[at..] {
      every other in now.diary.duties {
        now.is_lawful(other) or (was.diary.duties.has(other) and not was.is_lawful(other))
      }
    }
  } by {
    rules.a_legal_shift_does_no_harm(was, now, duty, at)
  }
}

// A diary is fixed by the codes in its cells.
pub proof fn only_one_diary_grows(before: Rota, after: Rota, row: Size, duty: Duty) {
  require before.may_work(row, duty), after.adds(before, row, duty)
  claim every other in 0..after.workers.size {
    if other != row {
      after.workers[other].diary.duties == before.workers[other].diary.duties
    }
  } by {
    shifts_carry_over(before, after, other)
    shifts_carry_over(after, before, other)
    diary.same_shifts(before.workers[other].diary, after.workers[other].diary)
  }

  claim any at in 0..=before.workers[row].diary.duties.size {
    duties = before.workers[row].diary.duties
    after.workers[row].diary.duties == duties[..at] + [duty] + duties[at..]
  }

  shifts_carry_over(before, after, row)
  shifts_carry_over(after, before, row)
  diary.one_more_shift(before.workers[row].diary, after.workers[row].diary, duty)
}

// The same code in the same cell is the same shift, to the minute.
proof fn shifts_carry_over(from: Rota, to: Rota, row: Size) {
  require identical(from.timetable, to.timetable), row < from.workers.size, row < to.workers.size
  claim every duty in from.workers[row].diary.duties {
    from.shift_on(row, duty.day) == duty.shift
      and if to.shift_on(row, duty.day) == duty.shift { to.workers[row].diary.duties.has(duty) }
  }
}

pub proof fn no_harm_in_two_steps(first: Rota, second: Rota, third: Rota) {
  require second.does_no_harm(first), third.does_no_harm(second)
  claim third.does_no_harm(first)
}
