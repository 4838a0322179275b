// The lemmas about changes to a rota.
part of rota

proof fn first_change_comes_first(first: Change, rest: [Change]) {
  claim every row: Int, day: Date, before: Shift? {
    cell_after([first] + rest, row, day, before) == cell_after(
      rest,
      row,
      day,
      if first.row == row and first.day == day { first.shift } else { before },
    )
  }

  if rest.size > 0 { first_change_comes_first(first, rest[..rest.size - 1]) }
}

// A diary is fixed by the codes in its cells. So the person's has one more shift, which the rules
// allow, and everyone else's is the same.
pub proof fn giving_a_legal_shift_does_no_harm(before: Rota, after: Rota, row: Size, duty: Duty) {
  require after.has_workplace_of(before), after.min_rest == before.min_rest
  require before.may_work(row, duty), after.workers[row].diary.duties.has(duty)
  require after.follows(before, [Change { row, day: duty.day, shift: duty.shift }])
  claim after.does_no_harm(before)

  prove every anyone in 0..after.workers.size {
    if anyone != row {
      after.workers[anyone].diary.duties == before.workers[anyone].diary.duties
    }
  } by {
    shifts_carry_over(before, after, anyone)
    shifts_carry_over(after, before, anyone)
    diary.same_shifts(before.workers[anyone].diary, after.workers[anyone].diary)
  }

  worker = before.workers[row]
  shifts_carry_over(before, after, row)
  shifts_carry_over(after, before, row)
  diary.one_more_shift(worker.diary, after.workers[row].diary, duty)
  prove every at in 0..=worker.diary.duties.size {
    if before.is_lawful(row) {
      rules.is_lawful(
        worker.person,
        worker.diary.duties[..at] + [duty] + worker.diary.duties[at..],
        before.min_rest,
      )
    }
  } by {
    rules.a_legal_shift_does_no_harm(worker.person, worker.diary.duties, duty, at, before.min_rest)
  }
}

// The same code in the same cell is the same shift, to the minute.
proof fn shifts_carry_over(from: Rota, to: Rota, row: Size) {
  require identical(from.timetable, to.timetable), row < from.workers.size, row < to.workers.size
  claim every duty in from.workers[row].diary.duties {
    from.shift_on(row, duty.day) == duty.shift
      and if to.shift_on(row, duty.day) == duty.shift { to.workers[row].diary.duties.has(duty) }
  }
}
