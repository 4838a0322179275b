// Who works which shift. A rota has no ends: a month is only the part of it that's on the screen,
// so the rules see the months on either side without any special case.
part proofs/rota

import time { Date }
import ./dates { Day }
import ./diary { Diary }
import ./hours { Minutes }
import ./rules { Flags, Objection, Schedule }
import ./runs { RunLimits }
import ./shifts { Duty, Shift, Timetable }
import ./staff { Leave, Person }

// The people with a skill that a shift needs on one day of the week, where Monday is 1.
pub data Requirement { shift: Shift, skill: Text, weekday: Int, count: u16 }

// What the supervisor loads.
pub data Workplace { people: List<Person>, timetable: Timetable, requirements: List<Requirement> }

pub data Worker { person: Person, diary: Diary }

const usual_min_rest = 11 * 60

// A person is known by their position in `workers`, which is their row on the screen.
pub type Rota {
  pub readonly workers: List<Worker>,
  pub readonly timetable: Timetable,
  requirements: List<Requirement>,

  // The skills that are ever required, in the order that their posts are filled.
  pub readonly skills: List<Text>,
  pub min_rest: Minutes = usual_min_rest,
  pub run_limits: RunLimits = RunLimits {},
}
  // Each shift in a diary has the times that the timetable gives for its day.
  claim every worker in @workers {
    every duty in worker.diary.duties { duty == @timetable.duty(duty.day, duty.shift) }
  }

  // Each skill that's required has one line in the footer.
  claim every requirement in @requirements { @skills.has(requirement.skill) }
  claim every i in 0..@skills.size {
    every j in 0..i { @skills[j] != @skills[i] }
  }

pub fn Rota.new(workplace: Workplace) -> Rota {
  claim result.workers.map(worker => worker.person) == workplace.people
  claim identical(result.timetable, workplace.timetable)
  claim result.requirements == workplace.requirements

  var skills = List<Text>()
  for requirement in workplace.requirements { skills.push_unique(requirement.skill) }
  Rota {
    workers: workplace.people.map(person => Worker { person, diary: Diary.new() }),
    timetable: workplace.timetable,
    requirements: workplace.requirements,
    skills,
  }
}

spec fn Requirement.is_for(self, day: Date, shift: Shift, skill: Str) -> Bool {
  @shift == shift and @weekday == day.weekday() and @skill == skill
}

pub fn Rota.needed(self, day: Date, shift: Shift, skill: Str) -> Size {
  claim if @requirements.any(listed => listed.is_for(day, shift, skill)) {
    @requirements.any(listed => listed.is_for(day, shift, skill) and listed.count == result)
  } else {
    result == 0
  }

  weekday = day.weekday()
  found = @requirements.first_where(
    it => it.shift == shift and it.weekday == weekday and it.skill == skill
  )
  found?.count else 0
}

// Returns the skills that someone has and no requirement names, each with the names of who has it.
pub fn Rota.unnamed_skills(self) -> Map<Text, List<Text>> {
  var holders = Map<Text, List<Text>>()
  for worker in @workers {
    for skill in worker.person.skills {
      if not @skills.has(skill) { holders.get_or_insert(skill, []).push(worker.person.name) }
    }
  }

  holders
}

// Returns the skills that some shift needs and nobody has.
pub fn Rota.missing_skills(self) -> List<Text> {
  @skills.filter(
    skill => @requirements.any(listed => listed.skill == skill and listed.count > 0)
      and not @workers.any(worker => worker.person.skills.has(skill))
  )
}

pub fn Rota.shift_on(self, row: Size, day: Date) -> Shift? { @workers[row].diary.on(day)?.shift }

// Whether all that was loaded is the same: the people, the times and the cover that's needed.
pub spec fn Rota.has_workplace_of(self, other: Rota) -> Bool {
  identical(self, Rota { ..other, workers: @workers, min_rest: @min_rest, run_limits: @run_limits })
    and @workers.size == other.workers.size
    and every row in 0..@workers.size { @workers[row].person == other.workers[row].person }
}

// Whether all that's set from the keys is the same.
pub spec fn Rota.has_limits_of(self, other: Rota) -> Bool {
  @min_rest == other.min_rest and @run_limits == other.run_limits
}

// Whether this is `before` with each row's leave replaced, and with nothing else changed.
pub spec fn Rota.has_leave(self, before: Rota, leave: [List<Leave>]) -> Bool {
  identical(self, Rota { ..before, workers: @workers })
    and @workers.size == before.workers.size == leave.size
    and every row in 0..@workers.size {
      @workers[row].person == Person { ..before.workers[row].person, leave: leave[row] }
        and @workers[row].diary == before.workers[row].diary
    }
}

pub fn Rota.set_leave(edit self, leave: [List<Leave>]) {
  require leave.size == @workers.size
  claim @has_leave(old self, leave)

  for row in 0..@workers.size { @workers[row].person.leave = leave[row] }
}

// A shift of none is a day off.
pub fn Rota.set(edit self, row: Size, day: Day, shift: Shift?) {
  claim @has_workplace_of(old self) and @has_limits_of(old self)

  // That cell gets the shift, and every other is left alone.
  claim every other_row in 0..@workers.size {
    every date: Date {
      @shift_on(other_row, date)
        == if other_row == row and date == day {
          shift
        } else {
          (old self).shift_on(other_row, date)
        }
    }
  }

  edit diary = @workers[row].diary
  if shift is some(chosen) { diary.put(@timetable.duty(day, chosen)) } else { diary.clear(day) }
}

pub data Change { row: Size, day: Day, shift: Shift? }

// What a cell that held `before` holds after the changes. The last one that names it decides.
pub spec fn cell_after(changes: [Change], row: Int, day: Date, before: Shift?) -> Shift? {
  claim result == before or any change in changes { change.row == row and change.day == day }

  last = changes.last() else return before
  if last.row == row and last.day == day { return last.shift }
  cell_after(changes[..changes.size - 1], row, day, before)
}

// Whether the cells are exactly those of `before` with the changes made.
pub spec fn Rota.follows(self, before: Rota, changes: [Change]) -> Bool {
  @workers.size == before.workers.size and every row in 0..@workers.size {
    every day: Date {
      @shift_on(row, day) == cell_after(changes, row, day, before.shift_on(row, day))
    }
  }
}

// Makes the changes, and returns those that would undo them. A cell that's the same needs none.
pub fn Rota.apply(edit self, changes: [Change]) -> List<Change> {
  claim @has_workplace_of(old self) and @has_limits_of(old self)
  claim @follows(old self, changes)
  claim (old self).follows(self, result)

  var undo = List<Change>()
  for at, change in changes {
    invariant @follows(old self, changes[..at])
    invariant (old self).follows(self, undo.reversed())

    before = @shift_on(change.row, change.day)
    if before != change.shift {
      back = Change { ..change, shift: before }
      proof first_change_comes_first(back, undo.reversed())
      prove (undo + [back]).reversed() == [back] + undo.reversed()
      undo.push(back)
    }

    @set(change.row, change.day, change.shift)
  }

  undo.reversed()
}

pub fn Rota.schedule_of(self, worker: Worker) -> Schedule {
  // The claims on the rules use this too, so it has to be right.
  claim result.person == worker.person and result.diary == worker.diary
  claim result.min_rest == @min_rest and result.run_limits == @run_limits

  Schedule {
    person: worker.person,
    diary: worker.diary,
    min_rest: @min_rest,
    run_limits: @run_limits,
  }
}

// Returns none on a day off.
pub fn Rota.flags_on(self, row: Size, day: Date) -> Flags? {
  claim (result is none) == (@shift_on(row, day) is none)
  claim every duty in @workers[row].diary.duties {
    if duty.day == day {
      result is some(flags) and flags.are_right(@schedule_of(@workers[row]), duty)
    }
  }

  worker = @workers[row]
  @schedule_of(worker).flags(try worker.diary.on(day))
}

// Returns the time that a person works in their contract's week or month that has `day`.
pub fn Rota.minutes_worked(self, row: Size, day: Date) -> Minutes {
  worker = @workers[row]
  rules.minutes_worked(worker.diary.duties, worker.person.contract.per, day)
}

// This is negative for someone who's over their limit.
pub fn Rota.minutes_to_spare(self, row: Size, day: Date) -> Int {
  spec contract = @workers[row].person.contract
  claim result
    == contract.minutes - rules.worked_in_period(@workers[row].diary.duties, contract.per, day)

  @workers[row].person.contract.minutes - @minutes_worked(row, day)
}

pub spec fn Rota.may_work(self, row: Int, duty: Duty) -> Bool {
  0 <= row < @workers.size and @schedule_of(@workers[row]).is_legal(duty)
}

pub fn Rota.objection(self, row: Size, duty: Duty) -> Objection? {
  claim (result is none) == @may_work(row, duty)

  @schedule_of(@workers[row]).objection(duty)
}

// Gives someone a shift, and returns the change that would undo that.
pub fn Rota.give(edit self, row: Size, day: Day, shift: Shift) -> Change {
  claim result == Change { row, day, shift: (old self).shift_on(row, day) }

  // If they may work it, no shift that was within the rules is put outside them.
  claim if (old self).may_work(row, (old self).timetable.duty(day, shift)) {
    @adds(old self, row, (old self).timetable.duty(day, shift)) and @does_no_harm(old self)
  }

  spec before = self
  undo = Change { row, day, shift: @shift_on(row, day) }
  @set(row, day, shift)
  prove every given in @workers[row].diary.duties {
    if given.day == day and before.may_work(row, given) { @does_no_harm(before) }
  } by {
    giving_a_legal_shift_does_no_harm(before, self, row, given)
  }

  undo
}

// Whether this is `before` with one more shift on one person's row.
pub spec fn Rota.adds(self, before: Rota, row: Size, duty: Duty) -> Bool {
  @has_workplace_of(before)
    and @has_limits_of(before)
    and row < @workers.size
    and @workers[row].diary.duties.has(duty)
    and @follows(before, [Change { row, day: duty.day, shift: duty.shift }])
}

// Whether every shift respects every rule, except those that were already there and broke one.
pub spec fn Rota.does_no_harm(self, before: Rota) -> Bool {
  @workers.size == before.workers.size and every row in 0..@workers.size {
    every duty in @workers[row].diary.duties {
      @is_lawful(row, duty)
        or (before.workers[row].diary.duties.has(duty) and not before.is_lawful(row, duty))
    }
  }
}

spec fn Rota.is_lawful(self, row: Int, duty: Duty) -> Bool {
  0 <= row < @workers.size and @schedule_of(@workers[row]).is_lawful(duty)
}
