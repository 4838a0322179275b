// Who works which shift. A rota has no ends: a month is only the part of it that's on the screen,
// so the rules see the months on either side without any special case.
import time { Date }
import ./dates { Day }
import ./diary { Diary }
import ./hours { Minutes }
import ./rules { Flags }
import ./shifts { Shift, Timetable }
import ./staff { Person }

// What the supervisor loads.
pub data Workplace { people: List<Person>, timetable: Timetable }

pub data Worker { person: Person, diary: Diary }

const usual_min_rest = 11 * 60

// A person is known by their position in `workers`, which is their row on the screen.
pub type Rota {
  pub readonly workers: List<Worker>,
  pub readonly timetable: Timetable,
  pub min_rest: Minutes = usual_min_rest,
}

pub fn Rota.new(workplace: Workplace) -> Rota {
  Rota {
    workers: workplace.people.map(person => Worker { person, diary: Diary.new() }),
    timetable: workplace.timetable,
  }
}

pub fn Rota.shift_on(self, row: Size, day: Date) -> Shift? { @workers[row].diary.on(day)?.shift }

// A shift of none is a day off.
pub fn Rota.set(edit self, row: Size, day: Day, shift: Shift?) {
  edit diary = @workers[row].diary
  if shift is some(chosen) { diary.put(@timetable.duty(day, chosen)) } else { diary.clear(day) }
}

// Returns none on a day off.
pub fn Rota.flags_on(self, row: Size, day: Date) -> Flags? {
  worker = @workers[row]
  rules.flags(worker.person, worker.diary.duties, try worker.diary.on(day), @min_rest)
}

// Returns the time that a person works in their contract's week or month that has `day`.
pub fn Rota.minutes_worked(self, row: Size, day: Date) -> Minutes {
  worker = @workers[row]
  rules.minutes_worked(worker.diary.duties, worker.person.contract.per, day)
}
