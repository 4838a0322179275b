// Who works which shift. A rota has no ends: a month is only the part of it that's on the screen,
// so the rules see the months on either side without any special case.
import time { Date }
import ./dates { Day }
import ./diary { Diary }
import ./shifts { Shift, Timetable }
import ./staff { Person }

// What the supervisor loads.
pub data Workplace { people: List<Person>, timetable: Timetable }

pub data Worker { person: Person, diary: Diary }

// A person is known by their position in `workers`, which is their row on the screen.
pub type Rota { pub readonly workers: List<Worker>, pub readonly timetable: Timetable }

pub fn Rota.new(workplace: Workplace) -> Rota {
  Rota {
    workers: workplace.people.map(person => Worker { person, diary: Diary.new() }),
    timetable: workplace.timetable,
  }
}

pub fn Rota.shift_on(self, row: Size, day: Date) -> Shift? { @workers[row].diary.on(day)?.shift }

// A shift of none is a day off.
pub fn Rota.set(edit self, row: Size, day: Day, shift: Shift?) {
  edit diary = @workers[row].diary
  if shift is some(chosen) { diary.put(@timetable.duty(day, chosen)) } else { diary.clear(day) }
}
