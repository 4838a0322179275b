// The shifts that one person works, in every month.
import time { Date }
import ./shifts { Duty }

pub type Diary { pub readonly duties: List<Duty> = [] }
  // The shifts are in order, and there's at most one a day.
  claim every i in 0..@duties.size {
    every j in 0..i { @duties[j].day < @duties[i].day }
  }

pub fn Diary.new() -> Diary { Diary {} }

// Returns where the day's shift is, or where it would go.
fn Diary.position(self, day: Date) -> Size {
  claim result <= @duties.size
  claim every i in 0..@duties.size { (@duties[i].day < day) == (i < result) }

  @duties.partition_point(duty => duty.day < day)
}

pub fn Diary.on(self, day: Date) -> Duty? {
  claim (result is none) == every duty in @duties { duty.day != day }
  claim if result is some(duty) { duty.day == day and @duties.has(duty) }

  if @duties.get(@position(day)) is some(duty) and duty.day == day { duty } else { none }
}

pub fn Diary.clear(edit self, day: Date) {
  claim every duty: Duty {
    @duties.has(duty) == ((old @duties).has(duty) and duty.day != day)
  }

  at = @position(day)
  if at < @duties.size and @duties[at].day == day { _ = @duties.remove(at) }
}

// Replaces any shift that's already on that day.
pub fn Diary.put(edit self, duty: Duty) {
  claim every other: Duty {
    @duties.has(other) == (other == duty or ((old @duties).has(other) and other.day != duty.day))
  }

  claim if every other in old @duties { other.day != duty.day } {
    any at in 0..=(old @duties).size {
      @duties == (old @duties)[..at] + [duty] + (old @duties)[at..]
    }
  }

  at = @position(duty.day)
  if at < @duties.size and @duties[at].day == duty.day {
    @duties[at] = duty
  } else {
    @duties.insert(at, duty)
  }
}

// The order of the days leaves only one way to list some shifts.
pub proof fn same_shifts(a: Diary, b: Diary) {
  require every duty in a.duties { b.duties.has(duty) }
  require every duty in b.duties { a.duties.has(duty) }
  claim a.duties == b.duties
}

pub proof fn one_more_shift(before: Diary, after: Diary, added: Duty) {
  require after.duties.has(added)
  require every duty in before.duties { duty.day != added.day and after.duties.has(duty) }
  require every duty in after.duties { duty == added or before.duties.has(duty) }
  claim any at in 0..=before.duties.size {
    after.duties == before.duties[..at] + [added] + before.duties[at..]
  }

  if after.duties.find(added) is some(at) {
    same_members_sorted(before.duties, after.duties.without(at), (x, y) => x.day < y.day)
  }
}
