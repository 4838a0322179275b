// How well one shift on one day is covered.
import time { Date }
import ./cover { Need, Post, Skills }
import ./rota { Rota, Worker }
import ./rules
import ./shifts { Duty, Shift }

// `needs` has an entry for each of the rota's skills. `crew` and `posts` have one for each person,
// and someone who isn't on the shift brings no skills to it.
pub type Staffing {
  pub readonly head_count: Size,
  pub readonly needs: List<Need>,
  pub readonly crew: List<Skills>,
  pub readonly posts: List<Post?>,
}
  claim cover.is_arrangement(@crew, @needs, @posts)
  claim every other: [Post?] {
    if cover.is_arrangement(@crew, @needs, other) { cover.filled(other) <= cover.filled(@posts) }
  }
  claim cover.favors_earlier_needs(@crew, @needs, @posts)

pub fn of(rota: Rota, day: Date, shift: Shift) -> Staffing {
  claim result.posts.size == rota.workers.size and result.needs.size == rota.skills.size
  claim result.head_count == rota.workers.count(worker => is_present(worker, day, shift))
  claim every post, need in result.needs {
    need.skill == rota.skills[post] and need.count == rota.needed(day, shift, need.skill)
  }

  claim every row, worker in rota.workers {
    result.crew[row] == if is_present(worker, day, shift) { worker.person.skills } else { [] }
  }

  claim every row in 0..rota.workers.size {
    if result.posts[row] is some(post) {
      is_present(rota.workers[row], day, shift)
        and rota.workers[row].person.skills.has(rota.skills[post])
    }
  }

  needs = rota.skills.map(skill => Need { skill, count: rota.needed(day, shift, skill) })
  crew = rota.workers.map(worker => skills_brought(worker, day, shift))
  head_count = rota.workers.count(worker => is_present(worker, day, shift))
  Staffing { head_count, posts: cover.arrange(crew, needs), needs, crew }
}

fn skills_brought(worker: Worker, day: Date, shift: Shift) -> Skills {
  if is_present(worker, day, shift) { worker.person.skills } else { [] }
}

// A shift that's been typed is no cover if the person is on leave, or still on an earlier shift.
fn is_present(worker: Worker, day: Date, shift: Shift) -> Bool {
  claim result == any duty in worker.diary.duties {
    duty.day == day
      and duty.shift == shift
      and rules.keeps_leave(worker.person, duty)
      and every earlier in worker.diary.duties {
        if earlier.day < day { earlier.end <= duty.start or duty.end <= earlier.start }
      }
  }

  duty = worker.diary.on(day) else return false
  duty.shift == shift
    and not rules.breaks_leave(worker.person, duty)
    and not worker.diary.duties.any(other => other.day < day and duty.overlaps(other))
}

// Nobody is present on two shifts that share a minute, so nobody holds a post on both.
pub proof fn one_shift_at_a_time(worker: Worker, first: (Date, Shift), second: (Date, Shift)) {
  require first != second
  claim if is_present(worker, first.0, first.1) and is_present(worker, second.0, second.1) {
    worker.diary.on(first.0) is some(a)
      and worker.diary.on(second.0) is some(b)
      and (a.end <= b.start or b.end <= a.start)
  }
}

// Returns how many posts of this kind are unfilled.
pub fn Staffing.shortage(self, post: Post) -> Size {
  claim result + @posts.count(held => held == post) == @needs[post].count

  @needs[post].count - cover.holders(@posts, post)
}

pub fn Staffing.is_short(self) -> Bool {
  claim result == not cover.is_full_before(@needs, @posts, @needs.size)

  // No shortage is shown if the people on the shift could cover it between them.
  claim every other: [Post?] {
    if cover.is_arrangement(@crew, @needs, other)
        and cover.is_full_before(@needs, other, @needs.size) {
      not result
    }
  } by {
    cover.filled_reaches_needs(@crew, @needs, other, @needs.size)
  }

  proof cover.filled_reaches_needs(@crew, @needs, @posts, @needs.size)
  @needs.sum(need => need.count) > @filled()
}

pub fn Staffing.filled(self) -> Size { @posts.count(held => held is not none) }

// Returns the cover as it would be if someone with these skills joined the shift in `row`.
pub fn Staffing.joined_by(self, row: Size, skills: Skills) -> Staffing {
  claim result.needs == @needs and result.crew == @crew.with_item_at(row, skills)

  var crew = @crew
  crew[row] = skills
  Staffing { head_count: @head_count + 1, posts: cover.arrange(crew, @needs), needs: @needs, crew }
}

// `joined_by` foretells just what happens when someone is given a shift that they may work.
pub proof fn giving_a_legal_shift_joins_its_crew(before: Rota, after: Rota, row: Size, duty: Duty) {
  require before.may_work(row, duty), after.adds(before, row, duty)
  claim if of(before, duty.day, duty.shift) returns was
      and of(after, duty.day, duty.shift) returns now
      and was.joined_by(row, before.workers[row].person.skills) returns foretold {
    now.needs == foretold.needs and now.posts == foretold.posts
  }

  rota.only_one_diary_grows(before, after, row, duty)
  if of(before, duty.day, duty.shift) returns was
      and of(after, duty.day, duty.shift) returns now
      and was.joined_by(row, before.workers[row].person.skills) returns foretold {
    prove every other in 0..after.workers.size {
      if other != row { after.workers[other] == before.workers[other] }
    }

    prove now.crew[row] == foretold.crew[row]
    prove now.crew == foretold.crew
    prove now.needs == foretold.needs
  }
}
