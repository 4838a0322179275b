// The unfilled posts on a day, and who could legally fill each.
import ./cover { Post }
import ./dates { Day }
import ./rota { Rota }
import ./rules { Objection }
import ./shifts { Duty, Shift }
import ./staffing { Staffing }

// A shift that's `short` of that many people in one kind of post.
pub data Gap { day: Day, shift: Shift, post: Post, short: Size }

pub spec fn is_gap(rota: Rota, day: Day, gap: Gap) -> Bool {
  gap.day == day
    and gap.post < rota.skills.size
    and gap.short > 0
    and gap.short == staffing.of(rota, day, gap.shift).shortage(gap.post)
}

pub fn on(rota: Rota, day: Day) -> List<Gap> {
  // Every shortage is listed, and nothing else is.
  claim every gap: Gap { result.has(gap) == is_gap(rota, day, gap) }

  var gaps = List<Gap>()
  for at, shift in Shift.all {
    invariant every gap: Gap {
      gaps.has(gap) == (Int(gap.shift) < at and is_gap(rota, day, gap))
    }

    found = staffing.of(rota, day, shift)
    for post in 0..found.needs.size {
      invariant every gap: Gap {
        gaps.has(gap)
          == ((Int(gap.shift) < at or (gap.shift == shift and gap.post < post))
            and is_gap(rota, day, gap))
      }

      short = found.shortage(post)
      if short > 0 { gaps.push(Gap { day, shift, post, short }) }
    }
  }

  gaps
}

// What adding a person to a gap's shift would do.
pub type Effect =
  | fills              // They have the skill, and the gap shrinks.
  | frees_colleague    // They take over another post, whose holder moves into the gap.
  | fills_first(Post)  // They have the skill, but a gap that comes earlier would shrink first.

pub data Suggestion { row: Size, effect: Effect }

spec fn is_qualified(rota: Rota, row: Size, post: Post) -> Bool {
  rota.skills.get(post) is some(skill) and rota.workers[row].person.skills.has(skill)
}

// Whether the gap's shift would be less short of `post` with that person on it.
spec fn would_shrink(rota: Rota, gap: Gap, row: Size, post: Post) -> Bool {
  current = staffing.of(rota, gap.day, gap.shift)
  current.joined_by(row, rota.workers[row].person.skills).shortage(post) < current.shortage(post)
}

spec fn could_fill(rota: Rota, gap: Gap, row: Size) -> Bool {
  rota.may_work(row, rota.timetable.duty(gap.day, gap.shift))
    and (is_qualified(rota, row, gap.post) or would_shrink(rota, gap, row, gap.post))
}

// Whether nobody is on the list of any of the day's shortages.
pub spec fn are_lists_empty(rota: Rota, day: Day) -> Bool {
  every gap: Gap {
    if is_gap(rota, day, gap) {
      every row in 0..rota.workers.size { not could_fill(rota, gap, row) }
    }
  }
}

spec fn Suggestion.is_true(self, rota: Rota, gap: Gap) -> Bool {
  is_skilled = is_qualified(rota, @row, gap.post)
  shrinks = would_shrink(rota, gap, @row, gap.post)
  match @effect {
    :fills => is_skilled and shrinks
    :frees_colleague => not is_skilled and shrinks
    :fills_first(post) =>
      is_skilled and not shrinks and post < gap.post and would_shrink(rota, gap, @row, post)
  }
}

spec fn Suggestion.may_precede(self, other: Suggestion, rota: Rota, day: Day) -> Bool {
  if (@effect is :fills_first(_)) == (other.effect is :fills_first(_)) {
    rota.minutes_to_spare(@row, day) >= rota.minutes_to_spare(other.row, day)
  } else {
    other.effect is :fills_first(_)
  }
}

// Those who'd shrink this very gap come first, and then those with the most hours to spare.
pub fn suggestions(rota: Rota, gap: Gap) -> List<Suggestion> {
  // Nobody is suggested for a shift that would break their leave, rest, hours or a limit on runs.
  claim every suggestion in result {
    suggestion.row < rota.workers.size
      and rota.may_work(suggestion.row, rota.timetable.duty(gap.day, gap.shift))
  }

  // Nobody who could legally work the shift is left out, if they have the skill or would free a
  // colleague who has it.
  claim every row in 0..rota.workers.size {
    if could_fill(rota, gap, row) { result.any(suggestion => suggestion.row == row) }
  }

  // Each of them would do what the list says.
  claim if is_gap(rota, gap.day, gap) {
    every suggestion in result { suggestion.is_true(rota, gap) }
  }

  claim every at in 1..result.size { result[at - 1].may_precede(result[at], rota, gap.day) }

  duty = rota.timetable.duty(gap.day, gap.shift)
  current = staffing.of(rota, gap.day, gap.shift)
  var found = List<Suggestion>()
  for row in 0..rota.workers.size {
    invariant every earlier in 0..row {
      if could_fill(rota, gap, earlier) { found.any(suggestion => suggestion.row == earlier) }
    }

    invariant every suggestion in found {
      suggestion.row < row and if is_gap(rota, gap.day, gap) { suggestion.is_true(rota, gap) }
    }

    if rota.objection(row, duty) is not none { continue }
    if effect_of(rota, current, row, gap.post) is some(effect) {
      found.push(Suggestion { row, effect })
    }
  }

  found.sorted_by(
    each_one => (each_one.effect is :fills_first(_), -rota.minutes_to_spare(each_one.row, gap.day))
  )
}

// Returns none if the person would be no help with that post.
fn effect_of(rota: Rota, current: Staffing, row: Size, post: Post) -> Effect? {
  skills = rota.workers[row].person.skills
  has_skill = skills.has(rota.skills[post])
  joined = current.joined_by(row, skills)
  if joined.shortage(post) < current.shortage(post) {
    return if has_skill { :fills } else { :frees_colleague }
  }

  if not has_skill { return none }
  for earlier in 0..post {
    if joined.shortage(earlier) < current.shortage(earlier) { return :fills_first(earlier) }
  }

  // This is only reached if the gap has already been filled.
  proof cover.a_skill_fills_a_post(
    current.crew, current.needs, current.posts, row, skills, post, joined.posts,
  )
  :fills
}

// Returns the people who have the skill but may not work the shift, each with the reason.
pub fn ruled_out(rota: Rota, gap: Gap) -> List<(Size, Objection)> {
  duty = rota.timetable.duty(gap.day, gap.shift)
  var found = List<(Size, Objection)>()
  for row, worker in rota.workers {
    if not worker.person.skills.has(rota.skills[gap.post]) { continue }
    if rota.objection(row, duty) is some(objection) { found.push((row, objection)) }
  }

  found
}
