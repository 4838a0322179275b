// The unfilled posts on a day, and who could legally fill each.
import ./cover { Post }
import ./dates { Day }
import ./rota { Rota }
import ./rules { Objection }
import ./shifts { Duty, Shift }
import ./staffing { Staffing }

// A shift that's `short` of that many people in one kind of post.
pub data Gap { day: Day, shift: Shift, post: Post, short: Size }

pub spec fn is_gap(rota: Rota, day: Day, gap: Gap) -> Bool {
  gap.day == day
    and gap.post < rota.skills.size
    and gap.short > 0
    and gap.short == staffing.of(rota, day, gap.shift).shortage(gap.post)
}

pub fn on(rota: Rota, day: Day) -> List<Gap> {
  // Every shortage is listed, and nothing else is.
  claim every gap: Gap { result.has(gap) == is_gap(rota, day, gap) }

  var gaps = List<Gap>()
  for at, shift in Shift.all {
    invariant every gap: Gap {
      gaps.has(gap) == (Int(gap.shift) < at and is_gap(rota, day, gap))
    }

    found = staffing.of(rota, day, shift)
    for post in 0..found.needs.size {
      invariant every gap: Gap {
        gaps.has(gap)
          == ((Int(gap.shift) < at or (gap.shift == shift and gap.post < post))
            and is_gap(rota, day, gap))
      }

      short = found.shortage(post)
      if short > 0 { gaps.push(Gap { day, shift, post, short }) }
    }
  }

  gaps
}

// What adding a person to a gap's shift would do.
pub type Effect =
  | fills              // They have the skill, and the gap shrinks.
  | frees_colleague    // They take over another post, whose holder moves into the gap.
  | fills_first(Post)  // They have the skill, but a gap that comes earlier would shrink first.

pub data Suggestion { row: Size, effect: Effect }

spec fn is_qualified(rota: Rota, duty: Duty, post: Post, row: Int) -> Bool {
  rota.may_work(row, duty)
    and rota.skills.get(post) is some(skill)
    and rota.workers[row].person.skills.has(skill)
}

// Those who'd shrink this very gap come first, and then those with the most hours to spare.
pub fn suggestions(rota: Rota, gap: Gap) -> List<Suggestion> {
  // Nobody is suggested for a shift that would break their leave, rest or hours limit.
  claim every suggestion in result {
    suggestion.row < rota.workers.size
      and rota.may_work(suggestion.row, rota.timetable.duty(gap.day, gap.shift))
  }

  // Nobody with the skill who could legally work the shift is left out.
  claim every row in 0..rota.workers.size {
    if is_qualified(rota, rota.timetable.duty(gap.day, gap.shift), gap.post, row) {
      result.any(suggestion => suggestion.row == row)
    }
  }

  duty = rota.timetable.duty(gap.day, gap.shift)
  current = staffing.of(rota, gap.day, gap.shift)
  var found = List<Suggestion>()
  for row in 0..rota.workers.size {
    invariant every earlier in 0..row {
      if is_qualified(rota, duty, gap.post, earlier) {
        found.any(suggestion => suggestion.row == earlier)
      }
    }

    if rota.objection(row, duty) is not none { continue }
    if effect_of(rota, current, row, gap.post) is some(effect) {
      found.push(Suggestion { row, effect })
    }
  }

  found.sorted_by(
    each_one => (each_one.effect is :fills_first(_), -rota.minutes_to_spare(each_one.row, gap.day))
  )
}

// Returns none if the person would be no help with that post.
fn effect_of(rota: Rota, current: Staffing, row: Size, post: Post) -> Effect? {
  claim if rota.workers[row].person.skills.has(rota.skills[post]) { result is not none }

  skills = rota.workers[row].person.skills
  gained = current.gain_from(row, skills)
  if not skills.has(rota.skills[post]) {
    return if gained == post { :frees_colleague } else { none }
  }

  if gained is some(other) and other != post { :fills_first(other) } else { :fills }
}

// Returns the people who have the skill but may not work the shift, each with the reason.
pub fn ruled_out(rota: Rota, gap: Gap) -> List<(Size, Objection)> {
  duty = rota.timetable.duty(gap.day, gap.shift)
  var found = List<(Size, Objection)>()
  for row, worker in rota.workers {
    if not worker.person.skills.has(rota.skills[gap.post]) { continue }
    if rota.objection(row, duty) is some(objection) { found.push((row, objection)) }
  }

  found
}
