// How far one person's month is from what a fill aims for, once the posts are filled.
import ./draft { Draft }
import ./rota { Rota }
import ./shifts { Shift }

// The weights follow the order of the aims. Squares make two small faults better than a large one.
const hours_weight = 60.0
const nights_weight = 1.2
const weekends_weight = 1.0
const no_free_weekend = 8.0
const lone_day = 1.5
const block = 0.3

// Hours are measured in shifts of about this length, so that the weights can be compared.
const usual_shift_minutes = 480.0

pub type Fairness {
  // Each person's contracted hours for the month, and the part of them that's worked on average.
  contracted: List<F64>,
  usual_share: F64,

  // The part of all posts that's at night, and at a weekend.
  night_share: F64,
  weekend_share: F64,
  is_weekend: List<Bool>,
}

// `month` should have had its posts handed out, since that says how much work there is to share.
pub fn Fairness.new(rota: Rota, month: Draft) -> Fairness {
  is_weekend = month.days.map(day => day.weekday() >= 6)
  var posts = 0, at_night = 0, at_weekends = 0
  for at, day in month.days {
    for shift in Shift.all {
      needed = rota.skills.sum(skill => rota.needed(day, shift, skill))
      posts += needed
      if shift is :night { at_night += needed }
      if is_weekend[at] { at_weekends += needed }
    }
  }

  var contracted = List<F64>(), all_worked = 0.0, all_contracted = 0.0
  for row, worker in rota.workers {
    contract = worker.person.contract
    periods = if contract.per is :week { F64(month.days.size) / 7.0 } else { 1.0 }
    contracted.push(F64(contract.minutes) * periods / usual_shift_minutes)

    // Someone who got nothing may have no skill that's needed, or be away all month.
    if month.minutes_worked(row) == 0 { continue }
    all_worked += F64(month.minutes_worked(row)) / usual_shift_minutes
    all_contracted += contracted[row]
  }

  Fairness {
    contracted,
    usual_share: ratio(all_worked, all_contracted),
    night_share: ratio(F64(at_night), F64(posts)),
    weekend_share: ratio(F64(at_weekends), F64(posts)),
    is_weekend,
  }
}

// Where the whole is nothing, there's nothing to share out.
fn ratio(part: F64, whole: F64) -> F64 {
  if whole == 0.0 { 0.0 } else { part / whole }
}

// Each measure is a distance from the ward's average, and not an amount. Otherwise a ward that's
// short of staff would do best to leave all its gaps at night and at weekends.
pub fn Fairness.cost(self, month: Draft, row: Size) -> F64 {
  var shifts = 0, nights = 0, at_weekends = 0, blocks = 0, lone_days = 0, has_free_weekend = false
  for day, is_weekend in @is_weekend {
    follows_shift = month.shift_on(row, day - 1) is not none
    some(shift) = month.shift_on(row, day) else {
      if is_weekend and day > 0 and @is_weekend[day - 1] and not follows_shift {
        has_free_weekend = true
      }

      continue
    }

    shifts += 1
    if shift is :night { nights += 1 }
    if is_weekend { at_weekends += 1 }
    if follows_shift { continue }
    blocks += 1
    if month.shift_on(row, day + 1) is none { lone_days += 1 }
  }

  extra_work =
    F64(month.minutes_worked(row)) / usual_shift_minutes - @usual_share * @contracted[row]
  hours_weight * ratio(extra_work.powi(2), @contracted[row])
    + nights_weight * (F64(nights) - @night_share * F64(shifts)).powi(2)
    + weekends_weight * (F64(at_weekends) - @weekend_share * F64(shifts)).powi(2)
    + (if has_free_weekend { 0.0 } else { no_free_weekend })
    + lone_day * F64(lone_days)
    + block * F64(blocks)
}
