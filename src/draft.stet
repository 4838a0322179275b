// A month of the rota, in a form that a search can change and judge millions of times. It only
// proposes shifts: fill.stet tests each of them against the real rules.
//
// Everyone who's added holds a post, and nobody who held one is left without. So no added shift is
// spare.
import ./cover { Post }
import ./dates { Day }
import ./rota { Rota }
import ./rules
import ./runs { Kind, RunLimits }
import ./shifts { Duty, Shift }
import ./staffing

// A kind of post on one shift. Days count from the 1st, which is 0.
pub data Seat { day: Size, shift: Shift, post: Post }

// A run can reach this many days into another month before it's over any limit.
const margin = 31

data Cell {
  // The shift was there before the fill, so only its post can change.
  is_kept: Bool,
  seat: Seat?,

  // Which shifts the person could hold a post on, if nothing else were added.
  allows: [Bool; 3],
}

data Member {
  has_skill: List<Bool>,
  cells: List<Cell>,

  // This has `margin` more days at each end than `cells`.
  shifts: List<Shift?>,
  is_weekly: Bool,

  // For each week that the month touches, or else for the month.
  minutes_to_spare: List<Int>,
  minutes_worked: Int,
}

fn Member.shift_on(self, day: Int) -> Shift? { @shifts[margin + day] }

pub type Draft {
  pub readonly days: List<Day>,

  // The rows of the people who have each skill.
  pub readonly holders: List<List<Size>>,
  members: List<Member>,
  duties: List<List<Duty>>,
  weeks: List<Size>,
  min_rest: Int,
  run_limits: RunLimits,

  // How many posts are unfilled, by day, shift and skill.
  vacancies: List<List<List<Int>>>,

  // What the posts that are held are worth.
  pub readonly worth: Int = 0,
}

// Only the days from `first` can be changed.
pub fn Draft.new(rota: Rota, first: Day) -> Draft {
  days = dates.to_month_end(first.with_day(1))
  duties = days.map(day => Shift.all.map(shift => rota.timetable.duty(day, shift)))
  cover_now = days.map(day => Shift.all.map(shift => staffing.of(rota, day, shift)))
  members = List.filled_by(rota.workers.size, row => {
    cells = List.filled_by(days.size, day => {
      kept = rota.shift_on(row, days[day])
      seat = if kept is some(shift) and cover_now[day][Int(shift)].posts[row] is some(post) {
        some(Seat { day, shift, post })
      } else {
        none
      }

      var allows = [false; 3]
      for at, duty in duties[day] {
        allows[at] =
          duty.day >= first and (seat?.shift == duty.shift or rota.objection(row, duty) is none)
      }

      Cell { is_kept: kept is not none, seat, allows }
    })

    member_of(rota, row, days, cells)
  })

  Draft {
    days,
    holders: rota.skills.map(skill => rows_with(rota, skill)),
    members,
    duties,
    weeks: days.map(day => (day.day + days[0].weekday() - 2) / 7),
    min_rest: rota.min_rest,
    run_limits: rota.run_limits,
    vacancies: cover_now.map(
      day => day.map(found => List.filled_by(rota.skills.size, post => found.shortage(post)))
    ),
  }
}

fn member_of(rota: Rota, row: Size, days: [Day], take cells: List<Cell>) -> Member {
  person = rota.workers[row].person
  is_weekly = person.contract.per is :week
  Member {
    has_skill: rota.skills.map(skill => person.skills.has(skill)),
    cells,
    shifts: List.filled_by(
      days.size + 2 * margin,
      at => rota.shift_on(row, days[0].plus_days(at - margin) else panic("years 0 and 9999 exist")),
    ),
    is_weekly,
    minutes_to_spare: days
      .filter(day => day.day == 1 or (is_weekly and day.weekday() == 1))
      .map(day => rota.minutes_to_spare(row, day)),
    minutes_worked: rules.minutes_worked(rota.workers[row].diary.duties, :month, days[0]),
  }
}

fn rows_with(rota: Rota, skill: Str) -> List<Size> {
  var rows = List<Size>()
  for row, worker in rota.workers {
    if worker.person.skills.has(skill) { rows.push(row) }
  }

  rows
}

pub fn Draft.is_open(self, seat: Seat) -> Bool {
  @vacancies[seat.day][Int(seat.shift)][seat.post] > 0
}

pub fn Draft.seat_of(self, row: Size, day: Size) -> Seat? { @members[row].cells[day].seat }

// The day may be in the month before or after.
pub fn Draft.shift_on(self, row: Size, day: Int) -> Shift? { @members[row].shift_on(day) }

pub fn Draft.minutes_worked(self, row: Size) -> Int { @members[row].minutes_worked }

// Returns none unless the person has a shift that day which isn't on the rota.
pub fn Draft.added_shift(self, row: Size, day: Size) -> Shift? {
  cell = @members[row].cells[day]
  if cell.is_kept { none } else { cell.seat?.shift }
}

// Whether the person could hold the seat, if none of their added shifts were in the way.
pub fn Draft.suits(self, row: Size, seat: Seat) -> Bool {
  member = @members[row]
  member.has_skill[seat.post] and member.cells[seat.day].allows[Int(seat.shift)]
}

// Whether the person could have that as their day. A kept shift can't become a day off.
pub fn Draft.could_have(self, row: Size, day: Size, seat: Seat?) -> Bool {
  if seat is some(wanted) { @suits(row, wanted) } else { not @members[row].cells[day].is_kept }
}

pub fn Draft.can_take(self, row: Size, seat: Seat) -> Bool {
  member = @members[row]
  if member.cells[seat.day].seat is not none or not @suits(row, seat) { return false }
  member.cells[seat.day].is_kept
    or (@minutes(seat) <= member.minutes_to_spare[@period(member, seat.day)]
      and @keeps_rest(member, seat)
      and Kind.all.all(kind => @keeps_limit(member, seat, kind)))
}

fn Draft.duty(self, day: Size, shift: Shift) -> Duty { @duties[day][Int(shift)] }

fn Draft.minutes(self, seat: Seat) -> Int { @duty(seat.day, seat.shift).minutes() }

fn Draft.period(self, member: Member, day: Size) -> Size {
  if member.is_weekly { @weeks[day] } else { 0 }
}

// Only the nearest shift on each side matters. `suits` has seen to those in other months.
fn Draft.keeps_rest(self, member: Member, seat: Seat) -> Bool {
  duty = @duty(seat.day, seat.shift)
  for day in reverse 0..seat.day {
    if duty.start - @duty(day, member.shift_on(day) else continue).end < @min_rest { return false }
    break
  }

  for day in seat.day + 1..@days.size {
    return @duty(day, member.shift_on(day) else continue).start - duty.end >= @min_rest
  }

  true
}

fn Draft.keeps_limit(self, member: Member, seat: Seat, kind: Kind) -> Bool {
  limit = @run_limits.on(kind)
  if limit == 0 or not kind.counts(seat.shift) { return true }
  var length = 1
  for step in [-1, 1] {
    var day = seat.day + step
    while length <= limit and member.shift_on(day) is some(shift) and kind.counts(shift) {
      length += 1
      day += step
    }
  }

  length <= limit
}

// The caller has to ask `can_take` first. It mustn't leave a kept shift without the post it had.
pub fn Draft.set(edit self, row: Size, day: Size, seat: Seat?) {
  if @seat_of(row, day) is some(held) { @count(row, held, -1) }
  if seat is some(taken) { @count(row, taken, 1) }
  edit member = @members[row]
  member.cells[day].seat = seat
  if not member.cells[day].is_kept { member.shifts[margin + day] = seat?.shift }
}

// `sign` is 1 when the person takes the seat, and -1 when they leave it.
fn Draft.count(edit self, row: Size, seat: Seat, sign: Int) {
  @vacancies[seat.day][Int(seat.shift)][seat.post] -= sign

  // An earlier skill's post is worth more than a later one's, but less than any two.
  @worth += sign * (2 * @holders.size - 1 - seat.post)
  if @members[row].cells[seat.day].is_kept { return }
  (period, minutes) = (@period(@members[row], seat.day), @minutes(seat))
  @members[row].minutes_to_spare[period] -= sign * minutes
  @members[row].minutes_worked += sign * minutes
}
