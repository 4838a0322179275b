// Compares the whole path, from the CSV files to the flags and the lists of people, with a slow
// model that's written from the spec. Its twelve days run from Thursday 25 March 2027, and have a
// change of the clocks, the end of a month and the ends of two weeks.
import ./dates { Day }
import ./gaps
import ./helpers
import ./inputs
import ./rota { Rota, Workplace }
import ./shifts { Shift }

const day_count = 12
const skill_names = ["a", "b"]

type DayIndex = Size where it < day_count
type Few = Size where it <= 2
type Delay = Int where 0 <= it <= 90
type LimitHours = Int where 0 <= it <= 48
type RestMinutes = Int where 0 <= it <= 1500

data Member {
  has_skill: [Bool; 2],
  limit: LimitHours,
  is_weekly: Bool,
  leave: DayIndex?,
  shifts: [Shift?; 12],
}

// The shifts start at 06:00, 14:00 and 22:00, and last eight hours on the clock plus `overrun`.
data World { members: [Member; 4], needed: [Few; 2], overrun: Delay, min_rest: RestMinutes }

fn World.span(self, day: Int, shift: Shift) -> (Int, Int) {
  start = day * 1440 + 360 + 480 * Int(shift)
  (real_minute(start), real_minute(start + 480 + @overrun))
}

// The clocks go forward an hour at 01:00 on the fourth day.
fn real_minute(on_clock: Int) -> Int {
  if on_clock > 3 * 1440 + 60 { on_clock - 60 } else { on_clock }
}

fn Member.is_away(self, day: Int, shift: Shift) -> Bool {
  @leave is some(away) and (away == day or (shift is :night and away == day + 1))
}

fn Member.period(self, day: Int) -> Int {
  if @is_weekly { (day + 3) / 7 } else { day / 7 }
}

fn World.is_rested(self, member: Member, day: Int, shift: Shift) -> Bool {
  (start, end) = @span(day, shift)
  for other_day, other in member.shifts {
    (other_start, other_end) = @span(other_day, other else continue)
    if other_day < day and start - other_end < @min_rest { return false }
    if other_day > day and other_start - end < @min_rest { return false }
  }

  true
}

fn World.may_take(self, member: Member, day: Int, shift: Shift) -> Bool {
  var shifts = member.shifts, total = 0
  shifts[day] = shift
  for other_day, other in shifts {
    (start, end) = @span(other_day, other else continue)
    if member.period(other_day) == member.period(day) { total += end - start }
  }

  member.shifts[day] is none
    and not member.is_away(day, shift)
    and @is_rested(member, day, shift)
    and total <= member.limit * 60
}

fn World.is_there(self, member: Member, day: Int, shift: Shift) -> Bool {
  is_still_on_night =
    shift is :early and day > 0 and member.shifts[day - 1] == :night and @overrun > 0
  member.shifts[day] == shift and not member.is_away(day, shift) and not is_still_on_night
}

// The first skill's posts are filled first, by those who have no other skill if that's possible.
fn World.shortages(self, crew: [Member]) -> [Int; 2] {
  only_first = crew.count(member => member.has_skill == [true, false])
  only_second = crew.count(member => member.has_skill == [false, true])
  both = crew.count(member => member.has_skill == [true, true])
  left = max(@needed[0] - only_first, 0)
  [max(left - both, 0), max(@needed[1] - only_second - max(both - left, 0), 0)]
}

fn date_of(day: Int) -> Day {
  helpers.day("2027-03-25").plus_days(day) else panic("it's in 2027")
}

fn World.rota(self) -> Rota {
  var staff = "name,skills,hours,per", leave = "name,from,to", cover = "shift,skill,needed,days"
  var times = "shift,start,end,from"
  for row, member in @members {
    skills = skill_names.filter(name => member.has_skill[name[0] - 'a']).join(";")
    staff.add("\n{row},{skills},{member.limit},{if member.is_weekly { "week" } else { "month" }}")
    if member.leave is some(day) { leave.add("\n{row},{date_of(day)},") }
  }

  for shift in Shift.all {
    for post, skill in skill_names { cover.add("\n{shift.name},{skill},{@needed[post]},") }
    start = 6 + 8 * Int(shift)
    end = "{(start + 8 + @overrun / 60) % 24}:{(@overrun % 60).zero_pad(2)}"
    times.add("\n{shift.name},{start}:00,{end},")
  }

  var people = inputs.read_staff(staff)
  inputs.add_leave(edit people, leave)
  requirements = inputs.read_cover(cover)
  var plan = Rota.new(Workplace { people, timetable: helpers.timetable(times), requirements })
  plan.min_rest = @min_rest
  for row, member in @members {
    for day, shift in member.shifts { plan.set(row, date_of(day), shift) }
  }

  plan
}

test "the flags on rest and leave are the model's" (world: World) {
  plan = world.rota()
  for row, member in world.members {
    for day, planned in member.shifts {
      shift = planned else continue
      flags = plan.flags_on(row, date_of(day)) else panic("there's a shift on that day")
      expect (flags.short_rest is none) == world.is_rested(member, day, shift)
      expect flags.breaks_leave == member.is_away(day, shift)
    }
  }
}

test "the gaps, and who's listed for each, are the model's" (world: World) {
  plan = world.rota()
  for day in 0..day_count {
    var expected = List<(Shift, Int, Int, List<Size>)>()
    for shift in Shift.all {
      crew = world.members.filter(member => world.is_there(member, day, shift))
      for post, short in world.shortages(crew) {
        var rows = List<Size>()
        for row, member in world.members {
          helps = member.has_skill[post] or world.shortages(crew + [member])[post] < short
          if helps and world.may_take(member, day, shift) { rows.push(row) }
        }

        if short > 0 { expected.push((shift, post, short, rows)) }
      }
    }

    found = gaps.on(plan, date_of(day)).map(
      gap => (
        gap.duty.shift,
        Int(gap.post),
        Int(gap.short),
        gaps.suggestions(plan, gap).map(suggestion => suggestion.row).sorted(),
      )
    )
    expect found == expected
  }
}
