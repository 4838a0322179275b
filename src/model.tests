// Compares the whole path, from the CSV files to the flags and the lists of people, with a slow
// model that's written from the spec. Its twelve days run from a Thursday, and have the end of a
// month and the ends of two weeks.
import ./dates { Day }
import ./gaps
import ./helpers
import ./inputs
import ./rota { Rota, Workplace }
import ./shifts { Shift }

const day_count = 12
const skill_names = ["a", "b"]

// `next_month` is the day on which that begins. Early on the fourth day, the clocks go forward by
// `jump` minutes.
table Season | first_day: Str | next_month: Int | jump: Int {
  spring     | "2027-03-25"   | 7               | 60
  autumn     | "2027-10-28"   | 4               | -60
  new_year   | "2027-12-30"   | 2               | 0
}

type LeaveDay = Int where -2 <= it <= day_count
type LeaveLength = Int where 1 <= it <= 5
type Few = Size where it <= 2
type Delay = Int where 0 <= it <= 90
type LimitHours = Int where 0 <= it <= 48
type RestMinutes = Int where 0 <= it <= 1500

// Two spells of leave may overlap, and be in either order.
data Spell { first: LeaveDay, length: LeaveLength }

data Member {
  has_skill: [Bool; 2],
  limit: LimitHours,
  is_weekly: Bool,
  leave: [Spell?; 2],
  shifts: [Shift?; 12],
}

// The shifts start at 06:00, 14:00 and 22:00, and last eight hours on the clock plus `overrun`.
data World {
  season: Season,
  members: [Member; 4],
  needed: [Few; 2],
  overrun: Delay,
  min_rest: RestMinutes,
}

fn World.span(self, day: Int, shift: Shift) -> (Int, Int) {
  start = day * 1440 + 360 + 480 * Int(shift)
  (@real_minute(start), @real_minute(start + 480 + @overrun))
}

// No shift starts or ends between midnight and 06:00, which is when the clocks change.
fn World.real_minute(self, on_clock: Int) -> Int {
  if on_clock > 3 * 1440 { on_clock - @season.jump } else { on_clock }
}

fn Member.is_on_leave(self, day: Int) -> Bool {
  @leave.any(taken => taken is some(spell) and spell.first <= day < spell.first + spell.length)
}

fn Member.is_away(self, day: Int, shift: Shift) -> Bool {
  @is_on_leave(day) or (shift is :night and @is_on_leave(day + 1))
}

fn World.period(self, member: Member, day: Int) -> Int {
  if member.is_weekly { (day + 3) / 7 } else if day < @season.next_month { 0 } else { 1 }
}

fn World.is_rested(self, member: Member, day: Int, shift: Shift) -> Bool {
  (start, end) = @span(day, shift)
  for other_day, other in member.shifts {
    (other_start, other_end) = @span(other_day, other else continue)
    if other_day < day and start - other_end < @min_rest { return false }
    if other_day > day and other_start - end < @min_rest { return false }
  }

  true
}

// Returns the minutes that are left in the week or month of `day`, after the shifts up to `last`.
fn World.to_spare(self, member: Member, day: Int, last: Int = day_count) -> Int {
  var left = member.limit * 60
  for other_day, other in member.shifts {
    (start, end) = @span(other_day, other else continue)
    if other_day <= last and @period(member, other_day) == @period(member, day) {
      left -= end - start
    }
  }

  left
}

fn World.may_take(self, member: Member, day: Int, shift: Shift) -> Bool {
  (start, end) = @span(day, shift)
  member.shifts[day] is none
    and not member.is_away(day, shift)
    and @is_rested(member, day, shift)
    and end - start <= @to_spare(member, day)
}

fn World.is_there(self, member: Member, day: Int, shift: Shift) -> Bool {
  is_still_on_night =
    shift is :early and day > 0 and member.shifts[day - 1] == :night and @overrun > 0
  member.shifts[day] == shift and not member.is_away(day, shift) and not is_still_on_night
}

// The first skill's posts are filled first, by those who have no other skill if that's possible.
fn World.shortages(self, crew: [Member]) -> [Int; 2] {
  only_first = crew.count(member => member.has_skill == [true, false])
  only_second = crew.count(member => member.has_skill == [false, true])
  both = crew.count(member => member.has_skill == [true, true])
  left = max(@needed[0] - only_first, 0)
  [max(left - both, 0), max(@needed[1] - only_second - max(both - left, 0), 0)]
}

fn World.date_of(self, day: Int) -> Day {
  helpers.day(@season.first_day).plus_days(day) else panic("it's in 2027 or 2028")
}

fn World.rota(self) -> Rota {
  var staff = "name,skills,hours,per", leave = "name,from,to", cover = "shift,skill,needed,days"
  var times = "shift,start,end,from"
  for row, member in @members {
    skills = skill_names.filter(name => member.has_skill[name[0] - 'a']).join(";")
    staff.add("\n{row},{skills},{member.limit},{if member.is_weekly { "week" } else { "month" }}")
    for spell in member.leave.filter_map(spell => spell) {
      last: Text = if spell.length == 1 { "" } else { "{@date_of(spell.first + spell.length - 1)}" }
      leave.add("\n{row},{@date_of(spell.first)},{last}")
    }
  }

  for shift in Shift.all {
    for post, skill in skill_names { cover.add("\n{shift.name},{skill},{@needed[post]},") }
    start = 6 + 8 * Int(shift)
    end = "{(start + 8 + @overrun / 60) % 24}:{(@overrun % 60).zero_pad(2)}"
    times.add("\n{shift.name},{start}:00,{end},")
  }

  var people = inputs.read_staff(staff)
  inputs.add_leave(edit people, leave)
  requirements = inputs.read_cover(cover)
  var plan = Rota.new(Workplace { people, timetable: helpers.timetable(times), requirements })
  plan.min_rest = @min_rest
  for row, member in @members {
    for day, shift in member.shifts { plan.set(row, @date_of(day), shift) }
  }

  plan
}

test "the flags on rest, leave and hours are the model's" (world: World) {
  plan = world.rota()
  for row, member in world.members {
    for day, planned in member.shifts {
      shift = planned else continue
      flags = plan.flags_on(row, world.date_of(day)) else panic("there's a shift on that day")
      expect (flags.short_rest is none) == world.is_rested(member, day, shift)
      expect flags.breaks_leave == member.is_away(day, shift)
      expect flags.is_over_hours == (world.to_spare(member, day, last: day) < 0)
    }
  }
}

test "the gaps, and who's listed for each, are the model's" (world: World) {
  plan = world.rota()
  for day in 0..day_count {
    var expected = List<(Shift, Int, Int, List<Size>)>()
    for shift in Shift.all {
      crew = world.members.filter(member => world.is_there(member, day, shift))
      for post, short in world.shortages(crew) {
        var rows = List<Size>()
        for row, member in world.members {
          helps = member.has_skill[post] or world.shortages(crew + [member])[post] < short
          if helps and world.may_take(member, day, shift) { rows.push(row) }
        }

        if short > 0 { expected.push((shift, post, short, rows)) }
      }
    }

    found = gaps.on(plan, world.date_of(day)).map(
      gap => (
        gap.duty.shift,
        Int(gap.post),
        Int(gap.short),
        gaps.suggestions(plan, gap).map(suggestion => suggestion.row).sorted(),
      )
    )
    expect found == expected
  }
}
