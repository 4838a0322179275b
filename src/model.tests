// Compares the whole path, from the CSV files to the flags and the lists of people, with a slow
// model that's written from the spec. Its twelve days run from a Thursday, and have the end of a
// month and the ends of two weeks.
import ./dates { Day }
import ./draft { Draft, Seat }
import ./fill
import ./gaps { Effect }
import ./helpers
import ./rota { Rota }
import ./runs { Kind, LongRun, RunLimits }
import ./shifts { Shift }

const day_count = 12
const skill_names = ["a", "b", "c"]

// `next_month` is the day on which that begins. Early on the fourth day, the clocks go forward by
// `jump` minutes.
table Season | first_day: Str | next_month: Int | jump: Int {
  spring     | "2027-03-25"   | 7               | 60
  autumn     | "2027-10-28"   | 4               | -60
  new_year   | "2027-12-30"   | 2               | 0
}

type LeaveDay = Int where -2 <= it <= day_count
type LeaveLength = Int where 1 <= it <= 5
type Few = Size where it <= 2
type Delay = Int where 0 <= it <= 90
type LimitHours = Int where 0 <= it <= 48
type RestMinutes = Int where 0 <= it <= 1500
type MostInARow = Int where 0 <= it <= 6

// Two spells of leave may overlap, and be in either order.
data Spell { first: LeaveDay, length: LeaveLength }

data Member {
  has_skill: [Bool; 3],
  limit: LimitHours = 48,
  is_weekly: Bool = false,
  leave: [Spell?; 2] = [none; 2],
  shifts: [Shift?; 12] = [none; 12],
}

type Members = List<Member> where 4 <= it.size <= 10

// The shifts start at 06:00, 14:00 and 22:00, and last eight hours on the clock plus `overrun`.
data World {
  season: Season,
  members: Members,
  needed: [Few; 3],
  overrun: Delay,
  min_rest: RestMinutes,
  most_days: MostInARow = 6,
  most_nights: MostInARow = 4,
}

fn World.span(self, day: Int, shift: Shift) -> (Int, Int) {
  start = day * 1440 + 360 + 480 * Int(shift)
  (@real_minute(start), @real_minute(start + 480 + @overrun))
}

// No shift starts or ends between midnight and 06:00, which is when the clocks change.
fn World.real_minute(self, on_clock: Int) -> Int {
  if on_clock > 3 * 1440 { on_clock - @season.jump } else { on_clock }
}

fn Member.is_on_leave(self, day: Int) -> Bool {
  @leave.any(taken => taken is some(spell) and spell.first <= day < spell.first + spell.length)
}

fn Member.is_away(self, day: Int, shift: Shift) -> Bool {
  @is_on_leave(day) or (shift is :night and @is_on_leave(day + 1))
}

fn World.period(self, member: Member, day: Int) -> Int {
  if member.is_weekly { (day + 3) / 7 } else if day < @season.next_month { 0 } else { 1 }
}

fn World.is_rested(self, member: Member, day: Int, shift: Shift) -> Bool {
  (start, end) = @span(day, shift)
  for other_day, other in member.shifts {
    (other_start, other_end) = @span(other_day, other else continue)
    if other_day < day and start - other_end < @min_rest { return false }
    if other_day > day and other_start - end < @min_rest { return false }
  }

  true
}

// Returns the minutes that are left in the week or month of `day`, after the shifts up to `last`.
fn World.to_spare(self, member: Member, day: Int, last: Int = day_count) -> Int {
  var left = member.limit * 60
  for other_day, other in member.shifts {
    (start, end) = @span(other_day, other else continue)
    if other_day <= last and @period(member, other_day) == @period(member, day) {
      left -= end - start
    }
  }

  left
}

// Returns each run that's over a limit, with the day that it starts on.
fn World.long_runs(self, shifts: [Shift?]) -> List<(Int, LongRun)> {
  var found = List<(Int, LongRun)>()
  for kind in Kind.all {
    var first = 0
    for run in shifts.split_where(shift => shift is none or (kind is :nights and shift != :night)) {
      if 0 < @most(kind) < run.size { found.push((first, LongRun { kind, length: run.size })) }
      first += run.size + 1
    }
  }

  found
}

fn World.most(self, kind: Kind) -> Int {
  if kind is :days { @most_days } else { @most_nights }
}

fn World.may_take(self, member: Member, day: Int, shift: Shift) -> Bool {
  (start, end) = @span(day, shift)
  var taken = member.shifts
  taken[day] = shift
  member.shifts[day] is none
    and not member.is_away(day, shift)
    and @is_rested(member, day, shift)
    and end - start <= @to_spare(member, day)
    and not @long_runs(taken).any(((first, run)) => first <= day < first + run.length)
}

fn World.is_there(self, member: Member, day: Int, shift: Shift) -> Bool {
  is_still_on_night =
    shift is :early and day > 0 and member.shifts[day - 1] == :night and @overrun > 0
  member.shifts[day] == shift and not member.is_away(day, shift) and not is_still_on_night
}

// Tries every post for every member, and returns the least shortages, judging the earlier first.
fn shortages(crew: [Member], needed: [Few; 3]) -> [Few; 3] {
  member = crew.first() else return needed
  var best = shortages(crew[1..], needed)
  for post in 0..3 {
    if not member.has_skill[post] or needed[post] == 0 { continue }
    var less = needed
    less[post] -= 1
    left = shortages(crew[1..], less)
    if left[..] < best[..] { best = left }
  }

  best
}

// Returns what it would do for a gap if the member joined the crew, or none if it's no help.
fn World.effect(self, crew: [Member], member: Member, post: Size) -> Effect? {
  before = shortages(crew, @needed)
  after = shortages(crew + [member], @needed)
  if after[post] < before[post] {
    return if member.has_skill[post] { :fills } else { :frees_colleague }
  }

  if not member.has_skill[post] { return none }
  :fills_first(
    [0, 1, 2].find_where(other => after[other] < before[other]) else panic("one shrinks")
  )
}

data Listing { shift: Shift, post: Size, short: Size, people: List<(Size, Effect)> }

fn World.listings(self, day: Int) -> List<Listing> {
  var listings = List<Listing>()
  for shift in Shift.all {
    crew = @members.filter(member => @is_there(member, day, shift))
    for post, short in shortages(crew, @needed) {
      if short == 0 { continue }
      var ranked = List<(Bool, Int, Size, Effect)>()
      for row, member in @members {
        if not @may_take(member, day, shift) { continue }
        effect = @effect(crew, member, post) else continue
        ranked.push((effect is :fills_first(_), -@to_spare(member, day), row, effect))
      }

      people = ranked.sorted_by(one => (one.0, one.1, one.2)).map(one => (one.2, one.3))
      listings.push(Listing { shift, post, short, people })
    }
  }

  listings
}

fn World.date_of(self, day: Int) -> Day {
  helpers.day(@season.first_day).plus_days(day) else panic("it's in 2027 or 2028")
}

fn World.rota(self) -> Rota {
  var staff = "name,skills,hours,per", leave = "name,from,to", cover = "shift,skill,needed,days"
  var times = "shift,start,end,from"
  for row, member in @members {
    skills = skill_names.filter(name => member.has_skill[name[0] - 'a']).join(";")
    staff.add("\n{row},{skills},{member.limit},{if member.is_weekly { "week" } else { "month" }}")
    for spell in member.leave.filter_map(spell => spell) {
      last: Text = if spell.length == 1 { "" } else { "{@date_of(spell.first + spell.length - 1)}" }
      leave.add("\n{row},{@date_of(spell.first)},{last}")
    }
  }

  for shift in Shift.all {
    for post, skill in skill_names { cover.add("\n{shift.name},{skill},{@needed[post]},") }
    start = 6 + 8 * Int(shift)
    end = "{(start + 8 + @overrun / 60) % 24}:{(@overrun % 60).zero_pad(2)}"
    times.add("\n{shift.name},{start}:00,{end},")
  }

  var plan = Rota.new(helpers.workplace_from(staff, cover, leave, times))
  plan.min_rest = @min_rest
  plan.run_limits = RunLimits { days: @most_days, nights: @most_nights }
  for row, member in @members {
    for day, shift in member.shifts { plan.set(row, @date_of(day), shift) }
  }

  plan
}

test "the flags on rest, leave, hours and runs are the model's" (world: World) {
  plan = world.rota()
  for row, member in world.members {
    for day, planned in member.shifts {
      shift = planned else continue
      flags = plan.flags_on(row, world.date_of(day)) else panic("there's a shift on that day")
      expect (flags.short_rest is none) == world.is_rested(member, day, shift)
      expect flags.breaks_leave == member.is_away(day, shift)
      expect flags.is_over_hours == (world.to_spare(member, day, last: day) < 0)
      passed = world.long_runs(member.shifts)
        .filter(((first, run)) => first + world.most(run.kind) <= day < first + run.length)
      expect flags.long_runs == passed.map(((_, run)) => run)
    }
  }
}

fn listings_on(plan: Rota, day: Day) -> List<Listing> {
  gaps.on(plan, day).map(gap => Listing {
    shift: gap.shift,
    post: gap.post,
    short: gap.short,
    people: gaps.suggestions(plan, gap).map(found => (found.row, found.effect)),
  })
}

test "the gaps, who's listed for each and their order are the model's" (world: World) {
  plan = world.rota()
  for day in 0..day_count {
    expect listings_on(plan, world.date_of(day)) == world.listings(day)
  }
}

fn World.unfilled(self, day: Int, shift: Shift) -> Int {
  shortages(@members.filter(member => @is_there(member, day, shift)), @needed).sum()
}

// Returns the world with the shifts that are on `plan`.
fn World.with_shifts_of(self, plan: Rota) -> World {
  var changed = copy self
  for row in 0..@members.size {
    for day in 0..day_count {
      changed.members[row].shifts[day] = plan.shift_on(row, @date_of(day))
    }
  }

  changed
}

test "a fill only adds shifts that the model allows and needs, and leaves its lists empty" (
  world: World,
  cursor: u8,
) {
  first = cursor % world.season.next_month
  (plan, _) = fill.rest_of_month(world.rota(), world.date_of(first))
  filled = world.with_shifts_of(plan)
  for row, member in filled.members {
    for day, held in member.shifts {
      if held == world.members[row].shifts[day] { continue }
      expect world.members[row].shifts[day] is none and first <= day < world.season.next_month
      shift = held else panic("it differs from a day off")
      var without = copy filled
      without.members[row].shifts[day] = none
      expect without.may_take(without.members[row], day, shift)
      expect without.unfilled(day, shift) > filled.unfilled(day, shift)
    }
  }

  for day in first..world.season.next_month {
    expect filled.listings(day).all(listing => listing.people.is_empty())
  }
}

type SeatChoice { row: u8, day: u8, shift: Shift, post: Few }

// A fill tests each shift again, so a slip in the draft's rules would only show as a poorer rota.
test "a draft lets people take just the seats that the model does" (
  world: World,
  choices: List<SeatChoice>,
) {
  var now = copy world, month = Draft.new(world.rota(), world.date_of(0))
  for choice in choices {
    (row, day) = (choice.row % now.members.size, choice.day % now.season.next_month)
    if world.members[row].shifts[day] is not none { continue }
    seat = Seat { day: now.date_of(day).day - 1, shift: choice.shift, post: choice.post }
    month.set(row, seat.day, none)
    now.members[row].shifts[day] = none
    member = now.members[row]
    is_allowed = member.has_skill[seat.post] and now.may_take(member, day, seat.shift)
    expect month.can_take(row, seat) == is_allowed
    if not is_allowed { continue }
    month.set(row, seat.day, seat)
    now.members[row].shifts[day] = seat.shift
  }
}

fn with_skills(bits: Int) -> Member {
  Member { has_skill: [bits % 2 == 1, bits / 2 % 2 == 1, bits >= 4] }
}

// A generated rota seldom has a chain of colleagues, so this tries every pair on the first early,
// with someone of each mix of skills free to join them.
fn pair_at_work(first: Int, second: Int, needed: [Few; 3]) -> World {
  var members = [first, second, 0, 1, 2, 3, 4, 5, 6, 7].map(bits => with_skills(bits))
  for row in 0..2 { members[row].shifts[0] = :early }
  World { season: :spring, members, needed, overrun: 0, min_rest: 660 }
}

test "any two colleagues move over as the model's do" {
  needed: [Few; 3] = each([1, 1, 1], [2, 1, 1], [1, 2, 1], [0, 1, 2], [2, 0, 1])
  world = pair_at_work(each(1..8), each(1..8), needed)
  expect listings_on(world.rota(), world.date_of(0)) == world.listings(0)
}

test "someone is suggested who'd make two colleagues move over" {
  (a_and_b, b_and_c, row_with_only_a) = (0b011, 0b110, 3)
  world = pair_at_work(a_and_b, b_and_c, [1, 1, 1])
  gap = listings_on(world.rota(), world.date_of(0))[0]
  expect gap.post == 2 and gap.people.has((row_with_only_a, :frees_colleague))
}
