// Looks for a good way to fill the rest of a month. It hands out the posts as they come, and then
// tries many small changes at random, as in simulated annealing. No change is kept that fills less.
//
// The seed and the number of tries are fixed, so the same rota always gets the same answer.
import random { Rng }
import ./dates { Day }
import ./draft { Draft, Seat }
import ./fairness { Fairness }
import ./rota { Rota }
import ./shifts { Shift }

const tries_per_cell = 400

// How many people are asked to take a seat, so that a try costs no more in a large workplace.
const most_asked = 12

// How much less fair a change may leave the month, at the first try and at the last. Allowing for
// that early on lets the search get out of a month that no one change would improve.
const first_slack = 6.0
const last_slack = 0.3

const longest_swap = 7

pub data Proposal { row: Size, day: Day, shift: Shift }

pub fn propose(rota: Rota, first: Day) -> List<Proposal> {
  var search = Search { month: Draft.new(rota, first), first: first.day - 1, rng: random.new(1) }
  seats = search.open_seats()
  if seats.is_empty() { return [] }

  search.hand_out(seats)
  tries = tries_per_cell * rota.workers.size * (search.month.days.size - search.first)
  search.fill_more(seats, tries)
  search.make_fairer(seats, tries, Fairness.new(rota, search.month), rota.workers.size)
  search.hand_out(seats)
  var proposals = List<Proposal>()
  for row in 0..rota.workers.size {
    for at, day in search.month.days {
      if search.month.added_shift(row, at) is some(shift) {
        proposals.push(Proposal { row, day, shift })
      }
    }
  }

  proposals
}

// What a cell held before the try that's under way changed it.
data Step { row: Size, day: Size, before: Seat? }

type Search { month: Draft, first: Size, rng: Rng, steps: List<Step> = [] }

// Those for the earlier skills come first. A skill that nobody has is left out.
fn Search.open_seats(self) -> List<Seat> {
  var seats = List<Seat>()
  for post, rows in @month.holders {
    if rows.is_empty() { continue }
    for day in @first..@month.days.size {
      for shift in Shift.all { seats.push(Seat { day, shift, post }) }
    }
  }

  seats.filter(seat => @month.is_open(seat))
}

fn Search.set(edit self, row: Size, day: Size, seat: Seat?) {
  @steps.push(Step { row, day, before: @month.seat_of(row, day) })
  @month.set(row, day, seat)
}

fn Search.keep(edit self) { @steps.clear() }

fn Search.take_back(edit self) {
  while @steps.pop() is some(step) { @month.set(step.row, step.day, step.before) }
}

// Returns false if the person can't take the seat.
fn Search.give(edit self, row: Size, seat: Seat) -> Bool {
  if not @month.can_take(row, seat) { return false }
  @set(row, seat.day, seat)
  true
}

// Asks people with the skill in turn, from one at random. Returns false if none of them can take
// it.
fn Search.offer(edit self, seat: Seat, most: Size) -> Bool {
  count = @month.holders[seat.post].size
  start = @rng.below(count)
  for at in start..start + min(most, count) {
    if @give(@month.holders[seat.post][at % count], seat) { return true }
  }

  false
}

fn Search.hand_out(edit self, seats: [Seat]) {
  for seat in seats {
    while @month.is_open(seat) and @offer(seat, @month.holders[seat.post].size) { @keep() }
  }
}

// Makes one change at random. Takes it back and returns false if it breaks a rule or fills less.
fn Search.try_change(edit self, seats: [Seat]) -> Bool {
  worth = @month.worth
  seat = @rng.choice(seats) else panic("there are some")
  is_legal = if @month.is_open(seat) and @rng.chance(0.5) {
    @make_room_for(seat)
  } else {
    @swap_from(seat)
  }

  if is_legal and @month.worth >= worth { return true }
  @take_back()
  false
}

// Fairness is left out at first, so that it can't stand in the way of filling a post.
fn Search.fill_more(edit self, seats: [Seat], tries: Size) {
  var open = seats.filter(seat => @month.is_open(seat))
  for done in 0..tries {
    if done % seats.size == 0 { open = seats.filter(seat => @month.is_open(seat)) }
    if open.is_empty() { return }
    if @try_change(if @rng.chance(0.5) { open } else { seats }) { @keep() }
  }
}

fn Search.make_fairer(
  edit self,
  seats: [Seat],
  tries: Size,
  fairness: Fairness,
  staff_count: Size,
) {
  var costs = List.filled_by(staff_count, row => fairness.cost(@month, row))
  var changed = List<(Size, F64)>()
  for done in 0..tries {
    worth = @month.worth
    if not @try_change(seats) { continue }

    var rise = 0.0
    changed.clear()
    for step in @steps {
      if changed.any(((row, _)) => row == step.row) { continue }
      cost = fairness.cost(@month, step.row)
      changed.push((step.row, cost))
      rise += cost - costs[step.row]
    }

    slack = first_slack + (last_slack - first_slack) * F64(done) / F64(tries)
    if @month.worth > worth or rise <= slack * @rng.float() {
      for (row, cost) in changed { costs[row] = cost }
      @keep()
    } else {
      @take_back()
    }
  }
}

fn Search.any_holder(edit self, post: Size) -> Size {
  @rng.choice(@month.holders[post]) else panic("only seats that someone could hold are tried")
}

fn Search.any_day(edit self) -> Size { @rng.between(@first, @month.days.size - 1) }

// Gives an open seat to someone who may have to give up others for it, and offers those around.
// Returns false if that doesn't make room.
fn Search.make_room_for(edit self, seat: Seat) -> Bool {
  row = @any_holder(seat.post)
  if not @month.suits(row, seat) { return false }

  // What's in the way is on that day, on one close by for rest and runs, or on any for hours.
  @set(row, seat.day, none)
  side = if @rng.chance(0.5) { 1 } else { -1 }
  close_by = seat.day + side * @rng.between(1, 3)
  for day in [close_by, seat.day + side, seat.day - side, @any_day(), @any_day()] {
    if @month.can_take(row, seat) { break }
    if @first <= day < @month.days.size and @month.added_shift(row, day) is not none {
      @set(row, day, none)
    }
  }

  given_up = @steps.size
  if not @give(row, seat) { return false }
  for at in 0..given_up {
    freed = @steps[at].before else continue
    _ = @give(row, freed) or @offer(freed, most_asked)
  }

  true
}

// Two people with the seat's skill exchange what they can of a few days, from the seat's day.
// Returns false if that would break a rule.
fn Search.swap_from(edit self, seat: Seat) -> Bool {
  (one, other) = (@any_holder(seat.post), @any_holder(seat.post))
  if one == other { return false }
  for day in seat.day..min(seat.day + @rng.between(1, longest_swap), @month.days.size) {
    (ones, others) = (@month.seat_of(one, day), @month.seat_of(other, day))
    if ones != others
        and @month.could_have(one, day, others)
        and @month.could_have(other, day, ones) {
      @set(one, day, none)
      @set(other, day, none)
    }
  }

  for at in 0..@steps.size {
    step = @steps[at]
    if not @give(if step.row == one { other } else { one }, step.before else continue) {
      return false
    }
  }

  true
}
