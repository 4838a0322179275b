// Looks for a good way to fill the rest of a month. It hands out the posts as they come, and then
// tries many small changes at random, and keeps those that leave the month no worse.
//
// The seed and the number of tries are fixed, so the same rota always gets the same answer.
import random { Rng }
import ./dates { Day }
import ./draft { Draft, Seat }
import ./rota { Rota }
import ./shifts { Shift }

const tries_per_cell = 400

// How many people are asked to take a seat, so that a try costs no more in a large workplace.
const most_asked = 12

pub data Proposal { row: Size, day: Day, shift: Shift }

pub fn propose(rota: Rota, first: Day) -> List<Proposal> {
  var search = Search { month: Draft.new(rota, first), first: first.day - 1, rng: random.new(1) }
  seats = search.open_seats()
  if seats.is_empty() { return [] }

  search.hand_out(seats)
  for _ in 0..tries_per_cell * rota.workers.size * (search.month.days.size - search.first) {
    worth = search.month.worth
    seat = search.rng.choice(seats) else panic("there are some")
    if not search.month.is_open(seat) { continue }
    if search.make_room_for(seat) and search.month.worth >= worth {
      search.keep()
    } else {
      search.take_back()
    }
  }

  search.hand_out(seats)
  var proposals = List<Proposal>()
  for row in 0..rota.workers.size {
    for at, day in search.month.days {
      if search.month.added_shift(row, at) is some(shift) {
        proposals.push(Proposal { row, day, shift })
      }
    }
  }

  proposals
}

// What a cell held before the try that's under way changed it.
data Step { row: Size, day: Size, before: Seat? }

type Search { month: Draft, first: Size, rng: Rng, steps: List<Step> = [] }

// Those for the earlier skills come first. A skill that nobody has is left out.
fn Search.open_seats(self) -> List<Seat> {
  var seats = List<Seat>()
  for post, rows in @month.holders {
    if rows.is_empty() { continue }
    for day in @first..@month.days.size {
      for shift in Shift.all { seats.push(Seat { day, shift, post }) }
    }
  }

  seats.filter(seat => @month.is_open(seat))
}

fn Search.set(edit self, row: Size, day: Size, seat: Seat?) {
  @steps.push(Step { row, day, before: @month.seat_of(row, day) })
  @month.set(row, day, seat)
}

fn Search.keep(edit self) { @steps.clear() }

fn Search.take_back(edit self) {
  while @steps.pop() is some(step) { @month.set(step.row, step.day, step.before) }
}

// Returns false if the person can't take the seat.
fn Search.give(edit self, row: Size, seat: Seat) -> Bool {
  if not @month.can_take(row, seat) { return false }
  @set(row, seat.day, seat)
  true
}

// Asks people with the skill in turn, from one at random. Returns false if none of them can take
// it.
fn Search.offer(edit self, seat: Seat, most: Size) -> Bool {
  count = @month.holders[seat.post].size
  start = @rng.below(count)
  for at in start..start + min(most, count) {
    if @give(@month.holders[seat.post][at % count], seat) { return true }
  }

  false
}

fn Search.hand_out(edit self, seats: [Seat]) {
  for seat in seats {
    while @month.is_open(seat) and @offer(seat, @month.holders[seat.post].size) { @keep() }
  }
}

fn Search.any_holder(edit self, post: Size) -> Size {
  @rng.choice(@month.holders[post]) else panic("only seats that someone could hold are tried")
}

fn Search.any_day(edit self) -> Size { @rng.between(@first, @month.days.size - 1) }

// Gives an open seat to someone who may have to give up others for it, and offers those around.
// Returns false if that doesn't make room.
fn Search.make_room_for(edit self, seat: Seat) -> Bool {
  row = @any_holder(seat.post)
  if not @month.suits(row, seat) { return false }

  // What's in the way is on that day, on one close by for rest and runs, or on any for hours.
  @set(row, seat.day, none)
  reach = @rng.between(1, 3)
  for day in [
    seat.day - reach,
    seat.day - 1,
    seat.day + 1,
    seat.day + reach,
    @any_day(),
    @any_day(),
  ] {
    if @month.can_take(row, seat) { break }
    if @first <= day < @month.days.size and @month.added_shift(row, day) is not none {
      @set(row, day, none)
    }
  }

  given_up = @steps.size
  if not @give(row, seat) { return false }
  for at in 0..given_up {
    freed = @steps[at].before else continue
    _ = @give(row, freed) or @offer(freed, most_asked)
  }

  true
}
