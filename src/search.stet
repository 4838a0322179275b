// Looks for a good way to fill the rest of a month.
import ./dates { Day }
import ./draft { Draft, Seat }
import ./rota { Rota }
import ./shifts { Shift }

pub data Proposal { row: Size, day: Day, shift: Shift }

pub fn propose(rota: Rota, first: Day) -> List<Proposal> {
  var month = Draft.new(rota, first)
  for seat in open_seats(month, first) {
    for row in copy month.holders[seat.post] {
      if month.is_open(seat) and month.can_take(row, seat) { month.set(row, seat.day, seat) }
    }
  }

  var proposals = List<Proposal>()
  for row in 0..rota.workers.size {
    for at, day in month.days {
      if month.added_shift(row, at) is some(shift) { proposals.push(Proposal { row, day, shift }) }
    }
  }

  proposals
}

// Those for the earlier skills come first.
fn open_seats(month: Draft, first: Day) -> List<Seat> {
  var seats = List<Seat>()
  for post in 0..month.holders.size {
    for day in first.day - 1..month.days.size {
      for shift in Shift.all { seats.push(Seat { day, shift, post }) }
    }
  }

  seats.filter(seat => month.is_open(seat))
}
