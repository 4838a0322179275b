// Fills the shortages from one day to the end of its month, by adding shifts that keep every rule.
import time { Date }
import ./dates { Day }
import ./gaps
import ./rota { Change, Rota }
import ./search { Proposal }
import ./shifts { Shift }

// Whether the only cells that differ were empty, and are from `first` to the end of its month.
pub spec fn only_adds(before: Rota, after: Rota, first: Day) -> Bool {
  after.has_workplace_of(before)
    and after.has_limits_of(before)
    and every row in 0..after.workers.size {
      every day: Date {
        after.shift_on(row, day) == before.shift_on(row, day)
          or (before.shift_on(row, day) is none and dates.is_rest_of_month(first, day))
      }
    }
}

pub spec fn leaves_empty_lists(rota: Rota, first: Day) -> Bool {
  every day: Day {
    if dates.is_rest_of_month(first, day) { gaps.are_lists_empty(rota, day) }
  }
}

// A fill, as far as it has got.
type Fill {
  rota: Rota,
  first: Day,
  start: ProofOnly<Rota>,

  // This clears each cell that has been given a shift.
  undo: List<Change> = [],
}
  claim only_adds(@start, @rota, @first)
  claim @rota.does_no_harm(@start)
  claim clears_what_was_added(@start, @rota, @undo)

spec fn clears_what_was_added(before: Rota, after: Rota, undo: [Change]) -> Bool {
  before.workers.size == after.workers.size
    and (every change in undo { change.shift is none })
    and every row in 0..after.workers.size {
      every day: Date {
        (after.shift_on(row, day) != before.shift_on(row, day))
          == undo.any(change => change.row == row and change.day == day)
      }
    }
}

// Returns the filled rota, and the changes that take it back, with the earliest day's last.
pub fn rest_of_month(rota: Rota, first: Day) -> (Rota, List<Change>) {
  claim only_adds(rota, result.0, first) and result.0.does_no_harm(rota)
  claim leaves_empty_lists(result.0, first)
  claim rota.follows(result.0, result.1)

  var fill = Fill { rota, first, start: proof_only(rota) }
  for proposal in search.propose(rota, first) { fill.give_if_allowed(proposal) }

  fill.take_suggestions()
  spec filled = fill.rota
  undo = fill.undo.sorted_by(change => (-change.day.day, -change.row))
  prove rota.follows(filled, undo) by { clearing_in_any_order(undo) }
  (fill.rota, undo)
}

fn Fill.give_if_allowed(edit self, proposal: Proposal) {
  claim identical(@start, old @start) and @first == old @first

  Proposal { row, day, shift } = proposal
  duty = @rota.timetable.duty(day, shift)
  is_in_range = day.year_month() == @first.year_month() and day.day >= @first.day
  if not is_in_range or @rota.objection(row, duty) is not none { return }

  spec before = @rota
  @undo.push(@rota.give(row, day, shift))
  proof rota.no_harm_in_two_steps(@start, before, @rota)
}

// Gives each gap to the first person on its list, until every list is empty. That finds what the
// search has missed, such as someone who'd make several colleagues move over.
fn Fill.take_suggestions(edit self) {
  claim identical(@start, old @start) and @first == old @first
  claim leaves_empty_lists(@rota, @first)

  days = dates.to_month_end(@first)
  loop {
    var is_done = true
    for at, day in days {
      while first_suggestion(@rota, day) is some(proposal) {
        invariant if is_done {
          every earlier in days[..at] { gaps.are_lists_empty(@rota, earlier) }
        }

        @give_if_allowed(proposal)
        is_done = false
      }
    }

    if is_done { return }
  }
}

fn first_suggestion(rota: Rota, day: Day) -> Proposal? {
  claim if result is none { gaps.are_lists_empty(rota, day) }

  for gap in gaps.on(rota, day) {
    if gaps.suggestions(rota, gap).first() is some(found) {
      return Proposal { row: found.row, day, shift: gap.shift }
    }
  }

  none
}

// Says what a fill from `first` has added, and what it has left.
pub fn report(rota: Rota, first: Day, added: Size) -> Text {
  left = dates.to_month_end(first).flat_map(day => gaps.on(rota, day))
  days = "from {first.day} to {dates.short_text(first.year_month().last_day())}"
  done = "Added {added.with_noun("shift")}."
  gap = left.first() else return "{done} No post is unfilled {days}."
  posts = left.sum(each_gap => each_gap.short).with_noun("post is", "posts are")
  "{done} {posts} unfilled {days}, the first on {dates.day_text(gap.day)}."
}

proof fn clearing_in_any_order(changes: [Change]) {
  require every change in changes { change.shift is none }
  claim every row: Int, day: Date, before: Shift? {
    rota.cell_after(changes, row, day, before)
      == if changes.any(change => change.row == row and change.day == day) { none } else { before }
  }

  if changes.size > 0 { clearing_in_any_order(changes[..changes.size - 1]) }
}
