// Fills the shortages from one day to the end of its month, by adding shifts that keep every rule.
import ./dates { Day }
import ./gaps
import ./rota { Change, Rota }
import ./search
import ./shifts { Shift }

// Returns the changes that take it all back, with the earliest day's last.
pub fn rest_of_month(edit rota: Rota, first: Day) -> List<Change> {
  var undo = List<Change>()
  for proposal in search.propose(rota, first) {
    give_if_legal(edit rota, proposal.row, proposal.day, proposal.shift, edit undo)
  }

  take_suggestions(edit rota, first, edit undo)
  undo.sorted_by(change => (-change.day.day, -change.row))
}

// Gives each gap to the first person on its list, until every list is empty. That finds what the
// search has missed, such as someone who'd make several colleagues move over.
fn take_suggestions(edit rota: Rota, first: Day, edit undo: List<Change>) {
  for day in dates.to_month_end(first) {
    while first_suggestion(rota, day) is some((row, shift)) {
      give_if_legal(edit rota, row, day, shift, edit undo)
    }
  }
}

fn first_suggestion(rota: Rota, day: Day) -> (Size, Shift)? {
  for gap in gaps.on(rota, day) {
    if gaps.suggestions(rota, gap).first() is some(found) { return (found.row, gap.shift) }
  }

  none
}

fn give_if_legal(edit rota: Rota, row: Size, day: Day, shift: Shift, edit undo: List<Change>) {
  if rota.objection(row, rota.timetable.duty(day, shift)) is not none { return }
  rota.set(row, day, shift)
  undo.push(Change { row, day, shift: none })
}

// Says what a fill from `first` has added, and what it has left.
pub fn report(rota: Rota, first: Day, added: Size) -> Text {
  left = dates.to_month_end(first).flat_map(day => gaps.on(rota, day))
  days = "from {first.day} to {dates.short_text(first.year_month().last_day())}"
  done = "Added {added.with_noun("shift")}."
  gap = left.first() else return "{done} No post is unfilled {days}."
  posts = left.sum(each_gap => each_gap.short).with_noun("post is", "posts are")
  "{done} {posts} unfilled {days}, the first on {dates.day_text(gap.day)}."
}
