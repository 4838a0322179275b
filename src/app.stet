// The state of the interface, and what the supervisor can do to it. Nothing here draws.
import time { Date }
import ./cover { Post }
import ./dates { Day }
import ./fill
import ./gaps { Gap }
import ./hours
import ./notices { Notices }
import ./pattern
import ./rota { Change, Rota }
import ./runs
import ./shifts { Shift }
import ./sources { News }

// The rows of the grid are the staff, and then a footer with the shifts and the skills.
pub type Line = person(Size) | shift(Shift) | skill(Post)

// The gaps under the cursor, the one of them that's shown, and the place in its list of people.
pub data Chooser { gaps: List<Gap>, tab: Size = 0, selected: Size = 0 } where tab < gaps.size

pub fn Chooser.turned(self, steps: Int) -> Chooser {
  Chooser { gaps: @gaps, tab: (@tab + steps).floor_mod(@gaps.size) }
}

// What's been typed in a dialog, and whether it was refused. Only keys put text in it.
pub data Entry { text: Text = "", is_refused: Bool = false }

pub type Dialog =
  | chooser(Chooser)
  | pattern(Entry)
  | min_rest(Entry)
  | run_limits(Entry)
  | help
  | quit

// The cursor is at `row` and `day`, and the screen shows the month that it's in.
pub type App {
  pub readonly rota: Rota,
  pub readonly day: Day,
  pub readonly row: Size = 0,

  // The cursor couldn't move on from the code just typed, since that was on the month's last day.
  is_held_at_end: Bool = false,
  pub dialog: Dialog? = none,

  // Why nobody can be suggested. It lasts as long as its cause in the files, unlike the notices.
  pub readonly obstacle: Text? = none,
  pub readonly notices: Notices,

  pub readonly has_unsaved_changes: Bool = false,
  undo_steps: List<List<Change>> = [],

  // The rota as it was before each change that hasn't been undone.
  past: ProofOnly<List<Rota>> = proof_only([]),
}
  claim leads_back(@rota, @undo_steps, @past)

  // Every change to the shifts can be undone.
  claim every method except [undo] {
    (identical(@past, old @past) and @rota.follows(old @rota, []))
      or identical(@past, old @past + [old @rota])
  }

  // No change is forgotten about when the supervisor quits.
  claim every method except [save] {
    @has_unsaved_changes
      or (not old @has_unsaved_changes
        and @rota.follows(old @rota, [])
        and @rota.has_limits_of(old @rota))
  }

  // Only the files change the leave, so undo never brings back the old leave.
  claim every method except [catch_up] { @rota.has_workplace_of(old @rota) }

  // Nothing that a key goes on to do takes away the warning that it found.
  claim @notices.warning is none or @notices.warning == @obstacle
  claim every method except [clear_notices, catch_up] {
    old @notices.warning is none or @notices.warning == old @notices.warning
  }

// Whether each step, starting with the last, leads from `now` to the rota before it.
spec fn leads_back(now: Rota, steps: [List<Change>], past: [Rota]) -> Bool {
  steps.size == past.size
    and every at in 0..past.size { past[at].follows(past.get(at + 1) else now, steps[at]) }
}

// `message` is shown until the first key.
pub fn App.new(take rota: Rota, day: Day, take message: Text = "") -> App {
  App { rota, day, notices: Notices { message } }
}

pub fn App.row_count(self) -> Size { @rota.workers.size + Shift.all.size + @rota.skills.size }

pub fn App.line_at(self, row: Size) -> Line {
  if row < @rota.workers.size { return :person(row) }
  in_footer = row - @rota.workers.size
  if Shift.all.get(in_footer) is some(shift) {
    :shift(shift)
  } else {
    :skill(in_footer - Shift.all.size)
  }
}

pub fn App.line(self) -> Line { @line_at(@row) }

fn App.move_to(edit self, row: Size, day: Day) { (@row, @day, @is_held_at_end) = (row, day, false) }

// The cursor stops at the edges of the month.
pub fn App.move_days(edit self, days: Int) { @move_to(@row, @day.with_day(@day.day + days)) }

pub fn App.move_rows(edit self, rows: Int) {
  @move_to((@row + rows).clamp(0, @row_count() - 1), @day)
}

pub fn App.switch_part(edit self) {
  @move_to(if @line() is :person(_) { @rota.workers.size } else { 0 }, @day)
}

pub fn App.move_months(edit self, months: Int) {
  if @day.plus_months(months) is some(date) and Day.of(date) is some(day) { @move_to(@row, day) }
}

// Makes one change that can be undone. `make` edits the shifts, and returns what takes that back.
fn App.change_by(edit self, make: fn(edit Rota) -> List<Change>) {
  spec before = @rota
  step = make(edit @rota)
  if step.is_empty() { return }
  @past = proof_only(@past + [before])
  @undo_steps.push(step)
  @has_unsaved_changes = true
}

fn App.change(edit self, changes: [Change]) {
  claim @rota.follows(old @rota, changes) and @rota.has_limits_of(old @rota)

  @change_by((edit plan) => plan.apply(changes))
}

// The cursor goes to what was undone, which may be in another month.
pub fn App.undo(edit self) {
  // Every cell is put back as it was before the latest change that hasn't been undone.
  claim @rota.follows((old @past).last() else old @rota, [])
  claim identical(@past, (old @past)[..max((old @past).size - 1, 0)])
  claim @rota.has_limits_of(old @rota)

  some(step) = @undo_steps.pop() else {
    @notices.message = "There's nothing to undo."
    return
  }

  @past = proof_only(@past[..@past.size - 1])
  first = @rota.apply(step)[0]
  @move_to(first.row, first.day)
  @has_unsaved_changes = true
}

// Whether the cell that was under the cursor, if any, now has `shift`, and no other has changed.
spec fn App.has_typed(self, before: App, shift: Shift?) -> Bool {
  @rota.follows(before.rota, [Change { row: before.row, day: before.day, shift }])
}

// Fills the cell and moves on, so that a row can be typed straight through.
pub fn App.type_shift(edit self, shift: Shift?) {
  claim @has_typed(old self, shift)

  :person(row) = @line() else return
  day = @day
  @change([Change { row, day, shift }])
  @move_days(1)
  @is_held_at_end = @day == day
}

pub fn App.clear_cell(edit self) {
  claim @has_typed(old self, none)

  if @line() is :person(row) { @change([Change { row, day: @day, shift: none }]) }
}

// Takes back the code that was just typed, or else clears the day before, if it's in this month.
pub fn App.rub_out(edit self) {
  if @day.day == 1 { return }
  @move_days(if @is_held_at_end { 0 } else { -1 })
  @clear_cell()
}

pub fn App.clear_notices(edit self) { @notices = Notices {} }

// Takes in what has changed in the files. Returns true if that closed a list of people.
pub fn App.catch_up(edit self, news: News) -> Bool {
  claim if news.leave is some(leave) {
    @rota.has_leave(old @rota, leave)
  } else {
    identical(@rota, old @rota)
  }

  // No work is lost, and none is made.
  claim @undo_steps == old @undo_steps and @has_unsaved_changes == old @has_unsaved_changes

  // No list outlasts the files that it was made from.
  claim @obstacle == news.obstacle
  claim if news.leave is not none or news.obstacle is not none { @dialog is not some(:chooser(_)) }

  // Each new obstacle is warned of.
  claim if news.obstacle != old @obstacle { @notices.warning == news.obstacle }

  if news.leave is some(leave) { @rota.set_leave(leave) }
  if news.obstacle != @obstacle { @notices.warning = news.obstacle }
  (@notices.has_new_leave, @obstacle) = (news.leave is not none, news.obstacle)
  if @dialog is not some(:chooser(_)) or (news.leave is none and @obstacle is none) { return false }

  @dialog = none
  @notices.message = "So the list was closed, and nobody was given a shift."
  true
}

// On a person's row, these are all of the day's gaps.
pub fn App.gaps_at_cursor(self) -> List<Gap> {
  gaps.on(@rota, @day).filter(gap => match @line() {
    :person(_) => true
    :shift(shift) => gap.shift == shift
    :skill(post) => gap.post == post
  })
}

pub fn App.open_chooser(edit self) {
  claim if @obstacle is not none { @dialog == old @dialog }

  found = @gaps_at_cursor()
  if @obstacle is not none {
    @notices.warning = @obstacle
  } else if found.is_empty() {
    @notices.message = "There's no shortage here."
  } else {
    @dialog = :chooser(Chooser { gaps: found })
  }
}

pub fn App.fill_gap(edit self, gap: Gap, row: Size) {
  // Every caller has to show that the person may work this very shift, on the rota as it is now.
  proved require @rota.may_work(row, @rota.timetable.duty(gap.day, gap.shift))

  // They get that shift, and nothing else changes.
  claim @rota.adds(old @rota, row, (old @rota).timetable.duty(gap.day, gap.shift))

  // No shift that was within the rules is put outside them.
  claim @rota.does_no_harm(old @rota)

  @change_by((edit plan) => [plan.give(row, gap.day, gap.shift)])
  @dialog = none
  name = @rota.workers[row].person.name
  @notices.message = "{name} takes the {gap.shift.name} on {dates.day_text(gap.day)}."
}

// Fills the shortages from the cursor's day, as one change.
pub fn App.fill_month(edit self) {
  claim fill.only_adds(old @rota, @rota, @day) and @rota.does_no_harm(old @rota)
  claim @day == old @day and @row == old @row
  claim if @obstacle is none {
    fill.leaves_empty_lists(@rota, @day)
  } else {
    identical(@rota, old @rota) and @notices.warning == @obstacle
  }

  if @obstacle is not none {
    @notices.warning = @obstacle
    return
  }

  first = @day
  var added: Size = 0
  @change_by((edit plan) => {
    (filled, step) = fill.rest_of_month(plan, first)
    (plan, added) = (filled, step.size)
    step
  })

  @notices.message = fill.report(@rota, first, added)
}

pub fn App.open_pattern(edit self) {
  if @line() is :person(_) {
    @dialog = :pattern(Entry {})
  } else {
    @notices.message = "Move to a person's row first."
  }
}

fn App.pattern_row(self) -> Size {
  :person(row) = @line() else panic("the dialog only opens on a person's row")
  row
}

pub fn App.week_at_cursor(self) -> Text { pattern.week_from(@rota, @pattern_row(), @day) }

// With nothing typed, this repeats the week at the cursor. Returns false if `typed` is refused.
pub fn App.repeat_pattern(edit self, typed: Str) -> Bool {
  // It only changes the cursor's row, from the cursor to the end of the month.
  claim every row in 0..@rota.workers.size {
    every day: Date {
      (result and row == old @row and dates.is_rest_of_month(old @day, day))
        or @rota.shift_on(row, day) == (old @rota).shift_on(row, day)
    }
  }

  codes: Text = if typed.is_empty() { @week_at_cursor() } else { typed }
  repeated = pattern.repeat(@rota, @pattern_row(), @day, pattern.parse(codes) else return false)
  @change(repeated.changes)
  if repeated.shifts_left_out > 0 {
    @notices.message =
      "Left out {repeated.shifts_left_out.with_noun("shift", "shifts")} because of leave."
  }

  true
}

pub fn App.open_min_rest(edit self) { @dialog = :min_rest(Entry {}) }

// Returns false if the text isn't a number of hours.
pub fn App.set_min_rest(edit self, text: Str) -> Bool {
  @rota.min_rest = hours.parse(text.trim()) else return false
  @has_unsaved_changes = true
  @notices.message = "The minimum rest is now {hours.words(@rota.min_rest)}."
  true
}

pub fn App.open_run_limits(edit self) { @dialog = :run_limits(Entry {}) }

// Returns false if the text isn't two limits.
pub fn App.set_run_limits(edit self, text: Str) -> Bool {
  @rota.run_limits = runs.parse(text) else return false
  @has_unsaved_changes = true
  @notices.message = "The limits in a row are now: {@rota.run_limits.words()}."
  true
}

pub data SaveReport { is_saved: Bool, message: Text }

// Returns true if the rota was saved.
pub fn App.save(edit self, write: fn(Rota) -> SaveReport) -> Bool {
  claim result or @has_unsaved_changes == old @has_unsaved_changes

  report = write(@rota)
  @notices.message = report.message
  if report.is_saved { @has_unsaved_changes = false }
  report.is_saved
}
