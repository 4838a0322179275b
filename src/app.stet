// The state of the interface, and what the supervisor can do to it. Nothing here draws.
import ./cover { Post }
import ./dates { Day }
import ./rota { Rota }
import ./shifts { Shift }

// The rows of the grid are the staff, and then a footer with the shifts and the skills.
pub type Line = person(Size) | shift(Shift) | skill(Post)

// The cursor is at `row` and `day`, and the screen shows the month that it's in.
pub type App { pub readonly rota: Rota, pub readonly day: Day, pub readonly row: Size = 0 }

pub fn App.new(take rota: Rota, day: Day) -> App { App { rota, day } }

pub fn App.row_count(self) -> Size { @rota.workers.size + Shift.all.size + @rota.skills.size }

pub fn App.line_at(self, row: Size) -> Line {
  if row < @rota.workers.size { return :person(row) }
  in_footer = row - @rota.workers.size
  if Shift.all.get(in_footer) is some(shift) {
    :shift(shift)
  } else {
    :skill(in_footer - Shift.all.size)
  }
}

pub fn App.line(self) -> Line { @line_at(@row) }

// The cursor stops at the edges of the month.
pub fn App.move_days(edit self, days: Int) { @day = @day.with_day(@day.day + days) }

pub fn App.move_rows(edit self, rows: Int) { @row = (@row + rows).clamp(0, @row_count() - 1) }

pub fn App.switch_part(edit self) {
  @row = if @line() is :person(_) { @rota.workers.size } else { 0 }
}

pub fn App.move_months(edit self, months: Int) {
  if @day.plus_months(months) is some(date) and Day.of(date) is some(day) { @day = day }
}

// Fills the cell and moves on, so that a row can be typed straight through.
pub fn App.type_shift(edit self, shift: Shift?) {
  :person(row) = @line() else return
  @rota.set(row, @day, shift)
  @move_days(1)
}

pub fn App.clear_cell(edit self) {
  if @line() is :person(row) { @rota.set(row, @day, none) }
}
