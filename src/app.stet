// The state of the interface, and what the supervisor can do to it. Nothing here draws.
import ./dates { Day }
import ./rota { Rota }
import ./shifts { Shift }

// The cursor is at `row` and `day`, and the screen shows the month that it's in.
pub type App { pub readonly rota: Rota, pub readonly day: Day, pub readonly row: Size = 0 }

pub fn App.new(take rota: Rota, day: Day) -> App { App { rota, day } }

// The cursor stops at the edges of the month.
pub fn App.move_days(edit self, days: Int) { @day = @day.with_day(@day.day + days) }

pub fn App.move_rows(edit self, rows: Int) { @row = (@row + rows).clamp(0, @rota.workers.size - 1) }

pub fn App.move_months(edit self, months: Int) {
  if @day.plus_months(months) is some(date) and Day.of(date) is some(day) { @day = day }
}

// Fills the cell and moves on, so that a row can be typed straight through.
pub fn App.type_shift(edit self, shift: Shift?) {
  @rota.set(@row, @day, shift)
  @move_days(1)
}

pub fn App.clear_cell(edit self) { @rota.set(@row, @day, none) }
