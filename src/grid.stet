// Draws the grid of staff against days.
import time { Date }
import extra/tui { Frame, Style }
import ./app { App }
import ./dates
import ./hours
import ./rules
import ./shifts { Shift }

const label_width = 14
const cell_width = 3
const hours_width = 13
const heading_height = 2

const muted = Style { dim: true }
const alarm = Style { color: :red, bold: true }

// A day that's on the screen, and the column that its cells start at.
data Column { date: Date, left: Int }

pub fn draw(edit frame: Frame, app: App) {
  columns = visible_columns(app, frame.columns - label_width - hours_width)
  draw_headings(edit frame, app, columns)
  (first, end) = window(app.rota.workers.size, app.row, frame.rows - heading_height)
  for row in first..end {
    draw_person(edit frame, app, row, columns, heading_height + row - first)
  }
}

// Returns the range of `count` items to show in `room`, with the selected one near its middle.
fn window(count: Size, selected: Int, room: Int) -> (Int, Int) {
  size = room.clamp(0, count)
  first = (selected - size / 2).clamp(0, count - size)
  (first, first + size)
}

// The last day of the previous month comes first, since rest is counted from its shifts.
fn visible_columns(app: App, width: Int) -> List<Column> {
  days = [dates.day_before(app.day.with_day(1))] + dates.days_of(app.day.year_month())
  (first, end) = window(days.size, app.day.day, width / cell_width)
  List.filled_by(end - first, at => Column {
    date: days[first + at],
    left: label_width + at * cell_width,
  })
}

fn draw_headings(edit frame: Frame, app: App, columns: [Column]) {
  frame.put(0, 0, dates.month_text(app.day), Style { bold: true })
  frame.put(0, 1, "Rest {hours.words(app.rota.min_rest)}", muted)
  frame.put(hours_left(columns), 1, "Hours", muted)
  for column in columns {
    style = Style {
      color: if column.date.weekday() >= 6 { :cyan } else { :usual },
      dim: column.date.month != app.day.month,
      reverse: column.date == app.day,
    }

    frame.put(column.left + 1, 0, dates.weekday_text(column.date)[..2], style)
    frame.put(column.left + 1, 1, "{column.date.day}".pad_end(2), style)
  }
}

fn draw_person(edit frame: Frame, app: App, row: Size, columns: [Column], top: Int) {
  is_selected = row == app.row
  name = tui.truncate(app.rota.workers[row].person.name, label_width - 1)
  frame.put(0, top, name, Style { bold: is_selected })
  for column in columns {
    reverse = is_selected and column.date == app.day
    (text, style) = shift_cell(app, row, column.date)
    dim = style.dim or column.date.month != app.day.month
    frame.put(column.left, top, text, Style { ..style, dim, reverse })
  }

  // A weekly contract shows the week that the cursor is in.
  contract = app.rota.workers[row].person.contract
  worked = app.rota.minutes_worked(row, app.day)
  unit = if contract.per is :week { " wk" } else { "" }
  total = "{hours.text(worked)}/{hours.text(contract.minutes)}{unit}"
  frame.put(
    hours_left(columns),
    top,
    total,
    if worked > contract.minutes { alarm } else { Style {} },
  )
}

fn hours_left(columns: [Column]) -> Int { label_width + columns.size * cell_width + 1 }

table shift_color(shift: Shift) -> tui.Color {
  :early => :yellow
  :late  => :green
  :night => :magenta
}

// A broken rule has a mark as well as a color, for terminals and people that can't tell colors.
fn shift_cell(app: App, row: Size, date: Date) -> (Text, Style) {
  some(shift) = app.rota.shift_on(row, date) else {
    is_away = rules.is_on_leave(app.rota.workers[row].person, date)
    return if is_away { ("~~~", Style { color: :blue }) } else { (" · ", muted) }
  }

  if app.rota.flags_on(row, date) is some(flags) and marks(flags) is some((before, after)) {
    return ("{before}{shift.code}{after}", alarm)
  }

  (" {shift.code} ", Style { color: shift_color(shift) })
}

// Returns the marks on either side of a shift's code, or none if it breaks no rule.
fn marks(flags: rules.Flags) -> (Char, Char)? {
  before: Char = if flags.breaks_leave { '*' } else if flags.is_over_hours { '+' } else { ' ' }
  after: Char = if flags.short_rest is none { ' ' } else { '!' }
  if before == ' ' and after == ' ' { none } else { (before, after) }
}
