// Draws the grid of staff against days.
import time { Date }
import extra/tui { Frame, Style }
import ./app { App, Line }
import ./dates
import ./hours
import ./rules
import ./shifts { Shift }
import ./staffing { Staffing }
import ./styles { alarm, bold, muted, problem }

const min_label_width = 14
const cell_width = 3
const hours_width = 15
const heading_height = 2

// A day that's on the screen, where its cells start, and how each of its shifts is covered.
data Column { date: Date, left: Int, shifts: List<Staffing> }

pub fn draw(edit frame: Frame, app: App) {
  columns = visible_columns(app, frame.columns)
  if columns.is_empty() {
    return frame.put(0, 0, "The window is too narrow.", Style {})
  }

  draw_headings(edit frame, app, columns)

  // The staff and the footer scroll separately, and the footer leaves the staff half of the room.
  staff_count = app.rota.workers.size
  room = frame.rows - heading_height - 1
  (footer_first, footer_end) =
    window(app.row_count() - staff_count, app.row - staff_count, max(room - staff_count, room / 2))
  (first, end) = window(staff_count, app.row, room - (footer_end - footer_first))
  for row in first..end {
    draw_row(edit frame, app, row, columns, heading_height + row - first)
  }

  rule_top = heading_height + end - first
  frame.put(0, rule_top, "─".repeat(frame.columns), muted)
  frame.put(1, rule_top, scroll_note(app, first, end, columns), muted)

  for row in footer_first..footer_end {
    draw_row(edit frame, app, staff_count + row, columns, rule_top + 1 + row - footer_first)
  }
}

// Says which part of the grid is on the screen, if that isn't all of it.
fn scroll_note(app: App, first_row: Int, end_row: Int, columns: [Column]) -> Text {
  var note = ""
  staff_count = app.rota.workers.size
  if end_row - first_row < staff_count {
    note.add(" staff {first_row + 1}–{end_row} of {staff_count} ")
  }

  day_count = app.day.year_month().last_day().day
  days = columns.filter(column => column.date.month == app.day.month)
  if 0 < days.size < day_count {
    note.add(" days {days[0].date.day}–{days[days.size - 1].date.day} of {day_count} ")
  }

  note
}

// Returns the range of `count` items to show in `room`, with the selected one near its middle.
fn window(count: Size, selected: Int, room: Int) -> (Int, Int) {
  size = room.clamp(0, count)
  first = (selected - size / 2).clamp(0, count - size)
  (first, first + size)
}

// The last day of the previous month comes first, since rest is counted from its shifts.
fn visible_columns(app: App, width: Int) -> List<Column> {
  days = [dates.day_before(app.day.with_day(1))] + dates.days_of(app.day.year_month())

  // Long names only get more room once the whole month fits.
  var label_width = min_label_width
  for row in 0..app.row_count() {
    wanted = tui.display_width(label(app, app.line_at(row))) + 1
    label_width = max(label_width, min(wanted, width - hours_width - days.size * cell_width))
  }

  (first, end) = window(days.size, app.day.day, (width - label_width - hours_width) / cell_width)
  List.filled_by(end - first, at => Column {
    date: days[first + at],
    left: label_width + at * cell_width,
    shifts: Shift.all.map(shift => staffing.of(app.rota, days[first + at], shift)),
  })
}

fn draw_headings(edit frame: Frame, app: App, columns: [Column]) {
  frame.put(0, 0, dates.month_text(app.day), bold)
  frame.put(0, 1, "Rest {hours.words(app.rota.min_rest)}", muted)
  frame.put(hours_left(columns), 1, "Hours", muted)
  if app.has_unsaved_changes { frame.put(hours_left(columns), 0, "Unsaved", bold) }

  for column in columns {
    style = Style {
      color: if column.date.weekday() >= 6 { :cyan } else { :usual },
      dim: column.date.month != app.day.month,
      reverse: column.date == app.day,
    }

    frame.put(column.left + 1, 0, dates.weekday_text(column.date)[..2], style)
    frame.put(column.left + 1, 1, "{column.date.day}".pad_end(2), style)
  }
}

fn label(app: App, line: Line) -> Text {
  match line {
    :person(row) => app.rota.workers[row].person.name
    :shift(shift) => "On {shift.name}"
    :skill(post) => "Short: {app.rota.skills[post]}"
  }
}

fn draw_row(edit frame: Frame, app: App, row: Size, columns: [Column], top: Int) {
  line = app.line_at(row)
  is_selected = row == app.row
  frame.put(0, top, tui.truncate(label(app, line), columns[0].left - 1), Style {
    bold: is_selected,
    underline: is_selected,
  })

  for column in columns {
    (text, style) = match line {
      :person(person) => shift_cell(app, person, column.date)
      :shift(shift) => head_count_cell(column.shifts[Int(shift)])
      :skill(post) => shortage_cell(column.shifts.sum(shift => shift.shortage(post)))
    }

    dim = style.dim or column.date.month != app.day.month
    reverse = is_selected and column.date == app.day
    frame.put(column.left, top, text, Style { ..style, dim, reverse })
  }

  if line is :person(person) {
    draw_hours(edit frame, app, person, hours_left(columns), top)
  }
}

// A weekly contract shows the week that the cursor is in.
fn draw_hours(edit frame: Frame, app: App, row: Size, left: Int, top: Int) {
  contract = app.rota.workers[row].person.contract
  worked = app.rota.minutes_worked(row, app.day)
  unit = if contract.per is :week { " wk" } else { "" }
  total = "{hours.text(worked)}/{hours.text(contract.minutes)}{unit}"
  frame.put(left, top, total, if worked > contract.minutes { alarm } else { Style {} })
}

fn hours_left(columns: [Column]) -> Int { columns[0].left + columns.size * cell_width + 1 }

table shift_color(shift: Shift) -> tui.Color {
  :early => :yellow
  :late  => :green
  :night => :magenta
}

// A broken rule has a mark as well as a color, for terminals and people that can't tell colors.
fn shift_cell(app: App, row: Size, date: Date) -> (Text, Style) {
  // Leave hides the mark for hours, and a short rest hides the one for a long run.
  claim if app.rota.flags_on(row, date) is some(flags) {
    result.0.ends_with("!") == (flags.short_rest is not none)
      and result.0.ends_with(">") == (not flags.long_runs.is_empty() and flags.short_rest is none)
      and result.0.starts_with("*") == flags.breaks_leave
      and result.0.starts_with("+") == (flags.is_over_hours and not flags.breaks_leave)
  }

  some(shift) = app.rota.shift_on(row, date) else {
    is_away = rules.is_on_leave(app.rota.workers[row].person, date)
    return if is_away { ("~~~", Style { color: :blue }) } else { (" · ", muted) }
  }

  if app.rota.flags_on(row, date) is some(flags) and marks(flags) is some((before, after)) {
    return ("{before}{shift.code}{after}", alarm)
  }

  (" {shift.code} ", Style { color: shift_color(shift) })
}

// Returns the marks on either side of a shift's code, or none if it breaks no rule.
fn marks(flags: rules.Flags) -> (Char, Char)? {
  before: Char = if flags.breaks_leave { '*' } else if flags.is_over_hours { '+' } else { ' ' }
  after: Char = if flags.short_rest is not none {
    '!'
  } else if flags.long_runs.is_empty() {
    ' '
  } else {
    '>'
  }

  if before == ' ' and after == ' ' { none } else { (before, after) }
}

fn head_count_cell(shift: Staffing) -> (Text, Style) {
  count = two_digits(shift.head_count).pad_start(2)
  if shift.is_short() { ("{count}!", problem) } else { ("{count} ", Style {}) }
}

fn shortage_cell(shortage: Size) -> (Text, Style) {
  if shortage == 0 { (" · ", muted) } else { ("-{two_digits(shortage)}".pad_end(3), alarm) }
}

// A count that doesn't fit in a cell is still given in full below the grid.
fn two_digits(count: Size) -> Text {
  if count < 100 { "{count}" } else { "##" }
}
