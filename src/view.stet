// What the screen shows, and what each key does.
import cores
import tasks
import extra/term_ui as ui
import extra/tui { Run }
import ./app { App, SaveReport }
import ./details
import ./dialogs
import ./grid
import ./later
import ./rota { Rota }
import ./shifts { Shift }
import ./sources { News }
import ./styles { alarm, bold, muted }

// This fits on one line of 80 columns, so that the grid doesn't move when a notice replaces it.
const key_summary =
  "e l n . type  Enter f fill  p pattern  u undo  r d rules  s save  ? help  q quit"

// This runs again after every key, so the state may only change inside a handler.
pub fn show(edit app: App, look: fn() -> News, write: fn(Rota) -> SaveReport) {
  // Keys that are still waiting after a signal would only hold up the end, and one that was meant
  // to undo a dropped fill would undo something else.
  if tasks.is_canceled() { return }

  later_flags = later.report(app.rota, app.day)

  // A tall box would hide a warning or the later flags, so they're drawn over it.
  is_over_box =
    app.dialog is not none and (app.notices.warning is not none or later_flags is not none)
  var page_rows: Size? = none
  ui.with_size((columns, rows) => {
    // Where there's room, the later flags share the line of the limits, and cost the grid no row.
    limits = " Limits in a row: {app.rota.run_limits.words()} "
    is_wide = tui.display_width("─{limits} {later_flags else ""}") <= columns
    ui.canvas((edit frame) => grid.draw(edit frame, app))
    show_run_limits(limits, beside: if is_wide and not is_over_box { later_flags } else { none })
    ui.column(height: :fixed(details.height), () => {
      for line in details.lines(app) { ui.label(line.text, line.style) }
    })

    // The grid keeps half of the rows that are left, however much there is to say.
    page_rows = notice_page_rows(app, columns, room: max((rows - details.height - 1) / 2, 2))
    if is_over_box or app.notices.is_empty() {
      ui.label(key_summary, muted)
    } else {
      show_notices(app, page_rows)
    }

    if not is_wide and later_flags is some(text) { ui.text(text, alarm) }
  })

  ui.intercept_keys(event => {
    // A notice stays until the next key that doesn't scroll it.
    is_scrolled = page_rows is some(rows) and scroll_notices(app, event, rows)
    if not is_scrolled { app.clear_notices() }

    // The files are looked at before each key acts. If that closes a list, the key was meant for
    // the list, unless it stops the program.
    has_closed_list = app.catch_up(look())
    is_scrolled or (has_closed_list and event is not :key(:char('c'), :ctrl))
  })

  movement_keys(edit app)
  typing_keys(edit app)
  if ui.is_pressed(:enter) { app.open_chooser() }
  if ui.is_pressed(:char('f')) { fill_month(edit app) }
  if ui.is_pressed(:char('p')) { app.open_pattern() }
  if ui.is_pressed(:char('u')) { app.undo() }
  if ui.is_pressed(:char('r')) { app.open_min_rest() }
  if ui.is_pressed(:char('d')) { app.open_run_limits() }
  if ui.is_pressed(:char('s')) { _ = app.save(write) }
  if ui.is_pressed(:char('?')) { app.dialog = :help }
  if ui.is_pressed(:char('q')) {
    if app.has_unsaved_changes { app.dialog = :quit } else { ui.quit() }
  }

  dialogs.show(edit app, write)
  if is_over_box {
    ui.overlay(:bottom_left, width: :fill, () => {
      show_notices(app, page_rows)
      if later_flags is some(text) { ui.text(text, alarm) }
    })
  }
}

// A fill can be long, so it's made on another thread. A signal drops it, and leaves `app` as it
// was.
fn fill_month(edit app: App) {
  filled = cores.compute(() => {
    var draft = copy app
    draft.fill_month()
    draft
  })

  app = filled else return
}

// They're on the line under the grid, since the headings have no room.
fn show_run_limits(limits: Str, beside: Text?) {
  ui.canvas(height: :fixed(1), (edit frame) => {
    frame.put(0, 0, "─".repeat(frame.columns), muted)
    frame.put(1, 0, limits, muted)
    if beside is some(text) { frame.put(1 + limits.size, 0, " {text} ", alarm) }
  })
}

// Returns how many rows of the notices are shown, if that isn't all of them.
fn notice_page_rows(app: App, columns: Size, room: Size) -> Size? {
  if tui.wrap([Run { text: app.notices.text() }], columns).size <= room { none } else { room - 1 }
}

fn show_notices(app: App, page_rows: Size?) {
  if app.notices.heading() is some(heading) { ui.label(heading, bold) }
  notices = app.notices.text()
  if notices.is_empty() { return }
  rows = page_rows else return ui.text(notices, bold)

  // The text is also the name, so that a new one starts at its top.
  ui.scroll(notices, takes_focus: false, height: :fixed(rows), () => ui.text(notices, bold))
  ui.label("Page Down and Page Up scroll these notices.", muted)
}

// Returns false if the key isn't one that scrolls.
fn scroll_notices(app: App, event: tui.Event, rows: Size) -> Bool {
  match event {
    :key(:page_down, :plain) => ui.scroll_by(app.notices.text(), rows)
    :key(:page_up, :plain) => ui.scroll_by(app.notices.text(), -rows)
    else => return false
  }

  true
}

fn movement_keys(edit app: App) {
  if ui.is_pressed(:left) { app.move_days(-1) }
  if ui.is_pressed(:right) { app.move_days(1) }
  if ui.is_pressed(:home) { app.move_days(-31) }
  if ui.is_pressed(:end) { app.move_days(31) }
  if ui.is_pressed(:up) { app.move_rows(-1) }
  if ui.is_pressed(:down) { app.move_rows(1) }
  if ui.is_pressed(:tab) { app.switch_part() }
  if ui.is_pressed(:page_up) or ui.is_pressed(:char('[')) { app.move_months(-1) }
  if ui.is_pressed(:page_down) or ui.is_pressed(:char(']')) { app.move_months(1) }
}

fn typing_keys(edit app: App) {
  for shift in Shift.all {
    lower = shift.code.lower_ascii()
    if ui.is_pressed(:char(lower)) or ui.is_pressed(:char(shift.code)) { app.type_shift(shift) }
  }

  if ui.is_pressed(:char('.')) or ui.is_pressed(:char(' ')) { app.type_shift(none) }
  if ui.is_pressed(:delete) { app.clear_cell() }
  if ui.is_pressed(:backspace) { app.rub_out() }
}
