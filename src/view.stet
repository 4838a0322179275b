// Draws the screen, and says what each key does.
import cores
import tasks
import extra/term_ui as ui
import extra/tui
import ./app { App, SaveReport }
import ./dialogs
import ./layout { Layout }
import ./rota { Rota }
import ./shifts { Shift }
import ./sources { News }

// This runs again after every key, so the state may only change inside a handler.
pub fn show(edit app: App, look: fn() -> News, write: fn(Rota) -> SaveReport) {
  // Keys that are still waiting after a signal would only hold up the end, and one that was meant
  // to undo a dropped fill would undo something else.
  if tasks.is_canceled() { return }

  drawn = layout.show(app)
  ui.intercept_keys(event => before_key(edit app, event, drawn, look))
  movement_keys(edit app)
  typing_keys(edit app)
  command_keys(edit app, write)
  dialogs.show(edit app, write)
  drawn.show_over_box(app.notices)
}

// Looks at the files before a key acts. Returns true if the key has been used up.
fn before_key(edit app: App, event: tui.Event, drawn: Layout, look: fn() -> News) -> Bool {
  // A notice stays until the next key that doesn't scroll it.
  is_scrolled = drawn.scroll_notices(app.notices, event)
  if not is_scrolled { app.clear_notices() }

  // If a change in the files closes a list, the key was meant for the list, unless it stops the
  // program.
  has_closed_list = app.catch_up(look())
  is_scrolled or (has_closed_list and event is not :key(:char('c'), :ctrl))
}

fn movement_keys(edit app: App) {
  if ui.is_pressed(:left) { app.move_days(-1) }
  if ui.is_pressed(:right) { app.move_days(1) }
  if ui.is_pressed(:home) { app.move_days(-31) }
  if ui.is_pressed(:end) { app.move_days(31) }
  if ui.is_pressed(:up) { app.move_rows(-1) }
  if ui.is_pressed(:down) { app.move_rows(1) }
  if ui.is_pressed(:tab) { app.switch_part() }
  if ui.is_pressed(:page_up) or ui.is_pressed(:char('[')) { app.move_months(-1) }
  if ui.is_pressed(:page_down) or ui.is_pressed(:char(']')) { app.move_months(1) }
}

fn typing_keys(edit app: App) {
  for shift in Shift.all {
    lower = shift.code.lower_ascii()
    if ui.is_pressed(:char(lower)) or ui.is_pressed(:char(shift.code)) { app.type_shift(shift) }
  }

  if ui.is_pressed(:char('.')) or ui.is_pressed(:char(' ')) { app.type_shift(none) }
  if ui.is_pressed(:delete) { app.clear_cell() }
  if ui.is_pressed(:backspace) { app.rub_out() }
}

fn command_keys(edit app: App, write: fn(Rota) -> SaveReport) {
  if ui.is_pressed(:enter) { app.open_chooser() }
  if ui.is_pressed(:char('f')) { fill_month(edit app) }
  if ui.is_pressed(:char('p')) { app.open_pattern() }
  if ui.is_pressed(:char('u')) { app.undo() }
  if ui.is_pressed(:char('r')) { app.open_min_rest() }
  if ui.is_pressed(:char('d')) { app.open_run_limits() }
  if ui.is_pressed(:char('s')) { _ = app.save(write) }
  if ui.is_pressed(:char('?')) { app.dialog = :help }
  if ui.is_pressed(:char('q')) {
    if app.has_unsaved_changes { app.dialog = :quit } else { ui.quit() }
  }
}

// A fill can be long, so it's made on another thread. A signal drops it, and leaves `app` as it
// was.
fn fill_month(edit app: App) {
  finished = cores.compute(() => {
    var filled = copy app
    filled.fill_month()
    filled
  })

  app = finished else return
}
