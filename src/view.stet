// What the screen shows, and what each key does.
import extra/term_ui as ui
import ./app { App }
import ./dates
import ./grid

// This runs again after every key, so the state may only change inside a handler.
pub fn show(edit app: App) {
  ui.canvas((edit frame) => grid.draw(edit frame, app))
  ui.separator()
  ui.label("{app.people[app.row].name}, {dates.day_text(app.day)}")
  movement_keys(edit app)
  if ui.is_pressed(:char('q'), help: "quit") { ui.quit() }
  ui.key_help()
}

fn movement_keys(edit app: App) {
  if ui.is_pressed(:left) { app.move_days(-1) }
  if ui.is_pressed(:right) { app.move_days(1) }
  if ui.is_pressed(:home) { app.move_days(-31) }
  if ui.is_pressed(:end) { app.move_days(31) }
  if ui.is_pressed(:up) { app.move_rows(-1) }
  if ui.is_pressed(:down) { app.move_rows(1) }
  if ui.is_pressed(:page_up) or ui.is_pressed(:char('[')) { app.move_months(-1) }
  if ui.is_pressed(:page_down) or ui.is_pressed(:char(']')) { app.move_months(1) }
}
