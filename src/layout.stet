// Lays out the screen: the grid, the line of limits, the details, and what's said at the bottom.
import extra/term_ui as ui
import extra/tui { Run }
import ./app { App }
import ./details
import ./grid
import ./later
import ./notices { Notices }
import ./styles { alarm, bold, muted }

// This fits on one line of 80 columns, so that the grid doesn't move when a notice replaces it.
const key_summary =
  "e l n . type  Enter f fill  p pattern  u undo  r d rules  s save  ? help  q quit"

type Part = key_summary | notices | later_flags(Text)

// Where everything that's said goes, in a window of one size.
pub type Layout {
  beside_limits: Text? = none,
  at_bottom: List<Part> = [],

  // These cover the bottom of the screen, including any box.
  over_box: List<Part> = [],

  // How many rows of the notices are shown, if that isn't all of them.
  page_rows: Size? = none,
}

fn Layout.new(app: App, later_flags: Text?, columns: Size, rows: Size) -> Layout {
  flags: List<Part> = if later_flags is some(text) { [:later_flags(text)] } else { [] }

  // Where there's room, the later flags share the line of the limits, and cost the grid no row.
  has_room = tui.display_width("─{limits_text(app)} {later_flags else ""}") <= columns
  last_line: List<Part> = if has_room { [] } else { flags }
  page_rows = rows_per_page(app.notices, columns, rows)

  // A tall box would hide a warning or the later flags.
  if app.dialog is not none and (app.notices.warning is not none or later_flags is not none) {
    return Layout {
      at_bottom: [Part.key_summary] + last_line,
      over_box: [Part.notices] + flags,
      page_rows,
    }
  }

  Layout {
    beside_limits: if has_room { later_flags } else { none },
    at_bottom: [if app.notices.is_empty() { Part.key_summary } else { Part.notices }] + last_line,
    page_rows,
  }
}

// The grid keeps half of the rows that are left, however much there is to say.
fn rows_per_page(shown: Notices, columns: Size, rows: Size) -> Size? {
  room = max((rows - details.height - 1) / 2, 2)
  if tui.wrap([Run { text: shown.text() }], columns).size <= room { none } else { room - 1 }
}

// Draws all that goes under a box.
pub fn show(app: App) -> Layout {
  later_flags = later.report(app.rota, app.day)
  var layout = Layout {}
  ui.with_size((columns, rows) => {
    layout = Layout(app, later_flags, columns, rows)
    ui.canvas((edit frame) => grid.draw(edit frame, app))
    show_limits(limits_text(app), layout.beside_limits)
    ui.column(height: :fixed(details.height), () => {
      for line in details.lines(app) { ui.label(line.text, line.style) }
    })

    layout.show_parts(layout.at_bottom, app.notices)
  })

  layout
}

// This has to be called after the box is drawn.
pub fn Layout.show_over_box(self, shown: Notices) {
  if @over_box.is_empty() { return }
  ui.overlay(:bottom_left, width: :fill, () => @show_parts(@over_box, shown))
}

fn limits_text(app: App) -> Text { " Limits in a row: {app.rota.run_limits.words()} " }

// They're on the line under the grid, since the headings have no room.
fn show_limits(limits: Str, beside: Text?) {
  ui.canvas(height: :fixed(1), (edit frame) => {
    frame.put(0, 0, "─".repeat(frame.columns), muted)
    frame.put(1, 0, limits, muted)
    if beside is some(text) { frame.put(1 + limits.size, 0, " {text} ", alarm) }
  })
}

fn Layout.show_parts(self, parts: [Part], shown: Notices) {
  for part in parts {
    match part {
      :key_summary => ui.label(key_summary, muted)
      :notices => @show_notices(shown)
      :later_flags(text) => ui.text(text, alarm)
    }
  }
}

fn Layout.show_notices(self, shown: Notices) {
  if shown.heading() is some(heading) { ui.label(heading, bold) }
  text = shown.text()
  if text.is_empty() { return }
  rows = @page_rows else return ui.text(text, bold)

  // The text is also the name, so that a new one starts at its top.
  ui.scroll(text, takes_focus: false, height: :fixed(rows), () => ui.text(text, bold))
  ui.label("Page Down and Page Up scroll these notices.", muted)
}

// Returns false if the key isn't one that scrolls, or if the notices all fit.
pub fn Layout.scroll_notices(self, shown: Notices, event: tui.Event) -> Bool {
  rows = @page_rows else return false
  match event {
    :key(:page_down, :plain) => ui.scroll_by(shown.text(), rows)
    :key(:page_up, :plain) => ui.scroll_by(shown.text(), -rows)
    else => return false
  }

  true
}
