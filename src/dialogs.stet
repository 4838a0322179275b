// The boxes that open over the grid.
import extra/term_ui as ui
import extra/tui
import ./app { App, Chooser, Entry, SaveReport }
import ./dates
import ./details
import ./gaps { Gap, Suggestion }
import ./hours
import ./rota { Rota }
import ./rules { Objection }
import ./styles { muted, problem }

const name_width = 18
const max_list_height = 8

// The border, the gap, two rules, who Enter picks and the keys.
const chooser_other_rows = 7

pub fn show(edit app: App, write: fn(Rota) -> SaveReport) {
  match app.dialog else return {
    :chooser(chooser) => choose_person(edit app, chooser)
    :pattern(entry) => ask_pattern(edit app, entry)
    :min_rest(entry) => ask_min_rest(edit app, entry)
    :run_limits(entry) => ask_run_limits(edit app, entry)
    :help => show_help(edit app)
    :quit => confirm_quit(edit app, write)
  }
}

fn close_at_escape(edit app: App) {
  if ui.is_pressed(:escape, help: "close") { app.dialog = none }
  ui.key_help()
}

// Asks for a line of text until `accept` returns true for it. The hint turns red after a refusal.
fn ask(edit app: App, title: Str, hint: Str, edit entry: Entry, accept: fn(edit App, Str) -> Bool) {
  ui.dialog("ask", title, width: :fixed(68), () => {
    if ui.text_input("answer", edit entry.text) {
      if accept(edit app, entry.text) { app.dialog = none } else { entry.is_refused = true }
    }

    ui.text(hint, if entry.is_refused { problem } else { muted })
    close_at_escape(edit app)
  })
}

fn ask_pattern(edit app: App, take entry: Entry) {
  title = "Repeat from {dates.day_text(app.day)} to the end of the month"
  hint = "Type E, L, N or a dot for each day, as in EELLN.., and Enter.\n"
    + "Enter alone repeats the seven days from the cursor: {app.week_at_cursor()}"
  ask(edit app, title, hint, edit entry, (edit state, text) => state.repeat_pattern(text))
  if app.dialog is not none { app.dialog = :pattern(entry) }
}

fn ask_min_rest(edit app: App, take entry: Entry) {
  title = "Minimum rest between shifts, now {hours.words(app.rota.min_rest)}"
  hint = "Type the hours, as in 11, 11.5 or 11:30, and Enter."
  ask(edit app, title, hint, edit entry, (edit state, text) => state.set_min_rest(text))
  if app.dialog is not none { app.dialog = :min_rest(entry) }
}

fn ask_run_limits(edit app: App, take entry: Entry) {
  title = "Limits in a row, now {app.rota.run_limits.words()}"
  hint = "Type the most days and then nights, as in 6 4, and Enter.\n"
    + "Each is a whole number up to 31, and 0 means no limit."
  ask(edit app, title, hint, edit entry, (edit state, text) => state.set_run_limits(text))
  if app.dialog is not none { app.dialog = :run_limits(entry) }
}

const help_lines = [
  "e l n .      Type an early, a late, a night or a day off (Space)",
  "Delete       Clear this day (Backspace clears the one before)",
  "p            Repeat a pattern to the end of the month",
  "f            Fill the shortages from this day to the month's end",
  "u            Undo a change to the shifts",
  "Enter        List who could fill a gap on this day",
  "Page Down    In that list, scroll the reasons why others can't",
  "r            Set the minimum rest",
  "d            Set the limits on days and nights in a row",
  "Arrows       Move (Home and End go to the month's ends)",
  "Tab          Go between the staff and the footer",
  "[ ]          Previous or next month (also Page Up and Page Down)",
  "s            Save the rota and everyone's calendar",
  "q            Quit",
  " E! short rest          *E on leave      +E over hours   ~~~ leave",
  " E> too many in a row   3! short shift   -2 unfilled posts",
]

fn show_help(edit app: App) {
  ui.dialog("help", "Keys and marks", width: :fixed(70), () => {
    for line in help_lines { ui.label(line) }
    ui.separator()
    close_at_escape(edit app)
  })
}

fn confirm_quit(edit app: App, write: fn(Rota) -> SaveReport) {
  ui.dialog("quit", "The rota has unsaved changes", width: :fixed(60), () => {
    if ui.is_pressed(:char('s'), help: "save and quit") {
      // If this key has found a warning, the program stays open to show it.
      if app.save(write) and app.notices.warning is none { ui.quit() } else { app.dialog = none }
    }

    if ui.is_pressed(:char('d'), help: "discard and quit") { ui.quit() }
    close_at_escape(edit app)
  })
}

// The box is as tall as its contents. In a shorter window, the reasons give way, and scroll.
fn choose_person(edit app: App, chooser: Chooser) {
  title = app.notices.in_title("Who could fill a gap on {dates.day_text(app.day)}?")
  gap = chooser.gaps[chooser.tab]
  ruled_out = gaps.ruled_out(app.rota, gap)
  list_height = min(gaps.suggestions(app.rota, gap).size, max_list_height)
  height = chooser_other_rows + list_height + ruled_out.size
  ui.dialog("chooser", title, width: :fixed(78), height: :fixed(height), () => {
    ui.label(gap_title(app.rota, chooser))
    ui.separator()

    // They're found again in here, so that `fill_gap` is proved against the rota as it is now.
    found = gaps.suggestions(app.rota, gap)
    selected = ui.list("people", found.size, chooser.selected, height: :fixed(list_height), at => {
      ui.label(suggestion_text(app.rota, gap, found[at]))
    })

    if selected != chooser.selected { app.dialog = :chooser(Chooser { ..chooser, selected }) }
    if found.get(selected) is some(chosen) {
      // The list cuts a long name short.
      ui.label("Enter gives the shift to {app.rota.workers[chosen.row].person.name}.")
      if ui.is_pressed(:enter) { app.fill_gap(gap, chosen.row) }
    } else {
      ui.label("Nobody could legally take it.", problem)
    }

    ui.separator()
    show_reasons(app.rota, gap, ruled_out)
    if chooser.gaps.size > 1 {
      if ui.is_pressed(:left) { app.dialog = :chooser(chooser.turned(-1)) }
      if ui.is_pressed(:right, help: "next gap") { app.dialog = :chooser(chooser.turned(1)) }
    }

    close_at_escape(edit app)
  })
}

fn show_reasons(rota: Rota, gap: Gap, ruled_out: [(Size, Objection)]) {
  name = "reasons for {gap.shift.name} {gap.post}"  // So another gap starts at the top.
  ui.with_size((_, rows) => {
    ui.scroll_list(name, ruled_out.size, takes_focus: false, at => {
      (row, objection) = ruled_out[at]
      ui.label("{name_cell(rota, row)}{objection_text(rota, gap, row, objection)}", muted)
    })

    // The list of people has the focus, and would otherwise take these keys.
    if ruled_out.size <= rows { return }
    ui.intercept_keys(event => {
      match event {
        :key(:page_down, :plain) => ui.scroll_by(name, rows)
        :key(:page_up, :plain) => ui.scroll_by(name, -rows)
        else => return false
      }

      true
    })
  })
}

fn gap_title(rota: Rota, chooser: Chooser) -> Text {
  gap = chooser.gaps[chooser.tab]
  place = if chooser.gaps.size > 1 { " (gap {chooser.tab + 1} of {chooser.gaps.size})" } else { "" }
  "{gap.shift.title}: short of {gap.short} {rota.skills[gap.post]}{place}"
}

fn name_cell(rota: Rota, row: Size) -> Text {
  name = tui.truncate(rota.workers[row].person.name, name_width - 1)
  name + " ".repeat(name_width - tui.display_width(name))
}

// Describes the hours that a person would have if they took the gap's shift.
fn hours_with(rota: Rota, gap: Gap, row: Size) -> Text {
  details.hours_text(rota, row, gap.day, rota.timetable.duty(gap.day, gap.shift).minutes())
}

fn suggestion_text(rota: Rota, gap: Gap, suggestion: Suggestion) -> Text {
  note: Text = match suggestion.effect {
    :fills => ""
    :frees_colleague => ", frees a colleague"
    :fills_first(post) => ", fills {rota.skills[post]} first"
  }

  total = hours_with(rota, gap, suggestion.row)
  "{name_cell(rota, suggestion.row)}{total}{note}"
}

fn objection_text(rota: Rota, gap: Gap, row: Size, objection: Objection) -> Text {
  match objection {
    :already_working(shift) => "Already on the {shift.name}"
    :on_leave => "It would fall on leave"
    :short_rest(rest) => details.rest_text(rest, gap.day)
    :over_hours => "It would make {hours_with(rota, gap, row)}"
    :long_run(run) => "It would make {details.run_text(rota, run)}"
  }
}
