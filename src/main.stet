// rota FOLDER [MONTH]
//
// Plans a month of shifts for the workplace that the files in FOLDER describe.
import cli
import io
import screen_io { ScreenIo }
import system
import terminal
import time
import zone
import extra/term_ui as ui
import ./app { App, SaveReport }
import ./dates { Day }
import ./folder { Store }
import ./rota { Rota }
import ./sources { Sources }
import ./start_message
import ./view

// A file is only ever written whole, so a save that fails can't leave part of one.
claim never uses files except [files.read, io.lock, io.make_folders, io.save, io.save_new]

// Plans a month of early, late and night shifts.
data Options {
  folder: cli.File,        // holds the workplace's files
  month: time.YearMonth?,  // such as 2027-02, or this month if it's left out
}

Options is cli.Cli { folder as "FOLDER", month as "MONTH" }

// How long the program has to finish after a signal such as SIGTERM. Running out of time would
// lose the unsaved work.
const time_to_stop = forever

// The exit code, as a shell reports Ctrl-C.
const interrupted: u8 = 130

type State { app: App, store: Store, sources: Sources }

fn open(path: Path, clocks: zone.Zone, first_day: Day) -> State {
  (workplace, files) = sources.read_workplace(path, clocks)
  (plan, store) = folder.open(path, workplace)
  message = start_message.text(path, plan, store)
  State { app: App.new(plan, first_day, message), store, sources: files }
}

fn save(edit store: Store, path: Path, plan: Rota) -> SaveReport {
  store.save(path, plan) catch e { return SaveReport { is_saved: false, message: e.message } }
  SaveReport {
    is_saved: true,
    message: "Saved rota.json, and a calendar for each person in calendars/.",
  }
}

// Takes over the terminal, runs the view until it ends, and then puts the terminal back.
fn run_on_screen(edit state: State, path: Path) -> ui.Ending {
  (ending, received) = terminal.full_screen(time_to_stop, screen => with ScreenIo = screen.io() {
    ui.run(edit state, ui.Options { uses_mouse: false }, (edit current, edit provider) => {
      with ui.View = edit provider {
        view.show(
          edit current.app,
          look: () => current.sources.look_again(path),
          write: plan => save(edit current.store, path, plan),
        )
      }
    })
  })

  // If a signal stopped the program, it exits by that signal once main has returned.
  if received is some(signal) { Signals.exit_with_signal(signal) }
  ending
}

// Ctrl-C or a closed window says neither to save nor to discard, so the work is set aside.
fn keep_unsaved(state: State, path: Path) -> u8 {
  if not state.app.has_unsaved_changes { return interrupted }
  name = state.store.set_aside(path, state.app.rota) catch e {
    return io.report(1, "rota: the unsaved changes are lost: {e}")
  }

  io.report(interrupted, "rota: the unsaved changes are in {name}")
}

fn main() -> u8 {
  options = cli.read<Options>("rota") catch e { return cli.report(e) }
  local_zone = zone.local(system.time_zone()) catch e { return io.report(2, "rota: {e}") }
  month = options.month else local_zone.to_local(Clock.now()).date.year_month()
  first_day =
    Day.of(month.first_day()) else return io.report(2, "rota: the year has to be from 1 to 9998")
  path = options.folder.path()
  var state = open(path, local_zone, first_day) catch e {
    return io.report(1, "rota: {system.unquoted_line(e.message)}")
  }

  ending = run_on_screen(edit state, path) catch e {
    return io.report(1, "rota: can't use the terminal: {e}")
  }

  match ending {
    :quit => 0
    :interrupted => keep_unsaved(state, path)
  }
}
