// rota FOLDER [MONTH]
//
// Plans a month of shifts for the workplace that the files in FOLDER describe.
import cli
import io
import screen_io { ScreenIo }
import system
import terminal
import time
import zone
import extra/term_ui as ui
import ./app { App }
import ./dates { Day }
import ./folder
import ./rota { Rota }
import ./view

// Plans a month of early, late and night shifts.
data Options {
  folder: cli.File,        // holds the workplace's files
  month: time.YearMonth?,  // such as 2027-02, or this month if it's left out
}

Options is cli.Cli { folder as "FOLDER", month as "MONTH" }

// How long the program has to finish after a signal such as SIGTERM.
const time_to_stop = 5s

// Takes over the terminal, runs the view until it ends, and then puts the terminal back.
fn run_on_screen(edit app: App) -> ui.Ending {
  (ending, received) = terminal.full_screen(time_to_stop, screen => with ScreenIo = screen.io() {
    ui.run(edit app, ui.Options { uses_mouse: false }, (edit draft, edit provider) => {
      with ui.View = edit provider { view.show(edit draft) }
    })
  })

  // If a signal stopped the program, it exits by that signal once main has returned.
  if received is some(signal) { Signals.exit_with_signal(signal) }
  ending
}

fn main() -> u8 {
  options = cli.read<Options>("rota") catch e { return cli.report(e) }
  local_zone = zone.local(system.time_zone()) catch e { return io.report(2, "rota: {e}") }
  month = options.month else local_zone.to_local(Clock.now()).date.year_month()
  first_day =
    Day.of(month.first_day()) else return io.report(2, "rota: the year has to be from 1 to 9998")
  workplace = folder.load(options.folder.path(), local_zone) catch e {
    return io.report(1, "rota: {system.unquoted_line(e.message)}")
  }

  var app = App.new(Rota.new(workplace), first_day)
  ending = run_on_screen(edit app) catch e {
    return io.report(1, "rota: can't use the terminal: {e}")
  }

  match ending {
    :quit => 0
    :interrupted => 130  // as a shell reports Ctrl-C
  }
}
