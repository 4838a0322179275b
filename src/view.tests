// Runs the view with no terminal and no files, for the tests in tests/.
import time
import ./helpers { day }
import ./tests/keyboard { down }

// Each key finds `news` in the files.
pub data Screen { app: App, session: ui.Session, news: News = News {} }

pub fn Screen.new(
  size: (Int, Int) = (120, 24),
  take plan: Rota = Rota.new(helpers.workplace()),
  cursor: Str = "2027-02-01",
  message: Str = "",
) -> Screen {
  Screen { app: App.new(plan, day(cursor), message), session: ui.Session.new(size) }
}

// Opens the sample's February, on one person's 1st.
pub fn sample_screen(row: Size) -> Screen {
  var screen = Screen((125, 35), Rota.new(helpers.sample()))
  _ = screen.press(down.repeat(row))
  screen
}

// Types the keys, and returns the text that's then on the screen.
pub fn Screen.press(edit self, keys: Str) -> Text {
  @session.send_keys(keys)
  edit app = @app
  news = @news
  @session
    .render((edit provider) => with ui.View = edit provider {
      show(edit app, () => news, _ => SaveReport { is_saved: true, message: "Saved" })
    })
    .text()
}

pub fn Screen.cursor(self) -> (Size, time.Date) { (@app.row, @app.day) }

// Returns one person's month, with a character for each day.
pub fn Screen.codes(self, row: Size) -> Text { helpers.codes(@app.rota, row, @app.day) }

// February, and the week of March that the seven days from its last days reach into.
pub fn five_weeks() -> List<time.Date> { day("2027-02-01").through(day("2027-03-07")) }

pub fn numbered(prefix: Str, count: Size) -> List<Text> {
  List.filled_by(count, at => "{prefix} {at.zero_pad(2)}")
}
