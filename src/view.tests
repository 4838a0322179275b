// A Session runs the view with no terminal.
import time
import ./helpers { day }
import ./hours
import ./pattern
import ./tests/keyboard { backspace, down, end, escape, home, right }

// Each key finds `news` in the files.
pub data Screen { app: App, session: ui.Session, news: News = News {} }

pub fn Screen.new(
  size: (Int, Int) = (120, 24),
  take plan: Rota = Rota.new(helpers.workplace()),
  cursor: Str = "2027-02-01",
) -> Screen {
  Screen { app: App.new(plan, day(cursor)), session: ui.Session.new(size) }
}

// Opens the sample's February, on one person's 1st.
pub fn sample_screen(row: Size) -> Screen {
  var screen = Screen((125, 35), Rota.new(helpers.sample()))
  _ = screen.press(down.repeat(row))
  screen
}

// Types the keys, and returns the text that's then on the screen.
pub fn Screen.press(edit self, keys: Str) -> Text {
  @session.send_keys(keys)
  edit app = @app
  news = @news
  @session
    .render((edit provider) => with ui.View = edit provider {
      show(edit app, () => news, _ => SaveReport { is_saved: true, message: "Saved" })
    })
    .text()
}

pub fn Screen.cursor(self) -> (Size, time.Date) { (@app.row, @app.day) }

// Returns one person's month, with a character for each day.
pub fn Screen.codes(self, row: Size) -> Text { helpers.codes(@app.rota, row, @app.day) }

// February, and the week of March that the seven days from its last days reach into.
pub fn five_weeks() -> List<time.Date> { day("2027-02-01").through(day("2027-03-07")) }

pub fn numbered(prefix: Str, count: Size) -> List<Text> {
  List.filled_by(count, at => "{prefix} {at.zero_pad(2)}")
}

test "p and Enter repeat the week at the cursor" {
  var screen = Screen()
  _ = screen.press("{down}{down}eell.n{home}p\r")
  expect screen.codes(helpers.cy) == "EELL.N.EELL.N.EELL.N.EELL.N."
}

test "the box shows the seven days that Enter alone repeats, even past the end of the month" {
  offer = "Enter alone repeats the seven days from the cursor:"
  expect Screen().press("eell.n{home}p").contains("{offer} EELL.N. ")
  expect Screen().press("eell.n{home}{right}pN{backspace}").contains("{offer} ELL.N.. ")
  expect Screen().press("]el[{end}np").contains("{offer} NEL.... ")
}

test "a pattern of only spaces is refused" {
  var screen = Screen()
  expect screen.press("e{home}p \r").contains("Repeat from")
  expect screen.codes(helpers.ann) == "E" + ".".repeat(27)
}

test "a typed pattern starts at the cursor, keeps its place through leave and stops with the month" {
  var screen = Screen()
  expect screen.press("lpnn..\r").contains("Left out 2 shifts because of leave.")
  expect screen.codes(helpers.ann) == "LNN..NN......NN..NN..NN..NN."
  expect screen.app.rota.workers[helpers.ann].diary.duties.size == 13
}

test "a pattern that's refused can be corrected, or given up" {
  var screen = Screen()
  expect screen.press("peq\r").contains("Repeat from Mon 1 Feb")
  expect not screen.press(escape).contains("Repeat from") and screen.codes(0) == ".".repeat(28)
  _ = screen.press("{down}pex\r{backspace}.\r")
  expect screen.codes(helpers.bo) == "E.".repeat(14)
}

test "u undoes a whole pattern, and goes back to where it was" {
  var screen = Screen()
  expect screen.press("elpn\r]{down}u").contains("Ann, Wed 3 Feb")
  expect screen.codes(helpers.ann) == "EL" + ".".repeat(26)
  expect screen.press("uuu").contains("There's nothing to undo.")
  expect screen.codes(helpers.ann) == ".".repeat(28)
}

test "the pattern in the box's own example fills every week" {
  var screen = sample_screen(helpers.ben)
  text = screen.press("pEELLN..\r")
  expect screen.codes(helpers.ben) == "EELLN..".repeat(4)
  expect text.lines()[3].contains("167/168")
}

test "a typed pattern leaves out only the week of leave" {
  var screen = sample_screen(helpers.amara)
  text = screen.press("pEELLN..\r")
  expect screen.codes(helpers.amara) == "EELLN..EELLN.........EELLN.."
  expect text.lines()[2].contains("125:15/168")
  expect text.contains("Left out 5 shifts because of leave.")
}

test "a typed pattern replaces what the row held, and one u brings that back" {
  var screen = sample_screen(helpers.ben)
  expect screen.press("eell.n{home}p").contains("EELL.N.")
  _ = screen.press("\r")
  expect screen.codes(helpers.ben) == "EELL.N.".repeat(4)
  _ = screen.press("pNN..\r")
  expect screen.codes(helpers.ben) == "NN..".repeat(7)
  _ = screen.press("u")
  expect screen.codes(helpers.ben) == "EELL.N.".repeat(4)
}

test "a typed pattern keeps the days before the cursor" {
  var screen = sample_screen(helpers.ben)
  _ = screen.press("llpE.\r")
  expect screen.codes(helpers.ben) == "LL" + "E.".repeat(13)
}

test "a refused pattern changes nothing, and stays in the box" {
  var screen = sample_screen(helpers.ben)
  expect screen.press("pEX\r").contains("EX")
  expect screen.codes(helpers.ben) == ".".repeat(28)
  _ = screen.press("{backspace}.\r")
  expect screen.codes(helpers.ben) == "E.".repeat(14)
}

test "Escape changes nothing, and the next p starts afresh" {
  var screen = sample_screen(helpers.ben)
  _ = screen.press("el{home}pN{escape}")
  expect screen.codes(helpers.ben) == "EL" + ".".repeat(26)
  _ = screen.press("p\r")
  expect screen.codes(helpers.ben) == "EL.....".repeat(4)
}

test "a pattern that's rubbed out counts as nothing typed" {
  var screen = sample_screen(helpers.ben)
  _ = screen.press("el{home}pN{backspace}\r")
  expect screen.codes(helpers.ben) == "EL.....".repeat(4)
}

test "d sets the limits on shifts in a row, and the flags follow them" {
  var screen = sample_screen(helpers.ben)
  expect screen.press("eeeeeeee").contains("Limits in a row: 6 days, 4 nights")
  text = screen.press("d7 4\r")
  expect text.lines()[3].starts_with("Ben Whitlock   ·  E  E  E  E  E  E  E  E> · ")
  expect text.contains("Limits in a row: 7 days, 4 nights")
  unlimited = screen.press("d0 1\r")
  expect unlimited.contains("Limits in a row: no limit on days, 1 night")
  expect not unlimited.contains(">")
}

test "anything but two limits is refused, saying what's wanted" {
  var screen = Screen((80, 24))
  text = screen.press("d" + each("", "7", "7 32", "7 -1", "6.5 4") + "\r")
  expect text.contains("Each is a whole number up to 31, and 0 means no limit.")
  expect screen.app.dialog is some(:run_limits(entry)) and entry.is_refused
  expect screen.press(escape) == Screen((80, 24)).press("")
}

test "r sets the minimum rest, and the flags follow it to the minute" {
  var screen = Screen()
  expect screen.press("ler8\r").lines()[2].starts_with("Ann            ·  L  E  ·")
  text = screen.press("r8:01\r")
  expect text.lines()[2].starts_with("Ann            ·  L! E! ·")
  expect text.lines()[1].starts_with("Rest 8h 1m") and text.contains("is now 8h 1m.")
}

test "a minimum rest that isn't a number of hours is refused" {
  var screen = Screen()
  expect screen.press("r" + each("", "-1", "x") + "\r").contains("Minimum rest between shifts")
  expect screen.press(escape).lines()[1].starts_with("Rest 11h")
}

// The boxes that ask for text. Each has some characters that make answers, and some that spoil
// them.
table Question | key: Str | title: Str             | characters: Str {
  pattern      | "p"      | "Repeat from"          | "ElN. x"
  min_rest     | "r"      | "Minimum rest between" | "805. x"
  run_limits   | "d"      | "Limits in a row, now" | "30 2 -"
}

type CharacterIndex = Int where 0 <= it < 6
type Stroke = character(CharacterIndex) | rub_out | enter
type FebruaryIndex = Int where 0 <= it < 28

// One use of a box, with the cursor on Ann's row. Escape closes it if it's still open at the end.
data Visit {
  question: Question,
  cursor: FebruaryIndex,
  strokes: List<Stroke>,
  ends_with_enter: Bool,
}

// What the answers can change: Ann's codes for those weeks, the minimum rest and the other limits.
data Outcome { codes: List<Char>, min_rest: Int, run_limits: List<Int> }

fn Screen.outcome(self) -> Outcome {
  Outcome {
    codes: five_weeks().map(date => pattern.code(@app.rota.shift_on(helpers.ann, date))),
    min_rest: @app.rota.min_rest,
    run_limits: [@app.rota.run_limits.days, @app.rota.run_limits.nights],
  }
}

// A plain model of what an answer does. Returns false if it should be refused.
fn Outcome.answer(edit self, visit: Visit, typed: Str) -> Bool {
  if visit.question is :min_rest {
    @min_rest = hours.parse(typed.trim()) else return false
    return true
  }

  if visit.question is :run_limits {
    numbers = typed.words().filter_map(word => word.to_int())
    if typed.contains("-") or numbers.size != 2 or numbers.any(number => number > 31) {
      return false
    }

    @run_limits = numbers
    return true
  }

  cycle: List<Char> = if typed.is_empty() {
    copy @codes[visit.cursor..visit.cursor + 7]
  } else {
    typed.replace(" ", "").upper_ascii().char_list()
  }

  if cycle.is_empty() or cycle.has('X') { return false }
  for at in visit.cursor..28 {
    code = cycle[(at - visit.cursor) % cycle.size]
    date = at + 1
    is_on_leave = 10 <= date <= 12 or (date == 9 and code == 'N')
    @codes[at] = if is_on_leave { '.' } else { code }
  }

  true
}

// Returns what a box's field shows, or none if that box isn't on the screen.
fn field_text(screen_text: Str, question: Question) -> Text? {
  lines = screen_text.lines()
  top = try lines.find_where(line => line.contains(question.title))
  (try lines[top + 1].split_text("│").get(1)).trim()
}

fn check_visit(edit screen: Screen, edit expected: Outcome, visit: Visit) {
  question = visit.question
  expect field_text(screen.press(home + right.repeat(visit.cursor) + question.key), question) == ""

  var typed = "", strokes = copy visit.strokes.first_items(10)
  if visit.ends_with_enter { strokes.push(:enter) }
  for stroke in strokes {
    match stroke {
      :character(at) => {
        typed.add(question.characters[at..at + 1])
        screen.session.send_keys(question.characters[at..at + 1])
      }
      :rub_out => {
        _ = typed.pop()
        screen.session.send_keys(backspace)
      }
      :enter => {
        screen.session.send_keys("\r")
        if expected.answer(visit, typed) { return }
      }
    }

    expect field_text(screen.press(""), question) == typed.trim()
    expect screen.outcome() == expected
  }

  screen.session.send_keys(escape)
}

test "a box shows and takes exactly what was typed, whatever the rota holds" (
  held: [Shift?; 35],
  visits: List<Visit>,
) {
  var plan = Rota.new(helpers.workplace())
  for at, date in five_weeks() { plan.set(helpers.ann, date, held[at]) }
  var screen = Screen((80, 24), plan)
  var expected = screen.outcome()
  for visit in visits.first_items(4) {
    check_visit(edit screen, edit expected, visit)
    expect field_text(screen.press(""), visit.question) is none
    expect screen.outcome() == expected
  }
}

test "? explains the keys and the marks" {
  help = Screen((80, 24)).press("?")
  expect ["f            Fill", "d            Set", "E> too many"].all(line => help.contains(line))
  expect Screen().press("?").contains("short rest")
    and Screen().press("?e{escape}") == Screen().press("")
}
