// The boxes for the minimum rest, the limits in a row and help, and what any box takes as its
// answer.
import ../helpers
import ../hours
import ../pattern
import ../rota { Rota }
import ../shifts { Shift }
import ../view { Screen, five_weeks, sample_screen }
import ./keyboard { backspace, escape, home, right }

// The boxes that ask for text. Each has some characters that make answers, and some that spoil
// them.
table Question | key: Str | title: Str             | characters: Str {
  pattern      | "p"      | "Repeat from"          | "ElN. x"
  min_rest     | "r"      | "Minimum rest between" | "805. x"
  run_limits   | "d"      | "Limits in a row, now" | "30 2 -"
}

type CharacterIndex = Int where 0 <= it < 6
type Stroke = character(CharacterIndex) | rub_out | enter
type FebruaryIndex = Int where 0 <= it < 28

// One use of a box, with the cursor on Ann's row. Escape closes it if it's still open at the end.
data Visit {
  question: Question,
  cursor: FebruaryIndex,
  strokes: List<Stroke>,
  ends_with_enter: Bool,
}

// What the answers can change: Ann's codes for those weeks, the minimum rest and the other limits.
data Outcome { codes: List<Char>, min_rest: Int, run_limits: List<Int> }

fn Screen.outcome(self) -> Outcome {
  Outcome {
    codes: five_weeks().map(date => pattern.code(@app.rota.shift_on(helpers.ann, date))),
    min_rest: @app.rota.min_rest,
    run_limits: [@app.rota.run_limits.days, @app.rota.run_limits.nights],
  }
}

// A plain model of what an answer does. Returns false if it should be refused.
fn Outcome.answer(edit self, visit: Visit, typed: Str) -> Bool {
  if visit.question is :min_rest {
    @min_rest = hours.parse(typed.trim()) else return false
    return true
  }

  if visit.question is :run_limits {
    numbers = typed.words().filter_map(word => word.to_int())
    if typed.contains("-") or numbers.size != 2 or numbers.any(number => number > 31) {
      return false
    }

    @run_limits = numbers
    return true
  }

  cycle: List<Char> = if typed.is_empty() {
    copy @codes[visit.cursor..visit.cursor + 7]
  } else {
    typed.replace(" ", "").upper_ascii().char_list()
  }

  if cycle.is_empty() or cycle.has('X') { return false }
  for at in visit.cursor..28 {
    code = cycle[(at - visit.cursor) % cycle.size]
    date = at + 1
    is_on_leave = 10 <= date <= 12 or (date == 9 and code == 'N')
    @codes[at] = if is_on_leave { '.' } else { code }
  }

  true
}

// Returns what a box's field shows, or none if that box isn't on the screen.
fn field_text(screen_text: Str, question: Question) -> Text? {
  lines = screen_text.lines()
  top = try lines.find_where(line => line.contains(question.title))
  (try lines[top + 1].split_text("│").get(1)).trim()
}

fn check_visit(edit screen: Screen, edit expected: Outcome, visit: Visit) {
  question = visit.question
  expect field_text(screen.press(home + right.repeat(visit.cursor) + question.key), question) == ""

  var typed = "", strokes = copy visit.strokes.first_items(10)
  if visit.ends_with_enter { strokes.push(:enter) }
  for stroke in strokes {
    match stroke {
      :character(at) => {
        typed.add(question.characters[at..at + 1])
        screen.session.send_keys(question.characters[at..at + 1])
      }
      :rub_out => {
        _ = typed.pop()
        screen.session.send_keys(backspace)
      }
      :enter => {
        screen.session.send_keys("\r")
        if expected.answer(visit, typed) { return }
      }
    }

    expect field_text(screen.press(""), question) == typed.trim()
    expect screen.outcome() == expected
  }

  screen.session.send_keys(escape)
}

test "r sets the minimum rest, and the flags follow it to the minute" {
  var screen = Screen()
  expect screen.press("ler8\r").lines()[2].starts_with("Ann            ·  L  E  ·")
  text = screen.press("r8:01\r")
  expect text.lines()[2].starts_with("Ann            ·  L! E! ·")
  expect text.lines()[1].starts_with("Rest 8h 1m") and text.contains("is now 8h 1m.")
}

test "a minimum rest that isn't a number of hours is refused" {
  var screen = Screen()
  expect screen.press("r" + each("", "-1", "x") + "\r").contains("Minimum rest between shifts")
  expect screen.press(escape).lines()[1].starts_with("Rest 11h")
}

test "d sets the limits on shifts in a row, and the flags follow them" {
  var screen = sample_screen(helpers.ben)
  expect screen.press("eeeeeeee").contains("Limits in a row: 6 days, 4 nights")
  text = screen.press("d7 4\r")
  expect text.lines()[3].starts_with("Ben Whitlock   ·  E  E  E  E  E  E  E  E> · ")
  expect text.contains("Limits in a row: 7 days, 4 nights")
  unlimited = screen.press("d0 1\r")
  expect unlimited.contains("Limits in a row: no limit on days, 1 night")
  expect not unlimited.contains(">")
}

test "anything but two limits is refused, saying what's wanted" {
  var screen = Screen((80, 24))
  text = screen.press("d" + each("", "7", "7 32", "7 -1", "6.5 4") + "\r")
  expect text.contains("Each is a whole number up to 31, and 0 means no limit.")
  expect screen.app.dialog is some(:run_limits(entry)) and entry.is_refused
  expect screen.press(escape) == Screen((80, 24)).press("")
}

test "a box shows and takes exactly what was typed, whatever the rota holds" (
  held: [Shift?; 35],
  visits: List<Visit>,
) {
  var plan = Rota.new(helpers.workplace())
  for at, date in five_weeks() { plan.set(helpers.ann, date, held[at]) }
  var screen = Screen((80, 24), plan)
  var expected = screen.outcome()
  for visit in visits.first_items(4) {
    check_visit(edit screen, edit expected, visit)
    expect field_text(screen.press(""), visit.question) is none
    expect screen.outcome() == expected
  }
}

test "? explains the keys and the marks" {
  help = Screen((80, 24)).press("?")
  expect ["f            Fill", "d            Set", "E> too many"].all(line => help.contains(line))
  expect Screen().press("?").contains("short rest")
    and Screen().press("?e{escape}") == Screen().press("")
}
