// Typing shift codes into cells, and taking them back.
import time
import ../dates
import ../helpers
import ../rota { Rota }
import ../view { Screen, five_weeks }
import ./keyboard { backspace, delete, down, end, home, left, right, up }

const grid_keys = ["e", ".", "u", left, right, home, end, up, down, "\t", "[", "]"]

test "shift codes are typed along a row, and a dot or a space is a day off" {
  expect Screen().press("eL. n").lines()[2].starts_with("Ann            ·  E  L  ·  ·  N  ·")
  expect Screen()
    .press("ee{left}{left}n{delete}")
    .lines()[2]
    .starts_with("Ann            ·  N  ·  ·")
}

test "nothing can be typed in the footer" {
  expect Screen().press("\te{delete}\t") == Screen().press("")
}

test "Backspace takes back the code that was just typed" {
  expect Screen()
    .press("eeee{home}ll{backspace}")
    .lines()[2]
    .starts_with("Ann            ·  L  ·  E  E  ·")
}

test "Backspace takes back a code on the last day, and leaves the day before" {
  var screen = Screen()
  _ = screen.press("{end}{left}el{backspace}")
  expect screen.codes(helpers.ann) == ".".repeat(26) + "E."
}

test "Backspace on the 1st doesn't clear the 1st" {
  var screen = Screen()
  _ = screen.press("el{home}{backspace}")
  expect screen.codes(helpers.ann) == "EL" + ".".repeat(26)
}

test "Backspace clears the code just typed, or else the month's day before, and nothing else" {
  var plan = Rota.new(helpers.workplace())
  for row in 0..plan.workers.size {
    for date in five_weeks() { plan.set(row, date, :night) }
  }

  var screen = Screen((80, 24), plan, cursor: each("2027-02-01", "2027-02-28"))
  var typed_at: (Size, time.Date)? = none
  for key in [each(grid_keys), each(grid_keys)] {
    is_typed = key is "e" | "." and screen.app.line() is :person(_)
    typed_at = if is_typed { screen.cursor() } else { none }
    _ = screen.press(key)
  }

  (row, date) = screen.cursor()
  var expected = copy screen.app.rota
  if typed_at is some((typed_row, typed_day)) {
    expected.set(typed_row, typed_day, none)
  } else if date.day > 1 and row < expected.workers.size {
    expected.set(row, dates.day_before(date), none)
  }

  _ = screen.press(backspace)
  expect screen.app.rota.workers == expected.workers
  expect screen.cursor() == (typed_at else (row, date.with_day(date.day - 1)))
}

test "any keys leave a screen that draws, and undo takes back every shift" (choices: List<u8>) {
  var screen = Screen((80, 24))
  _ = screen.press("")
  for choice in choices.first_items(40) {
    events = screen.session.active_events()
    screen.session.send_event(events[choice % events.size])
    expect screen.press("").contains("Hours")
  }

  for _ in 0..40 { screen.app.undo() }
  expect screen.app.rota.workers.all(worker => worker.diary.duties.is_empty())
}
