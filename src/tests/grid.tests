// What the grid and its footer show, and moving around them.
import ../helpers
import ../rota { Rota }
import ../view { Screen }
import ./keyboard { down, end, left, right, up }

// Opens the sample with that many nurses needed on each early, and nobody else at all.
fn sample_needing(nurses: Int) -> Screen {
  cover = "shift,skill,needed,days\nearly,nurse,{nurses},"
  workplace =
    helpers.workplace_from(helpers.sample_staff, cover, helpers.sample_leave, helpers.sample_shifts)
  Screen((125, 35), Rota.new(workplace))
}

test "the grid has a row for each person, and starts from the end of the previous month" {
  lines = Screen().press("").lines()
  expect lines[0].starts_with("February 2027  Su Mo Tu")
  expect lines[1].starts_with("Rest 11h       31 1  2")
  expect lines[2].starts_with("Ann            ·  ·  ·")
  expect lines[5].starts_with("Di ")
}

test "the previous month's last shift is shown before the 1st" {
  expect Screen().press("[{end}n]").lines()[2].starts_with("Ann            N  ·")
}

test "a long name is shown whole if there's room" {
  var workplace = helpers.workplace()
  workplace.people[0].name = "Anastasia Featherstonehaugh"
  var screen = Screen((140, 24), Rota.new(workplace))
  expect screen.press("").lines()[2].starts_with("Anastasia Featherstonehaugh  ·")
  screen.session.resize((80, 24))
  expect screen.press("").lines()[2].starts_with("Anastasia Fe…  ·")
}

test "the footer counts each shift, and each day's shortages by skill" {
  lines = Screen().press("e{down}{left}l").lines()
  expect lines[7].starts_with("On early       0! 1! 0!")
  expect lines[8].starts_with("On late        0! 1  0!")
  expect lines[10].starts_with("Short: senior -1  · -1 ")
  expect lines[11].starts_with("Short: nurse  -3 -2 -3 ")
  expect lines[12].starts_with("Short: carer   · -1 -1 ")
}

test "a shift in the footer says who fills which post" {
  text = Screen().press("e{left}\t")
  expect text.contains("Mon 1 Feb: 1 on the early 06:00–14:00")
  expect text.contains("Posts filled: Ann (senior)") and text.contains("Short of 1 nurse, 1 carer")
}

test "the details say when a shift or a skill is covered" {
  var screen = sample_needing(1)
  text = screen.press("e{left}\t")
  expect text.contains("Posts filled: Amara Okafor (nurse)\nCovered\n")
  expect screen.press(down.repeat(3)).contains("Mon 1 Feb: nurse is covered.")
}

test "a shortage of 100 or more doesn't fit in its cell" {
  expect sample_needing(100).press("e").contains("Short: nurse  -##-99{"-##".repeat(27)}\n")
}

test "the cursor stays inside the month" {
  expect Screen().press(left + up).contains("Ann, Mon 1 Feb")
  expect Screen().press(down + right).contains("Bo, Tue 2 Feb")
  expect Screen().press(end + right).contains("Ann, Sun 28 Feb")
}

test "brackets change the month" {
  expect Screen().press("]").contains("March 2027")
  expect Screen().press("[[").contains("December 2026")
}

test "a narrow screen scrolls to the cursor" {
  var screen = Screen((50, 24))
  expect not screen.press("").lines()[1].contains("28")
  expect screen.press("").contains(" days 1–6 of 28 ")
  expect screen.press(end).lines()[1].contains("28")
}

test "the line under the staff says which of them and which days are on the screen" {
  var screen = Screen((80, 24), Rota.new(helpers.sample()))
  expect screen.press("").contains(" staff 1–9 of 20  days 1–16 of 28 ")
  text = screen.press(down.repeat(19) + end)
  expect text.contains("Zoë Lambert, Sun 28 Feb")
  expect text.contains(" staff 12–20 of 20  days 12–28 of 28 ")
}

test "the grid needs room for one day" {
  plan = Rota.new(helpers.sample())
  too_narrow = Screen((31, 24), plan).press("")
  expect too_narrow.starts_with("The window is too narrow.") and not too_narrow.contains("Hours")
  lines = Screen((32, 24), plan).press("").lines()
  expect lines[0] == "February 2027  Mo" and lines[1] == "Rest 11h       1  Hours"
}

test "a screen of any size can be drawn" {
  var screen = Screen((each(0, 1, 20, 300), each(0, 1, 6, 100)))
  _ = screen.press(down + end)
  expect screen.app.row == 1
}
