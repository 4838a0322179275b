// What the grid and its footer show, and moving around them.
import ../helpers
import ../rota { Rota }
import ../view { Screen }
import ./keyboard { down, end, left, right, up }

test "the grid has a row for each person, and starts from the end of the previous month" {
  lines = Screen().press("").lines()
  expect lines[0].starts_with("February 2027  Su Mo Tu")
  expect lines[1].starts_with("Rest 11h       31 1  2")
  expect lines[2].starts_with("Ann            ·  ·  ·")
  expect lines[5].starts_with("Di ")
}

test "the previous month's last shift is shown before the 1st" {
  expect Screen().press("[{end}n]").lines()[2].starts_with("Ann            N  ·")
}

test "a long name is shown whole if there's room" {
  var workplace = helpers.workplace()
  workplace.people[0].name = "Anastasia Featherstonehaugh"
  var screen = Screen((140, 24), Rota.new(workplace))
  expect screen.press("").lines()[2].starts_with("Anastasia Featherstonehaugh  ·")
  screen.session.resize((80, 24))
  expect screen.press("").lines()[2].starts_with("Anastasia Fe…  ·")
}

test "the footer counts each shift, and each day's shortages by skill" {
  lines = Screen().press("e{down}{left}l").lines()
  expect lines[7].starts_with("On early       0! 1! 0!")
  expect lines[8].starts_with("On late        0! 1  0!")
  expect lines[10].starts_with("Short: senior -1  · -1 ")
  expect lines[11].starts_with("Short: nurse  -3 -2 -3 ")
  expect lines[12].starts_with("Short: carer   · -1 -1 ")
}

test "a shift in the footer says who fills which post" {
  text = Screen().press("e{left}\t")
  expect text.contains("Mon 1 Feb: 1 on the early 06:00–14:00")
  expect text.contains("Posts filled: Ann (senior)") and text.contains("Short of 1 nurse, 1 carer")
}

test "the cursor stays inside the month" {
  expect Screen().press(left + up).contains("Ann, Mon 1 Feb")
  expect Screen().press(down + right).contains("Bo, Tue 2 Feb")
  expect Screen().press(end + right).contains("Ann, Sun 28 Feb")
}

test "brackets change the month" {
  expect Screen().press("]").contains("March 2027")
  expect Screen().press("[[").contains("December 2026")
}

test "a narrow screen scrolls to the cursor" {
  var screen = Screen((50, 24))
  expect not screen.press("").lines()[1].contains("28")
  expect screen.press("").contains(" days 1–6 of 28 ")
  expect screen.press(end).lines()[1].contains("28")
}

test "a screen of any size can be drawn" {
  var screen = Screen((each(0, 1, 20, 300), each(0, 1, 6, 100)))
  _ = screen.press(down + end)
  expect screen.app.row == 1
}
