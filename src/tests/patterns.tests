// Repeating a pattern to the end of the month.
import ../helpers
import ../view { Screen, sample_screen }
import ./keyboard { backspace, down, end, escape, home, page_down, page_up, right }

test "the pattern in the box's own example fills every week" {
  var screen = sample_screen(helpers.ben)
  text = screen.press("pEELLN..\r")
  expect screen.codes(helpers.ben) == "EELLN..".repeat(4)
  expect text.lines()[3].contains("167/168")
}

test "a typed pattern starts at the cursor, keeps its place through leave and stops with the month" {
  var screen = Screen()
  expect screen.press("lpnn..\r").contains("Left out 2 shifts because of leave.")
  expect screen.codes(helpers.ann) == "LNN..NN......NN..NN..NN..NN."
  expect screen.app.rota.workers[helpers.ann].diary.duties.size == 13
}

test "a typed pattern keeps the days before the cursor" {
  var screen = sample_screen(helpers.ben)
  _ = screen.press("llpE.\r")
  expect screen.codes(helpers.ben) == "LL" + "E.".repeat(13)
}

test "a typed pattern leaves out only the week of leave" {
  var screen = sample_screen(helpers.amara)
  text = screen.press("pEELLN..\r")
  expect screen.codes(helpers.amara) == "EELLN..EELLN.........EELLN.."
  expect text.lines()[2].contains("125:15/168")
  expect text.contains("Left out 5 shifts because of leave.")
}

test "a typed pattern replaces what the row held, and one u brings that back" {
  var screen = sample_screen(helpers.ben)
  expect screen.press("eell.n{home}p").contains("EELL.N.")
  _ = screen.press("\r")
  expect screen.codes(helpers.ben) == "EELL.N.".repeat(4)
  _ = screen.press("pNN..\r")
  expect screen.codes(helpers.ben) == "NN..".repeat(7)
  _ = screen.press("u")
  expect screen.codes(helpers.ben) == "EELL.N.".repeat(4)
}

test "u undoes a whole pattern, and goes back to where it was" {
  var screen = Screen()
  expect screen.press("elpn\r]{down}u").contains("Ann, Wed 3 Feb")
  expect screen.codes(helpers.ann) == "EL" + ".".repeat(26)
  expect screen.press("uuu").contains("There's nothing to undo.")
  expect screen.codes(helpers.ann) == ".".repeat(28)
}

test "p and Enter repeat the week at the cursor" {
  var screen = Screen()
  _ = screen.press("{down}{down}eell.n{home}p\r")
  expect screen.codes(helpers.cy) == "EELL.N.EELL.N.EELL.N.EELL.N."
}

test "the box shows the seven days that Enter alone repeats, even past the end of the month" {
  offer = "Enter alone repeats the seven days from the cursor:"
  expect Screen().press("eell.n{home}p").contains("{offer} EELL.N. ")
  expect Screen().press("eell.n{home}{right}pN{backspace}").contains("{offer} ELL.N.. ")
  expect Screen().press("]el[{end}np").contains("{offer} NEL.... ")
}

test "a pattern that's rubbed out counts as nothing typed" {
  var screen = sample_screen(helpers.ben)
  _ = screen.press("el{home}pN{backspace}\r")
  expect screen.codes(helpers.ben) == "EL.....".repeat(4)
}

test "a pattern of only spaces is refused" {
  var screen = Screen()
  expect screen.press("e{home}p \r").contains("Repeat from")
  expect screen.codes(helpers.ann) == "E" + ".".repeat(27)
}

test "a refused pattern changes nothing, and stays in the box" {
  var screen = sample_screen(helpers.ben)
  expect screen.press("pEX\r").contains("EX")
  expect screen.codes(helpers.ben) == ".".repeat(28)
  _ = screen.press("{backspace}.\r")
  expect screen.codes(helpers.ben) == "E.".repeat(14)
}

test "a pattern that's refused can be corrected, or given up" {
  var screen = Screen()
  expect screen.press("peq\r").contains("Repeat from Mon 1 Feb")
  expect not screen.press(escape).contains("Repeat from") and screen.codes(0) == ".".repeat(28)
  _ = screen.press("{down}pex\r{backspace}.\r")
  expect screen.codes(helpers.bo) == "E.".repeat(14)
}

test "Escape changes nothing, and the next p starts afresh" {
  var screen = sample_screen(helpers.ben)
  _ = screen.press("el{home}pN{escape}")
  expect screen.codes(helpers.ben) == "EL" + ".".repeat(26)
  _ = screen.press("p\r")
  expect screen.codes(helpers.ben) == "EL.....".repeat(4)
}

test "p opens no box in the footer, and the month can still be changed" {
  var screen = sample_screen(helpers.amara)
  text = screen.press("\tp")
  expect text.contains("Move to a person's row first.")
  expect screen.app.dialog is none and not text.contains("Unsaved")
  expect screen.press(page_down).starts_with("March 2027")
  expect screen.press(page_up + page_up).starts_with("January 2027")
}
