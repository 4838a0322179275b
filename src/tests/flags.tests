// The marks on a shift that breaks a rule, and the details that explain them.
import ../helpers
import ../rota { Rota }
import ../view { Screen, sample_screen }
import ./keyboard { down, end, home, left, right }

test "both sides of a short rest are flagged, and the cursor explains it" {
  text = Screen().press("le{left}")
  expect text.lines()[2].starts_with("Ann            ·  L! E! ·")
  expect text.contains("Ann, Tue 2 Feb: early 06:00–14:00, 8h (senior, nurse)")
  expect text.contains("! 8h of rest after the late on Mon 1 Feb. The minimum is 11h.")
}

test "a short rest from the previous month is flagged" {
  text = Screen().press("[{end}n]{home}l{left}")
  expect text.lines()[2].starts_with("Ann            N! L! ·")
  expect text.contains("8h of rest after the night on Sun 31 Jan")
}

test "a shift that overlaps the night before is flagged, and isn't counted as cover" {
  var screen = sample_screen(helpers.amara)
  text = screen.press("ne{left}")
  expect text.lines()[2].starts_with("Amara Okafor   ·  N! E! · ")
  expect text.contains("! Overlaps the night on Mon 1 Feb by 0h 15m. The minimum is 11h.")

  footer = screen.press("\t")
  expect footer.contains("Tue 2 Feb: 0 on the early 07:00–15:00, 8h")
  expect footer.contains("Posts filled: none")
  expect footer.contains("Short of 1 senior, 1 nurse, 2 carer")
}

test "leave is shown, and a shift that falls on it is flagged" {
  text = Screen().press(right.repeat(8) + "n.e{left}")
  expect text.lines()[2].contains(" · *N ~~~*E ~~~ · ")
  expect text.contains("* This shift falls on leave.")
}

test "hours are counted against the contract" {
  text = Screen().press("{down}eeee{left}")
  expect text.lines()[3].starts_with("Bo             ·  E  E  E +E  ·")
  expect text.lines()[3].contains("32/24 wk") and text.lines()[2].contains("0/160")
  expect text.contains("+ 32h of 24h this week.")
}

test "each shift of a run after the limit is flagged, and still counts as cover" {
  var screen = sample_screen(helpers.ben)
  text = screen.press("eeeeeeee{left}")
  expect text.lines()[3].starts_with("Ben Whitlock   ·  E  E  E  E  E  E  E> E> · ")
  expect text.contains("On early       0! 1! 1! 1! 1! 1! 1! 1! 1! 0!")
  expect text.contains("> 8 days in a row. The limit is 6.")
}

test "a run that began in another month and year is flagged" {
  text = Screen().press("[[{end}{left}{left}nnn]{home}nn{left}")
  expect text.lines()[2].starts_with("Ann            N  N  N> · ")
  expect text.contains("> 5 nights in a row. The limit is 4.")
}

test "a short rest hides a long run's mark, but the details give every rule that's broken" {
  var workplace = helpers.workplace()
  workplace.people[helpers.ann].contract.minutes = 40 * 60
  var screen = Screen((80, 24), Rota.new(workplace), cursor: "2027-02-04")
  text = screen.press("nnnnnnne{left}{left}")
  expect text.lines()[2].contains(" N  N  N  N  N>*N>*N!*E!")
  expect text.contains("* This shift falls on leave. + 64h of 40h this month.")
  expect text.contains("! 0h of rest before the early on Thu 11 Feb. The minimum is 11h.")
  expect text.contains("> 8 days in a row. The limit is 6. 7 nights in a row. The limit is 4.")
}
