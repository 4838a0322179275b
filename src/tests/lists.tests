// The list of people who could fill a shortage, and the reasons why others can't.
import ../helpers
import ../rota { Rota }
import ../view { Screen, numbered, sample_screen }
import ./keyboard { down, end, escape, home, left, page_down, page_up, right, up }

const to_nurses = "\t" + down.repeat(4)

// Opens the list for the only gap on 1 February, among nurses who are free and others on leave.
fn list_of_nurses(free: [Text], away: [Text], size: (Int, Int) = (80, 24)) -> Screen {
  staff = (away + free).map(name => "\n{name},nurse,160,month").join("")
  leave = away.map(name => "\n{name},2027-02-01,").join("")
  cover = "shift,skill,needed,days\nearly,nurse,1,"
  workplace = helpers.workplace_from("name,skills,hours,per{staff}", cover, "name,from,to{leave}")
  var screen = Screen(size, Rota.new(workplace))
  _ = screen.press("\t\r")
  screen
}

// Returns the lines of the box that's open, without its border.
fn lines_in_box(shown: Str) -> List<Text> {
  shown.lines().filter_map(line => "{(try line.split_text("│").get(1)).trim()}")
}

// Ben has four nights up to 1 February, and Carmen has three earlies on each side of the 4th.
fn screen_with_runs() -> Screen {
  var screen = sample_screen(helpers.ben)
  _ = screen.press("[{end}{left}{left}nnn]{home}n{down}{home}eee.eee{home}")
  screen
}

// Returns the list for the senior's post on the night of the 2nd, and for the early on the 4th.
fn Screen.senior_lists(edit self) -> (Text, Text) {
  _ = @press(up.repeat(30) + "\t" + down.repeat(3) + home)
  night = @press("{right}\r{left}")
  _ = @press(escape)
  early = @press("{right}{right}\r")
  _ = @press(escape)
  expect night.contains("Night: short of 1 senior") and early.contains("Early: short of 1 senior")
  (night, early)
}

test "selecting a shortage lists who could take it" {
  text = Screen().press("[{end}n]{home}{to_nurses}")
  expect text.contains("Early, 1 short. Could take it: Bo\n")
  expect text.contains("Late, 1 short. Could take it: Bo\n")
  expect text.contains("Night, 1 short. Could take it: Ann, Bo\n")
}

test "Enter opens the list, which says why the others are ruled out" {
  var screen = Screen()
  text = screen.press("[{end}n]{home}{to_nurses}\r{right}")
  expect text.contains("Late: short of 1 nurse (gap 2 of 3)")
  expect text.contains("Bo                8h of 24h this week")
  expect text.contains("Ann               8h of rest after the night on Sun 31 Jan")
  expect not screen.press(escape).contains("Who could fill")
}

test "those who'd fill a more important gap first come last, with a note" {
  lines = lines_in_box(sample_screen(helpers.amara).press("{to_nurses}\r"))
  expect lines[0].starts_with("Early: short of 1 nurse")
  expect lines.filter(line => line.contains("h this ")) == [
    "Hugo Martin       8h of 168h this month",
    "Imogen Shaw       8h of 168h this month",
    "Keisha Brown      8h of 120h this month",
    "Jonas Weber       8h of 40h this week",
    "Amara Okafor      8h of 168h this month, fills senior first",
    "Ben Whitlock      8h of 168h this month, fills senior first",
    "Carmen Ruiz       8h of 168h this month, fills senior first",
    "Dev Patel         8h of 168h this month, fills senior first",
  ]
}

test "someone without the skill has a note that they'd free a colleague" {
  var screen = sample_screen(helpers.amara)
  text = screen.press("e{left}{to_nurses}\r")
  expect text.contains("Early: short of 1 nurse")
  expect text.contains("Amara Okafor      Already on the early")

  // The list is longer than its box.
  pages = text + screen.press(down.repeat(10))
  expect pages.contains("Elin Berg         8h of 168h this month, frees a colleague")
  expect pages.contains("Farid Haddad      8h of 40h this week, frees a colleague")
  expect not pages.contains("fills senior first")
}

test "choosing someone gives them the shift" {
  text = Screen().press("{to_nurses}\r{left}{down}\r")
  expect text.contains("Bo takes the night on Mon 1 Feb.")
  expect text.lines()[3].starts_with("Bo             ·  N  ·")
}

test "Enter does nothing if nobody could take the shift" {
  text = Screen().press("n{down}{left}n{left}{to_nurses}\r\r")
  expect text.contains("Nobody could legally take it.") and text.contains("Already on the night")
}

test "a shift that's covered has no list" {
  expect Screen().press("l{left}\t{down}\r").contains("There's no shortage here.")
}

test "someone is ruled out of a shift that would lengthen a run too far, or join two" {
  var screen = screen_with_runs()
  (night, early) = screen.senior_lists()
  expect night.contains("Ben Whitlock      It would make 5 nights in a row. The limit is 4")
  expect early.contains("Carmen Ruiz       It would make 7 days in a row. The limit is 6")
}

test "a fill gives nobody a shift that makes a run too long, and they can have it with no limits" {
  var screen = screen_with_runs()
  typed = copy screen.app.rota.workers
  _ = screen.press("f")
  expect screen.codes(helpers.ben)[1] != 'N' and screen.codes(helpers.carmen)[3] == '.'
  _ = screen.press("ud0 0\r")
  expect screen.app.rota.workers == typed
  (night, early) = screen.senior_lists()
  expect night.contains("Ben Whitlock      19h 30m of 168h this month")
  expect early.contains("Carmen Ruiz       56h of 168h this month")
}

test "the list tells apart two long names that begin alike" {
  var screen = list_of_nurses(["Mohammed Abdul Rahman", "Mohammed Abdul Rahim"], [])
  expect screen.press(down).contains("Mohammed Abdul Rahim")
}

test "the reasons can be read to the end in a window that's too short for them" {
  var screen = list_of_nurses(["Ann", "Bo", "Cy"], numbered("Away", 17))
  expect screen.press(page_down).contains("Away 16           It would fall on leave")
}

test "every reason and name in the list can be reached, and Enter gives the shift to the one shown" {
  free = numbered("Maria Fernanda Gonzalez", each(0, 1, 10))
  away = numbered("Away", each(0, 1, 10, 30))
  if free.is_empty() and away.is_empty() { return }  // An empty staff.csv is refused.
  var screen = list_of_nurses(free, away, (80, each(18, 24, 35)))
  for key in [page_down, page_up] {
    var pages = screen.press("")
    for _ in away { pages.add(screen.press(key)) }
    for name in away {
      expect pages.contains("{name}           It would fall on leave")
    }
  }

  for at, name in free {
    shown = screen.press(if at == 0 { "" } else { down })
    expect free.filter(other => shown.contains(other)) == [name]
  }

  expect screen.press("").contains("escape close")
  last = free.last() else return
  expect screen.press("\r").contains("{last} takes the early")
}
