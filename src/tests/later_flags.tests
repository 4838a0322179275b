// What the screen says of the flagged shifts in later months.
import server/scenarios { start_command }
import ../app { App }
import ../dates
import ../helpers { day }
import ../main { add_row, in_london, press, screen_after, screen_of, start, write_sample }
import ../rota { Rota }
import ../shifts { Shift }
import ../view { Screen, sample_screen }
import ./keyboard { down, end, escape, home, left }

type Row = Size where it < 4
type DaysIn = Int where 0 <= it < 75
type BlockLength = Int where 1 <= it <= 8

// Some shifts in a row, which start between 20 December and 4 March.
data Block { row: Row, start: DaysIn, length: BlockLength, shift: Shift }
type Blocks = List<Block> where it.size <= 12
type Choices = List<u8> where it.size <= 8

// Goes through the later cells one at a time, and returns what the screen should say of them.
fn words_for_later_flags(app: App) -> Text? {
  var flagged = List<Text>()
  for date in dates.day_after(app.day.year_month().last_day()).through(day("2027-12-31")) {
    for row, worker in app.rota.workers {
      flags = app.rota.flags_on(row, date) else continue
      if flags.breaks_leave
          or flags.short_rest is not none
          or flags.is_over_hours
          or not flags.long_runs.is_empty() {
        flagged.push("{worker.person.name}, {dates.day_text(date)} {date.year}")
      }
    }
  }

  shifts = if flagged.size == 1 { "shift is" } else { "shifts are" }
  "{flagged.size} later {shifts} flagged. First: {try flagged.first()}"
}

const later_keys = [
  "[",
  "]",
  home,
  end,
  down,
  "n",
  "e",
  ".",
  "u",
  "pN\r",
  "r17\r",
  "r99\r",
  "d2 1\r",
  "d0 0\r",
]

test "a run that's typed into February is pointed out for as long as March has its flags" {
  var screen = sample_screen(helpers.amara)
  expect not screen.press("]nnnn[").contains("flagged")
  for keys in ["{end}{left}nn", left] {
    shown = screen.press(keys)
    expect shown.contains("2 later shifts are flagged. First: Amara Okafor, Wed 3 Mar 2027")
  }

  expect not screen.press("u").contains("flagged")
}

test "new leave that falls on a later month's shifts is pointed out, after a restart too"
    with scenarios {
  in_london(() => {
    write_sample()
    program = start()
    press(program, "]{down}eee{down}{home}eees", "Saved")
    expect not screen_after(program, "[").contains("flagged")
    add_row("leave.csv", "Carmen Ruiz,2027-03-02,\nBen Whitlock,2027-03-02,2027-03-31")
    words = "3 later shifts are flagged. First: Ben Whitlock, Tue 2 Mar 2027"
    expect screen_after(program, left).contains(words)

    for month in ["2026-11", "2027-02", "2027-03", "2027-04"] {
      restarted = start_command("ward {month}", has_terminal: true)
      press(restarted, "", "Limits in a row")
      shown = screen_of(restarted)
      expect if month < "2027-03" { shown.contains(words) } else { not shown.contains("flagged") }
    }
  })
}

test "125 by 35 shows the sample's whole month, however much is flagged later" {
  var plan = Rota.new(helpers.sample())
  for row in 0..20 {
    for date in day("2027-03-10").through(day("2027-04-30")) { plan.set(row, date, :early) }
  }

  var screen = Screen((125, 35), plan, cursor: "2027-01-01")
  for keys in ["r17\r", "d0 0\r", left] {
    shown = screen.press(keys)
    expect shown.contains("1,040 later shifts are flagged. First: Amara Okafor, Wed 10 Mar 2027")
    expect shown.contains("Limits in a row: {screen.app.rota.run_limits.words()}")
    expect shown.contains("Zoë Lambert") and shown.contains("Short: carer")
    expect not shown.contains(" of 20 ") and not shown.contains(" of 31 ")
  }
}

test "a long name or a narrow window cuts off nothing that's said of later flags" {
  var workplace = helpers.workplace()
  name = "Anastasia Wilhelmina Featherstonehaugh Cholmondeley"
  workplace.people[helpers.ann].name = name
  var screen = Screen((each(40, 80, 125), 24), Rota.new(workplace), cursor: "2027-02-10")
  expect screen.press("e[")
    .words()
    .list()
    .join(" ")
    .contains("1 later shift is flagged. First: {name}, Wed 10 Feb 2027")
}

test "the screen tells of flagged shifts in later months exactly when there are some" (
  blocks: Blocks,
  choices: Choices,
  is_wide: Bool,
) {
  var plan = Rota.new(helpers.workplace())
  winter = day("2026-12-20").through(day("2027-03-31"))
  for block in blocks {
    for date in winter[block.start..block.start + block.length] {
      plan.set(block.row, date, block.shift)
    }
  }

  var screen = Screen(if is_wide { (125, 35) } else { (80, 20) }, plan, cursor: "2026-12-31")
  for keys in [""]
      + choices.map(choice => later_keys[choice % later_keys.size])
      + ["?", escape, "\r"] {
    shown = screen.press(keys)
    expected = words_for_later_flags(screen.app)
    expect shown.count("flagged") == Int(expected is not none)
    expect shown.contains(expected else "")
  }
}
