// The lines below the grid, which explain the cell under the cursor.
import time { TimeOfDay }
import extra/tui { Run }
import ./app { App }
import ./cover { Post }
import ./dates { Day }
import ./gaps
import ./hours
import ./rota { Rota }
import ./rules { Rest }
import ./runs { LongRun }
import ./shifts { Shift }
import ./staffing
import ./styles

// A cell needs a heading, and a line for each of the three shifts, or for up to three marks.
pub const height = 4

fn problem(take text: Text) -> Run { Run { text, style: styles.problem } }

pub fn lines(app: App) -> List<Run> {
  match app.line() {
    :person(row) => of_person(app.rota, row, app.day)
    :shift(shift) => of_shift(app.rota, shift, app.day)
    :skill(post) => of_skill(app.rota, post, app.day, can_suggest: app.obstacle is none)
  }
}

fn of_shift(rota: Rota, shift: Shift, day: Day) -> List<Run> {
  found = staffing.of(rota, day, shift)
  var filled = List<Text>(), short = List<Text>()
  for post, need in found.needs {
    for row, held in found.posts {
      if held == post {
        filled.push("{rota.workers[row].person.name} ({need.skill})")
      }
    }

    if found.shortage(post) > 0 { short.push("{found.shortage(post)} {need.skill}") }
  }

  [
    Run { text: "{dates.day_text(day)}: {found.head_count} on the {shift_text(rota, day, shift)}" },
    Run { text: "Posts filled: {list_or(filled, "none")}" },
    if short.is_empty() { Run { text: "Covered" } } else { problem("Short of {short.join(", ")}") },
  ]
}

fn of_skill(rota: Rota, post: Post, day: Day, can_suggest: Bool) -> List<Run> {
  open = gaps.on(rota, day).filter(gap => gap.post == post)
  advice = if can_suggest { "Enter picks someone" } else { "Enter says why nobody is suggested" }
  verdict: Text = if open.is_empty() { "is covered" } else { "is short. {advice}" }
  var lines: List<Run> = [Run { text: "{dates.day_text(day)}: {rota.skills[post]} {verdict}." }]
  for gap in open {
    if not can_suggest {
      lines.push(Run { text: "{gap.shift.title}, {gap.short} short." })
      continue
    }

    names = gaps.suggestions(rota, gap).map(found => rota.workers[found.row].person.name)
    text = "{gap.shift.title}, {gap.short} short. Could take it: {list_or(names, "nobody")}"
    lines.push(if names.is_empty() { problem(text) } else { Run { text } })
  }

  lines
}

fn list_or(items: [Text], otherwise: Str) -> Text {
  if items.is_empty() { otherwise } else { items.join(", ") }
}

fn of_person(rota: Rota, row: Size, day: Day) -> List<Run> {
  person = rota.workers[row].person
  plan = if rota.shift_on(row, day) is some(shift) {
    shift_text(rota, day, shift)
  } else if rules.is_on_leave(person, day) {
    "on leave"
  } else {
    "off"
  }

  skills = list_or(person.skills, "no skills")
  var lines: List<Run> = [Run { text: "{person.name}, {dates.day_text(day)}: {plan} ({skills})" }]
  flags = rota.flags_on(row, day) else return lines
  if flags.breaks_leave { lines.push(problem("* This shift falls on leave.")) }
  if flags.short_rest is some(rest) {
    lines.push(problem("! {rest_text(rest, day)}. The minimum is {hours.words(rota.min_rest)}."))
  }

  if flags.is_over_hours {
    // The two shortest share a line if all four rules are broken.
    text = "+ {hours_text(rota, row, day, 0)}."
    is_crowded = lines.size == height - 1 and not flags.long_runs.is_empty()
    if is_crowded { lines[1].text.add(" {text}") } else { lines.push(problem(text)) }
  }

  long_runs = flags.long_runs.map(run => "{run_text(rota, run)}.")
  if not long_runs.is_empty() { lines.push(problem("> {long_runs.join(" ")}")) }
  lines
}

pub fn run_text(rota: Rota, run: LongRun) -> Text {
  "{run.length.with_noun(run.kind.noun)} in a row. The limit is {rota.run_limits.on(run.kind)}"
}

fn shift_text(rota: Rota, day: Day, shift: Shift) -> Text {
  times = rota.timetable.times_on(day, shift)
  length = hours.words(rota.timetable.duty(day, shift).minutes())
  "{shift.name} {clock_text(times.start)}–{clock_text(times.end)}, {length}"
}

fn clock_text(at: TimeOfDay) -> Text { "{at.hour.zero_pad(2)}:{at.minute.zero_pad(2)}" }

// Describes the rest between another shift and one on `day`.
pub fn rest_text(rest: Rest, day: Day) -> Text {
  other = "the {rest.other.shift.name} on {dates.day_text(rest.other.day)}"
  if rest.minutes < 0 { return "Overlaps {other} by {hours.words(-rest.minutes)}" }
  side = if rest.other.day < day { "after" } else { "before" }
  "{hours.words(rest.minutes)} of rest {side} {other}"
}

// Describes the hours in the week or month of `day`, with `extra` minutes added.
pub fn hours_text(rota: Rota, row: Size, day: Day, extra: hours.Minutes) -> Text {
  contract = rota.workers[row].person.contract
  total = rota.minutes_worked(row, day) + extra
  "{hours.words(total)} of {hours.words(contract.minutes)} this {contract.per.name}"
}
