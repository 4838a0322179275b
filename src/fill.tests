import ./helpers { codes, day }
import ./runs { RunLimits }
import ./staffing
import ./shifts { Shift }

// A workplace with the sample's shifts, and these rows in staff.csv and cover.csv.
fn ward(staff: Str, cover: Str) -> Rota {
  Rota.new(
    helpers.workplace_from(
      "name,skills,hours,per\n{staff}",
      "shift,skill,needed,days\n{cover}",
      shifts: helpers.sample_shifts,
    )
  )
}

// Fills from the date, and returns the notice.
fn fill_from(edit plan: Rota, date: Str = "2027-02-01") -> Text {
  (filled, undo) = rest_of_month(plan, day(date))
  plan = filled
  report(plan, day(date), undo.size)
}

test "one nurse is given all of her hours, and never more than 6 days in a row" {
  var plan = ward("Ann,nurse,168,month", "early,nurse,1,")
  expect fill_from(edit plan).starts_with("Added 21 shifts. 7 posts are unfilled from 1 to 28 Feb,")
  expect codes(plan, 0).count("E") == 21 and not codes(plan, 0).contains("EEEEEEE")
}

test "an earlier skill comes first, even if its post is on a later day" {
  var plan = ward("Ann,senior; nurse,8,month", "early,senior,1,Sun\nearly,nurse,1,Mon")
  expect fill_from(edit plan)
    == "Added 1 shift. 7 posts are unfilled from 1 to 28 Feb, the first on Mon 1 Feb."
  expect plan.workers[0].diary.duties.map(duty => duty.day.weekday()) == [7]
}

test "shifts are moved to make room, until every post in the sample is filled" {
  var plan = Rota.new(helpers.sample())
  expect fill_from(edit plan) == "Added 300 shifts. No post is unfilled from 1 to 28 Feb."
}

test "someone's hours are saved for the posts that nobody else could fill" {
  var plan =
    ward("Ann,senior; nurse,32,month\nBo,senior,32,month", "early,senior,1,Mon\nearly,nurse,1,Sun")
  expect fill_from(edit plan).starts_with("Added 8 shifts. No post is unfilled")
}

test "someone is added who makes two colleagues move over" {
  var plan =
    ward("Ann,a;b,8,month\nBo,b;c,8,month\nCy,a,8,month", "late,a,1,\nlate,b,1,\nlate,c,1,")
  for row in 0..2 { plan.set(row, day("2027-02-28"), :late) }
  expect fill_from(edit plan, "2027-02-28").starts_with("Added 1 shift. No post is unfilled")
}

test "nothing is added if nobody has the hours or the skill, or if nobody is needed" {
  var plan = ward(each("Ann,nurse,0,month", "Ann,,168,month"), "night,nurse,65535,Sun")
  expect fill_from(edit plan)
    == "Added 0 shifts. 262,140 posts are unfilled from 1 to 28 Feb, the first on Sun 7 Feb."
  var idle = ward("Ann,nurse,168,month", each("", "early,nurse,0,"))
  expect fill_from(edit idle) == "Added 0 shifts. No post is unfilled from 1 to 28 Feb."
}

test "the first and the last month that can be planned can be filled" {
  var plan = ward("Ann,nurse,999999999999,month", "night,nurse,1,")
  first = each("0001-01-01", "9998-12-01")
  expect fill_from(edit plan, first).starts_with("Added 25 shifts. 6 posts are unfilled")
}

// A month is fit to hand out if nothing is flagged and it has 30 lone days at most, and everyone
// has half of their hours or more, 8 nights at most and a free weekend.
fn check_fit_to_hand_out(plan: Rota, first: Str) {
  days = dates.to_month_end(day(first))
  var lone_days = 0
  for row, worker in plan.workers {
    contract = worker.person.contract
    contracted = contract.minutes * if contract.per is :week { 4 } else { 1 }
    expect 2 * worker.diary.duties.sum(duty => duty.minutes()) >= contracted

    month = codes(plan, row, day(first))
    expect month.count("N") <= 8
    expect days.any(date => date.weekday() == 6 and month[date.day - 1..].starts_with(".."))
    lone_days += month.split('.').list().count(block => block.size == 1)
    for date in days {
      flags = plan.flags_on(row, date) else continue
      expect not flags.breaks_leave and not flags.is_over_hours
      expect flags.short_rest is none and flags.long_runs.is_empty()
    }
  }

  expect lone_days <= 30
}

test "the sample's month is fit to hand out, and so are those in which the clocks change" {
  first = each("2027-02-01", "2027-03-01", "2027-10-01")
  var plan = Rota.new(helpers.sample())
  expect fill_from(edit plan, first).contains("No post is unfilled")
  check_fit_to_hand_out(plan, first)
}

test "weekly and monthly contracts get like shares, counting the shifts that were there" {
  var plan =
    ward("Ann,nurse,160,month\nBo,nurse,40,week\nCy,nurse,80,month", "late,nurse,1,Mon-Fri")
  for date in day("2027-02-01").through(day("2027-02-05")) { plan.set(0, date, :late) }
  _ = fill_from(edit plan, "2027-02-08")
  expect plan.workers.map(worker => worker.diary.duties.size) == [8, 8, 4]
}

test "a ward that's short of staff doesn't get all its gaps at weekends" {
  var plan = ward("Ann,nurse,168,month", "early,nurse,1,")
  _ = fill_from(edit plan)
  expect plan.workers[0].diary.duties.count(duty => duty.day.weekday() >= 6) == 6
}

type Hours = Int where 0 <= it <= 200
type RestMinutes = Int where 0 <= it <= 4000
type Offset = Int where -10 <= it <= 40
type Few = Int where 0 <= it <= 2
type Cursor = Int where 1 <= it <= 31
data Nurse { is_senior: Bool, hours: Hours, is_weekly: Bool, shifts: List<(Offset, Shift)> }

// The model only sees a week of a fill. This goes by the real rules, over up to a whole month.
test "each shift that the search proposes is legal, and fills one more post" (
  nurses: [Nurse; 3],
  needed: [Few; 3],
  min_rest: RestMinutes,
  run_limits: RunLimits,
  cursor: Cursor,
) {
  var staff = "", cover = "early,senior,1,\nnight,senior,1,Sat Sun"
  for row, nurse in nurses {
    skills = if nurse.is_senior { "senior;nurse" } else { "nurse" }
    contract = if nurse.is_weekly { "{nurse.hours / 4},week" } else { "{nurse.hours},month" }
    staff.add("{row},{skills},{contract}\n")
  }

  for shift in Shift.all { cover.add("\n{shift.name},nurse,{needed[Int(shift)]},") }
  var plan = ward(staff, cover)
  (plan.min_rest, plan.run_limits) = (min_rest, run_limits)
  october = day("2027-10-01")
  for row, nurse in nurses {
    for (offset, shift) in nurse.shifts {
      plan.set(row, october.plus_days(offset) else panic("that's in 2027"), shift)
    }
  }

  for proposal in search.propose(plan, october.with_day(cursor)) {
    expect proposal.day.day >= cursor
    expect plan.objection(proposal.row, plan.timetable.duty(proposal.day, proposal.shift)) is none
    before = staffing.of(plan, proposal.day, proposal.shift).filled()
    plan.set(proposal.row, proposal.day, proposal.shift)
    expect staffing.of(plan, proposal.day, proposal.shift).filled() == before + 1
  }
}
