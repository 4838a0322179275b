import ./helpers { day }
import ./inputs
import ./pattern
import ./rota { Workplace }

// A workplace with the sample's shifts, and these rows in staff.csv and cover.csv.
fn ward(staff: Str, cover: Str) -> Rota {
  Rota.new(Workplace {
    people: inputs.read_staff("name,skills,hours,per\n{staff}"),
    timetable: helpers.timetable(helpers.sample_shifts),
    requirements: inputs.read_cover("shift,skill,needed,days\n{cover}"),
  })
}

// Fills from the date, and returns the notice.
fn fill_from(edit plan: Rota, date: Str = "2027-02-01") -> Text {
  added = rest_of_month(edit plan, day(date)).size
  report(plan, day(date), added)
}

// Returns one person's month, with a character for each day.
fn codes(plan: Rota, row: Size, first: Str = "2027-02-01") -> Text {
  dates.to_month_end(day(first)).map(date => "{pattern.code(plan.shift_on(row, date))}").join("")
}

test "one nurse is given all of her hours, and never more than 6 days in a row" {
  var plan = ward("Ann,nurse,168,month", "early,nurse,1,")
  expect fill_from(edit plan).starts_with("Added 21 shifts. 7 posts are unfilled from 1 to 28 Feb,")
  expect codes(plan, 0).count("E") == 21 and not codes(plan, 0).contains("EEEEEEE")
}

test "an earlier skill comes first, even if its post is on a later day" {
  var plan = ward("Ann,senior; nurse,8,month", "early,senior,1,Sun\nearly,nurse,1,Mon")
  expect fill_from(edit plan)
    == "Added 1 shift. 7 posts are unfilled from 1 to 28 Feb, the first on Mon 1 Feb."
  expect plan.workers[0].diary.duties.map(duty => duty.day.weekday()) == [7]
}

test "shifts are moved to make room, until every post in the sample is filled" {
  var plan = Rota.new(helpers.sample())
  expect fill_from(edit plan) == "Added 300 shifts. No post is unfilled from 1 to 28 Feb."
}

test "someone's hours are saved for the posts that nobody else could fill" {
  var plan =
    ward("Ann,senior; nurse,32,month\nBo,senior,32,month", "early,senior,1,Mon\nearly,nurse,1,Sun")
  expect fill_from(edit plan).starts_with("Added 8 shifts. No post is unfilled")
}

test "nothing is added if nobody has the hours or the skill, or if nobody is needed" {
  var plan = ward(each("Ann,nurse,0,month", "Ann,,168,month"), "night,nurse,65535,Sun")
  expect fill_from(edit plan)
    == "Added 0 shifts. 262,140 posts are unfilled from 1 to 28 Feb, the first on Sun 7 Feb."
  var idle = ward("Ann,nurse,168,month", each("", "early,nurse,0,"))
  expect fill_from(edit idle) == "Added 0 shifts. No post is unfilled from 1 to 28 Feb."
}

test "the first and the last month that can be planned can be filled" {
  var plan = ward("Ann,nurse,999999999999,month", "night,nurse,1,")
  first = each("0001-01-01", "9998-12-01")
  expect fill_from(edit plan, first).starts_with("Added 25 shifts. 6 posts are unfilled")
}
