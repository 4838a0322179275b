import ./helpers { day, shifts_csv, timetable }

test "a night ends on the next day, even in another month" {
  night = timetable().duty(day("2027-01-31"), :night)
  expect night.minutes() == 480 and night.last_day == day("2027-02-01")
  expect time.format(Moment.from_seconds(night.end * 60)) == "2027-02-01T06:00:00.000Z"
}

test "a shift that ends at midnight doesn't touch the next day" {
  late = timetable(shifts_csv.replace("14:00,22:00", "16:00,00:00")).duty(day("2027-02-01"), :late)
  expect late.minutes() == 480 and late.last_day == day("2027-02-01")
}

test "a night is shorter or longer when the clocks change" {
  expect timetable().duty(day("2027-03-27"), :night).minutes() == 420
  expect timetable().duty(day("2027-10-30"), :night).minutes() == 540
}

test "a time that's skipped or repeated gets the longer reading" {
  odd = timetable(shifts_csv.replace("06:00", "01:30"))
  expect odd.duty(day("2027-03-27"), :night).minutes() == 210
  expect odd.duty(day("2027-03-28"), :early).minutes() == 750
  expect odd.duty(day("2027-10-30"), :night).minutes() == 270
  expect odd.duty(day("2027-10-31"), :early).minutes() == 810
}

test "new times apply from their date, in whatever order they're listed" {
  changed = timetable(shifts_csv + "\nnight,22:00,08:00,2027-03-01\nnight,22:00,7:00,2027-02-01")
  expect changed.duty(day("2027-01-31"), :night).minutes() == 480
  expect changed.duty(day("2027-02-01"), :night).minutes() == 540
  expect changed.duty(day("2027-03-01"), :night).minutes() == 600
}

test "the first and last days can be planned" {
  expect timetable().duty(day(each("0001-01-01", "9998-12-31")), :night).minutes() == 480
}
