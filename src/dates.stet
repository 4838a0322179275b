// Dates that can be planned, and how they're shown.
import time { Date, YearMonth }
import zone

// The first and last years that `time` knows are left out, so that each day has one on either side.
pub type Day = Date where 1 <= it.year <= 9998

pub fn day_before(day: Day) -> Date { day.plus_days(-1) else panic("year 0 can't be planned") }

pub fn day_after(day: Day) -> Date { day.plus_days(1) else panic("year 9999 can't be planned") }

pub fn days_of(month: YearMonth) -> List<Date> { month.first_day().through(month.last_day()) }

pub spec fn is_rest_of_month(first: Day, day: Date) -> Bool {
  day.year == first.year and day.month == first.month and day.day >= first.day
}

pub fn to_month_end(first: Day) -> List<Day> {
  claim every day: Day { result.has(day) == is_rest_of_month(first, day) }

  count = first.year_month().last_day().day - first.day + 1
  days: List<Day> = List.filled_by(count, at => first.with_day(first.day + at))
  prove every day: Day {
    if is_rest_of_month(first, day) { days[day.day - first.day] == day }
  }

  days
}

pub fn month_text(date: Date) -> Text { zone.format("%B %Y", date.start_of_day()) }

pub fn weekday_text(date: Date) -> Text { zone.format("%a", date.start_of_day()) }

pub fn day_text(date: Date) -> Text { zone.format("%a %-d %b", date.start_of_day()) }

pub fn short_text(date: Date) -> Text { zone.format("%-d %b", date.start_of_day()) }
