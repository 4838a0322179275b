// The three shifts, and the exact minutes at which each is worked on a given day.
import time { Date, TimeOfDay }
import zone { LocalTime, Zone }
import ./dates { Day }
import ./hours { Minutes }

pub table Shift | code: Char | title: Str {
  early         | 'E'        | "Early"
  late          | 'L'        | "Late"
  night         | 'N'        | "Night"
}

pub fn Shift.from_code(code: Char) -> Shift? {
  Shift.all.first_where(shift => shift.code.lower_ascii() == code.lower_ascii())
}

// A shift's times on the workplace's clocks, from a date or else from the beginning. If `end` isn't
// after `start`, it's on the next day.
pub data ShiftTimes { shift: Shift, from: Date?, start: TimeOfDay, end: TimeOfDay }

// Minutes since 1970 in UTC, so that a difference is real time whatever the clocks did meanwhile.
pub type Instant = Int where -10_000_000_000 <= it <= 10_000_000_000

// One shift on one day. It's worked from `start` to `end`, on the dates from `first_day()` to
// `last_day`. Only a change of the clocks at midnight can make it start before its own day.
pub data Duty {
  shift: Shift,
  starts_day_before: Bool,
  day: Day,
  last_day: Date,
  start: Instant,
  end: Instant,
} where start < end

pub fn Duty.first_day(self) -> Date {
  claim result.day_number() == @day.day_number() - if @starts_day_before { 1 } else { 0 }

  if @starts_day_before { dates.day_before(@day) } else { @day }
}

pub fn Duty.minutes(self) -> Minutes { @end - @start }

pub fn Duty.overlaps(self, other: Duty) -> Bool { @start < other.end and other.start < @end }

// `times` has an entry with no `from` for each shift.
pub data Timetable { times: List<ShiftTimes>, zone: Zone }

spec fn has_begun(times: ShiftTimes, day: Date) -> Bool {
  if times.from is some(from) { from <= day }
}

pub fn Timetable.times_on(self, day: Day, shift: Shift) -> ShiftTimes {
  claim @times.has(result) and result.shift == shift and has_begun(result, day)

  // No later times for the shift have come into force by that day.
  claim every other in @times {
    if other.shift == shift and other.from is some(from) and from <= day {
      result.from is some(since) and from <= since
    }
  }

  @times
      .filter(times => times.shift == shift and (times.from else day) <= day)
      .max_by(times => times.from?.day_number() else Int.min_value())
    else panic("each shift has times from the beginning")
}

spec fn is_first_showing(clocks: Zone, wall: LocalTime, at: Moment) -> Bool {
  clocks.shows(at, wall) and every other: Moment {
    if clocks.shows(other, wall) { at <= other }
  }
}

spec fn is_last_showing(clocks: Zone, wall: LocalTime, at: Moment) -> Bool {
  clocks.shows(at, wall) and every other: Moment {
    if clocks.shows(other, wall) { other <= at }
  }
}

spec fn minute_of(moment: Moment) -> Int { moment.micros().floor_div(60_000_000) }

// If a change of the clocks skips or repeats the start or the end, the shift gets its longer
// reading, which is the safer one for both rest and hours.
pub fn Timetable.duty(self, day: Day, shift: Shift) -> Duty {
  claim result.day == day and result.shift == shift
  claim day <= result.last_day

  // It starts when the clocks first show its start on that day.
  claim every at: Moment {
    if is_first_showing(@zone, LocalTime { date: day, time: @times_on(day, shift).start }, at) {
      result.start == minute_of(at) and result.starts_day_before == (@zone.to_local(at).date < day)
    }
  }

  // It ends when they last show its end, which is on the next day unless it's after the start.
  claim every date: Date, at: Moment {
    listed = @times_on(day, shift)
    days_later = if listed.end <= listed.start { 1 } else { 0 }
    if date.year < 9999
        and date.day_number() == day.day_number() + days_later
        and is_last_showing(@zone, LocalTime { date, time: listed.end }, at) {
      result.end == minute_of(at) and result.last_day == max(@zone.to_local(at - 1ms).date, day)
    }
  }

  times = @times_on(day, shift)
  end_day = if times.start < times.end { day } else { dates.day_after(day) }
  (start, _) = readings(@zone, LocalTime { date: day, time: times.start })
  (_, end) = readings(@zone, LocalTime { date: end_day, time: times.end })
  Duty {
    shift,
    starts_day_before: @zone.to_local(start).date < day,
    day,
    last_day: max(@zone.to_local(end - 1ms).date, day),
    start: instant(start),
    end: instant(end),
  }
}

// Returns the earliest and the latest moment that a time on the clock could mean.
fn readings(clocks: Zone, local: LocalTime) -> (Moment, Moment) {
  match clocks.to_moment(local) {
    :unique(moment) => (moment, moment)
    :ambiguous(early, late) | :skipped(early, late) => (early, late)
  }
}

fn instant(moment: Moment) -> Instant { moment.seconds().floor_div(60) }
