// The limits on shifts in a row. A run is consecutive dates on which a person starts a shift, or a
// night, whichever months they're in.
import time { Date }
import ./shifts { Duty, Shift }

pub table Kind | noun: Str {
  days         | "day"
  nights       | "night"
}

pub fn Kind.counts(self, shift: Shift) -> Bool { self is :days or shift is :night }

// 0 means no limit.
pub type Limit = Int where 0 <= it <= 31

pub data RunLimits { days: Limit = 6, nights: Limit = 4 }

pub fn RunLimits.on(self, kind: Kind) -> Limit {
  match kind {
    :days => @days
    :nights => @nights
  }
}

// Reads the limit on days and then the one on nights, as in "6 4".
pub fn parse(text: Str) -> RunLimits? {
  [days, nights] = text.words().list() else return none
  RunLimits {
    days: try Limit.of(try days.parse_digits(10)),
    nights: try Limit.of(try nights.parse_digits(10)),
  }
}

expect parse(each("31 0", " 31   0 ")) == RunLimits { days: 31, nights: 0 }
expect parse(each("", "7", "7 4 1", "7 32", "32 4", "7 -1", "+7 4", "6.5 4", "6,4")) is none

// Writes them as "6 days, 4 nights".
pub fn RunLimits.words(self) -> Text {
  Kind.all
    .map(kind => if @on(kind) == 0 {
      "no limit on {kind.name}"
    } else {
      @on(kind).with_noun(kind.noun)
    })
    .join(", ")
}

// What the limits mean. Only claims use these, and they give each date by its number.

spec fn works_on(duties: [Duty], kind: Kind, day: Int) -> Bool {
  any duty in duties { duty.day.day_number() == day and kind.counts(duty.shift) }
}

// Whether every day from `first` to `last` would be worked, if `day` were.
spec fn is_unbroken(duties: [Duty], kind: Kind, first: Int, last: Int, day: Int) -> Bool {
  every other in first..=last { other == day or works_on(duties, kind, other) }
}

// Whether the limit had already been reached by the day before `duty`.
pub spec fn is_past_limit(duties: [Duty], duty: Duty, kind: Kind, limits: RunLimits) -> Bool {
  day = duty.day.day_number()
  limits.on(kind) > 0
    and kind.counts(duty.shift)
    and is_unbroken(duties, kind, day - limits.on(kind), day, day)
}

// Whether `duty` is part of no run that's over a limit. So in every stretch of days that has it and
// is one longer than the limit, some other day breaks the run.
pub spec fn keeps_limit(duties: [Duty], duty: Duty, kind: Kind, limits: RunLimits) -> Bool {
  day = duty.day.day_number()
  if limits.on(kind) > 0 and kind.counts(duty.shift) {
    every first in day - limits.on(kind)..=day {
      not is_unbroken(duties, kind, first, first + limits.on(kind), day)
    }
  }
}

pub spec fn keeps_limits(duties: [Duty], duty: Duty, limits: RunLimits) -> Bool {
  keeps_limit(duties, duty, :days, limits) and keeps_limit(duties, duty, :nights, limits)
}

pub spec fn are_in_order(duties: [Duty]) -> Bool {
  every i in 0..duties.size {
    every j in 0..i { duties[j].day < duties[i].day }
  }
}

fn is_worked(duties: [Duty], kind: Kind, day: Int) -> Bool {
  proved require are_in_order(duties)
  claim result == works_on(duties, kind, day)

  at = duties.partition_point(duty => duty.day.day_number() < day)
  duties.get(at) is some(duty) and duty.day.day_number() == day and kind.counts(duty.shift)
}

// The numbers of a run's first and last days.
data Span { first: Int, last: Int }

fn Span.length(self) -> Int { @last - @first + 1 }

// Returns the run that `day` is in, or would be in if it were worked.
fn span_around(duties: [Duty], kind: Kind, day: Date) -> Span {
  proved require are_in_order(duties)

  // It has no break, and it goes as far as it can.
  claim result.first <= day.day_number() <= result.last
  claim is_unbroken(duties, kind, result.first, result.last, day.day_number())
  claim not works_on(duties, kind, result.first - 1) and not works_on(duties, kind, result.last + 1)

  var first: Int = day.day_number(), last: Int = day.day_number()
  while is_worked(duties, kind, first - 1) { first -= 1 }
  while is_worked(duties, kind, last + 1) { last += 1 }
  Span { first, last }
}

// A run that's over its limit, and its whole length.
pub data LongRun { kind: Kind, length: Int }

// Returns the runs in which `duty` comes after the limit.
pub fn passed_by(duties: [Duty], duty: Duty, limits: RunLimits) -> List<LongRun> {
  proved require are_in_order(duties)
  claim every kind: Kind {
    result.any(run => run.kind == kind) == is_past_limit(duties, duty, kind, limits)
  }

  Kind.all.filter_map(kind => passed_run(duties, duty, kind, limits))
}

fn passed_run(duties: [Duty], duty: Duty, kind: Kind, limits: RunLimits) -> LongRun? {
  proved require are_in_order(duties)
  claim (result is not none) == is_past_limit(duties, duty, kind, limits)
  claim if result is some(run) { run.kind == kind }

  if limits.on(kind) == 0 or not kind.counts(duty.shift) { return none }
  span = span_around(duties, kind, duty.day)
  if duty.day.day_number() - span.first < limits.on(kind) { return none }
  LongRun { kind, length: span.length() }
}

// Whether the shift at `at` comes after the limit. It looks no further back, however long the run.
pub fn comes_after_limit(duties: [Duty], at: Size, kind: Kind, limits: RunLimits) -> Bool {
  proved require are_in_order(duties) and at < duties.size
  claim result == is_past_limit(duties, duties[at], kind, limits)

  day = duties[at].day.day_number()
  for back in 0..limits.on(kind) + 1 {
    invariant every worked in day - back + 1..=day { works_on(duties, kind, worked) }

    prove works_on(duties, kind, day - back)
      == (back <= at
        and duties[at - back].day.day_number() == day - back
        and kind.counts(duties[at - back].shift))
    other = duties.get(at - back) else return false
    if not kind.counts(other.shift) or other.day.day_number() != day - back { return false }
  }

  limits.on(kind) > 0
}

// Returns a run over its limit that `duty` would be part of, if it were worked as well as `duties`.
pub fn made_by(duties: [Duty], duty: Duty, limits: RunLimits) -> LongRun? {
  proved require are_in_order(duties)
  claim (result is none) == keeps_limits(duties, duty, limits)

  long_run(duties, duty, :days, limits) else long_run(duties, duty, :nights, limits)
}

fn long_run(duties: [Duty], duty: Duty, kind: Kind, limits: RunLimits) -> LongRun? {
  proved require are_in_order(duties)
  claim (result is none) == keeps_limit(duties, duty, kind, limits)

  if limits.on(kind) == 0 or not kind.counts(duty.shift) { return none }
  span = span_around(duties, kind, duty.day)
  if span.length() <= limits.on(kind) { return none }

  spec first = max(span.first, duty.day.day_number() - limits.on(kind))
  prove is_unbroken(duties, kind, first, first + limits.on(kind), duty.day.day_number())
  LongRun { kind, length: span.length() }
}

// Nobody is worn out unnoticed. Wherever they work one more day or night running than its limit,
// the last of those shifts is flagged.
pub proof fn every_long_run_is_flagged(duties: [Duty], last: Duty, limits: RunLimits) {
  spec day = last.day.day_number()
  claim if limits.days > 0 and every earlier in day - limits.days..day {
    any duty in duties { duty.day.day_number() == earlier }
  } {
    is_past_limit(duties, last, :days, limits) and not keeps_limits(duties, last, limits)
  }

  claim if limits.nights > 0
      and last.shift is :night
      and every earlier in day - limits.nights..day {
        any duty in duties { duty.day.day_number() == earlier and duty.shift is :night }
      } {
    is_past_limit(duties, last, :nights, limits) and not keeps_limits(duties, last, limits)
  }
}

// A shift that keeps a limit puts no other shift in a run that's over it.
pub proof fn no_run_grows_too_long(
  before: [Duty],
  after: [Duty],
  added: Duty,
  duty: Duty,
  kind: Kind,
  limits: RunLimits,
) {
  require every other in after { other == added or before.has(other) }
  require keeps_limit(before, added, kind, limits)
  claim if duty == added or (before.has(duty) and keeps_limit(before, duty, kind, limits)) {
    keeps_limit(after, duty, kind, limits)
  }
}
