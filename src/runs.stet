// The limits on shifts in a row. A run is consecutive dates on which a person starts a shift, or a
// night, whichever months they're in.
import time { Date }
import ./diary { Diary }
import ./shifts { Duty, Shift }

pub table Kind | noun: Str {
  days         | "day"
  nights       | "night"
}

pub fn Kind.counts(self, shift: Shift) -> Bool { self is :days or shift is :night }

// 0 means no limit.
pub type Limit = Int where 0 <= it <= 31

pub data RunLimits { days: Limit = 6, nights: Limit = 4 }

pub fn RunLimits.on(self, kind: Kind) -> Limit {
  match kind {
    :days => @days
    :nights => @nights
  }
}

// Reads the limit on days and then the one on nights, as in "6 4".
pub fn parse(text: Str) -> RunLimits? {
  [days, nights] = text.words().list() else return none
  RunLimits {
    days: try Limit.of(try days.parse_digits(10)),
    nights: try Limit.of(try nights.parse_digits(10)),
  }
}

expect parse(each("31 0", " 31   0 ")) == RunLimits { days: 31, nights: 0 }
expect parse(each("", "7", "7 4 1", "7 32", "32 4", "7 -1", "+7 4", "6.5 4", "6,4")) is none

// Writes them as "6 days, 4 nights".
pub fn RunLimits.words(self) -> Text {
  Kind.all
    .map(kind => if @on(kind) == 0 {
      "no limit on {kind.name}"
    } else {
      @on(kind).with_noun(kind.noun)
    })
    .join(", ")
}

// What the limits mean. Only claims use these, and they give each date by its number.

spec fn works_on(duties: [Duty], kind: Kind, day: Int) -> Bool {
  any duty in duties { duty.day.day_number() == day and kind.counts(duty.shift) }
}

// Whether every day from `first` to `last` would be worked, if `day` were.
spec fn is_unbroken(duties: [Duty], kind: Kind, first: Int, last: Int, day: Int) -> Bool {
  every other in first..=last { other == day or works_on(duties, kind, other) }
}

// Whether the limit had already been reached by the day before `duty`.
pub spec fn is_past_limit(duties: [Duty], duty: Duty, kind: Kind, limits: RunLimits) -> Bool {
  day = duty.day.day_number()
  limits.on(kind) > 0
    and kind.counts(duty.shift)
    and is_unbroken(duties, kind, day - limits.on(kind), day, day)
}

// Whether `duty` is part of no run that's over a limit. So in every stretch of days that has it and
// is one longer than the limit, some other day breaks the run.
pub spec fn keeps_limit(duties: [Duty], duty: Duty, kind: Kind, limits: RunLimits) -> Bool {
  day = duty.day.day_number()
  if limits.on(kind) > 0 and kind.counts(duty.shift) {
    every first in day - limits.on(kind)..=day {
      not is_unbroken(duties, kind, first, first + limits.on(kind), day)
    }
  }
}

pub spec fn keeps_limits(duties: [Duty], duty: Duty, limits: RunLimits) -> Bool {
  keeps_limit(duties, duty, :days, limits) and keeps_limit(duties, duty, :nights, limits)
}

fn is_worked(diary: Diary, kind: Kind, day: Int) -> Bool {
  claim result == works_on(diary.duties, kind, day)

  at = diary.duties.partition_point(duty => duty.day.day_number() < day)
  diary.duties.get(at) is some(duty) and duty.day.day_number() == day and kind.counts(duty.shift)
}

// The numbers of a run's first and last days.
data Span { first: Int, last: Int }

fn Span.length(self) -> Int { @last - @first + 1 }

// Returns the run that `day` is in, or would be in if it were worked.
fn span_around(diary: Diary, kind: Kind, day: Date) -> Span {
  // It has no break, and it goes as far as it can.
  claim result.first <= day.day_number() <= result.last
  claim is_unbroken(diary.duties, kind, result.first, result.last, day.day_number())
  claim not works_on(diary.duties, kind, result.first - 1)
    and not works_on(diary.duties, kind, result.last + 1)

  var first: Int = day.day_number(), last: Int = day.day_number()
  while is_worked(diary, kind, first - 1) { first -= 1 }
  while is_worked(diary, kind, last + 1) { last += 1 }
  Span { first, last }
}

// A run that's over its limit, and its whole length.
pub data LongRun { kind: Kind, length: Int }

// A shift on the rota is only flagged if it comes after the limit. Returns the runs, of days and of
// nights, in which `duty` does.
pub fn flagged_runs(diary: Diary, duty: Duty, limits: RunLimits) -> List<LongRun> {
  claim every kind: Kind {
    result.any(run => run.kind == kind) == is_past_limit(diary.duties, duty, kind, limits)
  }

  Kind.all.filter_map(kind => kind.flagged_run(diary, duty, limits))
}

fn Kind.flagged_run(self, diary: Diary, duty: Duty, limits: RunLimits) -> LongRun? {
  claim (result is not none) == is_past_limit(diary.duties, duty, self, limits)
  claim if result is some(run) { run.kind == self }

  if limits.on(self) == 0 or not @counts(duty.shift) { return none }
  span = span_around(diary, self, duty.day)
  if duty.day.day_number() - span.first < limits.on(self) { return none }
  LongRun { kind: self, length: span.length() }
}

// Whether `flagged_run` would find one for the diary's shift at `at`. It doesn't measure the run,
// so it's quick however long that is.
pub fn Kind.is_flagged_at(self, diary: Diary, at: Size, limits: RunLimits) -> Bool {
  proved require at < diary.duties.size
  claim result == is_past_limit(diary.duties, diary.duties[at], self, limits)

  duties = diary.duties
  day = duties[at].day.day_number()
  for back in 0..limits.on(self) + 1 {
    invariant every worked in day - back + 1..=day { works_on(duties, self, worked) }

    prove works_on(duties, self, day - back)
      == (back <= at
        and duties[at - back].day.day_number() == day - back
        and @counts(duties[at - back].shift))
    other = duties.get(at - back) else return false
    if not @counts(other.shift) or other.day.day_number() != day - back { return false }
  }

  limits.on(self) > 0
}

// A shift can't be added anywhere in a run that would then be over its limit, even at its start.
// Returns such a run for `duty`, of days if there's one of each kind.
pub fn first_overlong_run_if_added(diary: Diary, duty: Duty, limits: RunLimits) -> LongRun? {
  claim (result is none) == keeps_limits(diary.duties, duty, limits)

  Kind.days.overlong_run_if_added(diary, duty, limits)
    else Kind.nights.overlong_run_if_added(diary, duty, limits)
}

fn Kind.overlong_run_if_added(self, diary: Diary, duty: Duty, limits: RunLimits) -> LongRun? {
  claim (result is none) == keeps_limit(diary.duties, duty, self, limits)

  if limits.on(self) == 0 or not @counts(duty.shift) { return none }
  span = span_around(diary, self, duty.day)
  if span.length() <= limits.on(self) { return none }

  spec first = max(span.first, duty.day.day_number() - limits.on(self))
  prove is_unbroken(diary.duties, self, first, first + limits.on(self), duty.day.day_number())
  LongRun { kind: self, length: span.length() }
}

// Nobody is worn out unnoticed. Wherever they work one more day or night running than its limit,
// the last of those shifts is flagged.
pub proof fn every_long_run_is_flagged(duties: [Duty], last: Duty, limits: RunLimits) {
  spec day = last.day.day_number()
  claim if limits.days > 0 and every earlier in day - limits.days..day {
    any duty in duties { duty.day.day_number() == earlier }
  } {
    is_past_limit(duties, last, :days, limits) and not keeps_limits(duties, last, limits)
  }

  claim if limits.nights > 0
      and last.shift is :night
      and every earlier in day - limits.nights..day {
        any duty in duties { duty.day.day_number() == earlier and duty.shift is :night }
      } {
    is_past_limit(duties, last, :nights, limits) and not keeps_limits(duties, last, limits)
  }
}

// A shift that keeps a limit puts no other shift in a run that's over it.
pub proof fn no_run_grows_too_long(
  before: [Duty],
  after: [Duty],
  added: Duty,
  duty: Duty,
  kind: Kind,
  limits: RunLimits,
) {
  require every other in after { other == added or before.has(other) }
  require keeps_limit(before, added, kind, limits)
  claim if duty == added or (before.has(duty) and keeps_limit(before, duty, kind, limits)) {
    keeps_limit(after, duty, kind, limits)
  }
}
