import ./helpers { ann, bo, cy, day, di, shifts_csv }
import ./rota { Workplace }

// Returns the shortages of seniors, nurses and carers.
fn shortages(plan: Rota, date: Str, shift: Shift) -> List<Int> {
  found = of(plan, day(date), shift)
  List.filled_by(3, post => found.shortage(post))
}

test "a senior nurse fills one post, and changes post when that helps" {
  var plan = Rota.new(helpers.workplace())
  expect shortages(plan, "2027-02-01", :early) == [1, 1, 1]
  plan.set(ann, day("2027-02-01"), :early)
  expect shortages(plan, "2027-02-01", :early) == [0, 1, 1]
  plan.set(cy, day("2027-02-01"), :early)
  expect shortages(plan, "2027-02-01", :early) == [0, 0, 1]
  expect shortages(plan, "2027-02-01", :late) == [0, 1, 0]
}

test "a surplus of one skill doesn't hide a shortage of another" {
  var plan = Rota.new(helpers.workplace())
  for row in [cy, di] { plan.set(row, day("2027-02-01"), :late) }
  late = of(plan, day("2027-02-01"), :late)
  expect late.head_count == 2 and late.is_short()
  plan.set(bo, day("2027-02-01"), :late)
  expect not of(plan, day("2027-02-01"), :late).is_short()
}

test "what's needed depends on the day of the week" {
  expect shortages(Rota.new(helpers.workplace()), "2027-02-06", :early) == [1, 1, 0]
}

test "someone on leave is no cover" {
  var plan = Rota.new(helpers.workplace())
  plan.set(ann, day("2027-02-10"), :late)
  expect shortages(plan, "2027-02-10", :late) == [0, 1, 0]
  expect of(plan, day("2027-02-10"), :late).head_count == 0
}

test "someone who's still on the night shift is no cover for the early" {
  timetable = helpers.timetable(shifts_csv.replace("22:00,06:00", "22:00,06:01"))
  var plan = Rota.new(Workplace { ..helpers.workplace(), timetable })
  plan.set(bo, day("2027-01-31"), :night)
  plan.set(bo, day("2027-02-01"), :early)
  expect shortages(plan, "2027-01-31", :night) == [0, 0, 0]
  expect shortages(plan, "2027-02-01", :early) == [1, 1, 1]
}
