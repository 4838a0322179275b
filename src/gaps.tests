import ./helpers { ann, bo, cy, day }
import ./runs { LongRun }

const senior = 0
const nurse = 1

fn gap_on(plan: Rota, date: Str, shift: Shift, post: Post) -> Gap {
  on(plan, day(date)).first_where(gap => gap.shift == shift and gap.post == post)
    else panic("there's no such gap")
}

fn nurses_for(plan: Rota, date: Str, shift: Shift) -> List<Size> {
  suggestions(plan, gap_on(plan, date, shift, nurse)).map(suggestion => suggestion.row)
}

fn empty_rota() -> Rota { Rota.new(helpers.workplace()) }

test "those with the skill are listed, with the most hours to spare first" {
  expect nurses_for(empty_rota(), "2027-02-01", :late) == [ann, bo]
}

test "nobody is suggested on leave, or for a night that runs into it" {
  expect nurses_for(empty_rota(), "2027-02-12", :late) == [bo]
  expect nurses_for(empty_rota(), "2027-02-09", :night) == [bo]
  expect nurses_for(empty_rota(), "2027-02-09", :late) == [ann, bo]
}

test "rest is kept to the minute, from the previous month and into the next" {
  var plan = empty_rota()
  plan.set(ann, day("2027-01-31"), :night)
  plan.set(bo, day("2027-03-01"), :late)
  plan.min_rest = 480
  expect nurses_for(plan, "2027-02-01", :late) == [ann, bo]
  expect nurses_for(plan, "2027-02-28", :night) == [ann, bo]
  plan.min_rest = 481
  expect nurses_for(plan, "2027-02-01", :late) == [bo]
  expect nurses_for(plan, "2027-02-28", :night) == [ann]
}

test "hours may reach the limit, but not pass it" {
  var plan = empty_rota()
  for date in ["2027-03-31", "2027-04-04"] { plan.set(bo, day(date), :late) }
  expect nurses_for(plan, "2027-04-02", :late) == [ann, bo]
  plan.set(bo, day("2027-03-29"), :late)
  expect nurses_for(plan, "2027-04-02", :late) == [ann]
  expect ruled_out(plan, gap_on(plan, "2027-04-02", :late, nurse)) == [(bo, :over_hours)]
}

test "the extra hour of the night when the clocks go back counts" {
  var plan = empty_rota()
  for date in ["2027-10-25", "2027-10-26"] { plan.set(bo, day(date), :late) }
  expect nurses_for(plan, "2027-10-29", :night) == [ann, bo]
  expect nurses_for(plan, "2027-10-30", :night) == [ann]
}

fn reasons(plan: Rota, date: Str, shift: Shift) -> List<(Size, Objection)> {
  ruled_out(plan, gap_on(plan, date, shift, nurse))
}

fn nights(length: Int) -> Objection { :long_run(LongRun { kind: :nights, length }) }

test "a run may reach its limit, but not pass it at either end, in any month" {
  var plan = empty_rota()
  for date in ["2027-02-27", "2027-02-28", "2027-03-01"] { plan.set(ann, day(date), :night) }
  expect reasons(plan, each("2027-02-26", "2027-03-02"), :night).is_empty()
  plan.set(ann, day("2027-03-02"), :night)
  expect reasons(plan, each("2027-02-26", "2027-03-03"), :night) == [(ann, nights(5))]
  expect reasons(plan, "2027-02-26", :late).is_empty()
}

test "a shift that's flagged still counts towards a run" {
  var plan = empty_rota()
  for date in day("2027-02-09").through(day("2027-02-12")) { plan.set(ann, date, :night) }
  expect reasons(plan, "2027-02-13", :night) == [(ann, nights(5))]
}

test "a short rest or too many hours is given as the reason before a long run" {
  var plan = empty_rota()
  plan.run_limits.days = 3
  for date in day("2027-02-01").through(day("2027-02-03")) {
    for row in [ann, bo] { plan.set(row, date, :late) }
  }

  expect reasons(plan, "2027-02-04", :early)[0].1 is :short_rest(_)
  expect reasons(plan, "2027-02-04", :late)
    == [(ann, :long_run(LongRun { kind: :days, length: 4 })), (bo, :over_hours)]
}

test "nobody is suggested for a second shift on one day" {
  var plan = empty_rota()
  plan.min_rest = 0
  plan.set(ann, day("2027-02-01"), :early)
  expect nurses_for(plan, "2027-02-01", :night) == [bo]
}

test "someone without the skill is suggested if they'd free a colleague who has it" {
  var plan = empty_rota()
  plan.set(ann, day("2027-02-01"), :early)
  expect suggestions(plan, gap_on(plan, "2027-02-01", :early, nurse))
    == [Suggestion { row: cy, effect: :frees_colleague }, Suggestion { row: bo, effect: :fills }]
}

test "someone who'd fill an earlier gap first comes last" {
  plan = empty_rota()
  expect suggestions(plan, gap_on(plan, "2027-02-01", :early, nurse)) == [
    Suggestion { row: bo, effect: :fills },
    Suggestion { row: ann, effect: :fills_first(senior) },
  ]
}
