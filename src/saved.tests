import ./helpers { ann, day }
import ./rota { Workplace }
import ./shifts { Shift }

type Row = Size where it < 4
type Offset = Int where 0 <= it < 500

fn restored(contents: Str) -> Rota {
  var plan = Rota.new(helpers.workplace())
  _ = restore(edit plan, contents)
  plan
}

fn file_with(people: Str) -> Text { `{"min_rest_minutes":600,"people":{` + people + "}}" }

test "a rota comes back as it was saved" (
  min_rest: Minutes,
  run_limits: RunLimits,
  cells: List<(Row, Offset, Shift?)>,
) {
  var plan = Rota.new(helpers.workplace())
  (plan.min_rest, plan.run_limits) = (min_rest, run_limits)
  for (row, offset, shift) in cells {
    plan.set(row, day("2026-12-01").plus_days(offset) else panic("that's in 2028"), shift)
  }

  back = restored(encode(plan, Map()))
  expect back.workers == plan.workers
    and back.min_rest == min_rest
    and back.run_limits == run_limits
}

test "a month is saved as a code for each day" {
  var plan = Rota.new(helpers.workplace())
  plan.set(ann, day("2027-02-02"), :night)
  expect encode(plan, Map()).contains(`"2027-02": ".N.........................."`)
}

test "shifts follow a person's name, and outlast their removal from the staff" {
  everyone = helpers.workplace()
  var plan = Rota.new(everyone)
  plan.set(ann, day("2027-02-02"), :night)
  plan.set(helpers.bo, day("2027-02-03"), :late)

  var without_ann = Rota.new(Workplace { ..everyone, people: copy everyone.people[1..] })
  former_staff = restore(edit without_ann, encode(plan, Map()))
  expect former_staff.keys() == ["Ann"] and without_ann.shift_on(0, day("2027-02-03")) == :late
  expect restored(encode(without_ann, former_staff)).workers == plan.workers
}

test "a damaged file is refused" {
  month = ".".repeat(31)
  expect restored(file_with(`"ann":{"2027-01":"` + month + `"}`)).min_rest == 600
  contents = each(
    "",
    `{"min_rest_minutes":-1,"people":{}}`,
    `{"min_rest_minutes":600,"max_nights_in_a_row":32,"people":{}}`,
    file_with(`"Ann":{},"ANN":{}`),
    file_with(`"Ann":{"2027-02":"` + month + `"}`),
    file_with(`"Ann":{"2027-01":"X` + month[1..] + `"}`),
    file_with(`"Ann":{"9999-01":"` + month + `"}`),
  )
  expect restored(contents) fails Mistake { .. }
}
