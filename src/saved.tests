import ./helpers { ann, day }
import ./rota { Workplace }

type Row = Size where it < 4
type Offset = Int where 0 <= it < 500

fn restored(contents: Str, workplace: Workplace = helpers.workplace()) -> Rota {
  var plan = Rota.new(workplace)
  _ = restore(edit plan, contents)
  plan
}

fn file_with(people: Str) -> Text { `{"min_rest_minutes":600,"people":{` + people + "}}" }

test "a rota comes back as it was saved" (
  min_rest: Minutes,
  run_limits: RunLimits,
  cells: List<(Row, Offset, Shift?)>,
) {
  var plan = Rota.new(helpers.workplace())
  (plan.min_rest, plan.run_limits) = (min_rest, run_limits)
  for (row, offset, shift) in cells {
    plan.set(row, day("2026-12-01").plus_days(offset) else panic("that's in 2028"), shift)
  }

  back = restored(encode(plan, Map()))
  expect back.workers == plan.workers
    and back.min_rest == min_rest
    and back.run_limits == run_limits
}

test "a month is saved as a code for each day" {
  var plan = Rota.new(helpers.workplace())
  plan.set(ann, day("2027-02-02"), :night)
  expect encode(plan, Map()).contains(`"2027-02": ".N.........................."`)
}

test "shifts follow a person's name, and outlast their removal from the staff" {
  everyone = helpers.workplace()
  var plan = Rota.new(everyone)
  plan.set(ann, day("2027-02-02"), :night)
  plan.set(helpers.bo, day("2027-02-03"), :late)

  var without_ann = Rota.new(Workplace { ..everyone, people: copy everyone.people[1..] })
  former_staff = restore(edit without_ann, encode(plan, Map())).former_staff
  expect former_staff.keys() == ["Ann"] and without_ann.shift_on(0, day("2027-02-03")) == :late
  expect restored(encode(without_ann, former_staff)).workers == plan.workers
}

test "a damaged file is refused" {
  month = ".".repeat(31)
  expect restored(file_with(`"ann":{"2027-01":"` + month + `"}`)).min_rest == 600
  contents = each(
    "",
    `{"min_rest_minutes":-1,"people":{}}`,
    `{"min_rest_minutes":600,"max_nights_in_a_row":32,"people":{}}`,
    file_with(`"Ann":{},"ANN":{}`),
    file_with(`"Ann":{"2027-02":"` + month + `"}`),
    file_with(`"Ann":{"2027-01":"X` + month[1..] + `"}`),
    file_with(`"Ann":{"9999-01":"` + month + `"}`),
  )
  expect restored(contents) fails Mistake { .. }
}

// The small workplace, where Ann has become Zia.
fn with_ann_renamed() -> Workplace {
  var workplace = helpers.workplace()
  workplace.people[ann].name = "Zia"
  workplace.people[ann].earlier_name = "ANN"
  workplace
}

test "a change of name changes no shift in any month, and is saved as the new name alone" (
  cells: List<(Row, Offset, Shift?)>,
) {
  var plan = Rota.new(helpers.workplace())
  for (row, offset, shift) in cells {
    plan.set(row, day("2026-12-01").plus_days(offset) else panic("that's in 2028"), shift)
  }

  before = encode(plan, Map())
  var renamed = Rota.new(with_ann_renamed())
  others = restore(edit renamed, before)
  expect renamed.workers.map(worker => worker.diary) == plan.workers.map(worker => worker.diary)
  expect encode(renamed, others.former_staff) == before.replace(`"Ann"`, `"Zia"`)
  had_shifts = not plan.workers[ann].diary.duties.is_empty()
  expect others.renamings == if had_shifts { [Renaming { from: "Ann", to: "Zia" }] } else { [] }
}

// Returns a person's part of the file, with these codes from 1 February.
fn entry(name: Str, codes: Str) -> Text { "\"{name}\":\{\"2027-02\":\"{codes.pad_end(28, '.')}\"}" }

test "shifts under both names are put together, and refused if that would lose one" {
  (earlier, later) = (each("..", "E.", ".L", "EL", "NN"), each("..", "E.", ".L", "EL", "NN"))
  entries = [entry("Ann", earlier), entry("Zia", later)]
  first = each(0, 1)
  contents = file_with("{entries[first]},{entries[1 - first]}")
  clashes =
    [0, 1].filter(at => earlier[at] != later[at] and earlier[at] != '.' and later[at] != '.')
  plan = restored(contents, with_ann_renamed()) catch e {
    expect e.message.starts_with("rota.json: Zia and ANN have different shifts")
    expect e.message.ends_with(": " + clashes.map(at => "2027-02-0{at + 1}").join(", "))
    return
  }

  expect clashes.is_empty()
  for at in 0..2 {
    code = if later[at] == '.' { earlier[at] } else { later[at] }
    expect pattern.code(plan.shift_on(ann, day("2027-02-0{at + 1}"))) == Char(code)
  }
}

test "damaged shifts are reported under the name that they're saved under" {
  name = each("Ann", "Zia")
  _ = restored(file_with(entry(name, "X")), with_ann_renamed()) catch e {
    expect e.message.starts_with("rota.json: {name}'s 2027-02 should have")
    return
  }

  panic("it wasn't refused")
}
