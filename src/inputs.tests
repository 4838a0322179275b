const staff_headings = "name,skills,hours,per\n"

fn staff_mistake(rows: Str) -> Text {
  _ = read_staff(staff_headings + rows) catch e { return e.message }
  "no mistake"
}

test "staff are read with their skills and contracts" {
  expect read_staff(staff_headings + "Ann,Nurse; first aid;nurse,37.5,Week\nBo,,160,month\n") == [
    Person {
      name: "Ann",
      skills: ["nurse", "first aid"],
      contract: Contract { minutes: 2250, per: :week },
    },
    Person { name: "Bo", skills: [], contract: Contract { minutes: 9600, per: :month } },
  ]
}

test "mistakes in staff.csv are refused" {
  expect staff_mistake("") == "staff.csv: nobody is listed"
  expect staff_mistake("Zoë,,1,week\nZOË,,1,week\n") == "staff.csv, row 3: ZOË is listed twice"
  expect staff_mistake("Ann,,1,day\n")
    == `staff.csv, row 2: "per" should be week or month, not "day"`
  expect staff_mistake("Ann,,,week\n").contains(`"hours" should be`)
  expect staff_mistake(each(",,1,week\n", "A\x1bn,,1,week\n")).contains(`"name" should be`)
}
