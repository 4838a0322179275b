import ./helpers { ann, bo, day }
import ./rota { Rota }

test "a calendar has one person's shifts, at their real times" {
  var plan = Rota.new(helpers.workplace())
  plan.set(ann, day("2027-04-01"), :early)
  plan.set(ann, day("2027-03-27"), :night)
  plan.set(bo, day("2027-03-28"), :late)
  expected = """
    BEGIN:VCALENDAR
    VERSION:2.0
    PRODID:-//Monthly Shift Rota//EN
    X-WR-CALNAME:Shifts for Ann
    BEGIN:VEVENT
    UID:rota-2027-03-27-49915e0d7d4b402e
    DTSTAMP:19700101T000000Z
    DTSTART:20270327T220000Z
    DTEND:20270328T050000Z
    SUMMARY:Night shift
    END:VEVENT
    BEGIN:VEVENT
    UID:rota-2027-04-01-49915e0d7d4b402e
    DTSTAMP:19700101T000000Z
    DTSTART:20270401T050000Z
    DTEND:20270401T130000Z
    SUMMARY:Early shift
    END:VEVENT
    END:VCALENDAR
    """
  expect text(plan.workers[ann], Moment.epoch()) == (expected + "\n").replace("\n", "\r\n")
}

expect escaped(`Ng, A; \B`) == `Ng\, A\; \\B`
expect file_name("Zoë O'Neill") == "Zoë O'Neill.ics" and file_name("../a%") == "%2e.%2fa%25.ics"

test "a file's name stays in its folder, and says whose it is" (person: Text) {
  name = file_name(person)
  expect not name.contains("/") and name.percent_decode() == "{person}.ics"
}

type Copies = Size where it <= 100

test "a folded line is short enough, and unfolds to what it was" (copies: Copies) {
  line = each("a", "é", "a山").repeat(copies)
  expect folded(line).lines().all(part => part.size <= 75)
  expect folded(line).replace("\r\n ", "") == line + "\r\n"
}
