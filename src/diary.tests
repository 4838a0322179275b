import ./helpers { day, timetable }
import ./shifts { Shift }

type DayOfMonth = Int where 1 <= it <= 5

test "a diary agrees with a table of days" (changes: List<(DayOfMonth, Shift?)>) {
  first = day("2027-02-01")
  var diary = Diary.new(), expected = List<Shift?>.filled(6, none)
  for (number, shift) in changes {
    date = first.with_day(number)
    if shift is some(chosen) {
      diary.put(timetable().duty(date, chosen))
    } else {
      diary.clear(date)
    }

    expected[number] = shift
  }

  for number in 1..=5 {
    expect diary.on(first.with_day(number))?.shift == expected[number]
  }

  expect diary.duties.size == expected.count(shift => shift is not none)
}
