// The people who can be put on the rota.
import time { Date }
import unicode
import ./hours { Minutes }

// A week runs from Monday to Sunday.
pub type Period = week | month

// The most that a person may work in each period.
pub data Contract { minutes: Minutes, per: Period }

// Whole days, including `last`.
pub data Leave { first: Date, last: Date } where first <= last

// Skills are held as `unicode.name_key` gives them, so that "Nurse" and "nurse" are one skill.
pub data Person {
  name: Text,
  earlier_name: Text? = none,
  skills: List<Text>,
  contract: Contract,
  leave: List<Leave> = [],
}

// `key` is a name as `unicode.name_key` gives it.
pub spec fn Person.is_called(self, key: Str) -> Bool {
  unicode.name_key(@name) == key or (@earlier_name is some(name) and unicode.name_key(name) == key)
}

pub spec fn share_no_name(people: [Person]) -> Bool {
  every i in 0..people.size {
    every j in 0..i {
      every key: Text { not (people[i].is_called(key) and people[j].is_called(key)) }
    }
  }
}

// Returns each person's position, under the `unicode.name_key` of their name and of any earlier
// one.
pub fn rows_by_name(people: [Person]) -> Map<Text, Size> {
  claim every key: Text {
    if result.get(key) is some(row) {
      row < people.size and people[row].is_called(key)
    } else {
      every person in people { not person.is_called(key) }
    }
  }

  var rows = Map<Text, Size>()
  for row, person in people {
    rows[unicode.name_key(person.name)] = row
    if person.earlier_name is some(name) { rows[unicode.name_key(name)] = row }
  }

  rows
}
