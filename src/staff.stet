// The people who can be put on the rota.
import time { Date }
import ./hours { Minutes }

// A week runs from Monday to Sunday.
pub type Period = week | month

// The most that a person may work in each period.
pub data Contract { minutes: Minutes, per: Period }

// Whole days, including `last`.
pub data Leave { first: Date, last: Date } where first <= last

// Skills are held as `unicode.name_key` gives them, so that "Nurse" and "nurse" are one skill.
pub data Person {
  name: Text,
  earlier_name: Text? = none,
  skills: List<Text>,
  contract: Contract,
  leave: List<Leave> = [],
}
