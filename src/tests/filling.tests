// The key that fills the month. ../fill.tests checks how good a fill is.
import ../helpers { day }
import ../view { Screen, sample_screen }
import ./keyboard { down, home, right }

test "f fills the sample's month, one u empties it, and f then gives the same rota" {
  var screen = sample_screen(helpers.amara)
  expect screen.press("f").contains("Added 300 shifts. No post is unfilled from 1 to 28 Feb.")
  filled = copy screen.app.rota.workers
  expect screen.press("f").contains("Added 0 shifts.") and screen.app.rota.workers == filled
  _ = screen.press("u")
  expect screen.app.rota.workers.all(worker => worker.diary.duties.is_empty())
  _ = screen.press("f")
  expect screen.app.rota.workers == filled
}

test "a fill keeps to the days from the cursor, and keeps what was typed even if it's flagged" {
  var screen = sample_screen(helpers.amara)
  _ = screen.press("le{home}{down.repeat(helpers.grace)}e{home}")
  typed = List.filled_by(20, row => screen.codes(row))
  expect screen.press(right.repeat(14) + "f")
    .contains("Added 150 shifts. No post is unfilled from 15 to 28 Feb.")
  half_filled = List.filled_by(20, row => screen.codes(row))
  rows = copy screen.press("{home}f").lines()[2..22].map(line => "{line}")
  for row in 0..20 {
    expect half_filled[row][..14] == typed[row][..14]
    expect screen.codes(row)[14..] == half_filled[row][14..]
  }

  expect rows[helpers.amara].starts_with("Amara Okafor   ·  L! E!")
  expect rows[helpers.grace].starts_with("Grace Liu     ~~~*E ~~~")
  expect rows.join("").bytes.count(mark => mark is '!' | '>' | '*' | '+') == 3
}

test "f works on any row and leaves the cursor, and u goes to the first shift that it added" {
  var screen = Screen()
  _ = screen.press(right.repeat(24) + each(down, "\t"))
  cursor = screen.cursor()
  expect screen.press("f").contains(" unfilled from 25 to 28 Feb, the first on ")
  expect screen.cursor() == cursor and screen.app.has_unsaved_changes
  _ = screen.press("]u")
  expect screen.app.rota.workers.all(worker => worker.diary.duties.is_empty())
  expect screen.app.day == day("2027-02-25")
}

test "a fill that adds nothing leaves nothing to undo, and nothing unsaved" {
  var screen = Screen()
  text = screen.press("fsf")
  expect text.contains("Added 0 shifts.") and not text.contains("Unsaved")
  expect screen.press("uu").contains("There's nothing to undo.")
}
