# rota

Plans a month of early, late and night shifts in the terminal. It counts the cover on each shift,
flags short rests and long runs, and lists who could legally fill a gap. One key drafts the month.

    stet build
    cp -r sample tmp/ward
    tmp/main tmp/ward 2027-02

Leave out the month to open this one. A window of 125 by 35 shows a whole month for the sample's
twenty people, and a smaller one scrolls.

    February 2027  Su Mo Tu We Th Fr Sa Su Mo Tu Unsaved
    Rest 11h       31 1  2  3  4  5  6  7  8  9  Hours
    Grace Liu     ~~~~~~~~~~~~~~~~~~ ·  ·  E  E  96/168
    Jonas Weber    ·  ·  ·  L  L! E! ·  E  ·  ·  32/40 wk
    ─────────────────────────────────────────────────────
    On night       0! 4  3  3  2! 2! 2! 2! 4  3
    Short: senior -3  ·  ·  ·  · -1 -1 -1  ·  ·
    ─ Limits in a row: 6 days, 4 nights ─────────────────
    Sat 6 Feb: senior is short. Enter picks someone.
    Night, 1 short. Could take it: Amara Okafor, Ben Whitlock

`E!` is a short rest, `E>` is past the limit on days or nights in a row, `*E` falls on leave, `+E` is
over the contracted hours, and `~~~` is leave. `!` hides `>`, but the lines under the grid give both.
In the footer, `2!` is a shift of two people that has an unfilled post, and `-1` is one unfilled post.

While any shift after the month on show is flagged, the screen says so, as in `2 later shifts are
flagged. First: Amara Okafor, Wed 3 Mar 2027`. A tie goes by the order of staff.csv. That's beside the
limits in a row, or on the last line if it doesn't fit there or a box is open.

| Key | What it does |
|-|-|
| `e` `l` `n` `.` | Types an early, a late, a night or a day off, and moves on |
| Delete, Backspace | Clears this day, or the one before |
| `p` | Repeats the pattern that you type, such as `EELLN..`, to the end of the month. Enter alone repeats the seven days from the cursor, which the box shows |
| `f` | Fills the shortages from the cursor's day to the end of the month, for all staff |
| Arrows, Home, End, Tab | Move. Tab goes between the staff and the footer |
| Enter | Lists who could fill the shortage, and why others can't. Enter again gives them the shift. Page Down and Page Up scroll the reasons if they don't fit |
| `[` `]` | Go to the previous or next month. Before your first month, type the end of the one before it, since rest, runs and weekly hours are counted from there |
| `r` | Sets the minimum rest, which starts at 11 hours |
| `d` | Sets the limits on days and on nights in a row, which start at `6 4`. Each goes up to 31, and 0 means no limit |
| `u` `s` `?` `q` | Undo, save, help and quit |

## Filling the month
`f` only adds shifts, in empty cells, so put a day that you want kept free in leave.csv. Each shift
keeps the person's leave, rest, hours and limits in a row, and none is spare. A notice says how many
were added, how many posts are still unfilled, and the first day that has one. One `u` takes it all
back. Its aims, in order, are to:
1. fill as many posts as it can, with cover.csv's earlier skills first
2. give people similar shares of their contracted hours
3. share out nights and weekends
4. give blocks of shifts rather than lone days.

**It may not find the best rota.** Nobody is left on the list of any shortage, but moving shifts by
hand might still fill another post, or be fairer. The same files, rota and cursor day always give the
same fill. If hours are short, look over the nights: shorter shifts fill more posts, so the gaps
gather in the longest.

## The folder
You keep four files in it, as CSV in UTF-8. sample/ has one of each.

| File | Columns |
|-|-|
| staff.csv | `name`, `skills` (as in `senior; nurse`), `hours` (160, 37.5 or 37:30), `per` (week or month) and, if you need it, `formerly` (an earlier name) |
| leave.csv | `name`, `from` and `to`, as in 2027-02-15. Both days count, and a blank `to` means one day |
| cover.csv | `shift`, `skill`, `needed` and `days` (Mon-Fri, Sat Sun, or blank for all). List the most important skill first |
| shifts.csv | `shift`, `start`, `end` and `from`. Leave `from` blank, and add a row with a date if the times change |

Any other column is ignored, so you can keep notes there. Such columns may share a heading, but one
that's read may only come once. A note has to be on one line, and so does a heading, since two stray
quote marks would otherwise make the rows between them part of it.

The start names each skill in staff.csv that cover.csv never names, with who has it, and each that
cover.csv needs and nobody has, in case one is misspelled. These are only notices.

You can change leave.csv while the program is open, and it's read again at your next key. If it then
has a mistake or can't be read, the last good leave stays, and nobody is suggested until it's put
right. The other three are only read at the start, so once one has changed, nobody is suggested until
you save, quit and start again. The next key says which file it is, above any message of its own, and
Enter says so again. If that key is "save and quit", the program saves and stays open. Any of these
changes closes a list that's open, without giving anyone a shift. While nobody is suggested, `f` adds
nothing. Typing, patterns, undo and saving always work.

Times are in this computer's time zone, or the one in `TZ`. Saving writes rota.json, which has every
month, and calendars/NAME.ics for each person, which a phone or a mail program can import. If the
calendars no longer match the saved rota, as after a change to shifts.csv, the start says so, and `s`
rewrites them. If there's no rota.json, but there's a calendar that a save would replace, the start
warns of that instead. To keep those shifts, quit without saving and put rota.json back.

A shift that's been removed is simply left out of the file, and a phone may keep it. So tell staff to
import their file into a calendar of its own, and to replace that calendar each time.

If you close the window, press Ctrl-C, or stop the program with SIGHUP, SIGINT, SIGQUIT or SIGTERM,
your unsaved work goes to a new unsaved-N.json, which the next start points out. A fill that hasn't
finished is left out of it.

## Renaming someone
1. Save and quit.
2. In staff.csv, change their `name`, and put the old one in a column headed `formerly`. Leave that
   blank for everyone else. It can't be a name that someone else has, or has as their `formerly`.
3. Start again. Their shifts in every month are on their row, and a notice gives both names.
4. Press `s`, which keeps the shifts under the new name and writes their calendar under it.

While `formerly` is there, leave.csv may use either name, and each save rewrites their old calendar
file too, so a link to it still works. Delete that file when nobody needs it, and it won't come back.
If they import the file, they should replace their calendar, or they'll see each shift twice.

Once you've saved, and leave.csv has only the new name, you can blank `formerly` or use it for another
change of name. The old calendar file is then no longer kept up to date.

If you saved shifts on their row before filling in `formerly`, they get those as well as the old ones.
If the two differ on some day, the program doesn't start, and lists the days. Blank `formerly`, clear
those days on their row, save, and fill it in again. Those days then have the old shifts.

## What's proved
These hold for any staff and any rota, and go by the files as they were last read. Reading the files,
and noticing that one has changed, are only tested. The proofs say that an answer is right, and not
that the program never stops with an error.

**Names**
- In a staff.csv that's accepted, no name or earlier name belongs to two people.
- Looking a name up finds the person who has or had it, and finds nobody only if there's no such person.
- Putting the shifts from a person's two names together changes none and makes none up. One is only
  left out if they have a different shift that day. It's only tested that the program then refuses to
  start, and that the shifts in rota.json go to the right person.

**Times**
- A shift has the latest times in shifts.csv that apply on its day. It starts when the clocks first
  show its start, and ends when they last show its end. That takes the time zone's rules as given,
  and leaves out a time that the clocks skip, and an end in the year 9999.
- Every shift on the rota has those times, and so has the shift that people are suggested for.

**Flags**
- A shift is flagged for a short rest exactly when it has one, whichever month the other shift is in.
- It's flagged for leave exactly when there's leave on a date from its start to its end.
- It's flagged for hours exactly when it and the earlier shifts of its week or month pass the limit.
  So a week or a month has a flag exactly when its total is over.
- It's flagged for a run exactly when it comes after the limit on days or on nights in a row,
  whichever month the run began in. So every run that's over a limit has a flag.
- The text of its cell has the marks for those flags, except that `*` hides `+` and `!` hides `>`.
- There's a report of later months exactly when a shift after the month on show has one of those
  flags. They're counted exactly, and the earliest is found, with a tie going to the higher row. The
  report's wording, and that it's on the screen, are only tested.

**Cover**
- Everyone on a shift is counted, unless it falls on their leave or overlaps an earlier one of theirs.
- Each of them holds one post at most, and has the skill for it. Nobody holds posts on two shifts
  that overlap.
- No other way of sharing them out fills more posts. Nor does any fill more for the first skill, or
  for the first two together, and so on. A shift isn't short if they could cover it between them.
- A day's gaps are exactly its unfilled posts, for every shift and every skill that's required.

**Suggestions**
- Nobody is suggested for a shift that would break their leave, rest or hours limit, for one that
  would be part of a run over a limit, or for a second shift on one day.
- Everyone else is suggested if they have the skill, or if the gap would shrink because colleagues
  could move over. Nobody else is.
- Giving one of them the shift shrinks that gap, or else the earlier one that their note names.
  Those with such a note come last, and otherwise those with the most hours to spare come first.
- The shift that's given from the list is legal for that person at that moment, and nothing else on
  the rota changes. Every shift that was within the rules still is.

**Filling**
- A fill changes only empty cells, from the cursor's day to the end of its month. The cursor stays.
- Each shift that it adds keeps leave, rest, hours and both limits, given all of the person's other
  shifts in any month. Every shift that was within the rules still is.
- Afterwards, nobody is on the list of any shortage on those days.
- One undo takes all of it back.
- While nobody is suggested because a file has changed, a fill adds nothing, and says why.

**Changes**
- Typing or clearing a code sets the cell under the cursor, and no other. A pattern changes only its
  own row, from the cursor to the end of the month, and one that's refused changes nothing.
- Every change that you've made to the shifts since the start can be undone, latest first. Each undo
  puts every cell back as it was. Carrying shifts over from an earlier name can't be undone.
- Any change that you make to the shifts, the minimum rest or the limits in a row marks the rota as
  unsaved, and only saving clears that. It's only tested that a failed save leaves the mark, and that
  `q` asks before losing your work.
- Taking in new leave gives each row the leave that was read for it, and closes any list that's open.
  It changes no shift, nothing that can be undone, and not whether the rota is unsaved. Nothing else
  changes the leave, so undo never brings back the old.
- A new reason why nobody can be suggested becomes a warning, and nothing that a key goes on to do to
  the rota replaces it. The text of the notices has all of it, and then the key's own message. It's
  only tested that they're on the screen, and that they stay until the next key.
- Each file is written whole or not at all, taking Stet's library as given. A save writes several, so
  one that fails may have written rota.json and only some of the calendars.

## What's only tested
- **Reading the CSV files.** A slow model checks the whole path from them to the flags, the gaps and
  the order of each list. Its generated rotas have three skills, chains of colleagues, spells of
  leave, both changes of the clocks and a new year. That skills rank in the order of cover.csv is
  tested on examples. Two stray quote marks are tried in every pair of cells on different rows of a
  small example of each file. Repeated headings are tried in every mix of four columns.
- **How good a fill is.** The sample's February, March and October have to be filled in full, with
  everyone on half of their hours or more, 8 nights at most and a free weekend, and with 30 lone days
  at most. That no added shift is spare is tested against the slow model, and on generated months.
  Its notice, and that it's the same each time, are tested on examples. A script checks that it
  takes under 2 seconds for the sample, and under 10 for ten times that.
- **Changes to the files while the program is open.** That each key sees them, and that nobody is
  suggested while one has a mistake or needs a restart, is tested on generated changes and keys.
  Every key is tried with a warning, on the grid and in each box, in three sizes of window. That
  includes "save and quit", which has to stay open.
- **Times that the clocks skip,** and that every minute of a shift is on a date that's checked for
  leave. That's tried in four zones, of which three change their clocks at midnight.
- **The screen and the keys:** which key does what, which day Backspace clears, which gaps the cursor
  selects, the footer's sums, the reasons why someone is ruled out, the length that's given for a
  run, and where everything is drawn. That a box takes exactly what was typed, and which codes a
  pattern puts in its days, are tested on generated keys. So is what's said of later months, which is
  compared with their cells.
- **The notices at the start,** of shifts that aren't counted, unsaved work, calendars that are out of
  date and skills that don't match, on generated folders. The one of a missing rota.json is compared
  with what a save really replaces, for every mix of six files in calendars/.
- **The calendars, and that a rota comes back as it was saved.** Both are compared with a table of
  days after generated edits, saves and changes of staff. A script also checks ten years of the
  built program's calendars against the C library's times.
- **A change of name.** That every month's shifts are carried over, the notice, and which calendars a
  save writes are tested on generated rotas and series of names. Leave under either name, and that no
  flag, shortage, list or fill changes, are tested on examples. A script renames everyone in the built
  program, with ten years of shifts.
- **Saving,** through kills, power cuts, a full disk and two copies that save at once.
- **Closing the window while the program is busy.** A script does that to the built program during a
  fill for 1,000 people, with and without keys waiting, and tries each of the four signals.
  slow/close_while_drawing.py, which is run by hand, closes it while a list for 10,000 is being drawn.
