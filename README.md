# rota

This is a terminal program for a supervisor who plans a month of early, late and night shifts. It
shows a grid of staff against days, counts the cover on each shift, and flags any shift that breaks
someone's leave, rest, hours or limits on shifts in a row. It lists who could legally fill each gap,
and one key fills the rest of the month. It saves the rota, and a calendar for each person.

## Try it
These commands build the program, and open February 2027 for a sample ward of twenty people.

    stet build
    cp -r sample tmp/ward
    tmp/main tmp/ward 2027-02

The cursor starts on Amara Okafor's 1 February. Type `l` and `e` to give her a late and then an
early, and press Left. In a window of 80 by 24, you'll see this. One of 125 by 35 shows the whole
month.

    February 2027  Su Mo Tu We Th Fr Sa Su Mo Tu We Th Fr Sa Su Mo Tu Unsaved
    Rest 11h       31 1  2  3  4  5  6  7  8  9  10 11 12 13 14 15 16 Hours
    Amara Okafor   ·  L! E! ·  ·  ·  ·  ·  ·  ·  ·  ·  ·  ·  · ~~~~~~ 16/168
    Ben Whitlock   ·  ·  ·  ·  ·  ·  ·  ·  ·  ·  ·  ·  ·  ·  ·  ·  ·  0/168
    Carmen Ruiz    ·  ·  ·  ·  ·  ·  ·  ·  ·  ·  ·  ·  ·  ·  ·  ·  ·  0/168
    Dev Patel      ·  ·  ·  ·  ·  ·  ·  ·  ·  ·  ·  ·  ·  ·  ·  ·  ·  0/168
    Elin Berg      ·  ·  ·  ·  ·  ·  ·  ·  ·  ·  ·  ·  ·  ·  ·  ·  ·  0/168
    Farid Haddad   ·  ·  ·  ·  ·  ·  ·  ·  ·  ·  ·  ·  ·  ·  ·  ·  ·  0/40 wk
    Grace Liu     ~~~~~~~~~~~~~~~~~~ ·  ·  ·  ·  ·  ·  ·  ·  ·  ·  ·  0/168
    Hugo Martin    ·  ·  ·  ·  ·  ·  ·  ·  ·  ·  ·  · ~~~ ·  ·  ·  ·  0/168
    Imogen Shaw    ·  ·  ·  ·  ·  ·  ·  ·  ·  ·  ·  ·  ·  ·  ·  ·  ·  0/168
    ─ staff 1–9 of 20  days 1–16 of 28 ─────────────────────────────────────────────
    On early       0! 0! 1! 0! 0! 0! 0! 0! 0! 0! 0! 0! 0! 0! 0! 0! 0!
    On late        0! 1! 0! 0! 0! 0! 0! 0! 0! 0! 0! 0! 0! 0! 0! 0! 0!
    On night       0! 0! 0! 0! 0! 0! 0! 0! 0! 0! 0! 0! 0! 0! 0! 0! 0!
    Short: senior -3 -2 -2 -3 -3 -3 -3 -3 -3 -3 -3 -3 -3 -3 -3 -3 -3
    Short: nurse  -3 -3 -3 -3 -3 -3 -3 -3 -3 -3 -3 -3 -3 -3 -3 -3 -3
    Short: carer  -4 -5 -5 -5 -5 -5 -4 -4 -5 -5 -5 -5 -5 -4 -4 -5 -5
    ─ Limits in a row: 6 days, 4 nights ────────────────────────────────────────────
    Amara Okafor, Tue 2 Feb: early 07:00–15:00, 8h (senior, nurse)
    ! 9h of rest after the late on Mon 1 Feb. The minimum is 11h.


    e l n . type  Enter f fill  p pattern  u undo  r d rules  s save  ? help  q quit

Her two shifts are too close together, so both have a `!`, and the lines under the grid say why. The
footer counts the people on each shift, and the posts that are still unfilled for each skill. Next:
1. Press `u` twice, to undo both shifts.
2. Press `p`, type `EELLN..` and press Enter. That pattern is repeated to the end of her month, and
   the screen says "Left out 5 shifts because of leave."
3. Press Enter to see who could fill the day's first gap, and Enter again to choose the first of
   them. The screen says "Ben Whitlock takes the early on Mon 1 Feb."
4. Press `f` to fill the rest. It says "Added 284 shifts. No post is unfilled from 1 to 28 Feb."
5. Press `s` to save, and `q` to quit. The calendars are in tmp/ward/calendars/.

## Planning a month
### 1. Describe the workplace
Make a folder with these four files, as CSV in UTF-8. sample/ has one of each to copy.

| File | Columns |
|-|-|
| staff.csv | `name`, `skills` (as in `senior; nurse`), `hours` (160, 37.5 or 37:30) and `per` (week or month). |
| leave.csv | `name`, `from` and `to`, as in 2027-02-15. Both days count, and a blank `to` means one day. |
| cover.csv | `shift`, `skill`, `needed` and `days` (Mon-Fri, Sat Sun, or blank for all). List the most important skill first, since its posts are filled first. |
| shifts.csv | `shift`, `start`, `end` and `from`. Leave `from` blank, and add a row with a date if the times change. |

Times are in this computer's time zone, or the one in `TZ`. Any other column is ignored, so you can
keep notes there. Keep each note and each heading on one line. Only ignored columns may share a
heading.

### 2. Open the month and set the rules
Run `tmp/main FOLDER MONTH`, or leave out the month to open this one. Read any notice at the bottom
of the screen. In case a skill is misspelled, it names each that cover.csv never mentions, with who
has it, and each that cover.csv needs and nobody has.

Press `r` to set the minimum rest, which starts at 11 hours. Press `d` to set the limits on days and
on nights in a row, which start at `6 4`. Each of those goes up to 31, and 0 means no limit.

Rest, runs and weekly hours are counted across months. So before your first month, press `[`, type
the last shifts of the month before it, and press `]` to come back.

### 3. Type the shifts that you already know
| Key | What it does |
|-|-|
| `e` `l` `n` `.` | Types an early, a late, a night or a day off, and moves on. |
| Delete, Backspace | Clears this day, or the one before. |
| `p` | Replaces the rest of this row's month with a pattern that you type, such as `EELLN..`. Enter alone repeats the seven days from the cursor, which the box shows. |
| Arrows, Home, End, Tab | Move the cursor. Tab goes between the staff and the footer. |
| `[` `]` | Go to the previous or the next month. |
| `u` `?` | Undo a change to the shifts, and show help. |

You may type a shift that breaks a rule, and it's then flagged.

| Mark | What it means |
|-|-|
| `E!` | The rest before or after this shift is too short. |
| `E>` | It's past the limit on days or nights in a row. |
| `*E` | It falls on leave, which is shown as `~~~`. |
| `+E` | It passes the contracted hours, or comes after the shift that did. |
| `2!` | In the footer, this shift has two people and an unfilled post. |
| `-1` | In the footer, one post for this skill is unfilled. |

`!` hides `>` and `*` hides `+`, but the lines under the grid give every reason. If shifts in later
months are flagged, the screen counts them and names the earliest.

### 4. Fill the gaps
To choose someone yourself, move to a shortage and press Enter. The list shows who could take the
shift, including anyone who would free a colleague to fill the post, and Enter gives it to the one
you select. Below it are the reasons why others can't, which Page Down and Page Up scroll.

To fill every shortage from the cursor's day to the end of the month, press `f`. It only adds
shifts, in empty cells, so put a day that you want kept free in leave.csv. A notice says how many
shifts were added, how many posts are still unfilled, and the first day that has one. One `u` takes
it all back. Its aims, in order, are to:
1. fill as many posts as it can, with cover.csv's earlier skills first
2. give people similar shares of their contracted hours
3. share out nights and weekends
4. give blocks of shifts rather than lone days.

**It may not find the best rota.** Nobody is left on the list of any shortage, but moving shifts by
hand might still fill another post, or be fairer. If hours are short, look over the nights. Shorter
shifts fill more posts, so the gaps gather in the longest.

### 5. Save, and hand out the calendars
Press `s` to save, and `q` to quit. Each save writes rota.json, which has every month, and rewrites
calendars/NAME.ics for each person, which a phone or a mail program can import. A shift that's been
removed is simply left out of that file, and a phone may keep it. So tell staff to import their file
into a calendar of its own, and to replace that calendar each time.

## When things change
### Editing the files while the program is open
leave.csv is read again at your next key. If it then has a mistake or can't be read, the last good
leave stays, and nobody is suggested until it's put right. The other three files are only read at
the start, so once one has changed, nobody is suggested until you save, quit and start again.

While nobody is suggested, `f` adds nothing, but typing, patterns, undo and saving still work. The
key that finds the trouble shows a warning above its own message, and Enter or `f` shows it again.
If that key is "save and quit", the program saves and stays open. Any change to the files closes a
list that's open, without giving anyone a shift.

### Unsaved work, and calendars that are out of date
If you close the window, press Ctrl-C, or stop the program with SIGHUP, SIGINT, SIGQUIT or SIGTERM,
your unsaved work goes to a new unsaved-N.json, and the next start says how to use it. A fill that
hasn't finished is left out.

If the calendars no longer match the saved rota, as after a change to shifts.csv, the start says so,
and `s` rewrites them. If rota.json is missing and a save would replace a calendar, the start warns
of that instead. To keep those shifts, quit without saving and put rota.json back.

### Renaming someone
1. Save and quit.
2. In staff.csv, change their `name`, and put the old one in a column headed `formerly`. Leave that
   blank for everyone else. It can't be a name that someone else has, or has as their `formerly`.
3. Start again. Their shifts in every month are on their row, and a notice gives both names.
4. Check that notice, and press `s`, which saves their shifts and their calendar under the new name.

While `formerly` is there, leave.csv may use either name, and each save rewrites their old calendar
file too. Delete that file when nobody needs it, and it won't come back. They should replace the
calendar on their phone, or they'll see each shift twice. Once you've saved, and leave.csv has only
the new name, you can blank `formerly` or use it again. The old file is then no longer kept up to
date.

If shifts were saved under both names, they're put together. If those differ on some day, the
program doesn't start, and it lists the days and says how to clear them.

## Known limits
- A calendar that's a symbolic link isn't rewritten, and each save reports that.
- The Turkish dotted and dotless i don't match across cases, so `Yılmaz` and `YILMAZ` are different
  names.
- In a window of 15 rows or fewer, the reasons under a full list can't be read.
- `formerly` on the wrong row gives the shifts to that person for good at the next save, so read the
  notice first.
- The calendar of someone who's taken out of staff.csv keeps its shifts.

## What's proved
Stet's prover shows that these hold for any staff and any rota, going by the files as they were last
read. The proofs say that an answer is right, and not that the program never stops with an error.

- **Suggestions.** Nobody is suggested against their leave, rest, hours or limits in a row, or for a
  second shift on one day. Everyone else is suggested exactly if they have the skill or would shrink
  the gap by freeing a colleague. Those who'd fill a more important gap first come last, and
  otherwise those with the most hours to spare come first. The shift that's given is legal at that
  moment, changes no other cell, and shrinks the gap or the one that their note names.
- **Cover.** Everyone on a shift is counted, unless it falls on their leave or overlaps an earlier
  shift of theirs. Each holds at most one post at a time, and has the skill for it. No other way of
  sharing them out fills more posts, or more for the first skill, or the first two together, and so
  on. A day's gaps are exactly its unfilled posts.
- **Flags.** A shift is flagged exactly when it has a short rest, falls on a date of leave, or is
  past the limit on hours or on shifts in a row, whichever months the other shifts are in. Its cell
  has the marks for those flags, unless one hides another. The count of flagged shifts in later
  months is exact, and the earliest is found, with a tie going to the higher row.
- **Filling.** A fill changes only empty cells, from the cursor's day to the end of its month, and
  adds only shifts that keep every rule. Afterwards, nobody is on the list of any shortage on those
  days. After a fill or a choice from a list, every shift that was within the rules still is. While
  a changed file stops suggestions, a fill adds nothing.
- **Changes.** Typing sets only the cell under the cursor, and a pattern changes only the rest of
  its row's month. Every change that you've made to the shifts since the start can be undone, latest
  first, and each undo puts every cell back. Any change that you make to the shifts, the minimum
  rest or the limits marks the rota as unsaved, and only saving clears that.
- **New leave and warnings.** Taking in new leave closes any open list, and changes no shift,
  nothing that can be undone, and not whether the rota is unsaved. Undo never brings back the old
  leave. A new reason why nobody can be suggested becomes a warning, which the key's own message
  doesn't replace.
- **Times.** A shift has the latest times in shifts.csv that apply on its day. It starts when the
  clocks first show its start, and ends when they last show its end. That takes the time zone's
  rules as given, and leaves out a time that the clocks skip, and an end in the year 9999.
- **Names.** No name or earlier name in an accepted staff.csv belongs to two people, and looking one
  up finds its owner. Putting together the shifts from a person's two names changes none and makes
  none up, and only leaves one out if they have a different shift that day.
- **Files.** Each file is written whole or not at all, taking Stet's library as given. A save writes
  several, so one that fails may have written rota.json and only some of the calendars.

## What's only tested
- **Reading the CSV files** is tested on examples, and against a slow model that goes from generated
  files to the flags, the gaps and each list. Noticing that a file has changed is tested on
  generated changes.
- **The screen and the keys** are tested on examples and on generated keys. That covers which key
  does what, what a box takes, which codes a pattern puts in its days, the footer's sums, the
  reasons why someone is ruled out, and the wording and drawing of notices and warnings.
- **How good a fill is** is tested on three of the sample's months, which have to be filled in full
  and shared out fairly. It's also only tested that no added shift is spare, that a fill is the same
  each time, and that it takes under 2 seconds for the sample and under 10 for ten times that.
- **Saving** is tested through kills, power cuts, a full disk and two copies that save at once. It's
  only tested that a rota comes back as it was saved, that the calendars are right, that a failed
  save leaves the rota marked as unsaved, and that `q` asks before losing work.
- **The start's notices and changes of name** are tested on generated folders and on examples. That
  includes giving the saved shifts to the right person, and refusing to start if two names clash.
- **Times that the clocks skip,** and that every minute of a shift is checked for leave, are tested
  in four time zones.
- **Closing the window while the program is busy** is tested on the built program, for 1,000 people.

`stet prove` checks the proofs, and `stet test --scripts` runs the tests.
slow/close_while_drawing.py is run by hand, and closes the window on a ward of 10,000.
