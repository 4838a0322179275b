# Reviews

## 2027-01-06, at 58b6c5d
Three small bugs were found. Each comes with a message, and none loses a saved shift. Every case
starts from a copy of the sample, opened at 2027-02 in London's time zone.

### Bugs, worst first
1. **A calendar that's a symbolic link is never rewritten, and every save then fails.**
   - Input: press `f`, save and quit. Move calendars/Ben Whitlock.ics to published/ben.ics, inside
     the same ward folder, and leave a symbolic link to it in its place. Rename Ben Whitlock to Ben
     Hale with `formerly`. Start, clear his 1 Feb and press `s`.
   - Right: both calendars have his 15 shifts, and the save succeeds. The ticket says that each save
     rewrites a calendar under the earlier name, and the user may write this one.
   - Seen: "The rota is saved, but not every calendar: …/Ben Whitlock.ics: access is denied". The
     linked file keeps 16 shifts, the rota stays "Unsaved", and "save and quit" doesn't quit. Saves
     fail in the same way if the old file is just a link to Ben Hale.ics beside it, though both are
     then up to date.
2. **Two columns of notes with the same heading stop the program from starting.**
   - Input: head staff.csv `name,skills,hours,per,notes,notes`, and add `,a,b` to each row.
     `Notes,notes` does the same.
   - Right: it starts. README.md says "Any other column is ignored, so you can keep notes there."
   - Seen: exit code 1, with "staff.csv: two columns have the same name, on line 1".
3. **A Turkish name doesn't match itself in capitals.**
   - Input: change Ben Whitlock to `Ayşe Yılmaz`, press `f` and save. Rename her to `Ayşe Kaya`, with
     `AYŞE YILMAZ` as `formerly`.
   - Right: her shifts are carried over. The ticket and NOTES.md say that names match whatever their
     case.
   - Seen: they aren't, and the start says "Not in staff.csv, so their shifts aren't counted: Ayşe
     Yılmaz". With no renaming, leave for `AYŞE YILMAZ` is refused as an unknown name.

### For the owner to decide
These follow the rules as they're written, but could hurt someone.
1. **Should carrying shifts over be reversible?** Save earlies for Ben on 1 and 2 Feb, and lates for
   Carmen on 3 and 4 Feb. Rename Ben, but put his old name in Carmen's `formerly`, one row too low.
   The notice does name her, and the next line says to press `s`. After that, his shifts are hers for
   good: `u` has nothing to undo, and correcting staff.csv leaves his row empty. His old calendar
   file shows her shifts. Where two such rows clash, the message instead advises clearing the
   colleague's real shifts, and doesn't suggest that `formerly` may be wrong.
2. **Should a calendar that's no longer updated be pointed out?** Fill and save. Rename Ben Whitlock
   to Ben Hael and save. Correct that to Ben Hale, formerly Ben Hael, clear his month and save.
   Ben Whitlock.ics, which is the one he has a link to, still has 16 shifts, and no notice says so.
   Someone who's taken out of staff.csv also keeps all 16, after others have been given the posts.
3. **Should calendar events keep their ids through a change of name?** None of Ben's 16 did. So
   importing without replacing the calendar would show each twice. Only README.md warns of it.
4. **Should a fill spread its gaps over the shifts?** With each 168 in staff.csv changed to 120, `f`
   leaves 9 posts unfilled. All are at night, and on 19 Feb one person is on the night alone.
5. **Should a shift count if it only overlaps one that falls on leave?** Type a night for Grace Liu on
   5 Feb, her last day of leave, and an early on the 6th. Both are flagged, and neither counts as
   cover, so her post on the early is shown as unfilled.

### What else was tried, with no bug found
All of it was in the built program, on a pseudo-terminal.
- 80 generated wards were filled and checked against a separate model, over clock changes in three
  zones, a new year and a leap month. It checked leave, rest, hours, runs, spare shifts, people who
  could still help, the count of unfilled posts, and the calendars' times. Each gave the same fill
  with everyone renamed.
- Names with slashes, commas, joiners and 250 letters; mistakes in `formerly`; leave under both names
  while open; and a clash between two names, following its advice to the end.
- Two copies saving on either side of a rename, and getting the work back from unsaved-1.json;
  Ctrl-C and three signals; a rota.json cut short; and the folder reached through a link. A file
  that's a link out of the folder is refused, with a message.
- 40 runs of 300 random keys in windows of 1 to 50 rows and 1 to 200 columns, the years 1 and 9998,
  Samoa's skipped day, and the largest minimum rest. A fill for 200 people who are short of hours
  took 3 seconds.

## 2027-01-06, second review, at 681b818
This looked where the review above didn't, and the code hasn't changed since. It found three more
bugs. The first can happen in ordinary use, and the others need a huge ward or a short window. Cases
start from the sample as above.

### Bugs, worst first
1. **If the first key after changing a file is `s`, the warning about that file is never shown.**
   - Input: type `e` for Amara on 1 Feb. With the program open, change the early's start in shifts.csv
     from 07:00 to 06:00. Press `s`, and then `q`.
   - Right: "shifts.csv has changed, and it's only read at the start", which an arrow key does show.
     NOTES.md says that the reason is shown when it's first found.
   - Seen: only "Saved rota.json, and a calendar for each person in calendars/.", and it quits. Her
     calendar has the old 07:00 start, and nothing says that it's out of date until the next start.
   - A mistake in leave.csv is hidden too. Add `Amara Okafor,2027-02-01,07/02/2027`, press `s`, and
     type `eee`. The mistake isn't shown, and she has three unflagged earlies in that week. Enter does
     then report it. In place of `s`, a `u` with nothing to undo or a pattern that leaves out a shift
     hides it in the same way.
2. **Closing the window during a long fill loses all unsaved work.**
   - Input: make a ward of 1,000, with 50 numbered copies of each row of staff.csv and leave.csv, and
     50 times each `needed`. Type `eell`, press `f`, and close the terminal at once.
   - Right: the four shifts are in unsaved-1.json, as NOTES.md says for a closed window.
   - Seen: the program dies after 5 seconds with no file written, and the next start has no notice.
     Wards of 20, 200 and 500, whose fills ended sooner, kept their work. So did Ctrl-C in a fill of
     7 seconds.
3. **In a window of 15 rows or fewer, the reasons under a full list can't be read.**
   - Input: in a window of 80 by 15, go to "Short: carer" on 9 Feb, and press Enter and Page Down.
   - Right: Maya Cohen's "It would fall on leave" comes into view. README.md says that Page Down and
     Page Up scroll the reasons if they don't fit.
   - Seen: no reason appears, with Page Down, Down, End or Tab. With 16 rows it does.

### For the owner to decide
These follow the rules as they're written, but could hurt someone.
1. **Should a rule that's broken in another month be pointed out?** Type nights for Amara on 1 to
   4 Mar, and then on 27 and 28 Feb. That's six in a row, but February has no mark and its details say
   nothing, since the flags are on 3 and 4 Mar. Likewise, fill and save March, go to February, and give
   Ben all of March as leave. Neither that nor the next start says that he has shifts in it.
2. **Should the start warn if there are calendars but no rota.json?** Fill, save and quit, and move
   rota.json away. The program starts empty with no notice, and `s` takes all 300 shifts out of the
   calendars, which may have been the last copy.

### What else was tried, with no bug found
All of it was in the built program.
- Really closing the terminal, 40 times, alone and under bash and tmux; closing it while a save waits
  for the lock; Ctrl-C in every box; grid keys while a box is open; and pasting into the grid and a box.
- 4,000 generated folders, with three separators, quotes, notes, blank rows and shuffled columns, were
  all accepted. Other encodings, short rows, other forms of dates and times, repeated keys in rota.json
  and a misspelled `TZ` are refused with a message.
- The folder replaced while open; odd folder names; stray files; links for rota.json, leave.csv and
  calendars/ within the folder; a calendar's permissions; and the clocks going back in 2040.
- The sample's 2027 was filled a month at a time, forwards and backwards, with no post left. So were 12
  wards built from a known rota with no hours to spare. A fill for 1,000 people with a year of shifts
  took 8 seconds. With 200 people and ten years, an arrow key took 0.8 seconds, and with 20, under 0.1.
