# Notes

## Open questions about the spec
None.

## Rules that must always hold
1. Nobody is suggested, or given a shift by a fill, against their leave, rest, hours or the limits on
   shifts in a row.
2. Nobody who could legally fill a gap is left off its list.
3. Every short rest is flagged. Rest is counted in exact minutes, across midnight, from the previous
   month and through a change of the clocks.
4. One person fills only one required post at a time, and only a post that they have the skill for.
5. No shortage is shown if the people on the shift could cover it between them.
6. A saved rota comes back as it was saved, and a failed save never damages it.
7. Each person's calendar has all of their shifts, and nobody else's.
8. A box takes as the supervisor's answer exactly what she typed into it, with nothing added.
9. `p` and Enter alone repeats the week at the cursor.
10. Every shortage is listed, and filling one gives exactly the shift that was judged legal.
11. A change leaves every other cell alone, and undo puts back exactly what was there.
12. Nobody is suggested, or given a shift from a list or by a fill, against the leave that's in
    leave.csv at that moment. The files are looked at before each key acts.
13. Reading the leave again never changes a shift or loses work, and undo never brings back the old
    leave.
14. No row of the supervisor's files is silently lost.
15. Every run that's over a limit is flagged, whichever month it began in.
16. A fill never changes or removes a shift that was there, and one undo takes all of it back.
17. No shift that a fill adds is spare, and afterwards nobody is on the list of any shortage left on
    its days.
18. The same files, rota and cursor day always give the same fill.
19. A change of name alone changes no shift, flag, shortage or fill, and moves nobody on a list.
20. A folder with no `formerly` column, or a blank one, works exactly as it did before there was one.
21. No key's own message ever hides a warning about the supervisor's files.
22. The screen tells of flagged shifts in later months exactly when there are some.
23. Closing the window never loses a change that has been on the screen, if the folder can be written.

## Other rules that a user would notice
- Contracted hours are per week or per month for each person, as a hard limit with no averaging.
- Leave begins at midnight, so a night shift that runs into it breaks it.
- The supervisor may type a shift that breaks a rule, and it's flagged.
- A person has one shift a day at most. It belongs to the day, week and month in which it starts.
- A week runs from Monday to Sunday, across the ends of months. Hours are real time, with no unpaid
  breaks, and leave doesn't use any up.
- A shift whose end isn't after its start ends on the next day. If a change of the clocks skips or
  repeats its start or end, it gets the longer reading, and leave and calendars go by that reading.
- There's one minimum rest, for everyone and every month. A rest of exactly the minimum is enough.
  Both shifts around a short rest are flagged.
- Hours are flagged from the shift that passes the limit. For a weekly contract, the Hours column
  shows the week that the cursor is in.
- A run is consecutive dates on which a person starts a shift, or a night, across the ends of months.
  Every shift counts, flagged or not. The details and the reasons give the whole run's length.
- The limits on days and nights in a row are for everyone and every month. Like the minimum rest,
  setting them makes the rota unsaved, and isn't undone. An older saved rota opens with 6 and 4.
- Nobody is suggested for a shift that would be part of a run over a limit, even at its start or by
  joining two. That reason comes after the others, and days come before nights.
- A shift that falls on leave, or overlaps the person's earlier shift, isn't counted as cover. One
  that only breaks the limit on rest, hours or shifts in a row is. So if the earlier of two that overlap
  falls on leave, neither counts until one is removed.
- If not every post can be filled, the skills that come first in cover.csv are filled first.
- Someone without the skill is suggested if they'd free a colleague who has it. Someone who would
  fill a more important gap first is listed last, with a note. Otherwise, those with the most hours
  to spare come first, and a tie keeps the order of staff.csv.
- In a fill, a post counts for more the earlier its skill is in cover.csv, but never for as much as
  two others.
- A fill that adds nothing leaves nothing to undo, and doesn't make the rota unsaved. Undoing one
  takes the cursor to the earliest shift that it added.
- A fill shares out hours over the whole month, counting the shifts that were there. A weekly contract
  counts as a seventh of its hours for each day, and leave doesn't lower anyone's share.
- The cursor stops at the month's edges, so a code typed past the end replaces the last day's.
  Backspace takes back the code just typed, even on the last day, and does nothing on the 1st.
- A pattern replaces the rest of the month on one row. A shift in it that would fall on leave becomes
  a day off.
- The week at the cursor is the seven days from it, even if they run into the next month.
- Typing and then rubbing it all out counts as nothing typed. Spaces in a pattern aren't days, and a
  pattern of only spaces is refused.
- A refused answer stays in its box to be corrected. Escape changes nothing, and a box always opens
  empty.
- Names and skills match whatever their case. A mistake in a file, including leave for an unknown
  name or a line break inside a skill, a heading or an ignored column, stops the program from
  starting, and the message says where it is.
- A name can only mean one person, so a `formerly` that's someone else's name or earlier name is a
  mistake. One that's the person's own name, in any case, counts as blank.
- leave.csv may use a person's name or their earlier one. Everything else shows only their name.
- A cell that's read is refused if it has a line break and enough separators to hold a row, even if
  that's really four skills. Fewer, as in `senior;` above `nurse`, still work.
- A skill that cover.csv only lists with 0 needed counts as named, and nobody has to have it.
- A notice stays until the next key, and leaves the grid half of its rows. Page Down and Page Up
  scroll a longer one, and don't change the month until it has gone.
- Any change to the contents of leave.csv counts, even to a note. It doesn't make the rota unsaved.
  It's read against the staff from the start, so leave for someone new holds it all up until a restart.
- While no list can open, the footer names nobody who could take a shift either, and `f` changes
  nothing. The reason is shown when it's first found, and again at Enter or `f`. That warning comes
  above the key's own message, and is drawn over any box that's open.
- If "save and quit" finds such a warning, it saves and stays open. It still quits if the warning has
  been shown before, or if all that it finds is new leave with no mistake.
- The key that finds a list out of date only closes it, except that Ctrl-C still stops the program.
- Shifts are saved under a person's name. Those of someone who's no longer in staff.csv are kept but
  not counted, with a notice at the start, and their calendar is left as it was.
- Shifts that were saved under an earlier name are that person's, in every month. If there are any, a
  notice at the start gives both names. The rota isn't unsaved, and the next save has only the new name.
  Shifts under both names are put together, and if they differ on a day, the program doesn't start.
- A person's calendar has their shifts from every month, and is rewritten at each save. So is any
  file under their earlier name, or under either name in another case, but those are never created.
  If there's a saved rota, the start says when their own file is missing, or when any of them can't be
  read or isn't what a save would write.
- The ids of a calendar's events go by the person's name, so they change when it does.
- A save never overwrites a rota.json that someone else has changed. That work goes to a new
  unsaved-N.json, as does unsaved work after Ctrl-C or a closed window. The start lists those files,
  latest first, and warns that using one replaces the saved rota. Nothing merges them.
- A closed window or a signal drops a fill that's under way, and any keys that were still waiting,
  even `s`. Ctrl-C is a key, so it waits for the fill.
- Years from 1 to 9998 can be planned, and a shift can need up to 65,535 people with one skill.
