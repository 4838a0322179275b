# Notes

## Open questions about the spec
None.

## Rules that must always hold
1. Nobody is suggested, or given a shift from a list or by a fill, against their rest, their hours,
   the limits on shifts in a row, or the leave that's in leave.csv at that moment.
2. Every shortage is listed, and none is shown if the people on the shift could cover it between them.
3. Nobody who could legally fill a gap is left off its list, and choosing someone gives them exactly
   the shift that was judged legal.
4. One person fills only one required post at a time, and only a post that they have the skill for.
5. Every short rest and every run that's over a limit is flagged, whichever month it began in. Rest is
   counted in exact minutes, across midnight and through a change of the clocks.
6. The screen tells of flagged shifts in later months exactly when there are some.
7. A change leaves every other cell alone, and a fill never changes or removes a shift that was there.
   One undo takes back a whole change or fill, and puts back exactly what was there.
8. No shift that a fill adds is spare, and afterwards nobody is on the list of any shortage left on
   its days. The same files, rota and cursor day always give the same fill.
9. A box takes as the supervisor's answer exactly what she typed into it, with nothing added. In the
   pattern's box, Enter alone repeats the week at the cursor.
10. Reading the leave again never changes a shift or loses work, and undo never brings back the old
    leave.
11. No row of the supervisor's files is silently lost, and no key's own message ever hides a warning
    about them.
12. A saved rota comes back as it was saved, and a failed save never damages it.
13. Closing the window never loses a change that has been on the screen, if the folder can be written.
14. Each person's calendar has all of their shifts, from every month, and nobody else's.
15. A change of name alone changes no shift, flag, shortage or fill, and moves nobody on a list.

## Other rules that a user would notice
**Hours, rest and runs**
- A person has one shift a day at most. It belongs to the day, week and month in which it starts.
- A shift whose end isn't after its start ends on the next day. If a change of the clocks skips or
  repeats its start or end, it gets the longer reading, and leave and calendars go by that reading.
- Leave begins at midnight, so a night shift that runs into it breaks it.
- Contracted hours are a hard limit, with no averaging. They're real time, with no unpaid breaks, and
  leave doesn't use any up.
- A week runs from Monday to Sunday, across the ends of months. For a weekly contract, the Hours
  column shows the week that the cursor is in.
- A rest of exactly the minimum is enough. Both shifts around a short rest are flagged.
- A run is consecutive dates on which a person starts a shift, or a night. Every shift counts, flagged
  or not. The details and the reasons give the whole run's length.
- The minimum rest and the limits in a row are for everyone and every month, and setting them can't be
  undone. A rota.json that has no limits in a row opens with 6 and 4.

**Cover, lists and fills**
- A shift that only breaks the limit on rest, hours or shifts in a row still counts as cover. If the
  earlier of two shifts that overlap falls on leave, neither counts until one is removed.
- On a list, a tie in hours to spare keeps the order of staff.csv.
- Nobody is suggested for a shift that would be part of a run over a limit, even at its start or by
  joining two. That reason comes after the others, and days come before nights.
- In a fill, a post counts for more the earlier its skill is in cover.csv, but never for as much as
  two others.
- A fill shares out hours over the whole month, counting the shifts that were there. A weekly contract
  counts as a seventh of its hours for each day, and leave doesn't lower anyone's share.
- A fill that adds nothing leaves nothing to undo, and doesn't make the rota unsaved. Undoing one
  takes the cursor to the earliest shift that it added.

**Keys and the screen**
- The cursor stops at the month's edges, so a code typed past the end replaces the last day's.
  Backspace takes back the code just typed, even on the last day, and does nothing on the 1st.
- A shift in a pattern that would fall on leave becomes a day off. Spaces in a pattern aren't days,
  and a pattern of only spaces is refused.
- The week at the cursor is the seven days from it, even if they run into the next month.
- A box always opens empty, and typing and then rubbing it all out counts as nothing typed. A refused
  answer stays in its box to be corrected, and Escape changes nothing.
- A notice stays until the next key, and leaves the grid half of its rows. Page Down and Page Up
  scroll a longer one, and don't change the month until it has gone.
- The count of later flags is beside the limits in a row, or on the last line if it doesn't fit there
  or a box is open.

**The supervisor's files**
- Names and skills match whatever their case. A `formerly` that's the person's own name, in any case,
  counts as blank. Everything but leave.csv and the start's notice uses only their present name.
- A mistake in a file, including leave for an unknown name or a line break inside a skill, stops the
  program from starting, and the message says where it is.
- A cell that's read is refused if it has a line break and enough separators to hold a row, even if
  that's really four skills. Fewer, as in `senior;` above `nurse`, still work.
- A skill that cover.csv only lists with 0 needed counts as named, and nobody has to have it.
- Any change to the contents of leave.csv counts, even to a note. It's read against the staff from the
  start, so leave for someone new holds it all up until a restart.
- While no list can open, the footer names nobody who could take a shift either. The warning that says
  why is drawn over any box that's open.
- "Save and quit" still quits if the warning has been shown before, or if all that it finds is new
  leave with no mistake.
- The key that finds a list out of date only closes it, except that Ctrl-C still stops the program.
- Years from 1 to 9998 can be planned, and a shift can need up to 65,535 people with one skill.

**Saving**
- Shifts are saved under a person's name. Those of someone who's no longer in staff.csv are kept but
  not counted, with a notice at the start.
- Carrying shifts over from an earlier name doesn't make the rota unsaved.
- A save also rewrites any calendar under a person's name or earlier name in another case, but never
  creates one. If there's a saved rota, the start says when their own file is missing, or when any of
  their files can't be read or isn't what a save would write.
- The ids of a calendar's events go by the person's name, so they change when it does.
- A save never overwrites a rota.json that someone else has changed. That work goes to a new
  unsaved-N.json. The start lists those files, latest first, and warns that using one replaces the
  saved rota. Nothing merges them.
- A closed window or a signal drops any keys that were still waiting, even `s`. Ctrl-C is a key, so it
  waits for a fill.
