# rota

Plans a month of early, late and night shifts in the terminal. It counts the cover on each shift,
flags short rests, and lists who could legally fill a gap.

    stet build
    cp -r sample tmp/ward
    tmp/main tmp/ward 2027-02

Leave out the month to open this one. A window of 125 by 35 shows a whole month for the sample's
twenty people, and a smaller one scrolls.

    February 2027  Su Mo Tu We Th Fr Sa Su Mo Tu Unsaved
    Rest 11h       31 1  2  3  4  5  6  7  8  9  Hours
    Grace Liu     ~~~~~~~~~~~~~~~~~~ ·  ·  E  E  96/168
    Jonas Weber    ·  ·  ·  L  L! E! ·  E  ·  ·  32/40 wk
    ─────────────────────────────────────────────────────
    On night       0! 4  3  3  2! 2! 2! 2! 4  3
    Short: senior -3  ·  ·  ·  · -1 -1 -1  ·  ·
    ─────────────────────────────────────────────────────
    Sat 6 Feb: senior is short. Enter picks someone.
    Night, 1 short. Could take it: Amara Okafor, Ben Whitlock

`E!` is a short rest, `*E` falls on leave, `+E` is over the contracted hours, and `~~~` is leave. In
the footer, `2!` is a shift of two people that has an unfilled post, and `-1` is one unfilled post.

| Key | What it does |
|-|-|
| `e` `l` `n` `.` | Types an early, a late, a night or a day off, and moves on |
| Delete, Backspace | Clears this day, or the one before |
| `p` | Repeats the pattern that you type, such as `EELLN..`, to the end of the month. Enter alone repeats the seven days from the cursor, which the box shows |
| Arrows, Home, End, Tab | Move. Tab goes between the staff and the footer |
| Enter | Lists who could fill the shortage, and why others can't. Enter again gives them the shift |
| `[` `]` | Go to the previous or next month. Before your first month, type the end of the one before it, since rest and weekly hours are counted from there |
| `r` | Sets the minimum rest, which starts at 11 hours |
| `u` `s` `?` `q` | Undo, save, help and quit |

## The folder
You keep four files in it, as CSV in UTF-8, and they're read at the start. sample/ has one of each.

| File | Columns |
|-|-|
| staff.csv | `name`, `skills` (as in `senior; nurse`), `hours` (160, 37.5 or 37:30) and `per` (week or month) |
| leave.csv | `name`, `from` and `to`, as in 2027-02-15. Both days count, and a blank `to` means one day |
| cover.csv | `shift`, `skill`, `needed` and `days` (Mon-Fri, Sat Sun, or blank for all). List the most important skill first |
| shifts.csv | `shift`, `start`, `end` and `from`. Leave `from` blank, and add a row with a date if the times change |

Times are in this computer's time zone, or the one in `TZ`. Saving writes rota.json, which has every
month, and calendars/NAME.ics for each person, which a phone or a mail program can import.

## What's proved
These hold for any staff and any rota, given each shift's start and end:
- Nobody is suggested for a shift that would break their leave, rest or hours limit, or for a second
  shift on one day. If all their shifts were within those rules, they still are with that one added.
- Everyone who has the skill and could legally work the shift is suggested.
- A shift is found to have a short rest, or to fall on leave, exactly when it does, whichever month
  the other shift is in.
- On a shift, each person holds one post at most, and has the skill for it. Nobody holds posts on two
  shifts that overlap. No other way of sharing out the people who are counted fills more posts.

## What's only tested
Turning a date and a shift code into exact minutes, including when the clocks change, and reading
the CSV files. Who is counted on a shift, which skill a shortage is put down to, and suggesting
someone who'd free a colleague. A slow model checks all of those together on generated rotas.

The flag for hours, patterns, undo, the screen, the calendars and saving are only tested too. That
a box takes exactly what was typed is tested on generated keys. Saving is tested through kills, power
cuts, a full disk and two copies that save at once.
