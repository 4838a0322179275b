# Notes

## Open questions about the spec
- **Are contracted hours per week or per month?** The spec doesn't say, so each person's row says
  which. They are a hard limit for suggestions, and aren't averaged over several weeks.
- **Does leave begin at midnight?** It's taken to, which is the safer reading: a night shift that
  runs into the first day of leave breaks that leave.
- **May the supervisor type a shift that breaks a rule?** She may, and it's flagged. Only
  suggestions are held to the rules.

## Rules that must always hold
1. Nobody is suggested for a shift that would break their leave, rest or hours limit.
2. Nobody who could legally fill a gap is left off its list.
3. Every short rest is flagged. Rest is counted in exact minutes, across midnight, from the previous
   month and through a change of the clocks.
4. One person fills only one required post at a time, and only a post that they have the skill for.
5. No shortage is shown if the people on the shift could cover it between them.
6. A saved rota comes back as it was saved, and a failed save never damages it.
7. Each person's calendar has all of their shifts, and nobody else's.
