# Notes

## Open questions for the owner
SPEC.md leaves these open. Each is settled for now in the way that's safer for the dancer.

- **Is a walk between studios work?** Here it is. It counts toward every limit and in the hours.
- **Does a short pause stop a dancer's break clock?** Here it doesn't. A rest rule limits the time since the last full break, pauses included. A pause isn't counted as time worked.
- **Is running past a rest limit overtime?** Here it is, just as running past a daily limit is.
- **How is part of a minute recorded?** Here a dancer's seconds are added up for the day, and rounded up once.
- **Are there rules that span days,** such as a night's rest or weekly hours? Here each day stands alone.

These are open too, and what's built isn't always the safer choice.

- **Does a dancer who's signed out partway through a walk finish it?** Here what's left delays their rest, but goes into their hours only with their next sign-in. So one who's sent on a 6-minute walk at minute 54 of 55, and signed out a minute later, has no overtime. Counting it at once would give them 5 minutes.
- **Does an understudy who's signed out walk before they're chosen, or after?** Here it's before, as for any sign-in, so choose them as they arrive. If they're chosen when they're sent for, and the room stops while they're on their way, that part of the walk counts as rest. The alternative is to start the walk when they're chosen.
- **What should a card show once a daily limit has passed?** SPEC.md asks for both the earliest limit and the next break. Here the large clock, the dancer and the rule stay on the daily limit that's furthest over, which may not be the one that the spreadsheet names. The break gets the status line, and its dancer and rule are in its warning and the preview. The alternative is to give it the whole card.
- **Should a short break become a long one if that's nearly due?** Here it doesn't, so a room can be "Ready to resume" with seconds left before a meal break. The alternative is a margin, such as the warning time.
- **When does the day end for a dancer who's never signed out?** Here it doesn't. Their overtime grows overnight, until they're signed out at the right time with `--date` and `t`. The alternative is a closing time in the company's file.

## Rules that must always hold
1. A room's countdown is the earliest limit of anyone in it, wherever they worked before, and names that dancer and rule.
2. Walking between studios doesn't count as rest.
3. Two short pauses never make one full break.
4. Each overtime minute is recorded once per dancer, however many rules it breaks.
5. A preview changes nothing, and choosing it does just what it showed.
6. A sign-in isn't lost when the board is closed, and if it can't be saved, the board says so.

## Other rules that a user would notice
- A walk is taken to happen just before the sign-in that ends it, so after a break the clock starts with the walk.
- If a dancer is signed in before they could have walked there, no rest begins until the walk would have ended. That time counts as walking.
- Signing in to one studio signs a dancer out of any other. Even a sign-in of no length interrupts a rest, so undo a wrong one.
- A sign-in that cuts a break short is warned about, and recorded. The board never signs anyone out by itself.
- Running over needs no key: overtime is recorded as it's worked. A period of it is named after the first limit that was passed.
- Daily limits count toward a room's countdown. Once one has passed, the line below the countdown counts to the next break, which still gets its warnings.
- A countdown that's past a limit on the day's work shows the time worked over it, so it stands still while that dancer rests.
- If limits tie, the one with the longest break is named, and then the dancer who's first in the company's file.
- A break is over when everyone has had the company's shortest break, or a longer one if its limit has come by then. The card rounds that time up to a minute, or shows its seconds if a longer break would be due by that minute.
- A preview offers to replace the dancer on the room's countdown, and also the one whose rest is next, if that's someone else. The second comes first once their rest is due. Opening it goes back to now from an earlier time.
- An understudy who's in the room already isn't offered. The rest are listed once each, by the time that they'd give the room, and then by its next break.
- A late sign-in can't be dated in the future, or before that dancer's latest sign-in or sign-out. After midnight, type 2430 for 00:30.
- A board stays on the day that it was opened for, and says so once that isn't today. Only one board can have a day open.
- The company's file is read at the start, and applies to the whole of the day that's opened, even an earlier one. A day won't open if it names a dancer or a studio that the file no longer has.
- A recorded time that isn't on the board's date is marked, as in `00:30 (+1 day)`, on the screen and in the spreadsheet.
- Saving the hours replaces that day's spreadsheet. A dancer who's still signed in is counted up to that moment, and marked.
- `q` offers to save the hours, unless this board has just saved them, or the day has neither sign-ins nor a spreadsheet. It always asks while anyone is signed in.
- If the sign-ins still can't be saved when the board closes, they're printed, and it exits with 1, or by the signal that closed it. If the terminal itself was closed, there's nowhere to print them, and they're lost.
