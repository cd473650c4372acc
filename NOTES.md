# Notes

## Open questions for the owner
None.

## Rules that must always hold
1. A room's countdown is the earliest limit of anyone in it, wherever they worked before, and names that dancer and rule.
2. A walk between studios is never rest, even an understudy's. Each second of it is worked once, counts toward every limit, and is overtime once if it's past one.
3. Two short pauses never make one full break.
4. Each overtime minute is recorded once per dancer, however many rules it breaks or calls it falls in. So a dancer's minutes by call add up to their `overtime_minutes`.
5. A preview changes nothing, and choosing it does just what it showed, also after a restart.
6. A room that follows its plan, and is ended on time, gains just the overtime that was shown.
7. Starting or ending a call gives each dancer just the clocks and hours that single sign-ins and sign-outs in that second would.
8. The call sheet and the clock alone never move anyone or change their hours. Overtime by call goes by what was recorded, so a restart, or changing or removing the call sheet, never changes it.
9. An entry is made for everyone or for nobody. A late break, resume or end that's accepted leaves out nobody whom it would have moved at that time. A refused entry changes nothing, and is refused after a restart too.
10. A sign-in isn't lost when the board is closed, and if it can't be saved, the board says so.
11. A day that's already saved still opens, with the same minutes, even if it holds entries that would now be refused.

## Other rules that a user would notice
These are the ones that neither SPEC.md nor README.md gives.

### Work and rest
- Each day stands alone, with no rule for a night's rest or weekly hours. The board has no closing time, and never signs anyone out, even overnight.
- A short pause isn't time worked, but it doesn't stop the break clock. Even a sign-in of no length interrupts a rest, so undo a wrong one.
- A break is over when everyone has had the company's shortest break, or a longer one if its limit has come by then. A sign-in that cuts it short is warned about, and recorded.
- Signing in to one studio signs a dancer out of any other. Every sign-in but the day's first has its walk, which is in the hours in full as soon as the dancer signs out. If they're signed in before they could have walked there, the walk runs on past the sign-in, and any new walk follows it.
- A saved sign-in that isn't marked as sent for is an arrival.

### Cards and alerts
- If limits tie, the one with the longest break is named, on the screen and in the spreadsheet, and then the dancer who's first in the company's file.
- Daily limits count toward a room's countdown. One that's past a limit on the day's work shows the time worked over it, so it stands still while that dancer rests. The next break still gets its warnings.
- A card is two rows taller if it also shows the next break, and two more for a running call. If the cards don't fit, each studio gets one line, and a second for its call.
- A card rounds a break's end up to a minute, or shows its seconds if a longer break would be due by that minute.
- A break isn't lengthened for a longer rest that's nearly due. The notice of one counts from now, or from the break's end if that's later. It names the earliest such rest, rounds the time to stay out until up to a minute, and rings no bell. It goes once anyone is signed in to the room.
- The three places for alerts go to stops, then warnings, then notices of longer rests, and then rooms in overtime.

### The preview
- It offers to replace the dancer on the room's countdown, and also the one whose rest is next, who comes first once that rest is due.
- An understudy who's in the room already isn't offered. The others are listed once each, by the time that they'd give the room, and then by its next break. One whose longer break falls due during their walk gets no note of a short break, but the countdown names that limit.
- The releases of several dancers come last. One is of all who share the room's countdown to the second, even a daily limit that has passed. The other is offered only while the call's end is ahead, and if the end takes it away while it's selected, the preview closes and says so. Either is left out if it's one dancer, everybody, or the same as the other.
- Running over needs no key, since overtime is recorded as it's worked. Its previewed cost includes the rest of any walk that a dancer would still be on.
- The preview has a running call's plan, and the cost of running on to its end if the countdown comes before that. For a room that's on a break, `p` shows just the plan, which resumes the room as soon as it can.

### Calls and plans
- A group lists only dancers, and can't be named like one. Anyone who's listed twice in a cast counts once. A time on the call sheet that the clocks skip is a mistake, and one that they show twice is the first.
- `c` selects the studio's first call that's neither running nor past its end, or else its last. A call is past its end from that very second. Any call can be started, even with nobody ticked, and ticks start afresh for each one that's selected.
- Those who are ticked are signed in as by `i`, unless they're there already. Anyone else who's in the room or on a break from it is signed out, as they are by `e`, call or no call.
- Clashes between calls go by the call sheet's times, and are shown for the whole cast, ticked or not.
- A running call lasts through breaks and restarts, and keeps its title and end if the call sheet changes. In the list, it's then the call with its title whose times overlap its own.
- A plan runs from now to the call's end, if that's ahead. The room breaks at each rest limit before the end, or at once if one has passed, and resumes in the second that the break is over, with anyone who was still on a break from it. A limit exactly at the end needs no break, and the last break is shown whole.
- A plan's overtime includes the walks to the call, and the rest of any walk of someone whom it signs out.

### Late entries
- `t` refuses a time that hasn't come or that the clocks skipped. One that they showed twice is the latest that has come.
- A key that's too early for both the call on the card and a dancer whom it would skip names both. The call's time has its seconds, if there are any.
- With `t`, there's no plan if one of its breaks, or its end, would come before the latest sign-in of someone in the room.
- Of a studio's `c`s and `e`s, the one that was entered last says what's running. Where a late call overlaps one that has ended, the one that started later has the time that they share. A saved call that was ended or replaced at a time before its own start gets no overtime.
- A walk's call is the one that was running at the time of its sign-in, even if that call was entered afterward or later in the same second. For a dancer who leaves again in that second, it's the one that they left.

### Opening and closing
- A board stays on the day that it was opened for, and says so once that isn't today. Only one board can have a day open.
- The company's file is read at the start. A day won't open if it names a dancer or a studio that the file no longer has.
- `q` offers to save the hours, unless this board has just saved them, or the day has neither sign-ins nor a spreadsheet. It always asks while anyone is signed in.
- If the sign-ins still can't be saved when the board closes, they're printed, and it exits with 1, or by the signal that closed it. If the terminal itself was closed, there's nowhere to print them, and they're lost.
