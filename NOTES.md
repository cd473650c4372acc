# Notes

## Open questions for the owner
None.

## Rules that must always hold
1. A room's countdown is the earliest limit of anyone in it, wherever they worked before, and names that dancer and rule.
2. No part of a walk between studios counts as rest, including an understudy's.
3. Two short pauses never make one full break.
4. Each overtime minute is recorded once per dancer, however many rules it breaks or calls it falls in. So a dancer's minutes by call add up to their `overtime_minutes`.
5. A preview changes nothing, and choosing it does just what it showed, also after a restart.
6. A sign-in isn't lost when the board is closed, and if it can't be saved, the board says so.
7. Every second of a walk is worked once, and is overtime once if it's past a limit.
8. Starting or ending a call gives each dancer just the clocks and hours that single sign-ins and sign-outs in that second would. If one dancer is refused, nothing changes.
9. A room that follows its plan, and is ended on time, gains just the overtime that was shown.
10. The call sheet and the clock alone never move anyone or change their hours.
11. Overtime by call goes by what was recorded. Restarting, or changing or removing the call sheet, never changes it.
12. A refused entry changes nothing, and what's refused is the same after a restart.
13. A day that's already saved still opens, with the same minutes, even if it holds entries that would now be refused.
14. A late break, resume or end that's accepted leaves out nobody whom it would have moved at that time.

## Other rules that a user would notice
The owner has settled these:

- A walk between studios is work. It counts toward every limit and in the hours.
- A short pause doesn't stop the break clock, though it isn't counted as time worked.
- Running past a rest limit is overtime, just as running past a daily limit is.
- A dancer's seconds are added up for the day, and rounded up once.
- Each day stands alone, with no rule for a night's rest or weekly hours.
- The board never signs anyone out, even overnight, and has no closing time.
- A dancer who's signed out or sent on a break partway through a walk finishes it at once, and rests from its end. Their hours have all of it straight away. The sign-out keeps its own time, in the spreadsheet and for dating a late sign-in.
- If they're signed in again before that walk ends, any new walk follows it.
- `i` and `r` mean that the dancer has arrived, with the walk just before, so after a break the clock starts with the walk. So does a saved sign-in that isn't marked as sent for.
- Choosing an understudy sends for them. They rest until they're chosen, and their walk starts then.
- Once a daily limit has passed, a card keeps the large clock with its dancer and rule, and shows the next break with its own. That break still gets its warnings.
- A break isn't lengthened because a longer rest is nearly due. The room gets a notice if resuming, now or at the break's end if that's later, would leave no more than the warning time before a rest limit that the break hasn't met. It names the earliest, with ties as for a countdown, and rings no bell.
- A room isn't resting once someone is signed in to it by `i`, even if others are still on their break, so its notice of a longer rest goes.
- An understudy isn't short of a longer break that falls due during their walk. The preview's countdown names that limit, with no note.
- The call sheet is read at the start. Anyone listed twice in a cast counts once. The board won't open, and names the mistake, for an unknown name, a group named like a dancer, an empty cast, an end that isn't after its start, or overlapping calls in one studio.
- `c` selects the studio's first call that's neither running nor past its end, or else its last. Any can be started. Those ticked are signed in as by `i`, unless they're there already, and anyone else in the room or on a break from it is signed out.
- A call runs until `e` or that studio's next call, through breaks and restarts, and keeps its title and end if the sheet changes. `e` signs out everyone in the room or on a break from it, call or no call. Each `c` or `e` is one change, and obeys `t`.
- A plan runs from now to the call's end, if that's ahead. The room breaks at each rest limit before the end, or at once if one has passed, and resumes the second that the break is over. A limit exactly at the end needs no break.
- The preview has a running call's plan, and the overtime for running on to its end if the countdown comes before that. It offers to release all who share the room's limit to the second, and all with a limit before the call's end if that's ahead. Either is left out if it's one dancer, everybody, or the same as the other.
- A late `b`, `r`, `e` or `c` is refused, and names such a dancer, if it would have moved someone who was in that room or on a break from it at that time, and who has been moved since. Entries for that very second come first, so they don't count as since.
- A call that's started by `t` lets a ticked dancer who's in its room keep a later sign-in, even from a break.
- A preview is about now. When it closes without a choice, or a resting room's plan closes, an earlier time and its banner come back. A choice is recorded now, and ends the earlier time.
- `p` shows a call's plan while its room is on a break, and the plan resumes the room as soon as it can.
- Overtime belongs to the call that was running in the dancer's studio, whether or not they're in its cast, or else to `(no call)`. A call counts from its `c` until its `e` or that studio's next call, at the times that `t` gave them.
- All of a walk belongs to the call that it signed the dancer in to, or to `(no call)` if there was none.
- In `overtime_by_call`, calls with the same title share an item, as does all time with no call. Items are in the order of their first overtime.
- It's the running total of those items that's rounded up, so 20 seconds in Class and then 20 in Pas de deux are `Class: 1; Pas de deux: 0`.
- A `c` or `e` that's dated before the call on that studio's card was started is refused, and names that call and time.
- The spreadsheet breaks a tie between limits as the card does, and names the one with the longest break.
- A sign-out from a break, by `o`, `e` or `c`, is that dancer's latest sign-out for dating any late entry. It adds no work, and doesn't change the spreadsheet's `last_out`.

These are the program's own choices:

- If a dancer is signed in before they could have walked there, no rest begins until the walk would have ended. That time counts as walking.
- No walk comes with a dancer's first sign-in of the day, even if they're sent for, since the board doesn't know where they were.
- Signing in to one studio signs a dancer out of any other. Even a sign-in of no length interrupts a rest, so undo a wrong one.
- A sign-in that cuts a break short is warned about, and recorded.
- Running over needs no key: overtime is recorded as it's worked. A period of it is named after the first limit that was passed.
- The overtime that's previewed for running over includes the rest of any walk that a dancer would still be on.
- Daily limits count toward a room's countdown. A card that shows the next break as well is two rows taller, and if the cards then don't fit, each studio gets one line.
- A countdown that's past a limit on the day's work shows the time worked over it, so it stands still while that dancer rests.
- If limits tie, the one with the longest break is named, and then the dancer who's first in the company's file.
- A break is over when everyone has had the company's shortest break, or a longer one if its limit has come by then. The card rounds that time up to a minute, or shows its seconds if a longer break would be due by that minute.
- A notice of a longer rest shares the three places for alerts, after stops and warnings and before rooms in overtime. Its time to stay out until is rounded up to a minute.
- A preview offers to replace the dancer on the room's countdown, and also the one whose rest is next, if that's someone else. The second comes first once their rest is due.
- An understudy who's in the room already isn't offered. The rest are listed once each, by the time that they'd give the room, and then by its next break.
- The releases of several dancers come after the other choices. "The room's limit" is its countdown, even if that's a daily limit that has passed. If the call's end takes away the selected release, the preview closes and says so.
- A group lists dancers, and not other groups. A time on the call sheet that the clocks skip is a mistake, and one that they show twice is the first.
- A call is past its end from that very second. After the sheet has changed, the running call is the one there with its title whose times overlap its own.
- A dancer who's unticked is signed out if they're in the room or on a break from it, and is otherwise left alone. Ticks start afresh for each call that's selected, and a call can be started with nobody ticked.
- Clashes between calls go by the sheet's times, and are shown for the whole cast, ticked or not.
- Of a studio's `c`s and `e`s, the one that was entered last says what's running, whatever times `t` gave them. If a saved day has a call that was ended or replaced at a time before its own start, it gets no overtime.
- A key that's too early for both the call on the card and a dancer whom it would skip names both. The call's time has its seconds, if there are any.
- If a call is entered late, around one that has already ended in its studio, the one that started later has the time that they share. The other has the rest of its own.
- A walk's call is the one that was running at the time of its sign-in, even if that call was entered afterward or later in the same second. For a dancer who leaves again in that second, it's the one that they left.
- A plan's overtime includes the walks to the call, and the rest of any walk of someone whom it signs out. Its last break is shown whole, even if that's past the end. Anyone who's still on a break from a working room comes back with it after the next break, as `r` would have it.
- With `t`, there's no plan if one of its breaks, or its end, would come before the latest sign-in of someone in the room.
- A running call adds two rows to its card, or a second line if each studio has only one.
- A late sign-in can't be dated in the future, or before that dancer's latest sign-in or sign-out. After midnight, type 2430 for 00:30.
- A board stays on the day that it was opened for, and says so once that isn't today. Only one board can have a day open.
- The company's file is read at the start, and applies to the whole of the day that's opened, even an earlier one. A day won't open if it names a dancer or a studio that the file no longer has.
- A recorded time that isn't on the board's date is marked, as in `00:30 (+1 day)`, on the screen and in the spreadsheet.
- Saving the hours replaces that day's spreadsheet. A dancer who's still signed in is counted up to that moment, and marked.
- `q` offers to save the hours, unless this board has just saved them, or the day has neither sign-ins nor a spreadsheet. It always asks while anyone is signed in.
- If the sign-ins still can't be saved when the board closes, they're printed, and it exits with 1, or by the signal that closed it. If the terminal itself was closed, there's nowhere to print them, and they're lost.
