# Reviews

## 2027-01-08, at 9952664

One bug was found. The inputs below are each a fresh day with the example company and sheet. A time
such as 10:55 means `t`, `1055`, `Enter`.

### What was tried
All of it was on the built program, in a terminal.

- The ticket's seven cases, entered by `t` (with `e` before the last one's save), and undo and redo.
- 600 random days of calls, walks and breaks. The items always added up, and a restart without the
  sheet changed nothing. The 450 whose entries were in order of time also matched a separate
  second-by-second model, on the minute and with odd seconds and dancers who were sent for.
- Calls and sign-ins entered out of order, a call across midnight, and both changes of the clocks.
- Odd titles, and files with a byte-order mark. Sign-ins that were cut short, doubled or replaced
  while in use, a folder that was linked or moved away, and a second board for the same day.
- The preview and an understudy's walk, and 12,000 random presses on screens from 1 by 1 to 200 by 60.
- 200 dancers in 135 calls. Entering and saving that whole day took under 4 seconds.

### The bug
**A late sign-in can be dated before a sign-out from a break, and then cancels that sign-out.**

- Input: at 10:00, `c` and `Enter` start Class. At 10:55, `b`. At 11:30, `e`, which says "Class ended
  in Main Studio, 8 signed out". Then at 11:00, `i` for Ana, and `s`.
- Right answer: the `i` is refused, as it is when there was no break. NOTES.md says that a late
  sign-in can't be dated "before that dancer's latest sign-in or sign-out". Even if it were allowed,
  she left at 11:30 and has no overtime.
- What it did: it accepted the sign-in, put Ana back in the room and told the room to stop. Saved at
  18:06:53, she was "still in", with 482 minutes worked and 372 of overtime. It's also accepted after
  `o` in place of `e`, and by `c` in place of `i`.

### For the owner to decide
These look deliberate, and most are in NOTES.md, but each could hurt. The worst is first.

1. **Entering a forgotten morning call can take an evening call's overtime, with no warning.** Ana is
   in from 7:00 to 7:40. Notes starts at 16:30, and she and Ben leave by `o` at 17:30, so she has
   `Notes: 62`. Start Act II at 10:50 with her unticked, and she has `Act II: 62`. End it at 11:30, and
   she has `(no call): 62`. A late `e` does it too: with Class at 10:00, Pas de deux at 11:05 and its two
   dancers out by `o` at 11:20, an `e` at 10:45 turns Ben's `Pas de deux: 15` into `(no call): 15`.
   This is the second open question in NOTES.md. Should such an entry be refused, or go by its time?
2. **A late `e` doesn't sign out those who have since been taken to another studio.** Start Class at
   10:00 and Act II at 12:00, and end Act II at 12:30. Then end Class at 10:45. Ben leaves at 10:45, but
   Ana keeps 65 minutes of overtime in Main Studio after that, under `(no call)`.
3. **Saving an earlier day to get the new column can change its other columns,** and the old
   spreadsheet isn't kept. With Hourly five since changed to 50 minutes, Ana's 10 minutes of overtime
   became 15, with no warning. A dancer who was left signed in is counted up to today.
4. **A call goes on being charged after a call that's entered late inside it.** Class runs from 10:00
   to 12:00 with Ben unticked. Then enter Pas de deux from 11:00 to 11:10. Ana has
   `Class: 55; Pas de deux: 10`, though the ticket has Class count only until its studio's next call.
5. **Titles are taken just as they're written.** `Études` with its accent encoded in two ways makes
   two items that look the same, as does a call titled `(no call)`. An empty title gives `: 10`, and
   `Act I: 5; Act II` reads as two items.
6. **A call can be listed with no minutes.** 20 seconds in each of two calls is
   `Class: 1; Pas de deux: 0`. This is the first open question in NOTES.md.
7. **Closing the terminal while saves are failing loses the unsaved sign-ins.**
8. **A call sheet that's a link to a file outside the folder keeps the board from opening,** with
   "access is denied".
