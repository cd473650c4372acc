# Reviews

## 2027-01-08, at 9952664

One bug was found. The inputs below are each a fresh day with the example company and sheet. A time
such as 10:55 means `t`, `1055`, `Enter`.

### What was tried
All of it was on the built program, in a terminal.

- The ticket's seven cases, entered by `t` (with `e` before the last one's save), and undo and redo.
- 600 random days of calls, walks and breaks. The items always added up, and a restart without the
  sheet changed nothing. The 450 whose entries were in order of time also matched a separate
  second-by-second model, on the minute and with odd seconds and dancers who were sent for.
- Calls and sign-ins entered out of order, a call across midnight, and both changes of the clocks.
- Odd titles, and files with a byte-order mark. Sign-ins that were cut short, doubled or replaced
  while in use, a folder that was linked or moved away, and a second board for the same day.
- The preview and an understudy's walk, and 12,000 random presses on screens from 1 by 1 to 200 by 60.
- 200 dancers in 135 calls. Entering and saving that whole day took under 4 seconds.

### The bug
**A late sign-in can be dated before a sign-out from a break, and then cancels that sign-out.**

- Input: at 10:00, `c` and `Enter` start Class. At 10:55, `b`. At 11:30, `e`, which says "Class ended
  in Main Studio, 8 signed out". Then at 11:00, `i` for Ana, and `s`.
- Right answer: the `i` is refused, as it is when there was no break. NOTES.md says that a late
  sign-in can't be dated "before that dancer's latest sign-in or sign-out". Even if it were allowed,
  she left at 11:30 and has no overtime.
- What it did: it accepted the sign-in, put Ana back in the room and told the room to stop. Saved at
  18:06:53, she was "still in", with 482 minutes worked and 372 of overtime. It's also accepted after
  `o` in place of `e`, and by `c` in place of `i`.

### For the owner to decide
These look deliberate, and most are in NOTES.md, but each could hurt. The worst is first.

1. **Entering a forgotten morning call can take an evening call's overtime, with no warning.** Ana is
   in from 7:00 to 7:40. Notes starts at 16:30, and she and Ben leave by `o` at 17:30, so she has
   `Notes: 62`. Start Act II at 10:50 with her unticked, and she has `Act II: 62`. End it at 11:30, and
   she has `(no call): 62`. A late `e` does it too: with Class at 10:00, Pas de deux at 11:05 and its two
   dancers out by `o` at 11:20, an `e` at 10:45 turns Ben's `Pas de deux: 15` into `(no call): 15`.
   This is the second open question in NOTES.md. Should such an entry be refused, or go by its time?
2. **A late `e` doesn't sign out those who have since been taken to another studio.** Start Class at
   10:00 and Act II at 12:00, and end Act II at 12:30. Then end Class at 10:45. Ben leaves at 10:45, but
   Ana keeps 65 minutes of overtime in Main Studio after that, under `(no call)`.
3. **Saving an earlier day to get the new column can change its other columns,** and the old
   spreadsheet isn't kept. With Hourly five since changed to 50 minutes, Ana's 10 minutes of overtime
   became 15, with no warning. A dancer who was left signed in is counted up to today.
4. **A call goes on being charged after a call that's entered late inside it.** Class runs from 10:00
   to 12:00 with Ben unticked. Then enter Pas de deux from 11:00 to 11:10. Ana has
   `Class: 55; Pas de deux: 10`, though the ticket has Class count only until its studio's next call.
5. **Titles are taken just as they're written.** `Études` with its accent encoded in two ways makes
   two items that look the same, as does a call titled `(no call)`. An empty title gives `: 10`, and
   `Act I: 5; Act II` reads as two items.
6. **A call can be listed with no minutes.** 20 seconds in each of two calls is
   `Class: 1; Pas de deux: 0`. This is the first open question in NOTES.md.
7. **Closing the terminal while saves are failing loses the unsaved sign-ins.**
8. **A call sheet that's a link to a file outside the folder keeps the board from opening,** with
   "access is denied".

## 2027-01-08, again, at 2c7f51e

Two more bugs were found, and the one above is still open. The inputs are written as they are above.

### What was tried
All of it was on the built program, in a terminal, and mostly away from overtime by call.

- 500 random companies, each with its own rules, walks and day. The screen matched a separate
  second-by-second model in all of 893 countdowns, 159 resting rooms, 2,500 dancers' hours, 630
  previewed releases and understudies, 482 costs of running over and 364 plans.
- Breaks and resumes entered late, limits that tie, and undoing a whole day.
- The bell, in real time: under each dialog, while keys were being pressed, and after the program had
  been frozen past a limit. It rang once for each stop.
- Signals, Ctrl-C, Ctrl-Z, pasted text, a save that fails and recovers, saved files that are links or
  private, and a folder that's replaced by a copy.
- 31 odd or mistaken company files and call sheets, 17 command lines and 8 settings of `TZ`.
- 14 studios, 9 understudies on small screens, and a 12-hour call for 1,000 dancers with 31 MB of
  sign-ins. No key took over 2 seconds, and that day opened again.

### The bugs
1. **A late `b` or `r` leaves out anyone who has since left the room, so their hours are wrong, with
   no warning.**
   - Input: at 10:00, `c` and `Enter` start Class. At 11:20, `o` for Ana. Then enter the break that was
     forgotten: at 10:55, `b`, and at 11:00, `r`. At 11:30, `e`, and `s`.
   - Right answer: Ana has 75 minutes worked and no overtime, as she does if the same entries are made
     in order. README.md says that `b` sends "the whole room" on a break, and the board has her in it
     at 10:55. Failing that, it should refuse and name her, as it does for a dancer who has since joined.
   - What it did: it said "7 dancers left Main Studio for a break", as an ordinary confirmation, and
     saved Ana with 80 minutes worked and 25 of overtime, charged to Class.
   - It can lose overtime too. Start Class at 10:00, `b` at 10:55, and sign Ana in to Garden Studio at
     11:40. Then enter Main Studio's forgotten `r` at 11:00 and its `e` at 11:50, and Garden Studio's
     `e` at 12:30. She has 107 minutes and no overtime. Entered in order, she has 145 and 35.
   - The late `e` in item 2 above is much the same.
2. **When two limits tie, the spreadsheet can name a different rule from the card.** The minutes are
   right, but a missed meal is on record as a missed five.
   - Input: at 10:00, `i` for Ana. At 10:55, `b`, and at 11:00, `r`. At 11:55, `b`, and at 12:05, `r`.
     At 13:10, `o`, and `s`. Hourly five and Meal break both fall due at 13:00.
   - Right answer: `13:00:00-13:10:00 Meal break`. NOTES.md says "If limits tie, the one with the
     longest break is named", and the card, the roster and the alert all named Meal break.
   - What it did: it saved `13:00:00-13:10:00 Hourly five`. With those two rules swapped in the
     company's file, it saves Meal break.

### For the owner to decide
These look deliberate or are hard to avoid, but each could hurt. The worst is first.

1. **A restart after midnight opens an empty board, with no word of those who are still in.** Ana
   signs in at 23:30. Opened again at 00:42 without `--date`, the board shows her out and no alert,
   though her room is 17 minutes past its stop. README.md says to add the date. Should the screen?
2. **Mending an early entry means undoing all that came after, which is then lost.** One new entry, or
   quitting, ends the chance to redo, and no copy of the sign-ins is kept. Start Class at 10:00, end it
   at 10:45, and press `u` twice and `q`. It quits without asking, and the day is empty.
3. **`p` ends an earlier time, even if the preview is only looked at.** On yesterday's board, sign Ana
   in at 10:00. Set 10:45, and press `p`, `Esc` and `o`. She's signed out today, here with 2,028
   minutes of overtime. The banner goes and the confirmation says `(+1 day)`, but nothing warns.
4. **`t` takes only whole minutes, while a live key keeps its seconds.** After a live `b` at 10:50:01,
   a late `r` at 10:55 is a second short. The board warns, but a dancer who's in from 10:00 to 11:45
   gets 50 minutes of overtime, and the true 10:55:01 can't be typed.
5. **If the folder is replaced by a copy while a board is open, a second board can open the same
   day.** Ben was signed in on the first and Cleo on the second. The file then had Cleo and not Ben.
