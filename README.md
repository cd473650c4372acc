# Dancers' Break Clock

A rehearsal board for the terminal. It follows each dancer across studios, counts each room down to
the earliest limit of anyone in it, and rings when a room must stop.

    ╭ ▸ 1 Main Studio ───────╮╭ 2 Garden Studio ────────╮╭ 3 Stage ────────────────╮
    │      ┏━┓ ╻ ╻ ╻┏━╸      ││      ╻ ╻ ╻ ┏━╸┏━┓       ││          ╻              │
    │      ┏━┛   ┗━┫┗━┓      ││      ┗━┫   ┗━┓┗━┫       ││      ╺━╸   ╺━╸╺━╸       │
    │      ┗━╸ ╹   ╹┗━┛      ││        ╹ ╹ ┗━┛┗━┛       ││          ╹              │
    │     Break at 14:17     ││    Rest until 14:20     ││          Empty          │
    │       Ana Reyes        ││     Elodie Laurent      ││                         │
    │      Hourly five       ││       Hourly five       ││                         │
    ╰────────────────────────╯╰─────────────────────────╯╰─────────────────────────╯

## Running it

    stet build
    tmp/main example/company.json days

Each sign-in is saved at once in `days/DATE-sign-ins.json`, and a restart carries on from there. The
hours go to `days/DATE-hours.csv`. To finish an earlier day, or to carry one on after a restart past
midnight, add its date, as in `--date 2027-01-07`.

| Key | What it does |
|-|-|
| `←` `→`, or `1` to `9` | Selects a studio |
| `↑` `↓`, or a capital initial | Selects a dancer. An initial's accent can be left off |
| `i`, `o` | Signs the dancer in to that studio, or out |
| `b`, `r` | Sends the whole room on a break, or brings it back |
| `c`, `e` | Starts one of that studio's calls, or ends its call and signs the whole room out |
| `p` | Previews releasing whoever limits the room, using an understudy, or running over, and shows a call's plan |
| `t` | Sets an earlier time, for sign-ins that you're entering late. `Esc` goes back to now |
| `u`, `y` | Undoes or redoes a change |
| `s` | Saves the day's hours |
| `q` | Quits |

To see a warning without waiting, press `t`, type the time 50 minutes ago and `Enter`, and press `i`.
Then try `p`.

## Late entries

A key that you enter by `t` is refused, and changes nothing, if a later entry is in its way:

- **Nobody can be moved at a time before their latest sign-in or sign-out,** even one from a break.
- **`b`, `r`, `e` and `c` can't skip anyone.** They're refused, and name the dancer, if they would have
  moved someone who was in that room or on a break from it at that time, and who has been moved since.
  Entries for that very second come first, so they aren't in the way. A ticked dancer who's in the
  room keeps a later sign-in when a call is started late.
- **`c` and `e` can't be dated before the call on that studio's card was started.** The refusal names
  that call and time. The board can't tell a forgotten call from a correction, so enter a forgotten
  one once the later call has been ended. To correct a call's start, undo it.

**To get a forgotten break on record,** press `u` until the later entries for that room's dancers are
undone. Note each one as it goes, since `y` can't bring them back after a new entry. Then enter `b`
and `r` by `t`, and enter again all that you undid, each at its own time. Say that Ana left Class at
11:20, and its break from 10:55 to 11:00 is missing. Undo her sign-out, and then enter `b` at 10:55,
`r` at 11:00 and her `o` at 11:20.

The preview is always about now. If you close it without a choice, your earlier time comes back. A
choice is recorded now, and ends the earlier time.

## The call sheet

A day can have a sheet of calls in `days/DATE-calls.json`, which you write and the board reads as it
opens. To try [the example](example/calls.json):

    mkdir -p days && cp example/calls.json days/$(date +%F)-calls.json

Each call has a `title`, a `studio`, a `start`, an `end` and a `cast` of dancers and groups. Times are
like `14:30`, or `24:30` after midnight. If the sheet has a mistake, the board names it and won't open.

`c` lists the selected studio's calls. `←` `→` choose one, `↑` `↓` and `Space` untick anyone who's
absent, and `Enter` starts it. Before that, it shows who'd be taken from another studio or signed out,
who'd be short of a break, who has another call too close (marked `!`), and the plan. `Page Up` and
`Page Down` scroll all that, here and in the preview.

The plan has each break that the room will need, the rehearsal time that's left, and the overtime that
it adds. It's only advice: nobody moves until you press a key, even when a call's end has passed. A
call stays on its card until `e`, or that studio's next call.

The preview can also release, as one change, everyone who shares the room's limit, or everyone who has
a limit before the call's end.

## The spreadsheet

`s` replaces the day's spreadsheet, which has a row for each dancer who has signed in.

| Column | What it means |
|-|-|
| `date`, `dancer` | The board's day, and the dancer's name. |
| `first_in` | The time of their first sign-in. |
| `last_out` | The time that they last left a studio, even if they had a walk to finish. Signing out from a break adds no work and doesn't change it. A dancer who's still signed in is counted up to the moment of saving, and marked `still in at` that time. |
| `worked_minutes` | All of their time in studios and on walks, including overtime. |
| `walking_minutes` | The part of that time that they spent walking between studios. |
| `overtime_minutes` | The part that they worked past any limit, whether on rest or on the day. |
| `overtime_periods` | When that was. Each period is named after the first limit that was passed. |
| `overtime_by_call` | Each call in which they worked overtime, with its minutes, as in `(no call): 5; Class: 10`. |

Each total is the day's seconds, added up and rounded up once. A recorded time that isn't on the
board's date is marked, here and on the screen, as in `00:30:00 (+1 day)`.

This is how overtime is shared among calls:

- Overtime goes to the call that was running in the dancer's studio, whether or not they're in its
  cast, or else to `(no call)`.
- A call counts from its `c` until its `e` or that studio's next call, at any time that you set by `t`.
- All of a walk goes to the call that it signed the dancer in to, even if that ends before they arrive.
- Calls with the same title share an item, as does all time with no call. Items are in the order of
  their first overtime.
- The items add up to `overtime_minutes`, since it's their running total that's rounded up. So 90
  seconds in each of two calls are 2 minutes and 1, and a call with under a minute can have 0.

The column goes by what was recorded, so restarting, or changing or removing the sheet, leaves it
alone. To give an earlier day the column, open it with `--date` and press `s`.

## Walks and breaks

The board can't know when someone really set off for another studio, so it goes by the key:

- **`i` and `r` mean that the dancer has arrived.** Their walk was just before, and comes out of
  their rest. Press them as the dancer comes in.
- **Choosing an understudy in the preview sends for them.** They rest until then, and their walk
  starts as you press `Enter`. Choose them when you call them.

A dancer who's signed out or sent on a break partway through a walk finishes it, and rests from its
end. All of the walk is work, and it's overtime where it's past a limit.

Once a daily limit has passed, the large clock stays on it, and the card shows the next break below,
with its own dancer and rule. If a resting room would have to stop again within the warning time, a
notice says for whose rest, and how long they'd have to stay out for this break to count as it.

## The company's file

Copy [example/company.json](example/company.json), whose rules are made up, and put in your own.

- `rules` can have any number of each `kind`:
  - `rest` allows `limit_minutes` between breaks of at least `break_minutes`.
  - `daily_work` allows `limit_minutes` of work in the day.
  - `daily_span` allows `limit_minutes` from the dancer's first sign-in.
- `walk_minutes` is the walk between two studios, unless `walks` lists that pair.
- `warning_minutes` is how long before a limit the board warns. It's 10 if you leave it out.
- Each of the `dancers` may list their `understudies`.
- `groups` is optional. Each has a `name` for casts to use, and its `dancers`.

## What's proved, and what's tested

These are proved for any rules and any sign-ins, apart from what's listed as only tested.

- **Countdowns.** A room's countdown is the earliest limit of anyone in it. Of limits that tie, it's
  the one with the longest break.
- **Warnings.** A room gets an alert to stop, and its card the color for one, exactly when someone in
  it is past a rest limit. It gets an alert of overtime exactly when someone is past a daily limit,
  and a warning when either is within the company's warning time. Each time the bell is checked, it
  rings exactly when a room must stop that didn't at the last check.
  - Only tested: that the bell is checked every second, and that stops come first on the screen,
    which shows three alerts and just counts the rest.
- **A longer rest.** A resting room's rest is found to be nearly due exactly when this break is too
  short to count as it, and it would fall due within the warning time of resuming. It's the earliest
  such rest. The time that it's due and the time to stay out until are both exact.
  - Only tested: that its notice is shown, and rings no bell.
- **Walks and pauses.** The company's time for a walk is never rest. It comes out of the rest before
  an arrival, and an understudy's starts when they're chosen, or after any walk that they're still
  on. No rest begins partway through a walk. Pauses that are each shorter than a rule's break never
  put that break off, however many there are.
- **The end of a break.** A break is over in the first second when everyone has had the company's
  shortest break, and any other that's due by then, not counting walks. A room that resumes then has
  those breaks on record. No rest is owed at the card's rounded time either, but a longer break can
  still fall due if the room stays out past it. `i` and `r` warn exactly when they cut a dancer's
  break short, and name such a dancer. An understudy is found to be short of a break exactly when
  sending for them would cut one short.
  - Only tested: the preview's note about that understudy, the rule that's named, and the dancer on
    a resting room's card.
- **Sign-ins.** One dancer's sign-in, sign-out or break is refused exactly when it has an unknown name,
  or is dated before their latest, even a sign-out from a break, and then nothing changes. Otherwise
  it puts the dancer where it says, keeps their earlier work, and changes nobody else. The board
  depends only on the company and the day's entries, which are the changes that you've recorded. An
  undo takes off the latest entry, and a redo puts it back.
- **Late entries.** A late `b`, `r` or `e` that's accepted moves everyone whom it would have moved at
  that time.
  - Only tested: the same for `c`, that a `c` or `e` is refused before the start of the call on the
    card, that nothing else is refused, whom and what a refusal names, that a refused `b` or `r`
    changes nothing, and that days with such entries from an earlier version still open.
- **Hours.** The minutes worked, walked and over are each the seconds on record, added up and rounded
  up once. Each second that a dancer works past any limit is in exactly one of their periods of
  overtime, and no other second is. A period is named after the rule whose limit was passed first,
  and of those that tie, the one with the longest break. Once a dancer is signed out, all of their
  walks are counted in full, even one that they're still on.
- **Overtime by call.** A dancer's items add up to their overtime. A walk counts for the call that it
  signed them in to, and other work for the call in their studio. Each title with any overtime has
  one item, which is less than a minute from its exact time, and no other title is listed.
  - Only tested: finding when each call ran and which one a sign-in was to, so it isn't proved that
    the right ballet is charged. Nor is the items' order, or which of them are rounded up.
- **Previews.** A preview offers a release, and every understudy who isn't in the room, both for the
  dancer on the countdown and for the one whose rest is next. Nothing changes unless you press
  `Enter`. Any choice, even a release of several dancers, then gives the cast, the countdown and the
  next break that were previewed in that second, and moves nobody else. A dancer who stays until the
  time given for running over, and then leaves, gains just the overtime that was previewed.
  - Only tested: that the preview opens, shuts out the other keys and takes the selected choice, the
    order of the choices, and when a release of several dancers is offered and who's in it. So is that
    an earlier time and its banner come back, unless you make a choice.
- **Calls.** A sheet that's accepted has only the company's studios and dancers, no empty cast, no end
  that isn't after its start, and no two calls at once in a studio. In the list of calls, nothing
  changes unless you press `Enter`. Starting or ending a call is one entry, or changes nothing if
  it's refused. It leaves just the chosen dancers in the room and nobody on a break from it,
  touches nobody else, and gives each dancer the day that their own sign-in or sign-out alone would.
  No other entry changes which call is running.
  - Only tested: that a good sheet is accepted, reading its times and groups, which call is selected,
    that those who are ticked are the ones chosen, the notes on dancers, and that the sheet and the
    clock move nobody.
- **Plans.** Each break in a plan starts in the first second that someone is past a rest limit, or at
  once for a room that's resting. The room never works while anyone in it is past one. The plan's
  overtime is what each dancer gains on a copy of the board that takes those breaks and ends on time.
  - Only tested: that a call gets a plan at all, that its breaks last no longer than they need to,
    and that `b` and `r` do to the real board what was done to the copy. So are the rehearsal time,
    the dancers and rules that are named, and when the cost of running on to the end is shown.
- **Saving.** A saved day reads back with the same entries and the same board, given the same
  company. When the board saves its changes, either they're written or a failure is noted.
  - Only tested: that it saves after every change and on closing, shows the failure, and gets through
    power cuts, disk faults and signals.

All of those rely on parts that are only tested: reading the company's file, which entry a key makes
and the time that `t` gives it, writing the spreadsheet, and the words, times and layout on the
screen, including whom it names in a tie. The tests also compare the countdowns, the plans, the stops
on the screen and the minutes in the spreadsheet with a minute-by-minute model.

The proofs don't rule out a crash or a hang. Overflows, indexes, that a dancer who's looked up exists,
and that one who's previewed is in the room are checked as the program runs.
