# Dancers' Break Clock

This is a rehearsal board for a ballet company's stage manager, and it runs in a terminal. Dancers
move between studios, so a rehearsal that has just begun may have someone in it who has worked for
hours. The board follows each dancer under the company's own rules, counts each room down to the
earliest limit of anyone in it, and rings when a room must stop. At the end of the day, it saves
everyone's hours and overtime as a spreadsheet.

    ╭ ▸ 1 Main Studio ───────╮╭ 2 Garden Studio ────────╮╭ 3 Stage ────────────────╮
    │      ┏━┓ ╻ ╻ ╻┏━╸      ││      ╻ ╻ ╻ ┏━╸┏━┓       ││          ╻              │
    │      ┏━┛   ┗━┫┗━┓      ││      ┗━┫   ┗━┓┗━┫       ││      ╺━╸   ╺━╸╺━╸       │
    │      ┗━╸ ╹   ╹┗━┛      ││        ╹ ╹ ┗━┛┗━┛       ││          ╹              │
    │     Break at 14:17     ││    Rest until 14:20     ││          Empty          │
    │       Ana Reyes        ││     Elodie Laurent      ││                         │
    │      Hourly five       ││       Hourly five       ││                         │
    ╰────────────────────────╯╰─────────────────────────╯╰─────────────────────────╯

## A first run

This example records one call, which is a rehearsal on the day's call sheet. It opens a past day, so
that you can type each time and needn't wait for it. Run these commands in the project's folder:

    stet build
    mkdir -p days
    cp example/calls.json days/2025-06-02-calls.json
    tmp/main example/company.json days --date 2025-06-02

Then press these keys. The cards count up to the present, so on a past day they show Main Studio as
long overdue while anyone is in it.

| Keys | What the board says |
|-|-|
| `t` `1000` `Enter`, then `c` `Enter` | 10:00: Class started in Main Studio, 8 signed in. |
| `t` `1055` `Enter`, then `b` | 10:55: 8 dancers left Main Studio for a break. |
| `t` `1100` `Enter`, then `r` | 11:00: 8 dancers signed in to Main Studio. |
| `t` `1205` `Enter`, then `e` | 12:05: Class ended in Main Studio, 8 signed out. |
| `s` | Saved the day's hours in days/2025-06-02-hours.csv. |

Press `q` to quit. The spreadsheet begins with its headings and Ana's row:

    date,dancer,first_in,last_out,worked_minutes,walking_minutes,overtime_minutes,overtime_periods,overtime_by_call
    2025-06-02,Ana Reyes,10:00:00,12:05:00,120,0,10,11:55:00-12:05:00 Hourly five,Class: 10

The example company allows 55 minutes between breaks. Ana came back at 11:00 and stayed until 12:05,
so the last 10 of her 120 minutes are overtime. [The spreadsheet](#the-spreadsheet) explains each
column.

## Running a real day

Give the board [your company's file](#the-companys-file) and a folder for its days, and it opens
today:

    tmp/main example/company.json days

Press each key as the thing happens. Each sign-in is saved at once in `days/DATE-sign-ins.json`, and a
restart carries on from there. The hours go to `days/DATE-hours.csv` when you press `s`. To finish an
earlier day, add its date, as in `--date 2027-01-07`.

| Key | What it does |
|-|-|
| `←` `→`, or `1` to `9` | Selects a studio |
| `↑` `↓`, or a capital initial | Selects a dancer. An initial's accent can be left off |
| `i`, `o` | Signs the dancer in to that studio, or out |
| `b`, `r` | Sends the whole room on a break, or brings it back |
| `c`, `e` | Starts one of that studio's calls, or ends its call and signs the whole room out |
| `p` | Previews releasing whoever limits the room, using an understudy, or running over, and shows a call's plan |
| `t` | Sets an earlier time, for sign-ins that you're entering late. `Esc` goes back to now |
| `u`, `y` | Undoes or redoes a change |
| `s` | Saves the day's hours |
| `q` | Quits |

To see a warning without waiting, press `t`, type the time 50 minutes ago and `Enter`, and press `i`.
Then try `p`.

## Limits that come with no warning

- **Saving an earlier day again works it all out under today's company file,** and replaces its
  spreadsheet. If a rule has changed since, so can the hours. Just opening the day leaves the
  spreadsheet alone.
- **`t` takes whole minutes, while a live key keeps its seconds.** After a live `b` at 10:50:20, a late
  `r` at 10:55 falls 20 seconds short of a five-minute break, which then doesn't count. The board
  tells you only once it's recorded.
- **An old mistake is mended only by undoing all that followed it.** Quitting ends the chance to redo
  what you've undone, and so does a new entry.
- **After midnight, a restart without `--date` opens an empty board** for the new day. Give yesterday's
  date to carry on with those who are still in.
- **Titles go into the spreadsheet as they're written.** A call titled `Act I; II` gives
  `Act I; II: 10`, which looks like two items. The one exception is that a cell that would be read as
  a formula gets a `'` in front.
- **Days that were saved with late entries that are now refused keep their hours,** even if those are
  wrong. Nothing points them out.

## Late entries

Type the time for `t` as in `1430`, or `2430` for half past midnight. A key that you then enter is
refused, and changes nothing, if a later entry is in its way:

- **Nobody can be moved at a time before their latest sign-in or sign-out,** even one from a break.
- **`b`, `r`, `e` and `c` can't skip anyone.** They're refused, and name the dancer, if they would have
  moved someone who was in that room or on a break from it at that time, and who has been moved since.
  Entries for that very second come first, so they aren't in the way. A ticked dancer who's in the
  room keeps a later sign-in when a call is started late.
- **`c` and `e` can't be dated before the call on that studio's card was started.** The refusal names
  that call and time. The board can't tell a forgotten call from a correction, so enter a forgotten
  one once the later call has been ended. To correct a call's start, undo it.

**To get a forgotten break on record,** press `u` until the later entries for that room's dancers are
undone. Note each one as it goes, since `y` can't bring them back after a new entry. Then enter `b`
and `r` by `t`, and enter again all that you undid, each at its own time. Say that Ana left Class at
11:20, and its break from 10:55 to 11:00 is missing. Undo her sign-out, and then enter `b` at 10:55,
`r` at 11:00 and her `o` at 11:20.

The preview is always about now. If you close it without a choice, your earlier time comes back. A
choice is recorded now, and ends the earlier time.

## The call sheet

A day can have a sheet of calls in `days/DATE-calls.json`, which you write and the board reads as it
opens. To try [the example](example/calls.json):

    mkdir -p days && cp example/calls.json days/$(date +%F)-calls.json

Each call has a `title`, a `studio`, a `start`, an `end` and a `cast` of dancers and groups. Times are
like `14:30`, or `24:30` after midnight. The board won't open, and names the mistake, if the sheet has
an unknown name, an empty cast, an end that isn't after its start, or calls that overlap in a studio.

`c` lists the selected studio's calls. `←` `→` choose one, `↑` `↓` and `Space` untick anyone who's
absent, and `Enter` starts it. Before that, it shows who'd be taken from another studio or signed out,
who'd be short of a break, who has another call too close (marked `!`), and the plan. `Page Up` and
`Page Down` scroll all that, here and in the preview.

The plan has each break that the room will need, the rehearsal time that's left, and the overtime that
it adds. It's only advice: nobody moves until you press a key, even when a call's end has passed. A
call stays on its card until `e`, or that studio's next call.

The preview can also release, as one change, everyone who shares the room's limit, or everyone who has
a limit before the call's end.

## The spreadsheet

`s` replaces the day's spreadsheet, which has a row for each dancer who has signed in.

| Column | What it means |
|-|-|
| `date`, `dancer` | The board's day, and the dancer's name. |
| `first_in` | The time of their first sign-in. |
| `last_out` | The time that they last left a studio, even if they had a walk to finish. Signing out from a break adds no work and doesn't change it. A dancer who's still signed in is counted up to the moment of saving, and marked `still in at` that time. |
| `worked_minutes` | All of their time in studios and on walks, including overtime. |
| `walking_minutes` | The part of that time that they spent walking between studios. |
| `overtime_minutes` | The part that they worked past any limit, whether on rest or on the day. |
| `overtime_periods` | When that was. Each period is named after the first limit that was passed. |
| `overtime_by_call` | Each call in which they worked overtime, with its minutes, as in `(no call): 5; Class: 10`. |

Each total is the day's seconds, added up and rounded up once. A recorded time that isn't on the
board's date is marked, here and on the screen, as in `00:30:00 (+1 day)`.

This is how overtime is shared among calls:

- Overtime goes to the call that was running in the dancer's studio, whether or not they're in its
  cast, or else to `(no call)`.
- A call counts from its `c` until its `e` or that studio's next call, at any time that you set by `t`.
- All of a walk goes to the call that it signed the dancer in to, even if that ends before they arrive.
- Calls with the same title share an item, as does all time with no call. Items are in the order of
  their first overtime.
- The items add up to `overtime_minutes`, since it's their running total that's rounded up. So 90
  seconds in each of two calls are 2 minutes and 1, and a call with under a minute can have 0.

The column goes by what was recorded, so restarting, or changing or removing the sheet, leaves it
alone. To give an earlier day the column, open it with `--date` and press `s`.

## Walks and breaks

The board can't know when someone really set off for another studio, so it goes by the key:

- **`i` and `r` mean that the dancer has arrived.** Their walk was just before, and comes out of
  their rest. Press them as the dancer comes in.
- **Choosing an understudy in the preview sends for them.** They rest until then, and their walk
  starts as you press `Enter`. Choose them when you call them.

A dancer who's signed out or sent on a break partway through a walk finishes it, and rests from its
end. All of the walk is work, and it's overtime where it's past a limit.

Once a daily limit has passed, the large clock stays on it, and the card shows the next break below,
with its own dancer and rule. If a resting room would have to stop again within the warning time, a
notice says for whose rest, and how long they'd have to stay out for this break to count as it.

## The company's file

Copy [example/company.json](example/company.json), whose rules are made up, and put in your own.

- `rules` can have any number of each `kind`:
  - `rest` allows `limit_minutes` between breaks of at least `break_minutes`.
  - `daily_work` allows `limit_minutes` of work in the day.
  - `daily_span` allows `limit_minutes` from the dancer's first sign-in.
- `walk_minutes` is the walk between two studios, unless `walks` lists that pair.
- `warning_minutes` is how long before a limit the board warns. It's 10 if you leave it out.
- Each of the `dancers` may list their `understudies`.
- `groups` is optional. Each group has a `name` for casts to use, and its `dancers`.

## What's proved, and what's only tested

What's proved holds for any rules and any sign-ins. What's only tested has been tried on examples and
on generated days. The tests also compare the countdowns, the plans, the stops on the screen and the
minutes in the spreadsheet with a minute-by-minute model.

Every proof relies on parts that are only tested. These are reading the company's file, which entry a
key makes, the time that `t` gives it, writing the spreadsheet, and the words, times and layout on the
screen, including whom it names in a tie. The proofs don't rule out a crash or a hang either.
Overflows, indexes, that a dancer who's looked up exists, and that one who's previewed is in the room
are checked as the program runs.

### While rooms are working
These are proved:
- A room's countdown is the earliest limit of anyone in it, and a tie goes to the longest break.
- A room gets an alert exactly when someone in it is past a limit, or within the warning time of one.
- Each time the bell is checked, it rings exactly when a room has newly had to stop.
- The company's time for a walk is never rest, and short pauses never add up to a break.
- A break is over in the first second when everyone has had the rest that they need, and `i` and `r`
  warn exactly when they cut one short.
- A resting room's longer rest is found exactly when it's nearly due.

It's only tested that the bell is checked every second, that a longer rest gets its notice and no
bell, and that stops come first on the screen, which shows three alerts and just counts the rest. So are
the rule that's named for a short break, and the dancer on a resting room's card.

### Recording the day
These are proved:
- One dancer's sign-in, sign-out or break is refused exactly when it has an unknown name or is dated
  before their latest, and then nothing changes. Otherwise it moves that dancer and nobody else.
- A late `b`, `r` or `e` that's accepted moves everyone whom it would have moved at that time.
- A call sheet that's accepted has no unknown name, empty cast, or two calls at once in a studio.
- Starting or ending a call is one entry, which gives each dancer the day that their own sign-in or
  sign-out would. If it's refused, nothing changes.
- An undo takes off the latest entry, and a redo puts it back.
- A saved day reads back the same under the same company file. When the board saves its changes,
  either they're written or a failure is noted.

These are only tested:
- A late `c` skips nobody, and a `c` or `e` is refused before the start of the call on the card. Nothing
  else is refused, a refusal names what's in the way, and a refused `b` or `r` changes nothing.
- A good call sheet is accepted, with the right times and groups. The list selects the right call, has
  the right notes, and signs in those who are ticked. The call sheet and the clock move nobody.
- The board saves after every change and on closing, shows a failure, and gets through power cuts, disk
  faults and signals. Days that an earlier version saved still open.

### Looking ahead
These are proved:
- A preview offers a release, and each understudy who isn't in the room, for the dancer on the
  countdown and the one whose rest is next.
- Nothing is recorded from a preview or the list of calls unless you press `Enter`. A choice in the
  preview then gives the cast, the countdown and the next break that were previewed in that second.
- A dancer who runs over until the time that's given, and then leaves, gains just the overtime that
  was previewed.
- A plan never has the room work past a rest limit. Its overtime is what each dancer gains on a copy of
  the board that takes its breaks and ends on time.

These are only tested:
- The preview opens, shuts out the other keys, puts its choices in order and takes the selected one. It
  offers the right releases of several dancers, notes an understudy who's short of a break, and gives
  back an earlier time and its banner unless you make a choice.
- A call gets a plan, whose breaks are no longer than they need to be, with the right rehearsal time,
  dancers and rules. `b` and `r` do to the real board what was done to the copy. The cost of running on
  to the end is shown when it should be.

### The hours
These are proved:
- The minutes worked, walked and over are each the seconds on record, added up and rounded up once.
- Each second that's worked past any limit is in exactly one period of overtime, and no other second
  is. A period is named after the limit that was passed first, and a tie goes to the longest break.
- A dancer's items in `overtime_by_call` add up to their overtime, and each is less than a minute from
  its exact time.

Finding when each call ran, and which one a sign-in was to, is only tested, so it isn't proved that
the right ballet is charged. The order of the items, and which are rounded up, are only tested too.
