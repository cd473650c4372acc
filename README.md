# Dancers' Break Clock

A rehearsal board for the terminal. It follows each dancer across studios, counts each room down to
the earliest limit of anyone in it, and rings when a room must stop.

    ╭ ▸ 1 Main Studio ───────╮╭ 2 Garden Studio ────────╮╭ 3 Stage ────────────────╮
    │      ┏━┓ ╻ ╻ ╻┏━╸      ││      ╻ ╻ ╻ ┏━╸┏━┓       ││          ╻              │
    │      ┏━┛   ┗━┫┗━┓      ││      ┗━┫   ┗━┓┗━┫       ││      ╺━╸   ╺━╸╺━╸       │
    │      ┗━╸ ╹   ╹┗━┛      ││        ╹ ╹ ┗━┛┗━┛       ││          ╹              │
    │     Break at 14:17     ││    Rest until 14:20     ││          Empty          │
    │       Ana Reyes        ││     Elodie Laurent      ││                         │
    │      Hourly five       ││       Hourly five       ││                         │
    ╰────────────────────────╯╰─────────────────────────╯╰─────────────────────────╯

## Running it

    stet build
    tmp/main example/company.json days

Each sign-in is saved at once in `days/DATE-sign-ins.json`, and a restart carries on from there. The
hours go to `days/DATE-hours.csv`. To finish an earlier day, or to carry one on after a restart past
midnight, add its date, as in `--date 2027-01-07`.

| Key | What it does |
|-|-|
| `←` `→`, or `1` to `9` | Selects a studio |
| `↑` `↓`, or a capital initial | Selects a dancer |
| `i`, `o` | Signs the dancer in to that studio, or out |
| `b`, `r` | Sends the whole room on a break, or brings it back |
| `p` | Previews releasing the dancer who limits the room, using an understudy, or running over |
| `t` | Sets an earlier time, for sign-ins that you're entering late. `Esc` goes back to now |
| `u`, `y` | Undoes or redoes a change |
| `s` | Saves the day's hours |
| `q` | Quits |

To see a warning without waiting, press `t`, type the time 50 minutes ago and `Enter`, and press `i`.
Then try `p`.

## The company's file

Copy [example/company.json](example/company.json), whose rules are made up, and put in your own.

- `rules` can have any number of each `kind`:
  - `rest` allows `limit_minutes` between breaks of at least `break_minutes`.
  - `daily_work` allows `limit_minutes` of work in the day.
  - `daily_span` allows `limit_minutes` from the dancer's first sign-in.
- `walk_minutes` is the walk between two studios, unless `walks` lists that pair.
- `warning_minutes` is how long before a limit the board warns. It's 10 if you leave it out.
- Each of the `dancers` may list their `understudies`.

## What's proved, and what's tested

Proved, for any rules and any sign-ins that the board has recorded:

- A room's countdown is the limit of someone in it, and nobody in it is past any rule before then.
- The time allowed for a walk is always taken out of the rest between two studios. Looking that time
  up in the company's file is only tested.
- Pauses that are each shorter than a rule's break never put that break off, however many there are.
- Each second that a dancer works past any limit is in exactly one of their periods of overtime, and
  no other second is. Their overtime minutes are that total rounded up, and never more than they worked.

Only tested: reading the company's file, turning keys into sign-ins, the previews, when a break is
over, the warnings, undo, saving through power cuts and disk failures, the spreadsheet, and all that's
drawn on the screen. The countdowns and hours are also compared with a minute-by-minute model.
