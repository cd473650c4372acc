# Notes

## Open questions for the owner
SPEC.md leaves these open. Each is settled for now in the way that's safer for the dancer.

- **Is a walk between studios work?** Here it is. It counts toward every limit and in the hours.
- **Does a short pause stop a dancer's break clock?** Here it doesn't. A rest rule limits the time since the last full break, pauses included. A pause isn't counted as time worked.
- **Is running past a rest limit overtime?** Here it is, just as running past a daily limit is.
- **How is part of a minute recorded?** Here a dancer's seconds are added up for the day, and rounded up once.
- **Are there rules that span days,** such as a night's rest or weekly hours? Here each day stands alone.

## Rules that must always hold
1. A room's countdown is the earliest limit of anyone in it, wherever they worked before, and names that dancer and rule.
2. Walking between studios doesn't count as rest.
3. Two short pauses never make one full break.
4. Each overtime minute is recorded once per dancer, however many rules it breaks.
5. A preview changes nothing, and choosing it does just what it showed.
6. A sign-in isn't lost when the board is closed, and if it can't be saved, the board says so.
