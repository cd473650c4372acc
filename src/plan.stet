// The breaks that a call will need, and what it will cost. A plan is worked out by taking each of
// its breaks on a copy of the board, so it can't differ from what the keys would do.
import ./board { Board, Limit, Move, Place }
import ./calls
import ./hours { Hours }
import ./rest
import ./rules { Rule }
import ./timeline { Second }

// The room stops for this dancer's rule. `length_rule` is any other that sets how long it's out.
pub data Break { start: Second, end: Second, dancer: Text, rule: Rule, length_rule: Rule? }

pub data Plan {
  // The last of these may end after the call does.
  breaks: List<Break>,
  rehearsal_seconds: Int,
  // The overtime that each dancer gains, with the most first. Those who gain none are left out.
  added_minutes: List<(Text, Int)>,
}

// Plans a call that makes the `opening` moves now, and is ended at `end`. Those moves count toward
// its overtime, since a walk to the room can be past a limit too.
pub fn Plan.of(board: Board, opening: [Move], studio: Str, now: Second, end: Second) -> Plan {
  require now < end

  var trial = board.after(opening, now)
  breaks = rehearse(edit trial, studio, now, end)
  trial.apply_all(calls.moves_for_cast(trial, studio, []), end)
  Plan {
    breaks,
    rehearsal_seconds: end - now - breaks.sum(pause => min(pause.end, end) - pause.start),
    added_minutes: overtime_added(board, trial, now),
  }
}

// Takes the room through each break that it needs before `end`, and returns them.
fn rehearse(edit board: Board, studio: Str, now: Second, end: Second) -> List<Break> {
  if board.dancers_in(studio).is_empty() and rest.owed_to_room(board, studio, now) is none {
    resume(edit board, studio, now)
  }

  var breaks = List<Break>(), resumed = now
  while next_stop(board, studio, resumed) is some(limit) and limit.at < end {
    pause = begin_break(edit board, studio, limit, max(limit.at, resumed))
    breaks.push(pause)
    if pause.end >= end { break }
    resume(edit board, studio, pause.end)
    resumed = pause.end
  }

  breaks
}

// A room that's resting has the rest of that break to take first.
fn next_stop(board: Board, studio: Str, now: Second) -> Limit? {
  if not board.dancers_in(studio).is_empty() { return board.next_break(studio) }
  owed = try rest.owed_to_room(board, studio, now)
  Limit { at: now, dancer: owed.dancer, rule: owed.rule }
}

fn begin_break(edit board: Board, studio: Str, limit: Limit, start: Second) -> Break {
  send(edit board, board.dancers_in(studio), :break_from(studio), start)
  owed = rest.owed_to_room(board, studio, start) else panic("a break lasts at least a minute")
  Break {
    start,
    end: owed.until,
    dancer: limit.dancer,
    rule: limit.rule,
    length_rule: if owed.rule.break_minutes() != limit.rule.break_minutes() {
      owed.rule
    } else {
      none
    },
  }
}

fn resume(edit board: Board, studio: Str, at: Second) {
  send(edit board, board.dancers_on_break(studio), :studio(studio), at)
}

fn send(edit board: Board, dancers: [Text], to: Place, at: Second) {
  board.apply_all(dancers.map(dancer => Move { dancer, to }), at)
}

// Whoever the call moved is signed out in `after`, so their hours there don't depend on the time.
fn overtime_added(before: Board, after: Board, now: Second) -> List<(Text, Int)> {
  added_minutes = after.timelines.keys().filter_map(dancer => {
    if after.timeline(dancer) == before.timeline(dancer) { return none }
    added =
      Hours.of(after, dancer, now).overtime_minutes - Hours.of(before, dancer, now).overtime_minutes
    if added > 0 { (dancer, added) } else { none }
  })

  added_minutes.sorted_by(((_, added)) => -added)
}
