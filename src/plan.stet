// The breaks that a call will need, and what it will cost. A plan is worked out by taking each of
// its breaks on a copy of the board, with the moves that the keys would make.
import ./added_overtime { Gain, minutes_over }
import ./board { Board, Limit, Move, Place }
import ./calls
import ./rest
import ./rules { Rule }
import ./timeline { Second }

// The room stops for this dancer's rule. `length_rule` is any other that sets how long it's out.
pub data Break { start: Second, end: Second, dancer: Text, rule: Rule, length_rule: Rule? }

pub data Plan {
  // The last of these may end after the call does.
  breaks: List<Break>,
  rehearsal_seconds: Int,
  gains: List<Gain>,
}

// The board once the room has taken these breaks, or none if a move is refused.
spec fn after_breaks(board: Board, studio: Str, breaks: [Break], end: Second) -> Board? {
  last = breaks.last() else return board
  with_break(try after_breaks(board, studio, breaks[..breaks.size - 1], end), studio, last, end)
}

// As `b` and `r` would. The room isn't brought back for a call that's over.
fn with_break(board: Board, studio: Str, pause: Break, end: Second) -> Board? {
  var changed = copy board
  stop(edit changed, studio, pause.start) catch _ { return none }
  if pause.end < end {
    resume(edit changed, studio, pause.end) catch _ { return none }
  }

  changed
}

spec fn resumed_after(breaks: [Break], now: Second) -> Int { breaks.last()?.end else now }

// Nobody is past a rest limit in any second that the room works from `from` up to `to`.
spec fn can_work(board: Board, studio: Str, from: Int, to: Int) -> Bool {
  every second in from..to { not board.must_stop(studio, second) }
}

// The room works from `from` until it has to stop, unless it's resting already.
spec fn Break.starts_when_due(self, board: Board, studio: Str, from: Int, end: Second) -> Bool {
  from <= @start < min(@end, end)
    and can_work(board, studio, from, @start)
    and (board.must_stop(studio, @start)
      or (board.dancers_in(studio).is_empty() and @start == from))
}

// Each break starts when it's due, and the room can then work to the end with no other.
spec fn are_the_breaks_due(
  breaks: [Break],
  board: Board,
  studio: Str,
  now: Second,
  end: Second,
) -> Bool {
  after_breaks(board, studio, breaks, end) is some(last)
    and can_work(last, studio, resumed_after(breaks, now), end)
    and start_when_due(breaks, board, studio, now, end)
}

spec fn start_when_due(
  breaks: [Break],
  board: Board,
  studio: Str,
  now: Second,
  end: Second,
) -> Bool {
  last = breaks.last() else return true
  earlier = breaks[..breaks.size - 1]
  start_when_due(earlier, board, studio, now, end)
    and after_breaks(board, studio, earlier, end) is some(working)
    and last.starts_when_due(working, studio, resumed_after(earlier, now), end)
}

// Plans a call that makes the `opening` moves now, and is ended at `end`. Those moves count toward
// its overtime, since a walk to the room can be past a limit too.
pub fn Plan.of(board: Board, opening: [Move], studio: Str, now: Second, end: Second) -> Plan {
  require now < end

  claim if succeeds and set_going(board, opening, studio, now) returns going {
    are_the_breaks_due(result.breaks, going, studio, now, end)
  }

  // A room that takes those breaks, and is ended on time, gains just this overtime.
  claim if succeeds
      and set_going(board, opening, studio, now) returns going
      and after_breaks(going, studio, result.breaks, end) is some(last)
      and last.after(calls.moves_for_cast(last, studio, []), end) returns ended {
    result.gains == gains_between(board, ended, now)
  }

  var trial = set_going(board, opening, studio, now)
  breaks = rehearse(edit trial, studio, now, end)
  ended = trial.after(calls.moves_for_cast(trial, studio, []), end)
  Plan {
    breaks,
    rehearsal_seconds: end - now - breaks.sum(pause => min(pause.end, end) - pause.start),
    gains: gains_between(board, ended, now),
  }
}

// Makes the opening moves, and brings back a resting room whose break is over.
fn set_going(board: Board, opening: [Move], studio: Str, now: Second) -> Board {
  var going = board.after(opening, now)
  if going.dancers_in(studio).is_empty() and rest.owed_to_room(going, studio, now) is none {
    resume(edit going, studio, now)
  }

  going
}

// Takes the room through each break that it needs before `end`, and returns them.
fn rehearse(edit board: Board, studio: Str, now: Second, end: Second) -> List<Break> {
  require now < end

  claim if succeeds {
    are_the_breaks_due(result, old board, studio, now, end)
      and after_breaks(old board, studio, result, end) is some(last)
      and identical(last, board)
  }

  var breaks = List<Break>(), resumed = now
  while resumed < end and next_stop(board, studio, resumed) is some(limit) and limit.at < end {
    invariant resumed == resumed_after(breaks, now)
    invariant after_breaks(old board, studio, breaks, end) is some(last) and identical(last, board)
    invariant start_when_due(breaks, old board, studio, now, end)

    pause = begin_break(edit board, studio, limit, max(limit.at, resumed))
    if pause.end < end { resume(edit board, studio, pause.end) }
    resumed = pause.end
    breaks.push(pause)
  }

  breaks
}

// A room that's resting has the rest of that break to take first.
fn next_stop(board: Board, studio: Str, now: Second) -> Limit? {
  if not board.dancers_in(studio).is_empty() { return board.next_break(studio) }
  owed = try rest.owed_to_room(board, studio, now)
  Limit { at: now, dancer: owed.dancer, rule: owed.rule }
}

fn begin_break(edit board: Board, studio: Str, limit: Limit, start: Second) -> Break {
  // It ends in the first second when the room is owed no rest.
  claim if succeeds {
    result.start == start < result.end and every second in start..=result.end {
      rest.are_ready(board, board.dancers_on_break(studio), studio, second)
        == (second == result.end)
    }
  }

  stop(edit board, studio, start)
  owed = rest.owed_to_room(board, studio, start) else panic("a break lasts at least a minute")
  Break {
    start,
    end: owed.until,
    dancer: limit.dancer,
    rule: limit.rule,
    length_rule: if owed.rule.break_minutes() != limit.rule.break_minutes() {
      owed.rule
    } else {
      none
    },
  }
}

fn stop(edit board: Board, studio: Str, at: Second) {
  send(edit board, board.dancers_in(studio), :break_from(studio), at)
}

fn resume(edit board: Board, studio: Str, at: Second) {
  send(edit board, board.dancers_on_break(studio), :studio(studio), at)
}

fn send(edit board: Board, dancers: [Text], to: Place, at: Second) {
  board.apply_all(dancers.map(dancer => Move { dancer, to }), at)
}

spec fn overtime_gained(before: Board, after: Board, dancer: Str, now: Second) -> Int {
  minutes_over(after, dancer, now) - minutes_over(before, dancer, now)
}

// Whoever the call moved is signed out in `after`, so their hours there don't depend on the time.
fn gains_between(before: Board, after: Board, now: Second) -> List<Gain> {
  require after.company == before.company

  claim every gain in result {
    gain.minutes > 0 and gain.minutes == overtime_gained(before, after, gain.dancer, now)
  }

  claim every dancer, _ in after.timelines {
    overtime_gained(before, after, dancer, now) <= 0 or any gain in result { gain.dancer == dancer }
  }

  var gains = List<Gain>()
  for dancer, timeline in after.timelines {
    invariant every gain in gains {
      gain.minutes == overtime_gained(before, after, gain.dancer, now)
    }

    invariant every name, _ in after.timelines {
      _rest.has(name)
        or overtime_gained(before, after, name, now) == 0
        or any gain in gains { gain.dancer == name }
    }

    if timeline != before.timeline(dancer) { gains.push(Gain.of(dancer, before, now, after, now)) }
  }

  added_overtime.ranked(gains)
}
