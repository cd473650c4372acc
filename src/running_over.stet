// What it would cost for a room to carry on past its limit. Nothing here changes the board.
import ./board { Board, Move, are_for_different_dancers }
import ./hours { Hours, seconds_over }
import ./rules { PositiveMinutes, Rule }
import ./timeline { Second, Timeline }

// Carrying on until the second `until`, with the minutes of overtime that it adds for each dancer.
pub data RunOver { until: Second, added_minutes: List<(Text, Int)> }

// The dancer is listed with these minutes and no others, or is left out if there are none.
spec fn RunOver.shows(self, dancer: Str, minutes: Int) -> Bool {
  every (name, added) in @added_minutes { name != dancer or added == minutes }
    and (minutes == 0 or any (name, _) in @added_minutes { name == dancer })
}

spec fn overtime_gained(rules: [Rule], timeline: Timeline, now: Second, until: Second) -> Int {
  seconds_over(rules, timeline.worked_until(timeline.work_end(until))).ceil_div(60)
    - seconds_over(rules, timeline.worked_until(now)).ceil_div(60)
}

// A dancer who's still on their way at `until` has to finish the walk.
fn added_overtime(board: Board, dancer: Str, now: Second, until: Second) -> Int {
  proved require now <= until

  claim result >= 0
  claim result == overtime_gained(board.company.rules, board.timeline(dancer), now, until)

  timeline = board.timeline(dancer)
  work_end = timeline.work_end(until)
  proof hours.overtime_only_grows(board.company.rules, timeline, now, work_end)
  Hours.of(board, dancer, work_end).overtime_minutes - Hours.of(board, dancer, now).overtime_minutes
}

// The extra minutes begin at the room's limit, or now if that has passed. Dancers whom they cost
// nothing are left out.
pub fn run_over(board: Board, studio: Str, minutes: PositiveMinutes, now: Second) -> RunOver {
  claim result.until == max(board.countdown(studio)?.at else now, now) + minutes * 60
  claim every (dancer, added) in result.added_minutes {
    board.dancers_in(studio).has(dancer) and added > 0
  }

  claim every dancer in board.dancers_in(studio) {
    result.shows(
      dancer,
      overtime_gained(board.company.rules, board.timeline(dancer), now, result.until),
    )
  }

  run_until(board, studio, max(board.countdown(studio)?.at else now, now) + minutes * 60, now)
}

// Like `run_over`, but the room carries on with no break until the second that's given.
pub fn run_until(board: Board, studio: Str, until: Second, now: Second) -> RunOver {
  require now <= until

  claim result.until == until
  claim every (dancer, added) in result.added_minutes {
    board.dancers_in(studio).has(dancer) and added > 0
  }

  claim every dancer in board.dancers_in(studio) {
    result.shows(dancer, overtime_gained(board.company.rules, board.timeline(dancer), now, until))
  }

  var added_minutes = List<(Text, Int)>()
  for dancer in board.dancers_in(studio) {
    added = added_overtime(board, dancer, now, until)
    if added > 0 { added_minutes.push((dancer, added)) }
  }

  RunOver { until, added_minutes: added_minutes.sorted_by(((_, added)) => -added) }
}

// Suppose that a dancer stays while the room runs over, whatever anyone else does meanwhile, and
// leaves at the time that was shown. Their hours then gain just the overtime that was shown.
pub proof fn running_over_costs_what_was_shown(
  board: Board,
  studio: Text,
  minutes: PositiveMinutes,
  now: Second,
  meanwhile: Board,
  moves: List<Move>,
  leaving: Move,
  saved_at: Second,
) {
  require board.dancers_in(studio).has(leaving.dancer)
  require meanwhile.company == board.company, meanwhile.agrees_on(leaving.dancer, board)
  require are_for_different_dancers(moves), moves.has(leaving), leaving.to is not :studio(_)

  claim if run_over(board, studio, minutes, now) returns shown
      and meanwhile.after(moves, shown.until) returns stopped
      and Hours.of(stopped, leaving.dancer, saved_at) returns saved
      and Hours.of(board, leaving.dancer, now) returns so_far {
    shown.shows(leaving.dancer, saved.overtime_minutes - so_far.overtime_minutes)
  }

  if run_over(board, studio, minutes, now) returns shown
      and meanwhile.after(moves, shown.until) returns stopped
      and Hours.of(stopped, leaving.dancer, saved_at) returns saved
      and Hours.of(board, leaving.dancer, now) returns so_far {
    timeline = board.timeline(leaving.dancer)
    prove stopped.timeline(leaving.dancer).worked_until(saved_at)
      == timeline.worked_until(timeline.work_end(shown.until))
    prove saved.overtime_minutes - so_far.overtime_minutes
      == overtime_gained(board.company.rules, timeline, now, shown.until)
  }
}
