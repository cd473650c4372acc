// What it would cost for a room to carry on past its limit. Nothing here changes the board.
import ./added_overtime { Gain, minutes_over }
import ./board { Board, Move, are_for_different_dancers }
import ./hours { Hours }
import ./rules { PositiveMinutes }
import ./timeline { Second }

// Carrying on until the second `until`, with the overtime that it adds.
pub data RunOver { until: Second, gains: List<Gain> }

// The dancer is listed with these minutes and no others, or is left out if there are none.
spec fn RunOver.shows(self, dancer: Str, minutes: Int) -> Bool {
  every gain in @gains { gain.dancer != dancer or gain.minutes == minutes }
    and (minutes == 0 or any gain in @gains { gain.dancer == dancer })
}

// A dancer who's still on their way at `until` has to finish the walk.
spec fn overtime_gained(board: Board, dancer: Str, now: Second, until: Second) -> Int {
  timeline = board.timelines.get(dancer) else return 0
  minutes_over(board, dancer, timeline.work_end(until)) - minutes_over(board, dancer, now)
}

// The extra minutes begin at the room's limit, or now if that has passed. Dancers whom they cost
// nothing are left out.
pub fn run_over(board: Board, studio: Str, minutes: PositiveMinutes, now: Second) -> RunOver {
  claim result.until == max(board.countdown(studio)?.at else now, now) + minutes * 60
  claim every gain in result.gains {
    board.dancers_in(studio).has(gain.dancer) and gain.minutes > 0
  }

  claim every dancer in board.dancers_in(studio) {
    result.shows(dancer, overtime_gained(board, dancer, now, result.until))
  }

  run_until(board, studio, max(board.countdown(studio)?.at else now, now) + minutes * 60, now)
}

// Like `run_over`, but the room carries on with no break until the second that's given.
pub fn run_until(board: Board, studio: Str, until: Second, now: Second) -> RunOver {
  require now <= until

  claim result.until == until
  claim every gain in result.gains {
    board.dancers_in(studio).has(gain.dancer) and gain.minutes > 0
  }

  claim every dancer in board.dancers_in(studio) {
    result.shows(dancer, overtime_gained(board, dancer, now, until))
  }

  var gains = List<Gain>()
  dancers = board.dancers_in(studio)
  for index, dancer in dancers {
    invariant every gain in gains {
      dancers.has(gain.dancer)
        and 0 <= gain.minutes == overtime_gained(board, gain.dancer, now, until)
    }

    invariant every name in dancers[..index] {
      any gain in gains { gain.dancer == name }
    }

    work_end = board.timeline(dancer).work_end(until)
    proof hours.overtime_only_grows(board.company.rules, board.timeline(dancer), now, work_end)
    gains.push(Gain.of(dancer, board, now, board, work_end))
  }

  RunOver { until, gains: added_overtime.ranked(gains) }
}

// Suppose that a dancer stays while the room runs over, whatever anyone else does meanwhile, and
// leaves at the time that was shown. Their hours then gain just the overtime that was shown.
pub proof fn running_over_costs_what_was_shown(
  board: Board,
  studio: Text,
  minutes: PositiveMinutes,
  now: Second,
  meanwhile: Board,
  moves: List<Move>,
  leaving: Move,
  saved_at: Second,
) {
  require board.dancers_in(studio).has(leaving.dancer)
  require meanwhile.company == board.company, meanwhile.agrees_on(leaving.dancer, board)
  require are_for_different_dancers(moves), moves.has(leaving), leaving.to is not :studio(_)

  claim if run_over(board, studio, minutes, now) returns shown
      and meanwhile.after(moves, shown.until) returns stopped
      and Hours.of(stopped, leaving.dancer, saved_at) returns saved
      and Hours.of(board, leaving.dancer, now) returns so_far {
    shown.shows(leaving.dancer, saved.overtime_minutes - so_far.overtime_minutes)
  }

  if run_over(board, studio, minutes, now) returns shown
      and meanwhile.after(moves, shown.until) returns stopped
      and Hours.of(stopped, leaving.dancer, saved_at) returns saved
      and Hours.of(board, leaving.dancer, now) returns so_far {
    timeline = board.timeline(leaving.dancer)
    prove stopped.timeline(leaving.dancer).worked_until(saved_at)
      == timeline.worked_until(timeline.work_end(shown.until))
    prove saved.overtime_minutes - so_far.overtime_minutes
      == overtime_gained(board, leaving.dancer, now, shown.until)
  }
}
