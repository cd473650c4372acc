// The overtime that dancers would gain, by running over or by following a plan.
import ./board { Board }
import ./hours { Hours, seconds_over }
import ./timeline { Second }

pub data Gain { dancer: Text, minutes: Int }

// The overtime that the board has for the dancer, up to the second `at`.
pub spec fn minutes_over(board: Board, dancer: Str, at: Second) -> Int {
  timeline = board.timelines.get(dancer) else return 0
  seconds_over(board.company.rules, timeline.worked_until(at)).ceil_div(60)
}

// Compares the dancer's hours on one board now with those on another, or the same one, at `until`.
pub fn Gain.of(dancer: Str, before: Board, now: Second, after: Board, until: Second) -> Gain {
  claim result.dancer == dancer
  claim result.minutes == minutes_over(after, dancer, until) - minutes_over(before, dancer, now)

  so_far = Hours.of(before, dancer, now).overtime_minutes
  Gain { dancer, minutes: Hours.of(after, dancer, until).overtime_minutes - so_far }
}

// Leaves out those who gain nothing, and puts the most first.
pub fn ranked(gains: [Gain]) -> List<Gain> {
  claim every gain in result { gains.has(gain) and gain.minutes > 0 }
  claim every gain in gains { gain.minutes <= 0 or result.has(gain) }

  gains.filter(gain => gain.minutes > 0).sorted_by(gain => -gain.minutes)
}
