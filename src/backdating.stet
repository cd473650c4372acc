// Reads the time that the stage manager types for a sign-in that they're entering late.
import ./timeline { Second }
import ./wall_clock { WallClock }

pub table Problem | message: Str {
  not_a_time      | "Type the hours and the minutes, as in 1430."
  skipped         | "The clocks skipped that time."
  in_future       | "That time hasn't come yet."
}

// 2430 is half past midnight. If the clocks showed the time twice, this returns the latest that has
// come.
pub fn read_time(digits: Str, clock: WallClock, now: Second) -> Second {
  claim if succeeds { result <= now }

  if not 3 <= digits.size <= 4 { fail Problem.not_a_time }
  number = digits.parse_digits(10) else fail Problem.not_a_time
  shown = clock.when_showing(Int(number) / 100, Int(number) % 100) else fail Problem.not_a_time
  moment = match shown {
    :unique(only) => only
    :ambiguous(first, second) => if second.seconds() <= now { second } else { first }
    :skipped(_, _) => fail Problem.skipped
  }

  if moment.seconds() > now { fail Problem.in_future }
  moment.seconds()
}
