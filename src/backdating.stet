// Reads the time that the stage manager types for a sign-in that they're entering late.
import time { Date, TimeOfDay }
import zone { LocalTime, Zone }
import ./timeline { Second }

pub table Problem | message: Str {
  not_a_time      | "Type the hours and the minutes, as in 1430."
  skipped         | "The clocks skipped that time."
  in_future       | "That time hasn't come yet."
}

// A day that runs past midnight carries on counting its hours, so 2430 is half past midnight. If
// the clocks showed the time twice, this returns the latest that has come.
pub fn read_time(digits: Str, date: Date, local_zone: Zone, now: Second) -> Second {
  claim if succeeds { result <= now }

  if not 3 <= digits.size <= 4 { fail Problem.not_a_time }
  number = digits.parse_digits(10) else fail Problem.not_a_time
  (hours, minutes) = (Int(number) / 100, Int(number) % 100)
  wall = LocalTime {
    date: date.plus_days(hours / 24) else fail Problem.in_future,
    time: TimeOfDay.of(hours % 24, minutes, 0) else fail Problem.not_a_time,
  }

  moment = match local_zone.to_moment(wall) {
    :unique(only) => only
    :ambiguous(first, second) => if second.seconds() <= now { second } else { first }
    :skipped(_, _) => fail Problem.skipped
  }

  if moment.seconds() > now { fail Problem.in_future }
  moment.seconds()
}
