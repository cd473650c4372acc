// Times of day on the board's date, as they're written for the stage manager and read from them.
import time { Date, TimeOfDay }
import zone { LocalResult, LocalTime, Zone }
import ./timeline { Second }

pub data WallClock { date: Date, zone: read Zone }

// An exact time has its seconds only if there are any.
pub type Precision = minutes | seconds | exact

pub fn WallClock.time(self, at: Second, precision: Precision = :minutes) -> Text {
  has_seconds = precision is :seconds or (precision is :exact and at.floor_mod(60) != 0)
  @zone.format(if has_seconds { "%H:%M:%S" } else { "%H:%M" }, Moment.from_seconds(at))
}

// Like `time`, but one that isn't on the board's date says so, as in 00:30 (+1 day).
pub fn WallClock.dated_time(self, at: Second, precision: Precision = :minutes) -> Text {
  days = @days_after_date(at)
  if days == 0 { return @time(at, precision) }
  "{@time(at, precision)} ({if days > 0 { "+" } else { "-" }}{days.abs().with_noun("day", "days")})"
}

pub fn WallClock.days_after_date(self, at: Second) -> Int {
  @zone.to_local(Moment.from_seconds(at)).date.day_number() - @date.day_number()
}

// Returns when the clocks show this time, or none if it isn't one. A day that runs past midnight
// carries on counting its hours, so 24:30 is half past midnight. It's for the caller to choose
// between the two moments of a time that's shown twice.
pub fn WallClock.when_showing(self, hours: Size, minutes: Size) -> LocalResult? {
  @zone.to_moment(LocalTime {
    date: try @date.plus_days(hours / 24),
    time: try TimeOfDay.of(hours % 24, minutes, 0),
  })
}
