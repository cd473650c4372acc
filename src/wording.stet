// How lengths of time, entries and refusals are put into words. wall_clock writes times of day.
import ./board { CallChange, CallStart, Move, Place, Refusal }
import ./wall_clock { WallClock }

// Writes the time left as 4:05 or 1:04:05, and the time past a limit as +4:05.
pub fn countdown(seconds_left: Int) -> Text {
  sign = if seconds_left < 0 { "+" } else { "" }
  minutes = seconds_left.abs() / 60
  seconds = (seconds_left.abs() % 60).zero_pad(2)
  if minutes < 60 { return "{sign}{minutes}:{seconds}" }
  "{sign}{minutes / 60}:{(minutes % 60).zero_pad(2)}:{seconds}"
}

expect [0, 245, 3599, 3845, -1].map(countdown) == ["0:00", "4:05", "59:59", "1:04:05", "+0:01"]

pub fn length(minutes: Int) -> Text {
  if minutes < 60 { "{minutes}m" } else { "{minutes / 60}h {(minutes % 60).zero_pad(2)}m" }
}

expect [0, 59, 60, 365].map(length) == ["0m", "59m", "1h 00m", "6h 05m"]

pub fn moves(all: [Move]) -> Text {
  if all.size > 1 and all.all(move => move.to == all[0].to) {
    return "{all.size} dancers {destination(all[0].to)}"
  }

  all.map(move => "{move.dancer} {destination(move.to)}").join(", ")
}

// A call can move too many dancers to name on a line, so they're counted.
pub fn call_change(change: CallChange, made: [Move]) -> Text {
  var parts: List<Text> = [
    match change {
      :started(slot) => "{slot.title} started in {slot.studio}"
      :ended(slot) => "{slot.title} ended in {slot.studio}"
    },
  ]

  leaving = made.count(move => move.to is :out)
  for (count, way) in [(made.size - leaving, "in"), (leaving, "out")] {
    if count > 0 { parts.push("{count} signed {way}") }
  }

  parts.join(", ")
}

fn destination(place: Place) -> Text {
  match place {
    :studio(studio) => "signed in to {studio}"
    :break_from(studio) => "left {studio} for a break"
    :out => "signed out"
  }
}

pub fn refusal(reason: Refusal, clock: WallClock) -> Text {
  match reason {
    :unknown_dancer(name) => "The company has no dancer called {name}."
    :unknown_studio(name) => "The company has no studio called {name}."
    :too_early(dancer) => too_early(dancer)
    :before_call(call, none) => before_call(call, clock)
    :before_call(call, some(dancer)) => "{before_call(call, clock)} {too_early(dancer)}"
  }
}

fn too_early(dancer: Str) -> Text { "{dancer} has already signed in or out later than that." }

fn before_call(call: CallStart, clock: WallClock) -> Text {
  time = clock.dated_time(call.at, :exact)
  "{call.slot.title} was started in {call.slot.studio} later than that, at {time}."
}
