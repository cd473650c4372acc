// One dancer's day: the stints that they've worked, with their rests as the gaps in between.

// A time, in seconds since 1970. Whole minutes wouldn't do, since a pause from 10:00:59 to 10:05:00
// would pass for five minutes. The range is a Moment's.
pub type Second = Int where -576_460_752_304 <= it <= 576_460_752_303

// A stay in a studio, which begins with the walk to it. `arrival` is the time of its sign-in. That
// may be before the walk could have ended, as it is when an understudy is sent for.
pub data Stint { studio: Text, start: Second, arrival: Second, end: Second, walk_seconds: Size = 0 }
  where start <= arrival <= end

pub fn Stint.seconds_walked(self) -> Size { min(@walk_seconds, @end - @start) }

// What's left of the walk when the stint ends is added to the next one's.
pub fn Stint.walk_left(self) -> Size {
  claim result == max(@start + @walk_seconds - @end, 0)

  @walk_seconds - @seconds_walked()
}

// While the dancer is signed in, their last stint is still open, and ends at its arrival.
pub type Timeline { pub readonly stints: List<Stint> = [], pub readonly is_signed_in: Bool = false }
  // A dancer is never in two places at once.
  claim in_order(@stints)
  claim if @is_signed_in { @stints.size > 0 }

pub spec fn in_order(stints: [Stint]) -> Bool {
  every later in 0..stints.size {
    every earlier in 0..later { stints[earlier].end <= stints[later].start }
  }
}

pub fn Timeline.new() -> Timeline { Timeline {} }

pub fn Timeline.studio(self) -> Str? {
  if @is_signed_in { @stints[@stints.size - 1].studio } else { none }
}

pub fn Timeline.is_in(self, studio: Str) -> Bool {
  @is_signed_in and @stints[@stints.size - 1].studio == studio
}

pub fn Timeline.has_moved_since(self, at: Second) -> Bool {
  @stints.last() is some(last) and last.end > at
}

// The walk is taken out of the end of the time since the last sign-out, along with what was left of
// the one before.
pub fn Timeline.sign_in(edit self, studio: Str, at: Second, walk_seconds: Size) {
  require not @is_signed_in, not @has_moved_since(at)

  spec earlier = old @stints
  claim @is_in(studio) and @stints.size == earlier.size + 1
  claim @stints[..earlier.size] == earlier and @stints[earlier.size].arrival == at

  // Walking doesn't count as rest.
  claim if earlier.last() is some(last) {
    @stints[earlier.size].start - last.end
        == max(at - last.end - walk_seconds - last.walk_left(), 0)
      and @stints[earlier.size].walk_seconds == walk_seconds + last.walk_left()
  } else {
    @stints[0].start == at
  }

  walk = (@stints.last()?.walk_left() else 0) + walk_seconds
  start = if @stints.last() is some(last) { max(at - walk, last.end) } else { at }
  @stints.push(Stint { studio, start, arrival: at, end: at, walk_seconds: walk })
  @is_signed_in = true
}

pub fn Timeline.sign_out(edit self, at: Second) {
  require @is_signed_in, not @has_moved_since(at)

  spec earlier = old @stints
  spec last = earlier.size - 1
  claim not @is_signed_in
  claim @stints == earlier.with_item_at(last, Stint { ..earlier[last], end: at })

  @stints[@stints.size - 1].end = at
  @is_signed_in = false
}

// The stints, with an open one carried on until `now`.
pub spec fn Timeline.carried_on(self, now: Second) -> [Stint] {
  if @is_signed_in and @stints.last() is some(open) and open.end <= now {
    @stints.with_item_at(@stints.size - 1, Stint { ..open, end: now })
  } else {
    @stints
  }
}

pub fn Timeline.stints_until(self, now: Second) -> List<Stint> {
  claim in_order(result)
  claim result == @carried_on(now)

  var closed = copy self
  if closed.is_signed_in and not closed.has_moved_since(now) { closed.sign_out(now) }
  closed.stints
}
