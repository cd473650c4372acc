// One dancer's day: the stints that they've worked, with their rests as the gaps in between.

// A time, in seconds since 1970. Whole minutes wouldn't do, since a pause from 10:00:59 to 10:05:00
// would pass for five minutes. The range is a Moment's.
pub type Second = Int where -576_460_752_304 <= it <= 576_460_752_303

// A stay in a studio, with the walk that led to it, which lasted from `start` until `arrival`.
pub data Stint { studio: Text, start: Second, arrival: Second, end: Second }
  where start <= arrival <= end

// While the dancer is signed in, their last stint is still open, and ends at its arrival.
pub type Timeline {
  pub readonly stints: List<Stint> = [],
  pub readonly is_signed_in: Bool = false,
  // A dancer may be signed in before they could have arrived, as an understudy is when they're sent
  // for. This is how many seconds of that walk were left at their last sign-in or sign-out.
  pub readonly walk_left: Size = 0,
}
  // A dancer is never in two places at once.
  claim in_order(@stints)
  claim if @is_signed_in { @stints.size > 0 }

pub spec fn in_order(stints: [Stint]) -> Bool {
  every later in 0..stints.size {
    every earlier in 0..later { stints[earlier].end <= stints[later].start }
  }
}

pub fn Timeline.new() -> Timeline { Timeline {} }

pub fn Timeline.studio(self) -> Str? {
  if @is_signed_in { @stints[@stints.size - 1].studio } else { none }
}

pub fn Timeline.is_in(self, studio: Str) -> Bool {
  @is_signed_in and @stints[@stints.size - 1].studio == studio
}

pub fn Timeline.has_moved_since(self, at: Second) -> Bool {
  @stints.last() is some(last) and last.end > at
}

// The walk is taken out of the end of the time since the last sign-out, along with what was left of
// the one before.
pub fn Timeline.sign_in(edit self, studio: Str, at: Second, walk_seconds: Size) {
  require not @is_signed_in, not @has_moved_since(at)

  spec earlier = old @stints
  claim @is_in(studio) and @stints.size == earlier.size + 1
  claim @stints[..earlier.size] == earlier and @stints[earlier.size].arrival == at

  // Walking doesn't count as rest.
  claim if earlier.last() is some(last) {
    @stints[earlier.size].start - last.end == max(at - last.end - walk_seconds - old @walk_left, 0)
      and (at - @stints[earlier.size].start) + @walk_left == walk_seconds + old @walk_left
  } else {
    @stints[0].start == at
  }

  walk = @walk_left + walk_seconds
  start = if @stints.last() is some(last) { max(at - walk, last.end) } else { at }
  @walk_left = walk - (at - start)
  @stints.push(Stint { studio, start, arrival: at, end: at })
  @is_signed_in = true
}

pub fn Timeline.sign_out(edit self, at: Second) {
  require @is_signed_in, not @has_moved_since(at)

  spec earlier = old @stints
  spec last = earlier.size - 1
  claim not @is_signed_in
  claim @stints == earlier.with_item_at(last, Stint { ..earlier[last], end: at })
  claim @walk_left == max(old @walk_left - (at - earlier[last].arrival), 0)

  edit stint = @stints[@stints.size - 1]
  stint.end = at
  @walk_left = max(@walk_left - (at - stint.arrival), 0)
  @is_signed_in = false
}

// The stints, with an open one carried on until `now`.
pub spec fn Timeline.carried_on(self, now: Second) -> [Stint] {
  if @is_signed_in and @stints.last() is some(open) and open.end <= now {
    @stints.with_item_at(@stints.size - 1, Stint { ..open, end: now })
  } else {
    @stints
  }
}

pub fn Timeline.stints_until(self, now: Second) -> List<Stint> {
  claim in_order(result)
  claim result == @carried_on(now)

  var closed = copy self
  if closed.is_signed_in and not closed.has_moved_since(now) { closed.sign_out(now) }
  closed.stints
}
