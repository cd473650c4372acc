// One dancer's day: the stints that they've worked, with their rests as the gaps in between.

// A time, in seconds since 1970. Whole minutes wouldn't do, since a pause from 10:00:59 to 10:05:00
// would pass for five minutes. The range is a Moment's.
pub type Second = Int where -576_460_752_304 <= it <= 576_460_752_303

// A stay in a studio, which begins with the walk to it. `arrival` is the time of its sign-in. That
// may be before the walk could have ended, as it is when an understudy is sent for.
pub data Stint { studio: Text, start: Second, arrival: Second, end: Second, walk_seconds: Size = 0 }
  where start <= arrival <= end and Second.of(start + walk_seconds) is not none

pub fn Stint.seconds_walked(self) -> Size { min(@walk_seconds, @end - @start) }

pub fn Stint.walk_left(self) -> Size {
  claim result == max(@start + @walk_seconds - @end, 0)

  @walk_seconds - @seconds_walked()
}

pub fn Stint.walk_end(self) -> Second { @start + @walk_seconds }

// A walk that has begun is finished, so work goes on until then, whenever the dancer signs out.
pub fn Stint.work_end(self) -> Second { max(@end, @walk_end()) }

pub spec fn Stint.finished(self) -> Stint { Stint { ..self, end: @work_end() } }

// The stints, with the last one's walk finished if it's over by `at`.
pub spec fn finished_by(stints: [Stint], at: Int) -> [Stint] {
  if stints.last() is some(last) and last.work_end() <= at {
    stints.with_item_at(stints.size - 1, last.finished())
  } else {
    stints
  }
}

// The last stint ends at the dancer's latest sign-in or sign-out, even if they work on after it.
// `stints_until` has that work too.
pub type Timeline { pub readonly stints: List<Stint> = [], pub readonly is_signed_in: Bool = false }
  // A dancer is never in two places at once.
  claim in_order(@stints)
  claim if @is_signed_in { @stints.size > 0 }
  // No rest begins partway through a walk.
  claim every later in 1..@stints.size {
    if @stints[later - 1].walk_left() > 0 { @stints[later].start == @stints[later - 1].end }
  }

pub spec fn in_order(stints: [Stint]) -> Bool {
  every later in 0..stints.size {
    every earlier in 0..later { stints[earlier].end <= stints[later].start }
  }
}

pub fn Timeline.new() -> Timeline { Timeline {} }

pub fn Timeline.studio(self) -> Str? {
  if @is_signed_in { @stints[@stints.size - 1].studio } else { none }
}

pub fn Timeline.is_in(self, studio: Str) -> Bool {
  @is_signed_in and @stints[@stints.size - 1].studio == studio
}

// A sign-out from a break ends no stint, so this can't see one.
pub fn Timeline.has_stint_past(self, at: Second) -> Bool {
  @stints.last() is some(last) and last.end > at
}

// The length of all the walks that have begun.
pub spec fn Timeline.walks_begun(self) -> Int {
  @stints.sum(stint => stint.seconds_walked()) + (@stints.last()?.walk_left() else 0)
}

// A dancer who's sent for sets off at `at`. Any other has arrived, so their walk is taken out of
// the end of their rest. If they're still on the walk before, what was left of that at their
// sign-out comes first in the new stint.
pub fn Timeline.sign_in(
  edit self,
  studio: Str,
  at: Second,
  walk_seconds: Size,
  is_sent_for: Bool = false,
) {
  require not @is_signed_in, not @has_stint_past(at)

  spec earlier = old @stints
  claim @is_in(studio) and @stints.size == earlier.size + 1
  claim @stints[..earlier.size] == finished_by(earlier, at) and @stints[earlier.size].arrival == at

  // No second of a walk is lost, or counted twice.
  claim @walks_begun() == (old self).walks_begun() + walk_seconds

  // Walking doesn't count as rest.
  claim if @stints is [.., left, entered] {
    entered.start - left.end
        == max(at - left.work_end() - if is_sent_for { 0 } else { walk_seconds }, 0)
      and entered.walk_seconds == walk_seconds + left.walk_left()
  } else {
    @stints[0].start == at
  }

  if @stints.last() is some(last) and last.work_end() <= at {
    @stints[@stints.size - 1].end = last.work_end()
  }

  walk_left = @stints.last()?.walk_left() else 0
  set_off = if is_sent_for { at } else { at - walk_seconds }
  start = if @stints.last() is some(last) { max(set_off - walk_left, last.end) } else { at }
  @stints.push(Stint {
    studio,
    start,
    arrival: at,
    end: at,
    walk_seconds: walk_left + walk_seconds,
  })

  @is_signed_in = true
}

pub fn Timeline.sign_out(edit self, at: Second) {
  require @is_signed_in, not @has_stint_past(at)

  spec earlier = old @stints
  spec last = earlier.size - 1
  claim not @is_signed_in and @walks_begun() == (old self).walks_begun()
  claim @stints == earlier.with_item_at(last, Stint { ..earlier[last], end: at })

  @stints[@stints.size - 1].end = at
  @is_signed_in = false
}

// The stints, with an open one carried on until `now`.
pub spec fn Timeline.carried_on(self, now: Second) -> [Stint] {
  if @is_signed_in and @stints.last() is some(open) and open.end <= now {
    @stints.with_item_at(@stints.size - 1, Stint { ..open, end: now })
  } else {
    @stints
  }
}

// Like `carried_on`, but a dancer who's signed out has all of their last walk, whatever the time.
pub spec fn Timeline.worked_until(self, now: Second) -> [Stint] {
  if not @is_signed_in and @stints.last() is some(last) {
    @stints.with_item_at(@stints.size - 1, last.finished())
  } else {
    @carried_on(now)
  }
}

pub fn Timeline.stints_until(self, now: Second) -> List<Stint> {
  claim in_order(result)
  claim result == @worked_until(now)

  var stints = copy @stints
  if @stints.last() is some(last) {
    stints[stints.size - 1].end = if @is_signed_in { max(last.end, now) } else { last.work_end() }
  }

  stints
}

// Returns when a dancer who's signed out at `at` stops working.
pub fn Timeline.work_end(self, at: Second) -> Second { max(@stints.last()?.work_end() else at, at) }
