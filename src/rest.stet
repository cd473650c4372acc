// When a dancer or a room that has stopped can start again.
import ./board { Board, Limit, Move }
import ./rules { Rule, is_past }
import ./timeline { Second, Stint }

// A sign-in before the second `until` would cut this rule's break short.
pub data OwedRest { until: Int, dancer: Text, rule: Rule }

// A rest limit that a break hasn't met, but would if the dancer stayed out until the second
// `until`.
pub data LongerRest { limit: Limit, until: Int }

// After these stints, a dancer needs this rule's break before they work at `second`. They always
// need the company's shortest, and any other once its limit has come.
spec fn needs_break(rules: [Rule], rule: Rule, stints: [Stint], second: Int) -> Bool {
  :rest(rest) = rule else return false
  is_shortest = every other in rules {
    if other is :rest(longer) { rest.break_minutes <= longer.break_minutes }
  }

  is_shortest or is_past(rule, stints, stints.size - 1, second)
}

spec fn is_enough_rest(seconds: Int, rules: [Rule], stints: [Stint], second: Int) -> Bool {
  every rule in rules {
    if rule is :rest(rest) and needs_break(rules, rule, stints, second) {
      seconds >= rest.break_minutes * 60
    }
  }
}

// The dancer would cut no break short by joining this studio at `second`.
pub spec fn is_ready(board: Board, dancer: Str, studio: Str, second: Int) -> Bool {
  if board.timelines.get(dancer) is some(timeline)
      and not timeline.is_signed_in
      and timeline.stints.last() is some(last) {
    walk = last.walk_left() + board.company.minutes_between(last.studio, studio) * 60
    is_enough_rest(second - last.end - walk, board.company.rules, timeline.stints, second)
  } else {
    true
  }
}

pub spec fn are_ready(board: Board, dancers: [Text], studio: Str, second: Int) -> Bool {
  every dancer in dancers { is_ready(board, dancer, studio, second) }
}

// Returns what a dancer who's signed out needs before they join this studio, allowing for the walk.
// That's the company's shortest break, or a longer one if it would be due as they arrive.
pub fn owed_to_dancer(board: Board, dancer: Str, studio: Str, now: Second) -> OwedRest? {
  claim (result is none) == is_ready(board, dancer, studio, now)
  claim if result is some(owed) {
    owed.dancer == dancer
      and owed.until > now
      and is_ready(board, dancer, studio, owed.until)
      and every second in now..owed.until { not is_ready(board, dancer, studio, second) }
  }

  timeline = board.timeline(dancer)
  if timeline.is_signed_in { return none }
  stints = timeline.stints
  last = try stints.last()
  walk = last.walk_left() + board.company.minutes_between(last.studio, studio) * 60
  rest_rules =
    board.company.rules.filter(rule => rule is :rest(_)).sorted_by(rule => rule.break_minutes())
  prove every rule in rest_rules { rule is :rest(_) and board.company.rules.has(rule) }
  prove every rule in board.company.rules {
    if rule is :rest(_) { rest_rules.has(rule) }
  }

  prove if rest_rules.size > 0 {
    every second: Int {
      needs_break(board.company.rules, rest_rules[0], stints, second)
    }
  }

  var owed: OwedRest? = none
  for index, rule in rest_rules {
    spec end = owed?.until else now

    invariant if owed is some(found) { found.dancer == dancer and found.until > now }

    // It skips no second when the dancer was ready.
    invariant every second in now..end { not is_ready(board, dancer, studio, second) }
    invariant every done in 0..index {
      if done == 0 or is_past(rest_rules[done], stints, stints.size - 1, end) {
        end - last.end - walk >= rest_rules[done].break_minutes() * 60
      }
    }

    arrival = owed?.until else now
    until = last.end + rule.break_minutes() * 60 + walk
    is_needed = index == 0 or rule.due(stints, stints.size - 1) <= arrival
    if is_needed and until > arrival { owed = OwedRest { until, dancer, rule } }
  }

  owed
}

// A dancer who's sent for rests until then, so they need only what they would if they had no walk.
pub fn owed_before_setting_off(board: Board, dancer: Str, now: Second) -> OwedRest? {
  last = try board.timeline(dancer).stints.last()
  owed_to_dancer(board, dancer, last.studio, now)
}

// Returns the longest rest that any one of these dancers is owed.
pub fn most_owed(board: Board, dancers: [Text], studio: Str, now: Second) -> OwedRest? {
  claim (result is none) == are_ready(board, dancers, studio, now)
  claim if result is some(owed) {
    dancers.has(owed.dancer)
      and owed.until > now
      and every second in now..owed.until { not is_ready(board, owed.dancer, studio, second) }
  }

  dancers
    .filter_map(dancer => owed_to_dancer(board, dancer, studio, now))
    .max_by(rest => rest.until)
}

// Returns the rest that ends when these dancers are first all ready together. While they wait for
// one of them, another may fall due for a longer break.
fn owed_to_group(board: Board, dancers: [Text], studio: Str, now: Second) -> OwedRest? {
  claim (result is none) == are_ready(board, dancers, studio, now)
  claim if result is some(owed) {
    owed.until > now
      and are_ready(board, dancers, studio, owed.until)
      and every second in now..owed.until { not are_ready(board, dancers, studio, second) }
  }

  var owed: OwedRest? = none
  loop {
    // Each pass moves on to the end of a later break.
    invariant if owed is some(found) { found.until > now }

    // It skips no second when all were ready.
    invariant every second in now..(owed?.until else now) {
      not are_ready(board, dancers, studio, second)
    }

    arrival = owed?.until else now
    owed = most_owed(board, dancers, studio, arrival) else return owed
  }
}

pub fn owed_to_room(board: Board, studio: Str, now: Second) -> OwedRest? {
  claim (result is none) == every dancer, from in board.on_break_from {
    from != studio or is_ready(board, dancer, studio, now)
  }

  claim if result is some(owed) {
    every dancer, from in board.on_break_from {
      from != studio or is_ready(board, dancer, studio, owed.until)
    }
  }

  // The room isn't kept out any longer than it has to be.
  claim if result is some(owed) {
    owed.until > now and every second in now..owed.until {
      any dancer, from in board.on_break_from {
        from == studio and not is_ready(board, dancer, studio, second)
      }
    }
  }

  owed_to_group(board, board.dancers_on_break(studio), studio, now)
}

// The break wouldn't count as this rest if the dancer came back at `second`.
spec fn falls_short(board: Board, dancer: Str, studio: Str, rule: Rule, second: Int) -> Bool {
  rule is :rest(rest)
    and board.timelines.get(dancer) is some(timeline)
    and timeline.stints.last() is some(last)
    and second - last.work_end() - board.company.minutes_between(last.studio, studio) * 60
      < rest.break_minutes * 60
}

// A dancer who came back at `resume_at` would be past this rest's limit at `second`.
spec fn would_be_due(
  board: Board,
  dancer: Str,
  studio: Str,
  rule: Rule,
  resume_at: Int,
  second: Int,
) -> Bool {
  falls_short(board, dancer, studio, rule, resume_at)
    and board.timelines.get(dancer) is some(timeline)
    and is_past(rule, timeline.stints, timeline.stints.size - 1, second)
}

// Both of its times are exact, for a room that comes back at `resume_at`.
spec fn LongerRest.is_true_of(self, board: Board, studio: Str, resume_at: Int) -> Bool {
  board.company.rules.has(@limit.rule) and every second: Int {
    (second >= @limit.at)
        == would_be_due(board, @limit.dancer, studio, @limit.rule, resume_at, second)
      and (second < @until) == falls_short(board, @limit.dancer, studio, @limit.rule, second)
  }
}

fn unmet_rest(board: Board, dancer: Str, studio: Str, rule: Rule, resume_at: Int) -> LongerRest? {
  claim (result is not none) == falls_short(board, dancer, studio, rule, resume_at)
  claim if result is some(found) {
    found.limit.dancer == dancer
      and found.limit.rule == rule
      and if board.company.rules.has(rule) { found.is_true_of(board, studio, resume_at) }
  }

  :rest(rest) = rule else return none
  stints = board.timeline(dancer).stints
  last = try stints.last()
  walk_minutes = board.company.minutes_between(last.studio, studio)
  until = last.work_end() + (rest.break_minutes + walk_minutes) * 60
  if until <= resume_at { return none }
  LongerRest { limit: Limit { at: rule.due(stints, stints.size - 1), dancer, rule }, until }
}

fn unmet_rests(board: Board, dancers: [Text], studio: Str, resume_at: Int) -> List<LongerRest> {
  claim every found in result {
    dancers.has(found.limit.dancer) and found.is_true_of(board, studio, resume_at)
  }

  claim every dancer in dancers {
    every rule in board.company.rules {
      if falls_short(board, dancer, studio, rule, resume_at) {
        any found in result { found.limit.dancer == dancer and found.limit.rule == rule }
      }
    }
  }

  var unmet = List<LongerRest>()
  for dancer in dancers {
    for rule in board.company.rules {
      if unmet_rest(board, dancer, studio, rule, resume_at) is some(found) { unmet.push(found) }
    }
  }

  unmet
}

// Returns the rest that a resting room would have to stop for within the company's warning time, if
// it came back as soon as it could.
pub fn nearly_due(board: Board, studio: Str, now: Second) -> LongerRest? {
  spec back_at = owed_to_room(board, studio, now)?.until else now
  spec ahead = back_at + board.company.warning_minutes * 60
  claim if result is some(found) {
    board.dancers_in(studio).is_empty()
      and board.dancers_on_break(studio).has(found.limit.dancer)
      and found.is_true_of(board, studio, back_at)
      and found.limit.at <= ahead
  }

  // No such rest is missed, and none comes before the one that's named.
  claim if board.dancers_in(studio).is_empty() {
    every dancer in board.dancers_on_break(studio) {
      every rule in board.company.rules {
        every second: Int {
          if second <= ahead and would_be_due(board, dancer, studio, rule, back_at, second) {
            result is some(found) and found.limit.at <= second
          }
        }
      }
    }
  }

  if not board.dancers_in(studio).is_empty() { return none }
  resume_at = owed_to_room(board, studio, now)?.until else now
  unmet = unmet_rests(board, board.dancers_on_break(studio), studio, resume_at)
  first = try unmet.min_by(found => found.limit.order())
  if first.limit.at - resume_at <= board.company.warning_minutes * 60 { first } else { none }
}

// If the dancer was away from work in `before`, the rest that `after` has on record for them is as
// long as every break that they needed.
pub spec fn came_back_rested(before: Board, after: Board, dancer: Str, at: Second) -> Bool {
  if before.timelines.get(dancer) is some(away) and not away.is_signed_in and away.stints.size > 0 {
    after.timelines.get(dancer) is some(back)
      and back.stints is [.., left, entered]
      and is_enough_rest(entered.start - left.end, before.company.rules, away.stints, at)
  }
}

// What the board says of a break agrees with what it then records.
pub proof fn ready_means_rested(before: Board, after: Board, move: Move, at: Second) {
  require after.company == before.company, after.leaves_out_walk(before, move, at)

  claim if move.to is :studio(studio) and not move.is_sent_for {
    is_ready(before, move.dancer, studio, at) == came_back_rested(before, after, move.dancer, at)
  }
}

// So does what it says of the break of a dancer who's sent for.
pub proof fn ready_to_set_off_means_rested(before: Board, after: Board, move: Move, at: Second) {
  require after.company == before.company, after.leaves_out_walk(before, move, at)
  require move.to is :studio(_), move.is_sent_for

  claim if owed_before_setting_off(before, move.dancer, at) returns owed {
    (owed is none) == came_back_rested(before, after, move.dancer, at)
  }
}
