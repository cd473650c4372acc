// A dancer's hours for the day, and which of them are overtime.
part proofs/hours

import ./board { Board }
import ./company { Rules }
import ./rules { Rule, is_past, was_passed_by }
import ./timeline { Second, Stint, Timeline, in_order }

// A period of overtime, with the first rule whose limit was passed.
pub data Overtime { start: Second, end: Second, rule: Rule } where start < end

pub data Hours {
  // This includes the walking and the overtime.
  worked_minutes: Int,
  walking_minutes: Int,
  overtime_minutes: Int,
  overtime: List<Overtime>,
}

// Each total is rounded up once, so that no minute is counted for each of its parts.
pub fn Hours.of(board: Board, dancer: Str, now: Second) -> Hours {
  claim result.overtime == overtime(board.company.rules, board.timeline(dancer).stints_until(now))
  claim 0
    <= result.overtime_minutes * 60 - result.overtime.sum(period => period.end - period.start)
    < 60

  // Each total is the number of seconds that were spent that way, rounded up to a minute.
  spec day = board.timeline(dancer).worked_until(now)
  claim rounds_up_to(seconds_worked(day), result.worked_minutes)
  claim rounds_up_to(seconds_walked(day), result.walking_minutes)
  claim rounds_up_to(seconds_over(board.company.rules, day), result.overtime_minutes)

  // A dancer who's signed out has the whole of every walk, however soon the hours are saved.
  claim if not board.timeline(dancer).is_signed_in {
    rounds_up_to(board.timeline(dancer).walks_begun(), result.walking_minutes)
  }

  // Nobody has more overtime than they've worked.
  claim result.overtime_minutes <= result.worked_minutes

  stints = board.timeline(dancer).stints_until(now)
  periods = overtime(board.company.rules, stints)
  proof work_adds_up(stints)
  proof walks_add_up(stints)
  Hours {
    worked_minutes: stints.sum(stint => stint.end - stint.start).ceil_div(60),
    walking_minutes: stints.sum(stint => stint.seconds_walked()).ceil_div(60),
    overtime_minutes: periods.sum(period => period.end - period.start).ceil_div(60),
    overtime: periods,
  }
}

pub spec fn rounds_up_to(seconds: Int, minutes: Int) -> Bool { 0 <= minutes * 60 - seconds < 60 }

// Every second from the start of the first stint to the end of the last.
spec fn seconds_of(stints: [Stint]) -> [Int] {
  range_list(stints.first()?.start else 0, stints.last()?.end else 0)
}

spec fn seconds_worked(stints: [Stint]) -> Int {
  seconds_of(stints).count(second => any stint in stints { stint.start <= second < stint.end })
}

spec fn seconds_walked(stints: [Stint]) -> Int {
  seconds_of(stints).count(second => any stint in stints { is_walking(stint, second) })
}

spec fn is_walking(stint: Stint, second: Int) -> Bool {
  stint.start <= second < stint.end and second - stint.start < stint.walk_seconds
}

pub spec fn seconds_over(rules: [Rule], stints: [Stint]) -> Int {
  seconds_of(stints).count(second => is_overtime(rules, stints, stints.size, second))
}

// The dancer worked this second in one of their first `count` stints, past some rule's limit.
spec fn is_overtime(rules: [Rule], stints: [Stint], count: Int, second: Int) -> Bool {
  any index in 0..count {
    stints[index].start <= second < stints[index].end
      and any rule in rules { is_past(rule, stints, index, second) }
  }
}

spec fn is_rightly_named(period: Overtime, rules: [Rule], stints: [Stint], index: Int) -> Bool {
  stints[index].start <= period.start
    and period.end == stints[index].end
    and is_past(period.rule, stints, index, period.start)
    and is_passed_first(period.rule, rules, stints, index)
    and hides_no_longer_break(period.rule, rules, stints, index)
}

spec fn is_passed_first(rule: Rule, rules: [Rule], stints: [Stint], index: Int) -> Bool {
  rules.has(rule) and every other in rules {
    every second: Int {
      if was_passed_by(other, stints, index, second) { was_passed_by(rule, stints, index, second) }
    }
  }
}

// No rule with a longer break was passed in the same second as this one, or sooner.
spec fn hides_no_longer_break(rule: Rule, rules: [Rule], stints: [Stint], index: Int) -> Bool {
  every other in rules {
    every second: Int {
      if other.break_minutes() > rule.break_minutes()
          and was_passed_by(other, stints, index, second) {
        was_passed_by(rule, stints, index, second - 1)
      }
    }
  }
}

// A limit that has been passed stays so until the stint ends. So each stint has at most one period
// of overtime, which begins at its earliest limit.
fn overtime(rules: Rules, stints: [Stint]) -> List<Overtime> {
  proved require in_order(stints)

  // Each second of overtime is recorded exactly once, and no other second is.
  claim every second: Int {
    result.count(period => period.start <= second < period.end)
      == Int(is_overtime(rules, stints, stints.size, second))
  }

  claim result.sum(period => period.end - period.start)
    <= stints.sum(stint => stint.end - stint.start)

  claim result.sum(period => period.end - period.start) == seconds_over(rules, stints) by {
    overtime_adds_up(rules, stints, result)
  }

  // Each period is named after a rule that it breaks, and no other's limit was passed before that.
  // A tie never hides a longer break.
  claim every period in result {
    any index in 0..stints.size { is_rightly_named(period, rules, stints, index) }
  }

  var periods = List<Overtime>()
  for index, stint in stints {
    invariant every second: Int {
      periods.count(period => period.start <= second < period.end)
        == Int(is_overtime(rules, stints, index, second))
    }

    (passed, rule) = first_limit(rules, stints, index)
    start = max(passed, stint.start)
    if start < stint.end { periods.push(Overtime { start, end: stint.end, rule }) }
  }

  periods
}

fn first_limit(rules: Rules, stints: [Stint], index: Size) -> (Int, Rule) {
  require index < stints.size
  proved require in_order(stints)

  claim every second: Int {
    if second >= stints[index].start {
      (second >= result.0) == any rule in rules { is_past(rule, stints, index, second) }
    }
  }

  claim is_passed_first(result.1, rules, stints, index)
  claim hides_no_longer_break(result.1, rules, stints, index)

  rules
      .map(rule => (rule.passed_at(stints, index), rule))
      .min_by(((passed, rule)) => rule.order(passed))
    else panic("there's at least one rule")
}
