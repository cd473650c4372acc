// A dancer's hours for the day, and which of them are overtime.
import ./board { Board }
import ./company { Rules }
import ./rules { Rule, is_past }
import ./timeline { Second, Stint, in_order }

// A period of overtime, with the first rule whose limit was passed.
pub data Overtime { start: Second, end: Second, rule: Rule } where start < end

pub data Hours {
  // This includes the walking and the overtime.
  worked_minutes: Int,
  walking_minutes: Int,
  overtime_minutes: Int,
  overtime: List<Overtime>,
}

// Each total is rounded up once, so that no minute is counted for each of its parts.
pub fn Hours.of(board: Board, dancer: Str, now: Second) -> Hours {
  claim result.overtime == overtime(board.company.rules, board.timeline(dancer).stints_until(now))
  claim 0
    <= result.overtime_minutes * 60 - result.overtime.sum(period => period.end - period.start)
    < 60

  // Nobody has more overtime than they've worked.
  claim result.overtime_minutes <= result.worked_minutes

  stints = board.timeline(dancer).stints_until(now)
  periods = overtime(board.company.rules, stints)
  Hours {
    worked_minutes: stints.sum(stint => stint.end - stint.start).ceil_div(60),
    walking_minutes: stints.sum(stint => stint.arrival - stint.start).ceil_div(60),
    overtime_minutes: periods.sum(period => period.end - period.start).ceil_div(60),
    overtime: periods,
  }
}

// The dancer worked this second in one of their first `count` stints, past some rule's limit.
spec fn is_overtime(rules: [Rule], stints: [Stint], count: Int, second: Int) -> Bool {
  any index in 0..count {
    stints[index].start <= second < stints[index].end
      and any rule in rules { is_past(rule, stints, index, second) }
  }
}

// A limit that has been passed stays so until the stint ends. So each stint has at most one period
// of overtime, which begins at its earliest limit.
fn overtime(rules: Rules, stints: [Stint]) -> List<Overtime> {
  proved require in_order(stints)

  // Each second of overtime is recorded exactly once, and no other second is.
  claim every second: Int {
    result.count(period => period.start <= second < period.end)
      == Int(is_overtime(rules, stints, stints.size, second))
  }

  claim result.sum(period => period.end - period.start)
    <= stints.sum(stint => stint.end - stint.start)

  var periods = List<Overtime>()
  for index, stint in stints {
    invariant every second: Int {
      periods.count(period => period.start <= second < period.end)
        == Int(is_overtime(rules, stints, index, second))
    }

    (due, rule) = first_limit(rules, stints, index)
    start = max(due, stint.start)
    if start < stint.end { periods.push(Overtime { start, end: stint.end, rule }) }
  }

  periods
}

fn first_limit(rules: Rules, stints: [Stint], index: Size) -> (Int, Rule) {
  require index < stints.size
  proved require in_order(stints)

  claim every second: Int {
    (second >= result.0) == any rule in rules { is_past(rule, stints, index, second) }
  }

  rules.map(rule => (rule.due(stints, index), rule)).min_by(((due, _)) => due)
    else panic("there's at least one rule")
}
