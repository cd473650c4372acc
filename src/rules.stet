// A company's rest and overtime rules, and when a dancer reaches each one's limit.
import json { Json }
import ./timeline { Second, Stint, in_order }

// A board covers one day, so no length of time in its rules is longer than that.
pub type Minutes = Int where 0 <= it <= 24 * 60
pub type PositiveMinutes = Int where 1 <= it <= 24 * 60

pub type Rule =
  | rest(RestRule)         // limits the time since the last full break
  | daily_work(DailyRule)  // limits the time worked in the day
  | daily_span(DailyRule)  // limits the time since the day's first sign-in

pub data RestRule { name: Text, limit_minutes: PositiveMinutes, break_minutes: PositiveMinutes }
pub data DailyRule { name: Text, limit_minutes: PositiveMinutes }

pub Rule is Json { tag = :member("kind") }

pub fn Rule.title(self) -> Str {
  match self {
    :rest(rule) => rule.name
    :daily_work(rule) | :daily_span(rule) => rule.name
  }
}

pub fn Rule.break_minutes(self) -> Minutes {
  if self is :rest(rest) { rest.break_minutes } else { 0 }
}

// Sorts limits with the earliest first, and then the one that needs the longest break.
pub fn Rule.order(self, limit_at: Int) -> (Int, Int) { (limit_at, -@break_minutes()) }

// Says what each rule means: whether a dancer who's still in the stint at `index` during `second`
// is working past its limit.
pub spec fn is_past(rule: Rule, stints: [Stint], index: Int, second: Int) -> Bool {
  match rule {
    :rest(rest) => every fresh in 0..index + 1 {
      // A break is one gap. Gaps are never added together.
      if fresh == 0 or stints[fresh].start - stints[fresh - 1].end >= rest.break_minutes * 60 {
        second - stints[fresh].start >= rest.limit_minutes * 60
      }
    }
    :daily_work(daily) => stints[..index].sum(stint => stint.end - stint.start)
        + (second - stints[index].start)
      >= daily.limit_minutes * 60
    :daily_span(daily) => second - stints[0].start >= daily.limit_minutes * 60
  }
}

// Returns when a dancer who stays in the stint at `index` reaches this rule's limit. It's before
// the stint if they were past the limit already.
pub fn Rule.due(self, stints: [Stint], index: Size) -> Int {
  require index < stints.size
  proved require in_order(stints)

  claim every second: Int { (second >= result) == is_past(self, stints, index, second) }

  match self {
    :rest(rest) => rest.last_break_end(stints, index) + rest.limit_minutes * 60
    :daily_work(daily) => {
      worked = stints[..index].sum(stint => stint.end - stint.start)
      stints[index].start + daily.limit_minutes * 60 - worked
    }
    :daily_span(daily) => stints[0].start + daily.limit_minutes * 60
  }
}

// Whether the limit that applies to the stint at `index` had been passed by `second`. A day's work
// stops growing between stints, so its limit may have been passed in an earlier one.
pub spec fn was_passed_by(rule: Rule, stints: [Stint], index: Int, second: Int) -> Bool {
  is_past(rule, stints, index, second)
    or (rule is :daily_work(_) and any earlier in 0..index {
      is_past(rule, stints, earlier, min(second, stints[earlier].end - 1))
    })
}

// Like `due`, but a limit that was passed before this stint keeps the time when that happened.
pub fn Rule.passed_at(self, stints: [Stint], index: Size) -> Int {
  require index < stints.size
  proved require in_order(stints)

  claim every second: Int {
    (second >= result) == was_passed_by(self, stints, index, second)
  }

  claim every second: Int {
    if second >= stints[index].start { (second >= result) == is_past(self, stints, index, second) }
  }

  :daily_work(daily) = self else return @due(stints, index)
  var seconds_left = daily.limit_minutes * 60, current = 0
  while current < index and stints[current].end - stints[current].start <= seconds_left {
    invariant 0 <= current <= index and seconds_left >= 0
    invariant seconds_left
      == daily.limit_minutes * 60 - stints[..current].sum(stint => stint.end - stint.start)

    seconds_left -= stints[current].end - stints[current].start
    current += 1
  }

  // Rests only add up, so no later stint puts the limit any earlier.
  prove every later in current..=index {
    idle_before(stints, current) <= idle_before(stints, later)
  }

  stints[current].start + seconds_left
}

spec fn idle_before(stints: [Stint], index: Int) -> Int {
  stints[index].start - stints[0].start - stints[..index].sum(stint => stint.end - stint.start)
}

// Returns when the dancer last came back from a full break, or else when their day began.
fn RestRule.last_break_end(self, stints: [Stint], index: Size) -> Second {
  require index < stints.size

  var fresh = index
  while fresh > 0 and stints[fresh].start - stints[fresh - 1].end < @break_minutes * 60 {
    fresh -= 1
  }

  stints[fresh].start
}

// However many pauses a dancer takes, they put off no break if each one is short.
pub proof fn short_pauses_never_add_up(rest: RestRule, stints: List<Stint>, from: Size, to: Size) {
  require in_order(stints), from <= to < stints.size
  require every i in from..to {
    stints[i + 1].start - stints[i].end < rest.break_minutes * 60
  }

  claim Rule.rest(rest).due(stints, to) == Rule.rest(rest).due(stints, from)
}
