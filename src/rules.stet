// A company's rest and overtime rules.
import json { Json }

// A board covers one day, so no length of time in its rules is longer than that.
pub type Minutes = Int where 0 <= it <= 24 * 60
pub type PositiveMinutes = Int where 1 <= it <= 24 * 60

pub type Rule =
  | rest(RestRule)         // limits the time since the last full break
  | daily_work(DailyRule)  // limits the time worked in the day
  | daily_span(DailyRule)  // limits the time since the day's first sign-in

pub data RestRule { name: Text, limit_minutes: PositiveMinutes, break_minutes: PositiveMinutes }
pub data DailyRule { name: Text, limit_minutes: PositiveMinutes }

pub Rule is Json { tag = :member("kind") }

pub fn Rule.title(self) -> Str {
  match self {
    :rest(rule) => rule.name
    :daily_work(rule) | :daily_span(rule) => rule.name
  }
}
