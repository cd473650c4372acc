// Which call each part of a dancer's overtime is charged to.
import ./call_log { CallLog }
import ./hours { Overtime, rounds_up_to }
import ./timeline { Second, Stint, in_order }

// The overtime in all the calls with this title, or outside any call if it's none.
pub data Charge { title: Text?, minutes: Int }

// A second of a walk belongs to the call that it led to, and any other to the one in the studio.
spec fn call_of(log: CallLog, stints: [Stint], signed_in_to: [Text?], second: Int) -> Text? {
  if stints.find_where(stint => stint.start <= second < stint.start + stint.walk_seconds)
      is some(index) {
    return try signed_in_to.get(index)
  }

  stay = try stints.first_where(stint => stint.start <= second < stint.end)
  log.running(stay.studio, second)
}

spec fn seconds_in(
  title: Text?,
  log: CallLog,
  stints: [Stint],
  signed_in_to: [Text?],
  periods: [Overtime],
) -> Int {
  periods.sum(
    period => range_list(period.start, period.end)
      .count(second => call_of(log, stints, signed_in_to, second) == title)
  )
}

// Shares out the periods of overtime in a dancer's stints, in the order of each call's first.
pub fn by_call(log: CallLog, dancer: Str, stints: [Stint], periods: [Overtime]) -> List<Charge> {
  proved require in_order(stints)

  // No minute is lost, or charged twice.
  claim rounds_up_to(
    periods.sum(period => period.end - period.start),
    result.sum(charge => charge.minutes),
  )

  // A title is listed once if it has any overtime, and is charged that to within a minute.
  claim every title: Text? {
    result.count(charge => charge.title == title)
      == Int(seconds_in(title, log, stints, log.signed_in_to(dancer), periods) > 0)
  }

  claim every charge in result {
    -60
      < charge.minutes * 60
        - seconds_in(charge.title, log, stints, log.signed_in_to(dancer), periods)
      < 60
  }

  in_minutes(seconds_by_call(log, stints, log.signed_in_to(dancer), periods))
}

// `signed_in_to` has the call that each stint's sign-in was to.
fn seconds_by_call(
  log: CallLog,
  stints: [Stint],
  signed_in_to: [Text?],
  periods: [Overtime],
) -> Map<Text?, Int> {
  require signed_in_to.size == stints.size
  proved require in_order(stints)

  claim result.values().sum() == periods.sum(period => period.end - period.start)
  claim every _, share in result { share > 0 }
  claim every title: Text? {
    (result.get(title) else 0) == seconds_in(title, log, stints, signed_in_to, periods)
  }

  var seconds = Map<Text?, Int>()
  for index, period in periods {
    invariant seconds.values().sum() == periods[..index].sum(done => done.end - done.start)
    invariant every title: Text? {
      (seconds.get(title) else 0) == seconds_in(title, log, stints, signed_in_to, periods[..index])
    }

    spec before = seconds
    var from = period.start
    while from < period.end {
      invariant period.start <= from <= period.end
      invariant seconds.values().sum() == before.values().sum() + from - period.start
      invariant every title: Text? {
        (seconds.get(title) else 0)
          == (before.get(title) else 0) + range_list(period.start, from)
            .count(second => call_of(log, stints, signed_in_to, second) == title)
      }

      (title, until) = stretch_from(log, stints, signed_in_to, from)
      to = min(until, period.end)
      seconds.get_or_insert(title, 0) += to - from
      from = to
    }
  }

  seconds
}

// Returns the call that a second of work belongs to, and when that may next change.
fn stretch_from(
  log: CallLog,
  stints: [Stint],
  signed_in_to: [Text?],
  second: Second,
) -> (Text?, Second) {
  proved require in_order(stints)

  claim result.1 > second
  claim every later in second..result.1 { call_of(log, stints, signed_in_to, later) == result.0 }

  // What's left of a walk is carried into the next stint, but it belongs to the first that has it.
  if stints.find_where(stint => stint.start <= second < stint.walk_end()) is some(index) {
    return (signed_in_to[index], stints[index].walk_end())
  }

  stay = stints.first_where(stint => stint.start <= second < stint.end)
    else panic("overtime is worked in a stint")
  (
    log.running(stay.studio, second),
    min(log.next_change(stay.studio, second) else stay.end, stay.end),
  )
}

// It's the running total that's rounded up, or a minute that two calls share would go to both.
fn in_minutes(seconds: Map<Text?, Int>) -> List<Charge> {
  claim rounds_up_to(seconds.values().sum(), result.sum(charge => charge.minutes))
  claim result.map(charge => charge.title) == seconds.keys()
  claim every charge in result {
    seconds.get(charge.title) is some(share) and -60 < charge.minutes * 60 - share < 60
  }

  var charges = List<Charge>(), total = 0
  for title, share in seconds {
    invariant total + _rest.entry_list().sum(entry => entry.value) == seconds.values().sum()
    invariant rounds_up_to(total, charges.sum(charge => charge.minutes))

    charges.push(Charge { title, minutes: (total + share).ceil_div(60) - total.ceil_div(60) })
    total += share
  }

  charges
}
