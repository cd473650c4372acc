// Which call each part of a dancer's overtime is charged to.
import ./call_log { CallLog }
import ./hours { Overtime }
import ./timeline { Second, Stint }

// The overtime in all the calls with this title, or outside any call if it's none.
pub data Charge { title: Text?, minutes: Int }

// Shares out the periods of overtime in a dancer's stints, in the order of each call's first.
pub fn by_call(log: CallLog, dancer: Str, stints: [Stint], periods: [Overtime]) -> List<Charge> {
  in_minutes(seconds_by_call(log, stints, log.signed_in_to(dancer), periods))
}

// `signed_in_to` has the call that each stint's sign-in was to.
fn seconds_by_call(
  log: CallLog,
  stints: [Stint],
  signed_in_to: [Text?],
  periods: [Overtime],
) -> Map<Text?, Int> {
  require signed_in_to.size == stints.size

  var seconds = Map<Text?, Int>()
  for period in periods {
    var from = period.start
    while from < period.end {
      (title, until) = stretch_from(log, stints, signed_in_to, from)
      to = min(until, period.end)
      seconds.get_or_insert(title, 0) += to - from
      from = to
    }
  }

  seconds
}

// Returns the call that a second of work belongs to, and when that may next change.
fn stretch_from(
  log: CallLog,
  stints: [Stint],
  signed_in_to: [Text?],
  second: Second,
) -> (Text?, Second) {
  // What's left of a walk is carried into the next stint, but it belongs to the first that has it.
  if stints.find_where(stint => stint.start <= second < stint.walk_end()) is some(index) {
    return (signed_in_to[index], stints[index].walk_end())
  }

  stay = stints.first_where(stint => stint.start <= second < stint.end)
    else panic("overtime is worked in a stint")
  (
    log.running(stay.studio, second),
    min(log.next_change(stay.studio, second) else stay.end, stay.end),
  )
}

// It's the running total that's rounded up, or a minute that two calls share would go to both.
fn in_minutes(seconds: Map<Text?, Int>) -> List<Charge> {
  var charges = List<Charge>(), total = 0
  for title, share in seconds {
    charges.push(Charge { title, minutes: (total + share).ceil_div(60) - total.ceil_div(60) })
    total += share
  }

  charges
}
