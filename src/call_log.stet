// When each call really ran, and which call each sign-in was to. It's worked out from the day's
// entries alone, so the call sheet has no say in it.
import ./entry { Entry }
import ./timeline { Second }

// Entries in the same second take effect in the order that they were made.
data Instant { second: Second, entry_index: Int }

Instant is Ordered

fn end_of(second: Second) -> Instant { Instant { second, entry_index: Int.max_value() } }

// A day that an earlier version saved can have a run that ends before it starts, and covers no
// time.
data Run { title: Text, studio: Text, start: Instant, end: Instant? }

fn Run.covers(self, studio: Str, at: Instant) -> Bool {
  @start <= at and not (@end is some(end) and end <= at) and @studio == studio
}

fn Run.next_change(self, studio: Str, second: Second) -> Second? {
  next = if second < @start.second { @start } else { try @end }
  if second < next.second and @studio == studio { next.second } else { none }
}

// `at` is the last instant of the sign-in's second that the dancer was still in the studio.
data SignIn { studio: Text, at: Instant }

pub type CallLog { runs: List<Run>, sign_ins: Map<Text, List<SignIn>> }

pub fn CallLog.of(entries: [Entry]) -> CallLog {
  CallLog { runs: runs_in(entries), sign_ins: sign_ins_by_dancer(entries) }
}

// A call is ended by the next `c` or `e` to be entered for its studio, as it is on the card.
fn runs_in(entries: [Entry]) -> List<Run> {
  var runs = List<Run>(), next_change = Map<Text, Instant>()
  for entry_index, entry in reverse entries {
    change = entry.call else continue
    at = Instant { second: entry.at.seconds(), entry_index }
    studio = change.slot().studio
    if change is :started(slot) {
      runs.push(Run { title: slot.title, studio, start: at, end: next_change.get(studio) })
    }

    next_change[studio] = at
  }

  runs
}

fn sign_ins_by_dancer(entries: [Entry]) -> Map<Text, List<SignIn>> {
  var by_dancer = Map<Text, List<SignIn>>()
  for entry_index, entry in entries {
    at = end_of(entry.at.seconds())
    for move in entry.moves {
      edit sign_ins = by_dancer.get_or_insert(move.dancer, [])
      if sign_ins.last()?.at == at { sign_ins[sign_ins.size - 1].at.entry_index = entry_index - 1 }
      if move.to is :studio(studio) { sign_ins.push(SignIn { studio, at }) }
    }
  }

  by_dancer
}

// Late entries can make runs overlap, and then the one that started later has taken over.
fn CallLog.title_at(self, studio: Str, at: Instant) -> Text? {
  @runs.filter(run => run.covers(studio, at)).max_by(run => run.start)?.title
}

// Returns the title of the call that was running during this second.
pub fn CallLog.running(self, studio: Str, second: Second) -> Text? {
  @title_at(studio, end_of(second))
}

// Returns the first time after `second` that a call starts or ends in the studio.
pub fn CallLog.next_change(self, studio: Str, second: Second) -> Second? {
  claim if result is some(next) { next > second }
  claim every later: Second {
    if second <= later and not (result is some(next) and next <= later) {
      @running(studio, later) == @running(studio, second)
    }
  }

  @runs.filter_map(run => run.next_change(studio, second)).min()
}

// Returns the title of the call for each of the dancer's sign-ins, and so for each of their stints.
pub fn CallLog.signed_in_to(self, dancer: Str) -> List<Text?> {
  sign_ins = @sign_ins.get(dancer) else return []
  sign_ins.map(sign_in => @title_at(sign_in.studio, sign_in.at))
}
