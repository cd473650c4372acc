// When a dancer or a room that has stopped can start again.
import ./board { Board }
import ./rules { Rule }
import ./timeline { Second }

// A sign-in before the second `until` would cut this rule's break short.
pub data OwedRest { until: Int, dancer: Text, rule: Rule }

// Returns what a dancer who's signed out needs before they join this studio, allowing for the walk.
// That's the company's shortest break, or a longer one if it would be due as they arrive.
pub fn owed_to_dancer(board: Board, dancer: Str, studio: Str, now: Second) -> OwedRest? {
  timeline = board.timeline(dancer)
  if timeline.is_signed_in { return none }
  stints = timeline.stints
  last = try stints.last()
  walk = timeline.walk_left + board.company.minutes_between(last.studio, studio) * 60
  rest_rules = board.company.rules.filter(rule => rule is :rest(_))

  var owed: OwedRest? = none
  for index, rule in rest_rules.sorted_by(rule => rule.break_minutes()) {
    arrival = owed?.until else now
    until = last.end + rule.break_minutes() * 60 + walk
    is_needed = index == 0 or rule.due(stints, stints.size - 1) <= arrival
    if is_needed and until > arrival { owed = OwedRest { until, dancer, rule } }
  }

  owed
}

// Returns the last rest to end, among these dancers'.
pub fn owed_to_group(board: Board, dancers: [Text], studio: Str, now: Second) -> OwedRest? {
  dancers
    .filter_map(dancer => owed_to_dancer(board, dancer, studio, now))
    .max_by(owed => owed.until)
}

pub fn owed_to_room(board: Board, studio: Str, now: Second) -> OwedRest? {
  owed_to_group(board, board.dancers_on_break(studio), studio, now)
}
