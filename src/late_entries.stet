// What stands in the way of an entry that's dated before others. It goes by the day's entries,
// since a dancer's stints leave out a sign-out from a break.
import ./board { Move, Refusal }
import ./day { Entry }
import ./timeline { Second }

// An entry for that very second comes before a new one, so it doesn't count.
pub spec fn is_moved_since(entries: [Entry], dancer: Str, at: Second) -> Bool {
  any entry in entries {
    entry.at.seconds() > at and any move in entry.moves { move.dancer == dancer }
  }
}

fn moved_since(entries: [Entry], at: Second) -> Set<Text> {
  claim every dancer: Text { result.has(dancer) == is_moved_since(entries, dancer, at) }

  var dancers = Set<Text>()
  for entry in entries {
    if entry.at.seconds() <= at { continue }
    for move in entry.moves { dancers.add(move.dancer) }
  }

  dancers
}

// Refuses a move that's dated before that dancer's latest.
pub fn check_order(entries: [Entry], moves: [Move], at: Second) {
  claim fails == any move in moves { is_moved_since(entries, move.dancer, at) }

  moved = moved_since(entries, at)
  if moves.first_where(move => moved.has(move.dancer)) is some(move) {
    fail Refusal.too_early(move.dancer)
  }
}
