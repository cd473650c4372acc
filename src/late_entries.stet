// What stands in the way of an entry that's dated before others. It goes by the day's entries,
// since a dancer's stints leave out a sign-out from a break.
import ./board { Board, Move, Place, Refusal }
import ./entry { Entry }
import ./timeline { Second }

// An entry for that very second comes before a new one, so it doesn't count.
pub spec fn is_moved_since(entries: [Entry], dancer: Str, at: Second) -> Bool {
  any entry in entries {
    entry.at.seconds() > at and any move in entry.moves { move.dancer == dancer }
  }
}

fn moved_since(entries: [Entry], at: Second) -> Set<Text> {
  claim every dancer: Text { result.has(dancer) == is_moved_since(entries, dancer, at) }

  var dancers = Set<Text>()
  for entry in entries {
    if entry.at.seconds() <= at { continue }
    for move in entry.moves { dancers.add(move.dancer) }
  }

  dancers
}

// Refuses a move that's dated before that dancer's latest.
pub fn check_order(entries: [Entry], moves: [Move], at: Second) {
  claim fails == any move in moves { is_moved_since(entries, move.dancer, at) }

  moved = moved_since(entries, at)
  if moves.first_where(move => moved.has(move.dancer)) is some(move) {
    fail Refusal.too_early(move.dancer)
  }
}

// Where the entries up to and including the second `at` have the dancer.
pub spec fn place_at(entries: [Entry], dancer: Str, at: Second) -> Place {
  latest = entries.last() else return :out
  if latest.at.seconds() <= at
      and latest.moves.last_where(move => move.dancer == dancer) is some(move) {
    move.to
  } else {
    place_at(entries[..entries.size - 1], dancer, at)
  }
}

// A dancer who hadn't signed in by then isn't listed.
fn places_at(entries: [Entry], at: Second) -> Map<Text, Place> {
  claim every dancer: Text {
    (result.get(dancer) else :out) == place_at(entries, dancer, at)
  }

  var places = Map<Text, Place>()
  for index, entry in entries {
    invariant every dancer: Text {
      (places.get(dancer) else :out) == place_at(entries[..index], dancer, at)
    }

    if entry.at.seconds() > at { continue }
    for made, move in entry.moves {
      invariant every dancer: Text {
        (places.get(dancer) else :out)
          == (entry.moves[..made].last_where(other => other.dancer == dancer)?.to
            else place_at(entries[..index], dancer, at))
      }

      places[move.dancer] = move.to
    }
  }

  places
}

// A key that moves a whole room. To end a call is to change to an empty cast.
pub type RoomKey = call_break | resume | change_call(cast: List<Text>)

// Whether the key is meant to move a dancer from this place in the studio, or on a break from it.
// One of the cast who's in the room now keeps that sign-in, however late it was.
fn RoomKey.is_for(self, board: Board, studio: Str, dancer: Str, place: Place) -> Bool {
  (is_in_room, is_on_break) = (place == :studio(studio), place == :break_from(studio))
  match self {
    :call_break => is_in_room
    :resume => is_on_break
    :change_call(cast) if cast.has(dancer) =>
      is_on_break and not board.timeline(dancer).is_in(studio)
    :change_call(_) => is_in_room or is_on_break
  }
}

spec fn is_skipped(
  board: Board,
  entries: [Entry],
  key: RoomKey,
  studio: Str,
  dancer: Str,
  at: Second,
) -> Bool {
  board.timelines.has(dancer)
    and is_moved_since(entries, dancer, at)
    and key.is_for(board, studio, dancer, place_at(entries, dancer, at))
}

pub spec fn skips_anyone(
  board: Board,
  entries: [Entry],
  key: RoomKey,
  studio: Str,
  at: Second,
) -> Bool {
  any dancer, _ in board.timelines { is_skipped(board, entries, key, studio, dancer, at) }
}

// Returns the first dancer whom the key would have moved then, but who has been moved since.
pub fn first_skipped(
  board: Board,
  entries: [Entry],
  key: RoomKey,
  studio: Str,
  at: Second,
) -> Text? {
  claim (result is not none) == skips_anyone(board, entries, key, studio, at)
  claim if result is some(dancer) { is_skipped(board, entries, key, studio, dancer, at) }

  moved = moved_since(entries, at)
  if moved.is_empty() { return none }  // Most keys aren't late, and needn't go through every move.

  places = places_at(entries, at)
  board.timelines.keys().first_where(dancer => {
    moved.has(dancer) and key.is_for(board, studio, dancer, places.get(dancer) else :out)
  })
}

// Returns the title of the call on the studio's card and when it was started, if that's after `at`.
pub fn later_call(entries: [Entry], studio: Str, at: Second) -> (Text, Second)? {
  latest = try entries.last_where(entry => entry.changes_call_in(studio))
  some(:started(slot)) = latest.call else return none
  if latest.at.seconds() > at { (slot.title, latest.at.seconds()) } else { none }
}
