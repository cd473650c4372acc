// Why a new entry is refused for its time, and why a saved one isn't.
//
// A new entry is refused if a later one is in its way. `check_moves` has the rule for every entry,
// and `check_key` adds those for a key that moves a whole room. They go by the day's entries, since
// a dancer's stints leave out a sign-out from a break.
//
// A saved entry gets neither check, and nor does one that's redone. Earlier versions took entries
// that are refused here, and their days have to open with the same hours. So those only have to fit
// the board, as a plan's moves do: `Board.apply` refuses just an unknown name, or a move that would
// cut into a dancer's stints.
import ./board { Board, CallStart, Move, Place, Refusal }
import ./calls
import ./entry { Entry }
import ./timeline { Second }

// A key that moves a whole room. To end a call is to change to an empty cast.
pub type RoomKey = call_break | resume | change_call(cast: List<Text>)

// Nobody can be moved at a time before their latest sign-in or sign-out.
pub fn check_moves(entries: [Entry], moves: [Move], at: Second) {
  claim fails == any move in moves { is_moved_since(entries, move.dancer, at) }

  moved = moved_since(entries, at)
  if moves.first_where(move => moved.has(move.dancer)) is some(move) {
    fail Refusal.too_early(move.dancer)
  }
}

// Fails with the reason if this key can't be recorded for the studio at that time.
pub fn check_key(board: Board, entries: [Entry], key: RoomKey, studio: Str, at: Second) {
  claim fails
    == ((key is :change_call(_) and later_call(entries, studio, at) is not none)
      or skips_anyone(board, entries, key, studio, at)
      or any dancer in key.dancers(board, studio) { is_moved_since(entries, dancer, at) })

  moved = moved_since(entries, at)
  skipped = first_skipped(board, entries, moved, key, studio, at)

  // The board can't tell a forgotten call from a correction of the one that's running.
  if key is :change_call(_) and later_call(entries, studio, at) is some(call) {
    fail Refusal.before_call(call, skipped)
  }

  // The key can't leave out anyone who was there then.
  if skipped is some(dancer) { fail Refusal.too_early(dancer) }

  // Nor can it move anyone at a time before their latest, as `check_moves` would find.
  if not moved.is_empty()
      and key.dancers(board, studio).first_where(name => moved.has(name)) is some(dancer) {
    fail Refusal.too_early(dancer)
  }
}

// An entry for that very second comes before a new one, so it doesn't count.
pub spec fn is_moved_since(entries: [Entry], dancer: Str, at: Second) -> Bool {
  any entry in entries {
    entry.at.seconds() > at and any move in entry.moves { move.dancer == dancer }
  }
}

fn moved_since(entries: [Entry], at: Second) -> Set<Text> {
  claim every dancer: Text { result.has(dancer) == is_moved_since(entries, dancer, at) }

  var dancers = Set<Text>()
  for entry in entries {
    if entry.at.seconds() <= at { continue }
    for move in entry.moves { dancers.add(move.dancer) }
  }

  dancers
}

// Where the entries up to and including the second `at` have the dancer.
pub spec fn place_at(entries: [Entry], dancer: Str, at: Second) -> Place {
  latest = entries.last() else return :out
  if latest.at.seconds() <= at
      and latest.moves.last_where(move => move.dancer == dancer) is some(move) {
    move.to
  } else {
    place_at(entries[..entries.size - 1], dancer, at)
  }
}

// A dancer who hadn't signed in by then isn't listed.
fn places_at(entries: [Entry], at: Second) -> Map<Text, Place> {
  claim every dancer: Text {
    (result.get(dancer) else :out) == place_at(entries, dancer, at)
  }

  var places = Map<Text, Place>()
  for index, entry in entries {
    invariant every dancer: Text {
      (places.get(dancer) else :out) == place_at(entries[..index], dancer, at)
    }

    if entry.at.seconds() > at { continue }
    for made, move in entry.moves {
      invariant every dancer: Text {
        (places.get(dancer) else :out)
          == (entry.moves[..made].last_where(other => other.dancer == dancer)?.to
            else place_at(entries[..index], dancer, at))
      }

      places[move.dancer] = move.to
    }
  }

  places
}

// Whether the key is meant to move a dancer from this place in the studio, or on a break from it.
// One of the cast who's in the room now keeps that sign-in, however late it was.
fn RoomKey.is_for(self, board: Board, studio: Str, dancer: Str, place: Place) -> Bool {
  (is_in_room, is_on_break) = (place == :studio(studio), place == :break_from(studio))
  match self {
    :call_break => is_in_room
    :resume => is_on_break
    :change_call(cast) if cast.has(dancer) =>
      is_on_break and not board.timeline(dancer).is_in(studio)
    :change_call(_) => is_in_room or is_on_break
  }
}

spec fn is_skipped(
  board: Board,
  entries: [Entry],
  key: RoomKey,
  studio: Str,
  dancer: Str,
  at: Second,
) -> Bool {
  board.timelines.has(dancer)
    and is_moved_since(entries, dancer, at)
    and key.is_for(board, studio, dancer, place_at(entries, dancer, at))
}

pub spec fn skips_anyone(
  board: Board,
  entries: [Entry],
  key: RoomKey,
  studio: Str,
  at: Second,
) -> Bool {
  any dancer, _ in board.timelines { is_skipped(board, entries, key, studio, dancer, at) }
}

// Returns the first dancer whom the key would have moved then, but who has been moved since.
fn first_skipped(
  board: Board,
  entries: [Entry],
  moved: Set<Text>,
  key: RoomKey,
  studio: Str,
  at: Second,
) -> Text? {
  proved require every dancer: Text { moved.has(dancer) == is_moved_since(entries, dancer, at) }

  claim (result is not none) == skips_anyone(board, entries, key, studio, at)
  claim if result is some(dancer) { is_skipped(board, entries, key, studio, dancer, at) }

  if moved.is_empty() { return none }  // Most keys aren't late, and needn't go through every move.

  places = places_at(entries, at)
  board.timelines.keys().first_where(dancer => {
    moved.has(dancer) and key.is_for(board, studio, dancer, places.get(dancer) else :out)
  })
}

// Whom the key moves on the board as it stands.
fn RoomKey.dancers(self, board: Board, studio: Str) -> List<Text> {
  match self {
    :call_break => board.dancers_in(studio)
    :resume => board.dancers_on_break(studio)
    :change_call(cast) => calls.moves_for_cast(board, studio, cast).map(move => move.dancer)
  }
}

// Returns the start of the call on the studio's card, if that's after `at`.
pub fn later_call(entries: [Entry], studio: Str, at: Second) -> CallStart? {
  latest = try entries.last_where(entry => entry.changes_call_in(studio))
  some(:started(slot)) = latest.call else return none
  if latest.at.seconds() > at { CallStart { slot, at: latest.at.seconds() } } else { none }
}
