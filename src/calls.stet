// Whom it moves to start or end a call. Nothing here changes the board.
import ./board { Board, Move }

// Returns the sign-ins and sign-outs that leave just these dancers in the studio, and nobody on a
// break from it.
pub fn moves_for_cast(board: Board, studio: Str, cast: [Text]) -> List<Move> {
  board.timelines.keys().filter_map(dancer => move_for(board, studio, dancer, cast.has(dancer)))
}

fn move_for(board: Board, studio: Str, dancer: Str, is_cast: Bool) -> Move? {
  is_there = board.timeline(dancer).is_in(studio)
  if is_cast {
    return if is_there { none } else { Move { dancer, to: :studio(studio) } }
  }

  if is_there or board.on_break_from.get(dancer) == studio {
    Move { dancer, to: :out }
  } else {
    none
  }
}
