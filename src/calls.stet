// Whom it moves to start or end a call. Nothing here changes the board.
import ./board { Board, Move, are_for_different_dancers }
import ./timeline { Second }

// The move is a plain sign-in of someone in the cast who isn't there yet, or a sign-out of anyone
// else who's in the room or on a break from it.
pub spec fn is_called_for(board: Board, studio: Str, cast: [Text], move: Move) -> Bool {
  timeline = board.timelines.get(move.dancer) else return false
  not move.is_sent_for
    and if cast.has(move.dancer) {
      move.to == :studio(studio) and not timeline.is_in(studio)
    } else {
      move.to is :out and (timeline.is_in(studio) or board.on_break_from.get(move.dancer) == studio)
    }
}

// Returns the sign-ins and sign-outs that leave just these dancers in the studio, and nobody on a
// break from it.
pub fn moves_for_cast(board: Board, studio: Str, cast: [Text]) -> List<Move> {
  claim are_for_different_dancers(result)
  claim every move: Move { result.has(move) == is_called_for(board, studio, cast, move) }

  board.timelines.keys().filter_map(dancer => move_for(board, studio, dancer, cast.has(dancer)))
}

fn move_for(board: Board, studio: Str, dancer: Str, is_cast: Bool) -> Move? {
  is_there = board.timeline(dancer).is_in(studio)
  if is_cast {
    return if is_there { none } else { Move { dancer, to: :studio(studio) } }
  }

  if is_there or board.on_break_from.get(dancer) == studio {
    Move { dancer, to: :out }
  } else {
    none
  }
}

// The room is left with just its cast, and nobody else on the board is touched.
pub proof fn only_the_cast_is_left(board: Board, studio: Text, cast: List<Text>, at: Second) {
  claim if moves_for_cast(board, studio, cast) returns moves
      and board.after(moves, at) returns changed {
    every dancer, timeline in board.timelines {
      if cast.has(dancer) {
        changed.shows(Move { dancer, to: :studio(studio) })
          and if timeline.is_in(studio) { changed.agrees_on(dancer, board) }
      } else if timeline.is_in(studio) or board.on_break_from.get(dancer) == studio {
        changed.shows(Move { dancer, to: :out })
      } else {
        changed.agrees_on(dancer, board)
      }
    }
  }
}

// Each dancer has just the day that they would if theirs were the only move.
pub proof fn moves_together_are_as_if_alone(
  board: Board,
  moves: List<Move>,
  move: Move,
  at: Second,
) {
  require are_for_different_dancers(moves), moves.has(move)

  claim if board.after(moves, at) returns together {
    if board.after([move], at) returns alone { together.agrees_on(move.dancer, alone) }
  }
}
