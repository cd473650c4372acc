// One change to the day, as it's recorded and saved.
import ./board { Board, CallChange, Move }

// The moves that one key made, such as all of a room going on a break, and any call that it started
// or ended.
pub data Entry { at: Moment, moves: List<Move>, call: CallChange? = none }

pub fn Entry.changes_call_in(self, studio: Str) -> Bool {
  @call is some(change) and change.slot().studio == studio
}

pub fn Entry.apply_to(self, edit board: Board) {
  board.apply_all(@moves, @at.seconds())
  if @call is some(change) { board.change_call(change) }
}
