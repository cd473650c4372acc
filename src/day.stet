// The day's sign-in sheet. It's what is saved, and the board is worked out from it.
import json { Json }
import time { Date }
import ./board { Board, Move }
import ./company { Company }
import ./timeline { Second }

// The moves that one key made, such as all of a room going on a break.
pub data Entry { at: Moment, moves: List<Move> }

pub type Day {
  pub readonly date: Date,
  pub readonly board: Board,
  pub readonly entries: List<Entry> = [],
  undone: List<Entry> = [],
}

data SavedDay { entries: List<Entry> }
SavedDay is Json { is_saved = true }

pub fn Day.new(take company: Company, date: Date) -> Day { Day { date, board: Board.new(company) } }

pub fn Day.parse(take company: Company, date: Date, contents: [u8]) -> Day {
  entries = json.decode_saved<SavedDay>(contents).entries
  Day { date, board: replay(company, entries), entries }
}

pub fn Day.to_json(self) -> Text {
  json.pretty(json.encode(SavedDay { entries: @entries })) + "\n"
}

// Makes all of the moves, or none of them.
pub fn Day.record(edit self, take moves: List<Move>, at: Second) {
  claim if fails { identical(self, old self) }

  @board = @board.after(moves, at)
  @entries.push(Entry { at: Moment.from_seconds(at), moves })
  @undone.clear()
}

// Takes back the latest entry, and returns it.
pub fn Day.undo(edit self) -> Entry? {
  entry = try @entries.pop()
  @board = replay(@board.company, @entries) catch _ { panic("these entries were accepted before") }
  @undone.push(entry)
  entry
}

pub fn Day.redo(edit self) -> Entry? {
  entry = try @undone.pop()
  @entries.push(entry)
  @board = replay(@board.company, @entries) catch _ { panic("these entries were accepted before") }
  entry
}

fn replay(take company: Company, entries: [Entry]) -> Board {
  var board = Board.new(company)
  for entry in entries {
    for move in entry.moves { board.apply(move, entry.at.seconds()) }
  }

  board
}
