// The day's entries. They're what is saved, and the board is worked out from them.
import json { Json }
import time { Date }
import ./board { Board, CallChange, Move }
import ./company { Company }
import ./entry { Entry }
import ./late_entries { RoomKey }
import ./timeline { Second }

pub type Day {
  pub readonly date: Date,
  pub readonly board: Board,
  pub readonly entries: List<Entry> = [],
  undone: List<Entry> = [],
}
  // The board is always just what the entries make of an empty one.
  claim comes_of(@board, @entries)
  // All that's been undone can be redone.
  claim board_from(@board.company, @entries + @undone.reversed()) is not none

spec fn comes_of(board: Board, entries: [Entry]) -> Bool {
  board_from(board.company, entries) is some(expected) and identical(expected, board)
}

// The board that comes of these entries, or none if one is refused.
spec fn board_from(company: Company, entries: [Entry]) -> Board? {
  latest = entries.last() else return empty_board(company)
  with_entry(try board_from(company, entries[..entries.size - 1]), latest)
}

// A recursive spec can call code that allocates only through a function with an optional result.
fn empty_board(company: Company) -> Board? { Board.new(company) }

fn with_entry(board: Board, entry: Entry) -> Board? {
  var changed = copy board
  entry.apply_to(edit changed) catch _ { return none }
  changed
}

data SavedDay { entries: List<Entry> }
SavedDay is Json { is_saved = true }

pub fn Day.new(take company: Company, date: Date) -> Day { Day { date, board: Board.new(company) } }

pub fn Day.parse(take company: Company, date: Date, contents: [u8]) -> Day {
  entries = json.decode_saved<SavedDay>(contents).entries
  Day { date, board: replay(company, entries), entries }
}

pub fn Day.to_json(self) -> Text {
  json.pretty(json.encode(SavedDay { entries: @entries })) + "\n"
}

// The board can make the move, and no entry with a later time has moved that dancer.
pub spec fn Day.can_record(self, move: Move, at: Second) -> Bool {
  @board.can_apply(move, at) and not late_entries.is_moved_since(@entries, move.dancer, at)
}

pub fn Day.check_key(self, key: RoomKey, studio: Str, at: Second) {
  late_entries.check_key(@board, @entries, key, studio, at)
}

// Makes all of the moves and any change of call, or none of them.
pub fn Day.record(edit self, take moves: List<Move>, at: Second, take call: CallChange? = none) {
  claim if fails { identical(self, old self) }
  claim succeeds
    == ((every move in moves { (old self).can_record(move, at) })
      and if call is some(change) { (old @board).company.studios.has(change.slot().studio) })

  claim if call is none and (old @board).after(moves, at) returns moved {
    if every move in moves { (old self).can_record(move, at) } {
      succeeds and identical(@board, moved)
    }
  }

  // A change of call adds nothing to what the moves do.
  claim if succeeds and (old @board).after(moves, at) returns moved {
    identical(@board.timelines, moved.timelines)
      and identical(@board.on_break_from, moved.on_break_from)
  }

  claim if succeeds and call is some(change) {
    @board.running.get(change.slot().studio) == if change is :started(slot) { slot } else { none }
  }

  // A call runs on through any other entry.
  claim every studio: Text {
    (call is some(change) and change.slot().studio == studio)
      or @board.running.get(studio) == (old @board).running.get(studio)
  }

  claim if succeeds {
    @entries == old @entries + [Entry { at: Moment.from_seconds(at), moves, call }]
      and @undone.is_empty()
  }

  late_entries.check_moves(@entries, moves, at)
  entry = Entry { at: Moment.from_seconds(at), moves, call }
  var changed = copy @board
  entry.apply_to(edit changed)
  @board = changed
  @entries.push(entry)
  @undone.clear()
}

// Takes back the latest entry, and returns it.
pub fn Day.undo(edit self) -> Entry? {
  claim result == (old @entries).last() and @board.company == old @board.company
  claim if result is some(entry) {
    old @entries == @entries + [entry] and @undone == old @undone + [entry]
  } else {
    identical(self, old self)
  }

  claim replay never failed

  entry = try @entries.pop()
  @board = replay(@board.company, @entries) catch _ { panic("these entries were accepted before") }
  @undone.push(entry)
  entry
}

pub fn Day.redo(edit self) -> Entry? {
  claim result == (old @undone).last() and @board.company == old @board.company
  claim if result is some(entry) {
    @entries == old @entries + [entry] and old @undone == @undone + [entry]
  } else {
    identical(self, old self)
  }

  claim replay never failed

  spec whole = @entries + @undone.reversed()
  entry = try @undone.pop()
  @entries.push(entry)
  proof earlier_entries_are_accepted(@board.company, whole, @entries.size)
  @board = replay(@board.company, @entries) catch _ { panic("these entries were accepted before") }
  entry
}

fn replay(take company: Company, entries: [Entry]) -> Board {
  spec given = old company
  claim if succeeds { result.company == given and comes_of(result, entries) }
  claim if fails { board_from(given, entries) is none }

  var board = Board.new(company)
  for index, entry in entries {
    invariant board.company == given and comes_of(board, entries[..index])

    entry.apply_to(edit board)
  }

  board
}

// A day that's saved can be opened again, with the same entries and the same board.
pub proof fn reopens_as_it_was(day: Day) {
  claim if day.to_json() returns saved {
    if Day.parse(day.board.company, day.date, saved) returns reopened {
      reopened.entries == day.entries and identical(reopened.board, day.board)
    }
  }

  claim if day.to_json() returns saved {
    not (Day.parse(day.board.company, day.date, saved) fails _)
  }
}

proof fn earlier_entries_are_accepted(company: Company, entries: [Entry], count: Int) {
  require 0 <= count <= entries.size, board_from(company, entries) is not none

  claim board_from(company, entries[..count]) is not none

  if count < entries.size {
    earlier_entries_are_accepted(company, entries[..entries.size - 1], count)
  }
}

// An undo puts the entries back as they were, and so it puts the board back too.
pub proof fn entries_decide_the_board(one: Day, other: Day) {
  require one.board.company == other.board.company, one.entries == other.entries

  claim identical(one.board, other.board)
}

// Anyone who hasn't been moved since a time is still where they were then.
pub proof fn unmoved_dancers_stay(day: Day, at: Second) {
  claim every dancer, _ in day.board.timelines {
    late_entries.is_moved_since(day.entries, dancer, at)
      or day.board.shows(Move { dancer, to: late_entries.place_at(day.entries, dancer, at) })
  } by {
    unmoved_dancer_stays(day.board.company, day.entries, dancer, at)
  }
}

proof fn unmoved_dancer_stays(company: Company, entries: [Entry], dancer: Text, at: Second) {
  claim if board_from(company, entries) is some(board) and board.timelines.has(dancer) {
    late_entries.is_moved_since(entries, dancer, at)
      or board.shows(Move { dancer, to: late_entries.place_at(entries, dancer, at) })
  }

  if entries.size > 0 {
    unmoved_dancer_stays(company, entries[..entries.size - 1], dancer, at)
  }
}
