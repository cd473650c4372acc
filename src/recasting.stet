// The changes of cast that would keep a room going. Nothing here changes the board.
import ./board { Board, Limit, Move }
import ./rules { Rule, is_past }
import ./timeline { Second, Timeline }

// Who leaves the room, and who takes their place, if anyone does.
pub data Choice { dancers: List<Text>, understudy: Text? = none }

// A change of cast, with the countdown and the next break that the room would then have.
pub data Recast { choice: Choice, moves: List<Move>, countdown: Limit?, next_break: Limit? }

fn Recast.of(changed: Board, studio: Str, take choice: Choice, take moves: List<Move>) -> Recast {
  Recast {
    choice,
    moves,
    countdown: changed.countdown(studio),
    next_break: changed.next_break(studio),
  }
}

// The board that the moves lead to has the limits that were shown and the cast that was named,
// and they move nobody else. An understudy is sent for.
spec fn Recast.is_true_of(self, changed: Board, studio: Str) -> Bool {
  changed.countdown(studio) == @countdown
    and changed.next_break(studio) == @next_break
    and (every dancer in @choice.dancers { changed.shows(Move { dancer, to: :out }) })
    and every move in @moves {
      @choice.dancers.has(move.dancer) or move.dancer == @choice.understudy
    }
    and if @choice.understudy is some(understudy) {
      changed.shows(Move { dancer: understudy, to: :studio(studio) })
        and every move in @moves { move.dancer != understudy or move.is_sent_for }
    }
}

// The board takes the moves of each offer, and the offer is true of what comes of them.
spec fn are_as_shown(offers: [Recast], board: Board, studio: Str, now: Second) -> Bool {
  every offer in offers {
    board.after(offer.moves, now) returns changed and offer.is_true_of(changed, studio)
  }
}

spec fn offers_every_understudy(offers: [Recast], board: Board, studio: Str, dancer: Str) -> Bool {
  every listed in board.company.dancers {
    listed.name != dancer or every understudy in listed.understudies {
      board.shows(Move { dancer: understudy, to: :studio(studio) })
        or any offer in offers { offer.choice == Choice { dancers: [dancer], understudy } }
    }
  }
}

spec fn offers_to_replace(offers: [Recast], board: Board, studio: Str, dancer: Str) -> Bool {
  (any offer in offers { offer.choice == Choice { dancers: [dancer] } })
    and offers_every_understudy(offers, board, studio, dancer)
}

// A room can count down to one dancer's daily limit, and next have to stop for another's rest. That
// dancer comes first once their rest is due.
pub fn limiting_dancers(board: Board, studio: Str, now: Second) -> List<Text> {
  limit = board.countdown(studio) else return []
  stop = board.next_break(studio) else limit
  if stop.dancer == limit.dancer { return [limit.dancer] }
  if stop.at <= now { [stop.dancer, limit.dancer] } else { [limit.dancer, stop.dancer] }
}

pub fn recasts(board: Board, studio: Str, now: Second) -> List<Recast> {
  claim if succeeds { are_as_shown(result, board, studio, now) }

  // Whoever the room counts down for, or must next stop for, can be released or replaced.
  claim if succeeds and board.countdown(studio) is some(limit) {
    offers_to_replace(result, board, studio, limit.dancer)
  }

  claim if succeeds and board.next_break(studio) is some(limit) {
    offers_to_replace(result, board, studio, limit.dancer)
  }

  var found = List<Recast>()
  for dancer in limiting_dancers(board, studio, now) {
    found += recasts_of(board, studio, dancer, now)
  }

  found + group_releases(board, studio, now)
}

fn group_releases(board: Board, studio: Str, now: Second) -> List<Recast> {
  claim if succeeds { are_as_shown(result, board, studio, now) }

  var found = List<Recast>()
  for dancers in sharing_limits(board, studio, now) {
    found.push(release(board, studio, dancers, now))
  }

  found
}

// Returns those who share the room's limit, and those with a limit before its call's end. Either is
// left out if it's one dancer, everybody or the same as the other.
fn sharing_limits(board: Board, studio: Str, now: Second) -> List<List<Text>> {
  limit = board.countdown(studio) else return []
  var groups: List<List<Text>> = [due_before(board, studio, limit.at + 1)]
  if board.running.get(studio) is some(slot) and now < slot.end.seconds() {
    groups.push_unique(due_before(board, studio, slot.end.seconds()))
  }

  groups.filter(dancers => 1 < dancers.size < board.dancers_in(studio).size)
}

// Returns the dancers in the room who reach a limit before the second `end`.
fn due_before(board: Board, studio: Str, end: Int) -> List<Text> {
  board.dancers_in(studio).filter(dancer => {
    is_due_before(board.company.rules, board.timeline(dancer), end)
  })
}

fn is_due_before(rules: [Rule], timeline: Timeline, end: Int) -> Bool {
  require timeline.is_signed_in

  spec last = timeline.stints.size - 1
  claim result == any rule in rules { is_past(rule, timeline.stints, last, end - 1) }

  rules.any(rule => rule.due(timeline.stints, timeline.stints.size - 1) < end)
}

fn recasts_of(board: Board, studio: Str, dancer: Str, now: Second) -> List<Recast> {
  require board.timeline(dancer).is_in(studio)

  claim if succeeds { are_as_shown(result, board, studio, now) }

  // A release is offered first, and then every understudy who isn't in the room.
  claim if succeeds {
    result is [first, ..]
      and first.choice == Choice { dancers: [dancer] }
      and offers_every_understudy(result, board, studio, dancer)
  }

  [release(board, studio, [dancer], now)] + understudies(board, studio, dancer, now)
}

fn release(board: Board, studio: Str, dancers: [Text], now: Second) -> Recast {
  claim if succeeds { are_as_shown([result], board, studio, now) }

  moves = dancers.map(dancer => Move { dancer, to: :out })
  Recast.of(board.after(moves, now), studio, Choice { dancers }, moves)
}

fn cover(board: Board, studio: Str, dancer: Str, understudy: Str, now: Second) -> Recast {
  proved require understudy != dancer

  claim if succeeds { are_as_shown([result], board, studio, now) }

  moves: List<Move> = [
    Move { dancer, to: :out },
    Move { dancer: understudy, to: :studio(studio), is_sent_for: true },
  ]
  Recast.of(board.after(moves, now), studio, Choice { dancers: [dancer], understudy }, moves)
}

// Returns a recast for each of the dancer's understudies who isn't in the room already. Those who
// give the room the most time come first. Ties go by its next break, and then the company's order.
fn understudies(board: Board, studio: Str, dancer: Str, now: Second) -> List<Recast> {
  require board.timeline(dancer).is_in(studio)

  claim if succeeds { are_as_shown(result, board, studio, now) }

  claim if succeeds { offers_every_understudy(result, board, studio, dancer) }

  var found = List<Recast>()
  names = board.company.understudies_of(dancer)
  for index, understudy in names {
    invariant every name in names[..index] {
      board.shows(Move { dancer: name, to: :studio(studio) }) or any offer in found {
        offer.choice == Choice { dancers: [dancer], understudy: name }
      }
    }

    if board.timeline(understudy).is_in(studio) { continue }
    found.push(cover(board, studio, dancer, understudy, now))
  }

  found.sorted_by(recast => {
    countdown = recast.countdown else panic("the understudy is in the room")
    (-countdown.at, -(recast.next_break else countdown).at)
  })
}
