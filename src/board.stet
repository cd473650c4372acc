// Where every dancer is, and what that means for each room.
import ./call_sheet { Slot }
import ./company { Company }
import ./rules { Rule, is_past }
import ./timeline { Second, Timeline, finished_by }

pub type Board {
  pub readonly company: Company,
  // These are by name, in the order of the company's file.
  pub readonly timelines: Map<Text, Timeline>,
  // The studio that each dancer who's been sent on a break is expected back in.
  pub readonly on_break_from: Map<Text, Text> = Map(),
  // The call that's running in each studio, as the sheet had it when it was started.
  pub readonly running: Map<Text, Slot> = Map(),
}
  // Whoever is signed in is in one of the company's studios, and isn't also on a break.
  claim every dancer, timeline in @timelines {
    if timeline.studio() is some(studio) {
      @company.studios.has(studio) and not @on_break_from.has(dancer)
    }
  }
  claim every studio, slot in @running { slot.studio == studio and @company.studios.has(studio) }

pub type Place = studio(Text) | break_from(Text) | out

// A dancer who's signed in to a studio has arrived there, unless they're only now being sent for.
pub data Move { dancer: Text, to: Place, is_sent_for: Bool = false }

pub type CallChange = started(Slot) | ended(Slot)

// When a call was really started, whatever its slot says.
pub data CallStart { slot: Slot, at: Second }

// late_entries.stet says which entries are refused for their time.
pub type Refusal =
  | unknown_dancer(Text)
  | unknown_studio(Text)
  | too_early(dancer: Text)
  | before_call(call: CallStart, skipped: Text?)  // with any dancer who's in the way too

// The dancer reaches the rule's limit at the second `at`, if they keep working.
pub data Limit { at: Int, dancer: Text, rule: Rule }

pub fn Limit.order(self) -> (Int, Int) { @rule.order(@at) }

pub fn Board.new(take company: Company) -> Board {
  claim result.company == old company
  claim every dancer: Text {
    result.shows(Move { dancer, to: :out }) == result.company.has_dancer(dancer)
  }

  claim every _, timeline in result.timelines { timeline.stints.is_empty() }

  timelines = Map.of(company.dancers, dancer => (dancer.name, Timeline.new()))
  Board { company, timelines }
}

pub fn Board.timeline(self, dancer: Str) -> read Timeline {
  @timelines.get(dancer) else panic("callers name only the company's dancers")
}

pub fn Board.dancers_in(self, studio: Str) -> List<Text> {
  claim every dancer: Text {
    result.has(dancer) == @shows(Move { dancer, to: :studio(studio) })
  }

  @timelines.filter_map((dancer, timeline) => if timeline.is_in(studio) { dancer } else { none })
}

pub fn Board.dancers_on_break(self, studio: Str) -> List<Text> {
  claim every dancer: Text {
    result.has(dancer) == @shows(Move { dancer, to: :break_from(studio) })
  }

  @timelines.keys().filter(dancer => @on_break_from.get(dancer) == studio)
}

// The dancer is where this move sends them, and nowhere else.
pub spec fn Board.shows(self, move: Move) -> Bool {
  timeline = @timelines.get(move.dancer) else return false
  match move.to {
    :studio(studio) => timeline.is_in(studio) and not @on_break_from.has(move.dancer)
    :break_from(studio) => not timeline.is_signed_in and @on_break_from.get(move.dancer) == studio
    :out => not timeline.is_signed_in and not @on_break_from.has(move.dancer)
  }
}

// The move names what the company has, and doesn't cut into the dancer's stints.
pub spec fn Board.can_apply(self, move: Move, at: Second) -> Bool {
  @timelines.get(move.dancer) is some(timeline)
    and not timeline.has_stint_past(at)
    and if move.to is :studio(studio) | :break_from(studio) { @company.studios.has(studio) }
}

pub spec fn Board.agrees_on(self, dancer: Str, other: Board) -> Bool {
  @timelines.get(dancer) == other.timelines.get(dancer)
    and @on_break_from.get(dancer) == other.on_break_from.get(dancer)
}

pub spec fn Board.keeps_stints(self, earlier: Board, move: Move, at: Second) -> Bool {
  if earlier.timelines.get(move.dancer) is some(before) {
    @timelines.get(move.dancer) is some(after)
      and after.stints.size == before.stints.size + Int(move.to is :studio(_))
      and after.stints[..before.stints.size]
        == if move.to is :studio(_) {
          finished_by(before.carried_on(at), at)
        } else {
          before.carried_on(at)
        }
  }
}

pub spec fn Board.leaves_out_walk(self, earlier: Board, move: Move, at: Second) -> Bool {
  if move.to is :studio(to)
      and earlier.timelines.get(move.dancer) is some(before)
      and before.stints.size > 0 {
    @timelines.get(move.dancer) is some(after)
      and after.stints is [.., left, entered]
      and finished_by(before.carried_on(at), at).last() == left
      and entered.walk_seconds == @company.minutes_between(left.studio, to) * 60 + left.walk_left()
      and entered.start - left.end
        == if move.is_sent_for {
          max(at - left.work_end(), 0)
        } else {
          max(at - left.end - entered.walk_seconds, 0)
        }
  }
}

pub spec fn Board.dates_new_stint(self, move: Move, at: Second) -> Bool {
  if move.to is :studio(_) {
    @timelines.get(move.dancer) is some(after)
      and after.stints is [.., entered]
      and entered.arrival == at
      and entered.end == at
      and if after.stints.size == 1 { entered.start == at and entered.walk_seconds == 0 }
  }
}

// A dancer who signs in to one studio is signed out of any other.
pub fn Board.apply(edit self, move: Move, at: Second) {
  claim if fails { identical(self, old self) }

  // A move that's in order is never refused, and puts the dancer where it says.
  claim succeeds == (old self).can_apply(move, at)
  claim if succeeds { @shows(move) }

  // It changes nothing about anyone else.
  claim @company == old @company
  claim every other: Text { other == move.dancer or @agrees_on(other, old self) }

  // The dancer's stints are kept, an open one ends now, and only a sign-in adds another. The one
  // before that then has its whole walk, unless the dancer is still on it.
  claim if succeeds { @keeps_stints(old self, move, at) }

  // Of the time between two studios, the company's time for that walk is never rest.
  claim if succeeds { @leaves_out_walk(old self, move, at) }

  // A new stint is dated as it was given, and no walk comes before the day's first.
  claim if succeeds { @dates_new_stint(move, at) }

  edit timeline = @timelines.get(move.dancer) else fail Refusal.unknown_dancer(move.dancer)
  if move.to is :studio(studio) | :break_from(studio) and not @company.studios.has(studio) {
    fail Refusal.unknown_studio(studio)
  }

  if timeline.has_stint_past(at) { fail Refusal.too_early(move.dancer) }

  if timeline.is_signed_in { timeline.sign_out(at) }
  _ = @on_break_from.swap_remove(move.dancer)
  match move.to {
    :studio(studio) => {
      walk_minutes = @company.minutes_between(timeline.stints.last()?.studio else studio, studio)
      timeline.sign_in(studio, at, walk_minutes * 60, move.is_sent_for)
    }
    :break_from(studio) => @on_break_from[move.dancer] = studio
    :out => {}
  }
}

// If one move is refused, those before it stay made.
pub fn Board.apply_all(edit self, moves: [Move], at: Second) {
  claim @company == old @company
  claim succeeds == every move in moves { (old self).can_apply(move, at) }
  claim if succeeds { @follows(old self, moves) }
  claim if succeeds and are_for_different_dancers(moves) {
    every move in moves {
      @keeps_stints(old self, move, at)
        and @leaves_out_walk(old self, move, at)
        and @dates_new_stint(move, at)
    }
  }

  for index, move in moves {
    invariant @company == old @company and @follows(old self, moves[..index])
    invariant every other in moves { @can_apply(other, at) == (old self).can_apply(other, at) }
    invariant if are_for_different_dancers(moves) {
      every made in moves[..index] {
        @keeps_stints(old self, made, at)
          and @leaves_out_walk(old self, made, at)
          and @dates_new_stint(made, at)
      }
    }

    @apply(move, at)
  }
}

pub spec fn are_for_different_dancers(moves: [Move]) -> Bool {
  every later in 0..moves.size {
    every earlier in 0..later { moves[earlier].dancer != moves[later].dancer }
  }
}

// Each dancer is where the last of their moves sent them, and those with no move are as they were.
pub spec fn Board.follows(self, before: Board, moves: [Move]) -> Bool {
  every dancer: Text {
    if moves.last_where(move => move.dancer == dancer) is some(latest) {
      @shows(latest)
    } else {
      @agrees_on(dancer, before)
    }
  }
}

// Returns the board as it would be after all of these moves.
pub fn Board.after(self, moves: [Move], at: Second) -> Board {
  var board = copy self
  board.apply_all(moves, at)
  board
}

pub fn CallChange.slot(self) -> read Slot {
  match self {
    :started(slot) | :ended(slot) => slot
  }
}

// A call that starts takes the place of any that's running in its studio.
pub fn Board.change_call(edit self, change: CallChange) {
  claim succeeds == @company.studios.has(change.slot().studio)
  claim if succeeds {
    @running.get(change.slot().studio) == if change is :started(slot) { slot } else { none }
  }

  // It moves nobody, and changes no other studio's call.
  claim identical(self, Board { ..old self, running: @running })
  claim every other: Text {
    other == change.slot().studio or @running.get(other) == (old @running).get(other)
  }

  studio = change.slot().studio
  if not @company.studios.has(studio) { fail Refusal.unknown_studio(studio) }
  match change {
    :started(slot) => @running[studio] = slot
    :ended(_) => _ = @running.swap_remove(studio)
  }
}

// If the dancer stays where they are, they aren't past the rule's limit before `end`.
spec fn keeps_rule_until(timeline: Timeline, rule: Rule, end: Int) -> Bool {
  every second: Int {
    if second < end {
      not is_past(rule, timeline.stints, timeline.stints.size - 1, second)
    }
  }
}

// If nobody moves, someone in the room is past a rest limit during this second.
pub spec fn Board.must_stop(self, studio: Str, second: Int) -> Bool {
  any rule in @company.rules { rule is :rest(_) and @has_anyone_past(studio, rule, second) }
}

pub spec fn Board.is_past_daily_limit(self, studio: Str, second: Int) -> Bool {
  any rule in @company.rules {
    rule is not :rest(_) and @has_anyone_past(studio, rule, second)
  }
}

spec fn Board.has_anyone_past(self, studio: Str, rule: Rule, second: Int) -> Bool {
  any _, timeline in @timelines {
    timeline.is_in(studio) and is_past(rule, timeline.stints, timeline.stints.size - 1, second)
  }
}

// The limit is that of someone in the room, under one of the company's rules.
pub spec fn Board.is_limit_in(self, studio: Str, limit: Limit) -> Bool {
  @timelines.get(limit.dancer) is some(timeline)
    and timeline.is_in(studio)
    and @company.rules.has(limit.rule)
    and every second: Int {
      (second >= limit.at) == is_past(limit.rule, timeline.stints, timeline.stints.size - 1, second)
    }
}

// Returns a limit for each rule, for each dancer in the room.
pub fn Board.limits(self, studio: Str) -> List<Limit> {
  claim every limit in result { @is_limit_in(studio, limit) }
  claim every dancer, timeline in @timelines {
    if timeline.is_in(studio) {
      every rule in @company.rules {
        any limit in result {
          limit.dancer == dancer
            and limit.rule == rule
            and keeps_rule_until(timeline, rule, limit.at)
        }
      }
    }
  }

  claim every second: Int {
    every rule in @company.rules {
      @has_anyone_past(studio, rule, second)
        == any limit in result { limit.rule == rule and limit.at <= second }
    }
  }

  var limits = List<Limit>()
  for dancer, timeline in @timelines {
    if not timeline.is_in(studio) { continue }
    for rule in @company.rules {
      limits.push(Limit { at: rule.due(timeline.stints, timeline.stints.size - 1), dancer, rule })
    }
  }

  limits
}

// Returns the limit that the room counts down to, or none if it's empty. Of limits that fall
// together, it's the one that needs the longest break.
pub fn Board.countdown(self, studio: Str) -> Limit? {
  claim if result is some(limit) { @is_limit_in(studio, limit) }

  // Nobody in the room is past any rule while its countdown is still running.
  claim every _, timeline in @timelines {
    if timeline.is_in(studio) {
      result is some(limit)
        and every rule in @company.rules { keeps_rule_until(timeline, rule, limit.at) }
    }
  }

  // A tie never hides a longer break.
  claim every other in @limits(studio) {
    result is some(limit)
      and (limit.at < other.at or limit.rule.break_minutes() >= other.rule.break_minutes())
  }

  earliest(@limits(studio))
}

// Like `countdown`, but only for rest rules.
pub fn Board.next_break(self, studio: Str) -> Limit? {
  claim if result is some(limit) { @is_limit_in(studio, limit) and limit.rule is :rest(_) }
  claim every second: Int {
    (result is some(limit) and limit.at <= second) == @must_stop(studio, second)
  }

  earliest(@limits(studio).filter(limit => limit.rule is :rest(_)))
}

pub fn Board.next_daily_limit(self, studio: Str) -> Limit? {
  claim if result is some(limit) { @is_limit_in(studio, limit) and limit.rule is not :rest(_) }
  claim every second: Int {
    (result is some(limit) and limit.at <= second) == @is_past_daily_limit(studio, second)
  }

  earliest(@limits(studio).filter(limit => limit.rule is not :rest(_)))
}

// Returns a dancer's own earliest limit, or none if they're signed out.
pub fn Board.countdown_for(self, dancer: Str) -> Limit? {
  claim if @timelines.get(dancer) is some(timeline) and timeline.studio() is some(studio) {
    result is some(limit)
      and limit.dancer == dancer
      and @is_limit_in(studio, limit)
      and every rule in @company.rules { keeps_rule_until(timeline, rule, limit.at) }
  } else {
    result is none
  }

  earliest(@limits(try @timeline(dancer).studio()).filter(limit => limit.dancer == dancer))
}

fn earliest(limits: [Limit]) -> Limit? {
  claim every other in limits { result is some(limit) and limit.at <= other.at }

  limits.min_by(limit => limit.order())
}
