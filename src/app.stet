// The state of the interface, and what the stage manager can do to it. There are no ports here, so
// the caller says what time it is. `now` is always the clock's time, while `at` is the time that an
// entry is recorded at, which is earlier if `t` has set one.
import io
import text_search
import zone { Zone }
import ./backdating
import ./board { CallChange, Move, Place, Refusal }
import ./call_sheet { CallSheet, Slot }
import ./calls
import ./day { Day }
import ./entry { Entry }
import ./late_entries
import ./recasting { Choice, Recast }
import ./rest { OwedRest }
import ./rules { PositiveMinutes }
import ./spreadsheet
import ./timeline { Second }
import ./wall_clock { WallClock }
import ./wording

pub data App {
  day: Day,
  zone: Zone,
  call_sheet: CallSheet = CallSheet {},
  studio_index: Size = 0,
  dancer_index: Size = 0,
  // The time that sign-ins are recorded at, while late ones are being entered.
  backdated_to: Second? = none,
  dialog: Dialog? = none,
  notice: Notice? = none,
  // Why the sign-ins couldn't be saved, for as long as that lasts.
  save_failure: Text? = none,
  // The entries that there were when the hours were last saved, or none if that isn't known.
  hours_saved_for: List<Entry>? = none,
}

pub type Dialog = call(Calling) | preview(Previewing) | resting_plan | backdate(typed: Text) | quit

// The positions are among the selected studio's calls, and in that call's cast.
pub data Calling { call_index: Size, dancer_index: Size = 0, unticked: Set<Text> = Set() }

pub data Previewing { selected: Choice, extra_minutes: PositiveMinutes = 10 }

pub data Notice { message: Text, is_warning: Bool = false }

pub fn App.studio(self) -> Text { @day.board.company.studios[@studio_index] }
pub fn App.dancer(self) -> Text { @day.board.company.dancers[@dancer_index].name }
pub fn App.clock(self) -> WallClock { WallClock { date: @day.date, zone: @zone } }

pub fn App.inform(edit self, take message: Text) { @notice = Notice { message } }
pub fn App.warn(edit self, take message: Text) { @notice = Notice { message, is_warning: true } }
pub fn App.refuse(edit self, refusal: Refusal) { @warn(wording.refusal(refusal, @clock())) }

pub fn App.step_studio(edit self, step: Int) {
  @studio_index = (@studio_index + step).floor_mod(@day.board.company.studios.size)
}

// Selects the next dancer whose name begins with this letter, whatever its case and accents.
pub fn App.jump_to(edit self, initial: Char) {
  dancers = @day.board.company.dancers
  letter = text_search.fold("{initial}")
  for step in 1..dancers.size {
    index = (@dancer_index + step) % dancers.size
    if text_search.fold(dancers[index].name).starts_with(letter) {
      @dancer_index = index
      return
    }
  }
}

pub fn App.sign_in(edit self, at: Second) {
  if @day.board.timeline(@dancer()).is_in(@studio()) {
    return @warn("{@dancer()} is already in {@studio()}.")
  }

  @bring_in([@dancer()], at)
}

pub fn App.sign_out(edit self, at: Second) {
  if not @day.board.timeline(@dancer()).is_signed_in
      and not @day.board.on_break_from.has(@dancer()) {
    return @warn("{@dancer()} isn't signed in.")
  }

  _ = @send([@dancer()], :out, at)
}

// If a key was recorded, it left out nobody who was at the place `from` at its time.
spec fn moved_everyone(before: Day, after: Day, from: Place, to: Place, at: Second) -> Bool {
  after.entries == before.entries or every dancer, _ in before.board.timelines {
    late_entries.place_at(before.entries, dancer, at) != from
      or after.board.shows(Move { dancer, to })
  }
}

pub fn App.call_break(edit self, at: Second) {
  spec room = (old self).studio()
  claim moved_everyone(old @day, @day, :studio(room), :break_from(room), at)

  proof day.unmoved_dancers_stay(@day, at)
  @day.check_key(:call_break, @studio(), at) catch refusal { return @refuse(refusal) }
  dancers = @day.board.dancers_in(@studio())
  if dancers.is_empty() { return @warn("Nobody is in {@studio()}.") }
  _ = @send(dancers, :break_from(@studio()), at)
}

pub fn App.resume(edit self, at: Second) {
  spec before = old @day.board

  // Everyone who's expected comes back, unless one of them is refused, or someone would be skipped.
  spec expected = before.dancers_on_break((old self).studio())
  spec to = Place.studio((old self).studio())
  claim if not late_entries.skips_anyone(before, old @day.entries, :resume, (old self).studio(), at)
      and every dancer in expected { (old @day).can_record(Move { dancer, to }, at) } {
    every dancer in expected { @day.board.shows(Move { dancer, to }) }
  }

  // A room that comes back when the board says that its break is over has had a full break.
  claim if @day.entries != old @day.entries
      and rest.are_ready(before, expected, (old self).studio(), at) {
    every dancer in expected { rest.came_back_rested(before, @day.board, dancer, at) }
  }

  // That's everyone who was on the break then, if it's entered late.
  claim moved_everyone(old @day, @day, :break_from((old self).studio()), to, at)

  proof day.unmoved_dancers_stay(@day, at)
  @day.check_key(:resume, @studio(), at) catch refusal { return @refuse(refusal) }
  dancers = @day.board.dancers_on_break(@studio())
  if dancers.is_empty() { return @warn("Nobody is on a break from {@studio()}.") }
  @bring_in(dancers, at)
}

pub fn App.open_calls(edit self, at: Second) {
  listed = @call_sheet.calls_in(@studio())
  if listed.is_empty() { return @warn("There are no calls in {@studio()}.") }
  running = @day.board.running.get(@studio())
  call_index = call_sheet.next_to_start(listed, running, Moment.from_seconds(at))
  @dialog = :call(Calling { call_index })
}

pub fn App.start_call(edit self, slot: Slot, cast: [Text], at: Second) {
  // It's one entry with just those moves, or else nothing changes.
  spec before = old @day.board
  claim if calls.moves_for_cast(before, slot.studio, cast) returns moves {
    if before.company.studios.has(slot.studio)
        and late_entries.later_call(old @day.entries, slot.studio, at) is none
        and not late_entries.skips_anyone(
          before,
          old @day.entries,
          :change_call(cast),
          slot.studio,
          at,
        )
        and every move in moves { (old @day).can_record(move, at) } {
      @day.entries
          == old @day.entries + [Entry { at: Moment.from_seconds(at), moves, call: :started(slot) }]
        and @day.board.running.get(slot.studio) == slot
    } else {
      identical(@day, old @day)
    }
  }

  @dialog = none
  @day.check_key(:change_call(cast), slot.studio, at) catch refusal { return @refuse(refusal) }
  owed = rest.most_owed(@day.board, cast, slot.studio, at)
  moves = calls.moves_for_cast(@day.board, slot.studio, cast)
  if not @record(moves, at, :started(slot)) { return }
  if owed is some(cut) { @warn_of_short_break(cut, at) }
}

pub fn App.end_call(edit self, at: Second) {
  // The same goes for ending one, and then no call is running.
  spec before = old @day.board
  spec room = (old self).studio()
  claim if calls.moves_for_cast(before, room, []) returns moves {
    if (before.running.has(room) or moves.size > 0)
        and late_entries.later_call(old @day.entries, room, at) is none
        and not late_entries.skips_anyone(before, old @day.entries, :change_call([]), room, at)
        and every move in moves { (old @day).can_record(move, at) } {
      @day.entries is [.., entry]
        and @day.entries == old @day.entries + [entry]
        and entry.moves == moves
        and entry.at == Moment.from_seconds(at)
        and not @day.board.running.has(room)
    } else {
      identical(@day, old @day)
    }
  }

  // If it's entered late, it signs out everyone who was there then.
  claim moved_everyone(old @day, @day, :studio(room), :out, at)
  claim moved_everyone(old @day, @day, :break_from(room), :out, at)

  proof day.unmoved_dancers_stay(@day, at)
  @day.check_key(:change_call([]), @studio(), at) catch refusal { return @refuse(refusal) }
  moves = calls.moves_for_cast(@day.board, @studio(), [])
  ending = @day.board.running.get(@studio()).map(slot => CallChange.ended(slot))
  if moves.is_empty() and ending is none {
    return @warn("Nobody is in {@studio()}, and no call is running there.")
  }

  _ = @record(moves, at, ending)
}

pub fn App.open_preview(edit self, now: Second) {
  claim identical(@day, old @day) and @backdated_to == old @backdated_to

  if recasting.limiting_dancers(@day.board, @studio(), now) is [dancer, ..] {
    @dialog = :preview(Previewing { selected: Choice { dancers: [dancer] } })
  } else if @day.board.running.has(@studio())
      and not @day.board.dancers_on_break(@studio()).is_empty() {
    @dialog = :resting_plan
  } else {
    @warn("Nobody is in {@studio()}.")
  }
}

// Returns the changes of cast that can be chosen for the selected studio. They're made now, so this
// fails only if the computer's clock has been set back.
pub fn App.recasts(self, now: Second) -> List<Recast> {
  offered = recasting.recasts(@day.board, @studio(), now)
  late_entries.check_moves(@day.entries, offered.flat_map(recast => recast.moves), now)
  offered
}

pub spec fn App.can_choose(self, recast: Recast, now: Second) -> Bool {
  every move in recast.moves {
    not late_entries.is_moved_since(@day.entries, move.dancer, now)
  }
}

pub fn App.choose(edit self, recast: Recast, now: Second) {
  proved require @can_choose(recast, now)

  claim if (old @day.board).after(recast.moves, now) returns previewed {
    identical(@day.board, previewed)
  }

  @dialog = none
  @backdated_to = none
  _ = @record(recast.moves, now)
}

pub fn App.undo(edit self) {
  entry = @day.undo() else return @warn("There's nothing to undo.")
  @inform("Undid {@describe(entry)} Press y to redo it.")
}

pub fn App.redo(edit self) {
  entry = @day.redo() else return @warn("There's nothing to redo.")
  @inform(@describe(entry))
}

pub fn App.backdate(edit self, digits: Str, now: Second) {
  @backdated_to = backdating.read_time(digits, @clock(), now) catch problem {
    return @warn(problem.message)
  }

  @dialog = none
  @notice = none
}

// `save` stores a spreadsheet, and returns where. This returns whether that succeeded.
pub fn App.save_hours(edit self, now: Second, save: fn(Str) -> Text fails io.Error) -> Bool {
  place = save(spreadsheet.to_csv(@day, @zone, now)) catch e {
    @hours_saved_for = none  // A save that fails may still have replaced the file.
    @warn("The hours were NOT SAVED: {e.unquoted()}")
    return false
  }

  @hours_saved_for = @day.entries
  if @still_signed_in() is some(reminder) {
    @warn("Saved the hours so far in {place}. {reminder}")
  } else {
    @inform("Saved the day's hours in {place}.")
  }

  true
}

pub fn App.has_unsaved_hours(self) -> Bool {
  @hours_saved_for != @day.entries or @still_signed_in() is not none
}

pub fn App.still_signed_in(self) -> Text? {
  count = @day.board.timelines.count((_, timeline) => timeline.is_signed_in)
  if count == 0 {
    none
  } else {
    "{count.with_noun("dancer is", "dancers are")} still signed in."
  }
}

// The board records what happens, so a sign-in that cuts a rest short gets a warning, not a
// refusal.
fn App.bring_in(edit self, dancers: [Text], at: Second) {
  proved require every later in 0..dancers.size {
    every earlier in 0..later { dancers[earlier] != dancers[later] }
  }

  spec to = Place.studio((old self).studio())
  claim if every dancer in dancers { (old @day).can_record(Move { dancer, to }, at) } {
    every dancer in dancers { @day.board.shows(Move { dancer, to }) }
  }

  claim if @day.entries != old @day.entries {
    every dancer in dancers { @day.board.shows(Move { dancer, to }) }
  }

  // Those who were ready, and only they, have a full break on record.
  claim if @day.entries != old @day.entries {
    every dancer in dancers {
      rest.came_back_rested(old @day.board, @day.board, dancer, at)
        == rest.is_ready(old @day.board, dancer, (old self).studio(), at)
    }
  }

  // There's a warning exactly when someone's break is cut short.
  claim if @day.entries != old @day.entries {
    @notice is some(notice)
      and notice.is_warning == not every dancer in dancers {
        rest.came_back_rested(old @day.board, @day.board, dancer, at)
      }
  }

  // The warning names such a dancer.
  claim before App.warn_of_short_break(warned, cut, _) {
    dancers.has(cut.dancer)
      and not rest.came_back_rested(old @day.board, warned.day.board, cut.dancer, at)
  }

  owed = rest.most_owed(@day.board, dancers, @studio(), at)
  if not @send(dancers, :studio(@studio()), at) { return }
  prove every dancer in dancers {
    @day.board.leaves_out_walk(old @day.board, Move { dancer, to }, at)
  }

  prove every dancer in dancers {
    rest.came_back_rested(old @day.board, @day.board, dancer, at)
      == rest.is_ready(old @day.board, dancer, (old self).studio(), at)
  } by {
    rest.ready_means_rested(old @day.board, @day.board, Move { dancer, to }, at)
  }

  if owed is some(cut) { @warn_of_short_break(cut, at) }
}

fn App.warn_of_short_break(edit self, cut: OwedRest, at: Second) {
  missing = wording.countdown(cut.until - at)
  @warn("{cut.dancer} is signed in {missing} short of a full break ({cut.rule.title()}).")
}

fn App.send(edit self, dancers: [Text], to: Place, at: Second) -> Bool {
  claim if every dancer in dancers { (old @day).can_record(Move { dancer, to }, at) } {
    result and every dancer in dancers { @day.board.shows(Move { dancer, to }) }
  }

  moves = dancers.map(dancer => Move { dancer, to })

  // Each dancer has just that move. Without these steps, the search takes over a minute.
  prove every move in moves { move.to == to and dancers.has(move.dancer) }
  prove every dancer in dancers {
    moves.last_where(move => move.dancer == dancer) == Move { dancer, to }
  }

  @record(moves, at)
}

// Returns whether the moves were accepted, and tells the stage manager either way.
fn App.record(edit self, moves: [Move], at: Second, call: CallChange? = none) -> Bool {
  @day.record(moves, at, call) catch refusal {
    @refuse(refusal)
    return false
  }

  @inform(@describe(@day.entries[@day.entries.size - 1]))
  true
}

fn App.describe(self, entry: Entry) -> Text {
  what = if entry.call is some(change) {
    wording.call_change(change, entry.moves)
  } else {
    wording.moves(entry.moves)
  }

  "{@clock().dated_time(entry.at.seconds())}: {what}."
}
