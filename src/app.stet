// The state of the interface, and what the stage manager can do to it. There are no ports here, so
// the caller says what time it is.
import zone { Zone }
import ./board { Move, Place }
import ./day { Day }
import ./timeline { Second }
import ./wording

pub data App {
  day: Day,
  zone: Zone,
  studio_index: Size = 0,
  dancer_index: Size = 0,
  notice: Notice? = none,
}

pub data Notice { message: Text, is_warning: Bool = false }

pub fn App.studio(self) -> Text { @day.board.company.studios[@studio_index] }
pub fn App.dancer(self) -> Text { @day.board.company.dancers[@dancer_index].name }

pub fn App.time_of_day(self, at: Second) -> Text { @zone.format("%H:%M", Moment.from_seconds(at)) }

pub fn App.inform(edit self, take message: Text) { @notice = Notice { message } }
pub fn App.warn(edit self, take message: Text) { @notice = Notice { message, is_warning: true } }

pub fn App.step_studio(edit self, step: Int) {
  @studio_index = (@studio_index + step).floor_mod(@day.board.company.studios.size)
}

// Selects the next dancer whose name begins with this capital letter.
pub fn App.jump_to(edit self, initial: Char) {
  dancers = @day.board.company.dancers
  for step in 1..dancers.size {
    index = (@dancer_index + step) % dancers.size
    if dancers[index].name.upper_ascii().starts_with("{initial}") {
      @dancer_index = index
      return
    }
  }
}

pub fn App.sign_in(edit self, now: Second) {
  if @day.board.timeline(@dancer()).is_in(@studio()) {
    return @warn("{@dancer()} is already in {@studio()}.")
  }

  @send([@dancer()], :studio(@studio()), now)
}

pub fn App.sign_out(edit self, now: Second) {
  if not @day.board.timeline(@dancer()).is_signed_in
      and not @day.board.on_break_from.has(@dancer()) {
    return @warn("{@dancer()} isn't signed in.")
  }

  @send([@dancer()], :out, now)
}

fn App.send(edit self, dancers: [Text], to: Place, now: Second) {
  @record(dancers.map(dancer => Move { dancer, to }), now)
}

fn App.record(edit self, moves: [Move], at: Second) {
  @day.record(moves, at) catch refusal { return @warn(wording.refusal(refusal)) }
  @inform("{@time_of_day(at)} {wording.moves(moves)}.")
}
