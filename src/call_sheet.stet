// The day's calls, as the stage manager wrote them down.
import json { Json }
import zone { LocalResult }
import ./company { Company, Mistake }
import ./wall_clock { WallClock }

// What's rehearsed, where and when.
pub data Slot { title: Text, studio: Text, start: Moment, end: Moment }

// The cast has each dancer once, in the order of the company's file.
pub data Call { slot: Slot, cast: List<Text> }

// The calls are in order of their starts.
pub data CallSheet { calls: List<Call> = [] }

data WrittenSheet { calls: List<WrittenCall> }
data WrittenCall { title: Text, studio: Text, start: Text, end: Text, cast: List<Text> }

WrittenSheet is Json

// One slot can start in the second that another ends.
pub fn Slot.overlaps(self, other: Slot) -> Bool { @start < other.end and other.start < @end }

// Whether this is the call that's running, which may have had other times on an earlier sheet.
pub fn Slot.is_running(self, running: Slot?) -> Bool {
  running is some(slot) and slot.title == @title and slot.overlaps(self)
}

pub fn CallSheet.calls_in(self, studio: Str) -> List<Call> {
  @calls.filter(call => call.slot.studio == studio)
}

// Returns the other calls that nobody could be in as well as this one, since they overlap it or
// leave too little time to walk.
pub fn CallSheet.clashes(self, slot: Slot, company: Company) -> List<Call> {
  @calls.filter(other => {
    walk = 1m * company.minutes_between(slot.studio, other.slot.studio)
    other.slot != slot and other.slot.start - slot.end < walk and slot.start - other.slot.end < walk
  })
}

// Returns the position of the first call that's neither running nor past its end, or else the last.
pub fn next_to_start(calls: [Call], running: Slot?, now: Moment) -> Size {
  require calls.size > 0

  calls.find_where(call => not call.slot.is_running(running) and now < call.slot.end)
    else calls.size - 1
}

spec fn Call.is_sound(self, company: Company) -> Bool {
  company.studios.has(@slot.studio)
    and @slot.start < @slot.end
    and @cast.size > 0
    and every name in @cast { company.has_dancer(name) }
}

spec fn are_apart(calls: [Call]) -> Bool {
  every later in 0..calls.size {
    every earlier in 0..later {
      (one, other) = (calls[earlier].slot, calls[later].slot)
      one.studio != other.studio or one.end <= other.start or other.end <= one.start
    }
  }
}

pub fn CallSheet.parse(contents: [u8], company: Company, clock: WallClock) -> CallSheet {
  claim if succeeds {
    every call in result.calls { call.is_sound(company) }
  }

  // No studio has two calls at once.
  claim if succeeds { are_apart(result.calls) }

  sheet = json.decode_strict<WrittenSheet>(contents) catch e { fail Mistake { message: "{e}" } }
  var calls = List<Call>()
  for written in sheet.calls {
    call = written.read(company, clock)
    clash = calls.find_where(other => {
      other.slot.studio == call.slot.studio and other.slot.overlaps(call.slot)
    })

    if clash is some(index) {
      fail written.mistake("overlaps {sheet.calls[index].label()} in {written.studio}")
    }

    calls.push(call)
  }

  CallSheet { calls: calls.sorted_by(call => call.slot.start) }
}

// A title can come up more than once in a day.
fn WrittenCall.label(self) -> Text { "{@title} at {@start}" }

fn WrittenCall.mistake(self, problem: Str) -> Mistake {
  Mistake { message: "the call {@label()} {problem}" }
}

fn WrittenCall.read(self, company: Company, clock: WallClock) -> Call {
  claim if succeeds { result.is_sound(company) }

  if not company.studios.has(@studio) { fail @mistake("is in {@studio}, which isn't a studio") }
  (start, end) = (@read_time(@start, clock), @read_time(@end, clock))
  if end <= start { fail @mistake("ends at {@end}, which isn't after its start") }
  Call { slot: Slot { title: @title, studio: @studio, start, end }, cast: @read_cast(company) }
}

fn WrittenCall.read_cast(self, company: Company) -> List<Text> {
  var listed = Set<Text>()
  for name in @cast {
    dancers = company.dancers_called(name)
      else fail @mistake("has {name} in its cast, which isn't a dancer or a group")
    listed.extend(dancers)
  }

  cast = company.dancers.map(dancer => dancer.name).filter(name => listed.has(name))
  if cast.is_empty() { fail @mistake("has an empty cast") }
  cast
}

// A time that the clocks show twice is the first.
fn WrittenCall.read_time(self, text: Str, clock: WallClock) -> Moment {
  shown = when_showing(text, clock) else fail @mistake("has {text}, which isn't a time like 14:30")
  match shown {
    :unique(first) | :ambiguous(first, _) => first
    :skipped(_, _) => fail @mistake("has {text}, which the clocks skip")
  }
}

fn when_showing(text: Str, clock: WallClock) -> LocalResult? {
  (before, some(after)) = text.cut(':') else return none
  if before.size > 2 or after.size != 2 { return none }
  clock.when_showing(Int(try before.parse_digits(10)), Int(try after.parse_digits(10)))
}
