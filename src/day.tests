import ./board { Place }
import ./call_sheet { Slot }
import ./fixtures { described, first_day, north, south, test_company }

table Who | dancer: Text {
  ana     | "Ana"
  ben     | "Ben"
  cleo    | "Cleo"
}

table Destination | place: Place {
  in_north        | north
  in_south        | south
  on_break        | Place.break_from("North")
  gone            | Place.out
}

const class = Slot {
  title: "Class",
  studio: "North",
  start: Moment.epoch(),
  end: Moment.epoch() + 45m,
}

table ClassChange | change: CallChange {
  starts          | :started(class)
  ends            | :ended(class)
}

// An entry that's made this many seconds after the one before.
type Step {
  wait: u8 = 0,
  who: Who = :ana,
  to: Destination = :in_north,
  is_sent_for: Bool = false,
  call: ClassChange? = none,
}

fn day_after(steps: [Step]) -> Day {
  var day = Day.new(test_company(), first_day), now = 0
  for step in steps {
    now += step.wait
    move = Move { dancer: step.who.dancer, to: step.to.place, is_sent_for: step.is_sent_for }
    day.record([move], now, step.call?.change)
  }

  day
}

test "a day is the same after it's saved and read back" (steps: List<Step>) {
  day = day_after(steps)
  expect Day.parse(test_company(), first_day, day.to_json()) == day
}

test "an undo gives the board from before the entry, and a redo the one after" (
  steps: List<Step>,
  last: Step,
) {
  var day = day_after(steps + [last])
  expect day.undo() is not none and day.board == day_after(steps).board
  expect day.redo() is not none and day == day_after(steps + [last])
}

test "there's nothing to redo after a new entry" {
  var day = day_after([Step { wait: 5 }])
  expect day.undo() is not none and day.undo() is none
  day.record([Move { dancer: "Ana", to: south }], 9)
  expect day.redo() is none
}

test "if one move of an entry is refused, none is made" {
  var day = day_after([Step { wait: 100, who: :ben }])
  expect day.record(
    [Move { dancer: "Ana", to: south }, Move { dancer: "Ben", to: south }],
    50,
    each(none, CallChange.started(class), CallChange.ended(class)),
  ) fails :too_early("Ben")
  expect day == day_after([Step { wait: 100, who: :ben }])
}

test "a saved day isn't read if that would drop a dancer's hours" {
  saved = day_after([Step { who: :ana }]).to_json().replace("Ana", "Zoe")
  expect Day.parse(test_company(), first_day, saved) fails board.Refusal(:unknown_dancer("Zoe"))
}

test "a saved sign-in that doesn't say whether the dancer was sent for is an arrival" {
  saved = """
    \{ "entries": [
      \{ "at": "1970-01-01T00:00:00Z", "moves": [\{ "dancer": "Cleo", "to": \{ "studio": "South" } }] },
      \{ "at": "1970-01-01T00:00:00Z", "moves": [\{ "dancer": "Ana", "to": \{ "studio": "Stage" } }] },
      \{ "at": "1970-01-01T00:10:00Z", "moves": [\{ "dancer": "Cleo", "to": "out" }] },
      \{ "at": "1970-01-01T00:50:00Z", "moves": [
        \{ "dancer": "Ana", "to": "out" },
        \{ "dancer": "Cleo", "to": \{ "studio": "Stage" } }
      ] }
    ] }
    """
  day = Day.parse(test_company(), first_day, saved)
  expect described(day.board.countdown("Stage")) == "Cleo, Five at 99"
}

test "a call runs until it's ended, or its studio's next is started" {
  var day = day_after([])
  (solo, notes) = (Slot { ..class, title: "Solo" }, Slot { ..class, studio: "South" })
  for slot in [class, notes, solo] { day.record([], 0, :started(slot)) }
  expect day.board.running.values() == [solo, notes]
  day.record([], 0, :ended(solo))
  expect day.board.running.values() == [notes]
}

test "a saved day isn't read if its call is in a studio that the company has lost" {
  var day = day_after([])
  day.record([], 0, :started(class))
  expect Day.parse(
    test_company(),
    first_day,
    day.to_json().replace("North", "Roof"),
  ) fails board.Refusal(:unknown_studio("Roof"))
}
