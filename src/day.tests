import ./board { Place }
import ./call_sheet { Slot }
import ./fixtures { described, first_day, north, south, test_company }

const dancers = ["Ana", "Ben", "Cleo"]
const places = [north, south, Place.break_from("North"), Place.out]

const class = Slot {
  title: "Class",
  studio: "North",
  start: Moment.epoch(),
  end: Moment.epoch() + 45m,
}

const call_changes: List<CallChange?> = [none, none, :started(class), :ended(class)]

// Each step has a wait in seconds, a dancer and a place, whose number also says if they're sent
// for, and if a call starts or ends.
fn day_after(steps: [(u8, u8, u8)]) -> Day {
  var day = Day.new(test_company(), first_day), now = 0
  for (wait, dancer, place) in steps {
    now += wait
    is_sent_for = place % 8 >= 4
    move = Move { dancer: dancers[dancer % 3], to: places[place % 4], is_sent_for }
    day.record([move], now, call_changes[place / 8 % 4])
  }

  day
}

test "a day is the same after it's saved and read back" (steps: List<(u8, u8, u8)>) {
  day = day_after(steps)
  expect Day.parse(test_company(), first_day, day.to_json()) == day
}

test "an undo gives the board from before the entry, and a redo the one after" (
  steps: List<(u8, u8, u8)>,
  last: (u8, u8, u8),
) {
  var day = day_after(steps + [last])
  expect day.undo() is not none and day.board == day_after(steps).board
  expect day.redo() is not none and day == day_after(steps + [last])
}

test "there's nothing to redo after a new entry" {
  var day = day_after([(5, 0, 0)])
  expect day.undo() is not none and day.undo() is none
  day.record([Move { dancer: "Ana", to: south }], 9)
  expect day.redo() is none
}

test "if one move of an entry is refused, none is made" {
  var day = day_after([(100, 1, 0)])
  expect day.record(
    [Move { dancer: "Ana", to: south }, Move { dancer: "Ben", to: south }],
    50,
    each(call_changes),
  ) fails :too_early("Ben")
  expect day == day_after([(100, 1, 0)])
}

test "a saved day isn't read if that would drop a dancer's hours" {
  saved = day_after([(0, 0, 0)]).to_json().replace("Ana", "Zoe")
  expect Day.parse(test_company(), first_day, saved) fails board.Refusal(:unknown_dancer("Zoe"))
}

test "a saved sign-in that doesn't say whether the dancer was sent for is an arrival" {
  saved = """
    \{ "entries": [
      \{ "at": "1970-01-01T00:00:00Z", "moves": [\{ "dancer": "Cleo", "to": \{ "studio": "South" } }] },
      \{ "at": "1970-01-01T00:00:00Z", "moves": [\{ "dancer": "Ana", "to": \{ "studio": "Stage" } }] },
      \{ "at": "1970-01-01T00:10:00Z", "moves": [\{ "dancer": "Cleo", "to": "out" }] },
      \{ "at": "1970-01-01T00:50:00Z", "moves": [
        \{ "dancer": "Ana", "to": "out" },
        \{ "dancer": "Cleo", "to": \{ "studio": "Stage" } }
      ] }
    ] }
    """
  day = Day.parse(test_company(), first_day, saved)
  expect described(day.board.countdown("Stage")) == "Cleo, Five at 99"
}

test "a call runs until it's ended, or its studio's next is started" {
  var day = day_after([])
  (solo, notes) = (Slot { ..class, title: "Solo" }, Slot { ..class, studio: "South" })
  for slot in [class, notes, solo] { day.record([], 0, :started(slot)) }
  expect day.board.running.values() == [solo, notes]
  day.record([], 0, :ended(solo))
  expect day.board.running.values() == [notes]
}

test "a saved day isn't read if its call is in a studio that the company has lost" {
  var day = day_after([])
  day.record([], 0, :started(class))
  expect Day.parse(
    test_company(),
    first_day,
    day.to_json().replace("North", "Roof"),
  ) fails board.Refusal(:unknown_studio("Roof"))
}
