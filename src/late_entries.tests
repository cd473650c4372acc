// Studio 1 is Main Studio, 2 is Garden Studio and 3 is Stage. Ana is selected at first.
import zone { Zone }
import ./app { App }
import ./board { Move }
import ./call_log { CallLog }
import ./call_sheet { Slot }
import ./day { Day }
import ./desk { Desk }
import ./entry { Entry }
import ./fixtures { first_day, test_company }

// Enters the keys at this time, both on this board and after a restart, and returns the warning.
// Neither board may change.
fn Desk.refusal(self, time: Int, keys: Str) -> Text {
  var same = copy self, restarted = copy self
  restarted.restart()
  same.enter_late(time, keys)
  restarted.enter_late(time, keys)
  expect same.app.day == @app.day and restarted.app.day.entries == @app.day.entries
  expect same.app.notice == restarted.app.notice and same.app.notice?.is_warning == true
  same.app.notice?.message else ""
}

const ana_has_moved = "Ana Reyes has already signed in or out later than that."

test "a late sign-in can't be dated before a sign-out from a break" {
  var desk = Desk.evening([(1000, "c\r"), (1055, "b"), (1130, each("e", "o", "c\r"))])
  expect desk.refusal(1100, "i") == ana_has_moved
  expect desk.minutes("Ana") == (55, 0) and desk.row("Ana").last_out == "10:55:00"
  desk.enter_late(1130, "i")
  desk.enter_late(1140, "o")
  expect desk.minutes("Ana") == (65, 0)
}

test "nor can the sign-ins of a late call, and its list says so" {
  var desk = Desk.evening([(1000, "c\r"), (1055, "b"), (1130, "e")])
  expect desk.refusal(1100, "c\r").ends_with("has already signed in or out later than that.")
  desk.enter_late(1100, "3c")
  expect desk.text().contains("This can't start then. Ana Reyes has already")
}

test "an understudy isn't offered if the clock is set back to before their sign-out from a break" {
  desk = Desk.example([(1000, "i2Ci"), (1010, "b"), (1030, "o"), (1020, "1p")])
  expect desk.app.dialog is none and desk.text().contains("Cleo Marsh has already signed in or out")
}

test "a forgotten break is refused if someone has since left, until that's undone" {
  var desk = Desk.evening([(1000, "c\r"), (1120, "o")])
  expect desk.refusal(1055, "b") == ana_has_moved
  expect desk.room() == "Ben Elodie Freya Gabriel Hana Imani Jun"
  desk.press("u")
  for (time, key) in [(1055, "b"), (1100, "r"), (1120, "o"), (1130, "e")] {
    desk.enter_late(time, key)
  }

  expect desk.minutes("Ana") == (75, 0) and desk.minutes("Ben") == (85, 0)
}

test "a late resume is refused if someone has left the break since, but not in that second" {
  var desk = Desk.evening([(1000, "c\r"), (1055, "b"), (1140, "2i1")])
  expect desk.refusal(1100, "r") == ana_has_moved
  expect desk.app.day.board.dancers_on_break("Main Studio").size == 7
  desk.enter_late(1140, "r")
  expect desk.room() == "Ben Elodie Freya Gabriel Hana Imani Jun"
}

test "a call isn't ended or replaced at a time before some of its dancers went to another" {
  var desk = Desk.evening([(1000, "c\r"), (1200, "3c\r"), (1230, "e1")])
  expect desk.refusal(1045, each("e", "c\r")) == ana_has_moved and desk.running() == "Class"
  desk.enter_late(1045, "c")
  expect desk.text().contains("This can't start then. Ana Reyes has already")
  desk.press("\x1b")
  desk.enter_late(1200, "e")
  expect desk.text().contains("12:00: Class ended in Main Studio, 1 signed out.")
  expect desk.minutes("Ben") == (120, 65) and desk.row("Ben").overtime_by_call == "Class: 65"
  expect desk.minutes("Ana") == (150, 95)
    and desk.row("Ana").overtime_by_call == "Class: 65; Act II: 30"
}

test "a late key names who was there, even if the room has emptied or someone has joined" {
  (keys, then) = each(("i", "b"), ("i", "e"), ("ib", "r"), ("ib", "e"))
  desk = Desk.evening([(1000, "B{keys}"), (1120, each("o", "oAi", "oAib"))])
  expect desk.refusal(1055, then) == "Ben Okafor has already signed in or out later than that."
}

test "a late call lets a dancer keep a later sign-in to its room only if they're ticked" {
  var desk = Desk.evening([(950, "i"), (955, each("b", "o")), (1005, "i")])
  expect desk.refusal(1000, "c \r") == ana_has_moved
  before = copy desk.app.day.board.timeline("Ana Reyes")
  desk.enter_late(1000, "c\r")
  expect desk.running() == "Class" and desk.app.day.board.timeline("Ana Reyes") == before
}

const notes_started = "Notes was started in Stage later than that, at 16:30."

test "a forgotten morning call is refused until the evening's is ended, which keeps its overtime" {
  var desk = Desk.evening([(700, "i"), (740, "o"), (1630, "3c\r"), (1730, "oBo")])
  expect desk.refusal(1050, "c \r") == notes_started and desk.refusal(1130, "e") == notes_started
  desk.enter_late(1050, "c ")
  expect desk.text().contains("This can't start then. Notes was started")
  desk.press("\x1b")
  for (time, keys, running) in [(1730, "e", ""), (1050, "c \r", "Act II"), (1130, "e", "")] {
    expect desk.row("Ana").overtime_by_call == "Notes: 62"
    desk.enter_late(time, keys)
    expect (desk.running() else "") == running
  }

  expect desk.row("Ana").overtime_by_call == "Notes: 62" and desk.minutes("Jun") == (40, 0)
}

test "a call can be ended in the second that it started, and a refusal gives that second" {
  var desk = Desk.example([(1630, "3")])
  desk.wait(20s)
  desk.press("c\r")
  expect desk.refusal(1630, "e") == "Notes was started in Stage later than that, at 16:30:20."
  desk.press("e")
  expect desk.running() is none
}

test "a key that's too early for both a call and a dancer names both" {
  desk = Desk.evening([(1000, "c\r"), (1105, "c\r"), (1120, "BoCo")])
  expect desk.refusal(1045, "e")
    == "Pas de deux was started in Main Studio later than that, at 11:05. {ana_has_moved}"
}

test "a late call has no plan if a break would come before a sign-in, but it still starts" {
  var desk = Desk.evening([(900, "i"), (1030, "Bi"), (1000, "c")])
  expect desk.prose(29, 77)
    .contains("There's no plan. Ben Okafor has already signed in or out later than that.")
  desk.press("\r")
  expect desk.text().contains("10:00: Class started in Main Studio, 6 signed in.")
}

test "a late resume is on a whole minute, so it can cut short a break that was entered live" {
  (resumed, notice, minutes) = each(
    (1055, "Ana Reyes is signed in 0:20 short of a full break (Hourly five).", (101, 50)),
    (1056, "10:56: Ana Reyes signed in to Main Studio.", (100, 0)),
  )

  var desk = Desk.example([(1000, "i"), (1050, "")])
  desk.wait(20s)
  desk.press("b")
  desk.press_at(1900, "")
  desk.enter_late(resumed, "r")
  expect desk.text().contains(notice)
  desk.enter_late(1145, "o")
  expect desk.minutes("Ana") == minutes
}

// The rest of these tests have the test company's first two dancers, in its first two studios.
type Key =
  | sign_in(dancer_index: Size)
  | sign_out(dancer_index: Size)
  | call_break
  | resume
  | end_call
  | start_call(cast: List<Text>)

const every_key: List<Key> = [
  :call_break,
  :resume,
  :sign_in(0),
  :sign_in(1),
  :sign_out(0),
  :sign_out(1),
  :end_call,
  :start_call([]),
  :start_call(["Ana"]),
  :start_call(["Ben"]),
  :start_call(["Ana", "Ben"]),
]

fn App.after(self, key: Key, at: Int) -> App {
  var app = copy self
  if key is :sign_in(index) | :sign_out(index) { app.dancer_index = index }
  match key {
    :sign_in(_) => app.sign_in(at)
    :sign_out(_) => app.sign_out(at)
    :call_break => app.call_break(at)
    :resume => app.resume(at)
    :end_call => app.end_call(at)
    :start_call(cast) => {
      (title, start) = ("Call {app.day.entries.size}", Moment.from_seconds(at))
      app.start_call(Slot { title, studio: app.studio(), start, end: start + 1h }, cast, at)
    }
  }

  app
}

// Returns a board with these entries, made in this order, and with North selected.
fn app_with(entries: [Entry]) -> App {
  var day = Day.new(test_company(), first_day)
  for entry in entries { day.record(entry.moves, entry.at.seconds(), entry.call) }
  App { day, zone: Zone.new_utc() }
}

// Time mostly goes on, but it also stands still, and goes back as it does for a late entry.
const waits = [10m, 1s, 0s, 30m, -15m]

type Press { key: u8, wait: u8, studio: u8 }
type Presses = List<Press> where it.size <= 12

// Makes a day of these presses, with both dancers in North at first. Then it tries every key there,
// in the second of each entry and the one before, and passes on the boards from before and after.
fn try_late_keys(presses: Presses, check: fn(App, Key, Int, App)) {
  var clock = 10 * 3600
  var app = app_with([]).after(:sign_in(0), clock).after(:sign_in(1), clock)
  for press in presses {
    clock += waits[press.wait % waits.size].seconds()
    app.studio_index = Int(press.studio % 4 == 3)
    app = app.after(every_key[press.key % every_key.size], clock)
  }

  app.studio_index = 0
  seconds = app.day.entries.flat_map(entry => [entry.at.seconds() - 1, entry.at.seconds()])
  for at in Set.of(seconds) {
    for key in every_key { check(app, key, at, app.after(key, at)) }
  }
}

test "whatever is entered late, everyone has the day that those entries give in order of time" (
  presses: Presses,
) {
  try_late_keys(presses, (_, _, _, after) => {
    in_order = app_with(after.day.entries.sorted_by(entry => entry.at)).day.board
    expect after.day.board.timelines == in_order.timelines
    expect after.day.board.on_break_from == in_order.on_break_from
  })
}

fn App.moves_made_by(self, key: Key, at: Int) -> List<Move> {
  @after(key, at).day.entries[@day.entries.size..].flat_map(entry => entry.moves)
}

fn App.has_entry_after(self, at: Int, dancer: Str) -> Bool {
  @day.entries.any(
    entry => entry.at.seconds() > at and entry.moves.any(move => move.dancer == dancer)
  )
}

// What's right is what the key does on a board that has only the entries up to that time.
test "a late key for a room moves just whom it would have then, or else names what's in the way" (
  presses: Presses,
) {
  try_late_keys(presses, (before, key, at, after) => {
    if key is :sign_in(_) | :sign_out(_) { return }
    earlier = app_with(before.day.entries.filter(entry => entry.at.seconds() <= at))
    in_room = before.day.board.dancers_in("North")
    then = earlier.moves_made_by(key, at).filter(move => {
      not (key is :start_call(cast) and cast.has(move.dancer) and in_room.has(move.dancer))
    })

    were_there = earlier.day.board.dancers_in("North") + earlier.day.board.dancers_on_break("North")
    skipped =
      then.filter(move => were_there.has(move.dancer) and before.has_entry_after(at, move.dancer))
    too_early =
      before.moves_made_by(key, 24 * 3600).filter(move => before.has_entry_after(at, move.dancer))
    in_the_way = if skipped.is_empty() { too_early } else { skipped }
    if key is :end_call | :start_call(_)
        and before.day.board.running.get("North") is some(slot)
        and at < slot.start.seconds() {
      expect after.day == before.day
      expect after.notice is some(notice)
        and notice.message.contains("{slot.title} was started")
        and notice.message.contains(before.clock().time(slot.start.seconds(), :exact))
        and (skipped.is_empty() or skipped.any(move => notice.message.contains(move.dancer)))
    } else if in_the_way.is_empty() {
      expect before.moves_made_by(key, at) == then
      expect (after.day == before.day) == (before.after(key, 24 * 3600).day == before.day)
    } else {
      expect after.day == before.day
      warning = after.notice?.message else ""
      expect in_the_way.any(move => warning.contains("{move.dancer} has already signed in or out"))
    }
  })
}

test "no key takes any time from a call that was started after the key's own time" (
  presses: Presses,
) {
  try_late_keys(presses, (before, _, at, after) => {
    entries = before.day.entries
    (was, is_now) = (CallLog.of(entries), CallLog.of(after.day.entries))
    later_calls = entries.filter_map(entry => {
      if entry.call is some(:started(slot)) and entry.at.seconds() > at { slot.title } else { none }
    })

    for entry in entries {
      if was.running("North", entry.at.seconds()) is some(title) and later_calls.has(title) {
        expect is_now.running("North", entry.at.seconds()) == title
      }
    }
  })
}
