import ./board { Place }
import ./call_sheet { Slot }
import ./desk { Desk }
import ./fixtures { north, south, stage }
import ./hours { Hours }
import ./plan { Plan }
import ./rest

test "starting a call is one change" {
  var desk = Desk.example([])
  desk.start_at(1000, "Class")
  expect desk.text().contains("10:00: Class started in Main Studio, 8 signed in.")
  desk.press("u")
  expect desk.room() == "" and desk.running() is none
  desk.press("y")
  expect desk.room() == "Ana Ben Elodie Freya Gabriel Hana Imani Jun" and desk.running() == "Class"
}

test "the next call keeps those who are there already, and signs out the others" {
  var desk = Desk.example([])
  desk.start_at(1000, "Class")
  desk.start_at(1045, "Pas de deux")
  expect desk.room() == "Ben Cleo" and desk.running() == "Pas de deux"
  expect desk.app.day.board.timeline("Ben Okafor").stints.size == 1
  expect desk.text().contains("1 signed in, 7 signed out.")
}

test "a call that starts during a break takes its own cast back, with a warning" {
  var desk = Desk.example([])
  desk.start_at(1000, "Class")
  desk.press_at(1043, "b")
  desk.start_at(1045, "Pas de deux")
  expect desk.text().contains("Ben Okafor is signed in 3:00 short of a full break (Hourly five).")
  expect desk.room() == "Ben Cleo" and desk.app.day.board.on_break_from.is_empty()
}

test "e signs out the room and those on a break from it, as one change, call or no call" {
  var desk = Desk.example([(950, "2Di1Ci")])
  if each(true, false) { desk.start_at(1000, "Class") }
  desk.press_at(1040, "bAi")
  before = copy desk.app.day.board
  desk.press_at(1045, "e")
  expect desk.room() == "" and desk.running() is none
  expect desk.app.day.board.on_break_from.is_empty()
  expect desk.app.day.board.dancers_in("Garden Studio") == ["Dmitri Volkov"]
  desk.press("u")
  expect desk.app.day.board == before
}

test "e ends a call that everyone has left, and then has nothing to do" {
  var desk = Desk.example([(1300, "2")])
  desk.start_at(1332, "Solo")
  desk.press("oe")
  expect desk.text().contains("13:32: Solo ended in Garden Studio.")
  desk.press("e")
  expect desk.text().contains("Nobody is in Garden Studio, and no call is running there.")
  expect desk.app.day.entries.size == 3
}

test "e obeys t, and changes nothing if one dancer is refused" {
  var desk = Desk.example([])
  desk.start_at(1000, "Class")
  desk.press_at(1040, "Ci")
  before = copy desk.app.day
  desk.press_at(1050, "t1039\re")
  expect desk.text().contains("Cleo Marsh has already signed in or out later than that.")
  expect desk.app.day == before
  desk.press("t1045\re")
  expect desk.text().contains("10:45: Class ended in Main Studio, 9 signed out.")
}

const names: List<Text> = ["Ana", "Ben", "Cleo", "Dev"]

table Who | dancer: Text {
  ana     | "Ana"
  ben     | "Ben"
  cleo    | "Cleo"
  dev     | "Dev"
}

table Room | place: Place {
  in_north | north
  in_south | south
  on_stage | stage
}

table Pace | longest_wait: Int {
  seconds  | 10
  minutes  | 400
  hour     | 4000
  hours    | 20_000
}

type Action = sign_in | sign_out | call_break

// The wait follows the action, and is in seconds.
type Step { action: Action, who: Who, room: Room, is_sent_for: Bool, wait: u16, pace: Pace }
type History = List<Step> where it.size <= 24

// The test company's board after these steps, with Stage selected, since its walks differ.
fn desk_after(history: History) -> Desk {
  var desk = Desk.new((0, 0))
  for step in history {
    if step.action is :call_break {
      desk.press("{Int(step.room) + 1}b")
    } else {
      to = if step.action is :sign_out { Place.out } else { step.room.place }
      move = Move { dancer: step.who.dancer, to, is_sent_for: step.is_sent_for }
      desk.app.day.record([move], desk.now)
    }

    desk.now += step.wait % step.pace.longest_wait
  }

  desk.press("3")
  desk
}

fn stage_call(desk: Desk, seconds: Int) -> Slot {
  start = Moment.from_seconds(desk.now)
  Slot { title: "Act I", studio: "Stage", start, end: start + 1s * seconds }
}

test "starting or ending a call does just what single sign-ins and sign-outs would" (
  history: History,
  ticks: [Bool; 4],
  is_ending: Bool,
) {
  var at_once = desk_after(history), singly = desk_after(history)
  cast = names.filter(name => not is_ending and ticks[names.find(name) else 0])
  if is_ending {
    at_once.press("e")
  } else {
    at_once.app.start_call(stage_call(at_once, 60), cast, at_once.now)
  }

  for name in names {
    board = singly.app.day.board
    is_expected = board.timeline(name).is_in("Stage") or board.on_break_from.get(name) == "Stage"
    singly.press(name[..1] + if cast.has(name) { "i" } else if is_expected { "o" } else { "" })
  }

  expect at_once.app.day.board.timelines == singly.app.day.board.timelines
  expect at_once.app.day.board.on_break_from == singly.app.day.board.on_break_from
}

fn Desk.overtime(self) -> List<Int> {
  names.map(name => Hours.of(@app.day.board, name, @now).overtime_minutes)
}

// Without a cast, this is the preview's plan for the room as it stands.
test "a room that follows its plan is never told to stop, and gains just the overtime shown" (
  history: History,
  ticks: [Bool; 4]?,
  length: u16,
) {
  var desk = desk_after(history)
  slot = stage_call(desk, Int(length) / 2 + 1)
  cast = names.filter(name => ticks is some(ticked) and ticked[names.find(name) else 0])
  opening: List<Move> = if ticks is none {
    []
  } else {
    moves_for_cast(desk.app.day.board, "Stage", cast)
  }

  (end, before) = (slot.end.seconds(), desk.overtime())
  plan = Plan.of(desk.app.day.board, opening, "Stage", desk.now, end)

  if ticks is not none { desk.app.start_call(slot, cast, desk.now) }
  if desk.room() == "" and plan.breaks.first()?.start != desk.now { desk.press("r") }
  for pause in plan.breaks {
    due = desk.app.day.board.next_break("Stage")?.at else desk.now
    expect pause.start == max(due, desk.now) and pause.start < end
    desk.now = pause.start
    desk.press("b")
    expect rest.owed_to_room(desk.app.day.board, "Stage", pause.end - 1) is not none
    if pause.end >= end { break }
    desk.now = pause.end
    desk.press("r")
    expect desk.app.notice?.is_warning == false
  }

  expect (desk.app.day.board.next_break("Stage")?.at else end) >= end
  desk.now = end
  desk.press("e")
  for index, name in names {
    shown = plan.gains.first_where(gain => gain.dancer == name)?.minutes else 0
    is_elsewhere = desk.app.day.board.timeline(name).is_signed_in
    expect shown == if is_elsewhere { 0 } else { desk.overtime()[index] - before[index] }
  }
}
