// Compares the board with a plain model, which writes down what each dancer did in each minute. The
// model has its own copy of the test company's numbers.
import ./board { Move }
import ./call_sheet { Call, CallSheet, Slot }
import ./calls
import ./desk { Desk }
import ./fixtures { board_after }
import ./hours { Hours }
import ./keys { down }
import ./plan { Plan }
import ./saved_rows { rows_in }

table Who | title: Str {
  ana     | "Ana"
  ben     | "Ben"
}

table Room | title: Str {
  north    | "North"
  south    | "South"
  stage    | "Stage"
}

// These waits fall on either side of the breaks, the walks and the limits.
const waits = [1, 2, 4, 5, 6, 7, 10, 11, 30, 54, 59, 60, 62, 125]
const day_minutes = 720
const no_call = "(no call)"

type Step { wait: u8, who: Who, to: Room?, is_sent_for: Bool }

// What one dancer did in each minute so far.
type Diary {
  worked: List<Bool> = [],
  // The minutes that began with a sign-in. Even one of no length interrupts a rest.
  sign_ins: List<Size> = [],
  room: Room? = none,
  last_exit: (Room, Size)? = none,
  // The call for each minute that's still to be walked.
  to_walk: List<Text> = [],
  minutes_walked: Int = 0,
  // The call that each minute belongs to, if it was worked.
  calls: List<Text> = [],
}

fn walk_minutes(from: Room, to: Room) -> Int {
  if from == to { 0 } else if from is :north or to is :north { 2 } else { 6 }
}

fn Diary.go(edit self, to: Room?, is_sent_for: Bool = false, call: Str = no_call) {
  now = @worked.size
  if @room is some(room) { @last_exit = (room, now) }
  if to is some(room) and @last_exit is some((left, left_at)) {
    for _ in 0..walk_minutes(left, room) { @to_walk.push(call) }
    for minute in reverse left_at..now {
      if is_sent_for or @to_walk.is_empty() or @worked[minute] { break }
      @worked[minute] = true
      @walk_during(minute)
    }
  }

  if to is not none { @sign_ins.push(now) }
  @room = to
}

fn Diary.pass_minute(edit self, call: Str = no_call) {
  @calls.push(call)
  @worked.push(@room is not none or @to_walk.size > 0)
  if @to_walk.size > 0 { @walk_during(@worked.size - 1) }
}

// The hours of a dancer who's signed out have all of their last walk.
fn Diary.finish_walk(edit self) {
  while @room is none and @to_walk.size > 0 { @pass_minute() }
}

fn Diary.walk_during(edit self, minute: Size) {
  @calls[minute] = @to_walk.remove(0)
  @minutes_walked += 1
}

// Says for each minute whether it was worked past a limit.
fn overtime_by_minute(
  worked: [Bool],
  sign_ins: [Size],
  has_daily_limits: Bool = true,
) -> List<Bool> {
  var is_overtime = List<Bool>(), rested = 0, total = 0, span = 0, since_five = 0, since_meal = 0
  for minute, is_working in worked {
    if sign_ins.has(minute) { rested = 0 }
    rested = if is_working { 0 } else { rested + 1 }
    if is_working { total += 1 }
    if sign_ins.first() is some(first) and minute >= first {
      span += 1
      since_five = if rested >= 5 { 0 } else { since_five + 1 }
      since_meal = if rested >= 60 { 0 } else { since_meal + 1 }
    }

    is_day_over = has_daily_limits and (total > 360 or span > 540)
    is_overtime.push(is_working and (since_five > 55 or since_meal > 180 or is_day_over))
  }

  is_overtime
}

fn Diary.minutes_left(self) -> Int {
  carried_on = overtime_by_minute(@worked + List.filled(56, true), @sign_ins)
  carried_on[@worked.size..].find(true) else panic("nobody may work for 56 minutes")
}

fn Diary.is_due_a_rest(self) -> Bool {
  overtime_by_minute(@worked + [true], @sign_ins, has_daily_limits: false)[@worked.size]
}

test "countdowns and hours agree with a minute-by-minute model" (steps: List<Step>) {
  var board = board_after([]), diaries = [Diary {}, Diary {}], now = 0
  for step in steps {
    wait = waits[step.wait % waits.size]
    if now + wait > day_minutes { break }
    now += wait
    for edit diary in diaries {
      for _ in 0..wait { diary.pass_minute() }
    }

    diaries[Int(step.who)].go(step.to, step.is_sent_for)
    board.apply(
      Move {
        dancer: step.who.title,
        to: if step.to is some(room) { :studio(room.title) } else { :out },
        is_sent_for: step.is_sent_for,
      },
      now * 60,
    )

    for room in Room.all {
      expect board.countdown(room.title).map(limit => max(limit.at / 60 - now, 0))
        == diaries.filter(diary => diary.room == room).map(diary => diary.minutes_left()).min()
    }
  }

  for edit diary in diaries { diary.finish_walk() }
  for who in Who.all {
    hours = Hours.of(board, who.title, now * 60)
    worked = diaries[Int(who)].worked
    expect hours.worked_minutes == worked.count(is_working => is_working)
    expect hours.walking_minutes == diaries[Int(who)].minutes_walked
    expect hours.overtime_minutes == diaries[Int(who)].overtime()
  }
}

type Action = sign_in | sign_out | call_break | resume | start_call | start_solo | end_call
type Correction = kept | undone | redone
type Turn { wait: u8, who: Who, room: Room, action: Action, correction: Correction }
type Turns = List<Turn> where it.size <= 16

type Cast {
  diaries: [Diary; 2] = [Diary {}, Diary {}],
  expected_in: [Room?; 2] = [none, none],
  running: [Text; 3] = [no_call, no_call, no_call],
}

// Each room has one call, for both dancers. A solo is that call with the other one unticked.
fn calls_until(end: Moment, title: Str = "Class") -> CallSheet {
  CallSheet {
    calls: Room.all.map(room => Call {
      slot: Slot { title, studio: room.title, start: Moment.epoch(), end },
      cast: ["Ana", "Ben"],
    }),
  }
}

fn Turn.title(self) -> Text {
  if @action is :start_solo { "Solo for {@who.title}" } else { "Class" }
}

// Returns whether anything changed.
fn Cast.act(edit self, turn: Turn) -> Bool {
  is_starting = turn.action is :start_call | :start_solo
  var has_changed =
    is_starting or (turn.action is :end_call and @running[Int(turn.room)] != no_call)
  if is_starting { @running[Int(turn.room)] = turn.title() }
  if turn.action is :end_call { @running[Int(turn.room)] = no_call }
  for who in Who.all {
    (room, expected) = (@diaries[Int(who)].room, @expected_in[Int(who)])
    is_ticked = turn.action is :start_call or (turn.action is :start_solo and who == turn.who)
    is_moved = match turn.action {
      :sign_in => who == turn.who and room != turn.room
      :sign_out => who == turn.who and (room else expected) is not none
      :call_break => room == turn.room
      :resume => expected == turn.room
      _ if is_ticked => room != turn.room
      else => (room else expected) == turn.room
    }

    if not is_moved { continue }
    has_changed = true
    is_arriving = is_ticked or turn.action is :sign_in | :resume
    @diaries[Int(who)].go(
      if is_arriving { turn.room } else { none },
      call: @running[Int(turn.room)],
    )
    @expected_in[Int(who)] = if turn.action is :call_break { turn.room } else { none }
  }

  has_changed
}

fn Cast.pass_minutes(edit self, minutes: Int) {
  for edit diary in @diaries {
    call = if diary.room is some(room) { @running[Int(room)] } else { no_call }
    for _ in 0..minutes { diary.pass_minute(call) }
  }
}

table key_for(action: Action, who: Who) -> Text {
  :sign_in    | _    => "i"
  :sign_out   | _    => "o"
  :call_break | _    => "b"
  :resume     | _    => "r"
  :start_call | _    => "c\r"
  :start_solo | :ana => "c{down} \r"
  :start_solo | :ben => "c \r"
  :end_call   | _    => "e"
}

fn Turn.keys(self) -> Text { "{Int(@room) + 1}{@who.title[..1]}{key_for(@action, @who)}" }

fn Diary.overtime_by_call(self) -> Text {
  var minutes = Map<Text, Int>()
  for minute, is_over in overtime_by_minute(@worked, @sign_ins) {
    if is_over { minutes.increment(@calls[minute]) }
  }

  minutes.map((call, count) => "{call}: {count}").join("; ")
}

test "the keys lead to the model's stops on the screen, and its hours in the spreadsheet" (
  turns: Turns,
) {
  var desk = Desk.new((80, 16)), cast = Cast {}
  desk.press("iBi")
  for edit diary in cast.diaries { diary.go(:north) }

  for turn in turns {
    wait = waits[turn.wait % waits.size]
    desk.now += wait * 60
    cast.pass_minutes(wait)

    desk.app.call_sheet = calls_until(Moment.epoch() + 20h, turn.title())
    var keys = turn.keys()
    before = copy cast
    if cast.act(turn) and turn.correction is not :kept {
      keys += if turn.correction is :undone { "u" } else { "uy" }
      if turn.correction is :undone { cast = before }
    }

    desk.press(keys)
    for room in Room.all {
      expect desk.screen.contains("STOP {room.title}:")
        == cast.diaries.any(diary => diary.room == room and diary.is_due_a_rest())
      expect (desk.app.day.board.running.get(room.title)?.title else no_call)
        == cast.running[Int(room)]
    }
  }

  rows = rows_in(desk.spreadsheet())
  expect rows.size == 2
  for edit diary in cast.diaries { diary.finish_walk() }
  for who in Who.all {
    (row, diary) = (rows[Int(who)], cast.diaries[Int(who)])
    expect row.dancer == who.title
    expect row.worked_minutes == diary.worked.count(is_working => is_working)
    expect row.walking_minutes == diary.minutes_walked
    expect row.overtime_minutes == diary.overtime()
    expect row.overtime_by_call == diary.overtime_by_call()
  }
}

// A break is over once it has lasted five minutes, unless working again would break a rest rule.
fn Diary.is_rested(self) -> Bool {
  @to_walk.is_empty()
    and not @worked.last_items(5).has(true)
    and @sign_ins.all(minute => minute <= @worked.size - 5)
    and not @is_due_a_rest()
}

fn Cast.do_in_north(edit self, action: Action) {
  _ = @act(Turn { wait: 0, who: :ana, room: :north, action, correction: :kept })
}

// Runs North for this long, with a break whenever one is due, and then ends its call. Returns
// whether it rehearsed in each minute.
fn Cast.rehearse(edit self, minutes: Int) -> List<Bool> {
  var is_rehearsing = List<Bool>()
  for _ in 0..minutes {
    if @diaries.any(diary => diary.room == :north and diary.is_due_a_rest()) {
      @do_in_north(:call_break)
    }

    is_resting = @diaries.all(diary => diary.room != :north)
    if is_resting and [0, 1].all(who => @expected_in[who] != :north or @diaries[who].is_rested()) {
      @do_in_north(:resume)
    }

    is_rehearsing.push(@diaries.any(diary => diary.room == :north))
    @pass_minutes(1)
  }

  @do_in_north(:end_call)
  is_rehearsing
}

fn Diary.overtime(self) -> Int {
  var finished = copy self
  finished.finish_walk()
  overtime_by_minute(finished.worked, @sign_ins).count(is_over => is_over)
}

test "a call's plan has the model's breaks and overtime" (turns: Turns, who: Who?, length: u8) {
  var desk = Desk.new((0, 0)), cast = Cast {}
  desk.app.call_sheet = calls_until(Moment.epoch())
  desk.press("iBi")
  for edit diary in cast.diaries { diary.go(:north) }
  for turn in turns {
    _ = cast.act(turn)
    desk.press(turn.keys())
    wait = waits[turn.wait % waits.size]
    desk.now += wait * 60
    cast.pass_minutes(wait)
  }

  minutes = Int(length) + 1
  ticked = Who.all.filter(other => (who else other) == other).map(other => copy other.title)
  opening = calls.moves_for_cast(desk.app.day.board, "North", ticked)
  plan = Plan.of(desk.app.day.board, opening, "North", desk.now, desk.now + minutes * 60)

  before = cast.diaries.map(diary => diary.overtime())
  stays_away = cast.diaries.map(diary => diary.room is some(:south | :stage))
  action: Action = if who is none { :start_call } else { :start_solo }
  _ = cast.act(Turn { wait: 0, who: who else :ana, room: :north, action, correction: :kept })
  is_rehearsing = cast.rehearse(minutes)

  expect plan.rehearsal_seconds == is_rehearsing.count(is_on => is_on) * 60
  for minute, is_on in is_rehearsing {
    expect is_on != plan.breaks.any(pause => pause.start <= desk.now + minute * 60 < pause.end)
  }

  for other in Who.all {
    shown = plan.gains.first_where(gain => gain.dancer == other.title)?.minutes else 0
    is_involved = ticked.has(other.title) or not stays_away[Int(other)]
    expect shown
      == if is_involved { cast.diaries[Int(other)].overtime() - before[Int(other)] } else { 0 }
  }
}
