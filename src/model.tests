// Compares the board with a plain model, which writes down what each dancer did in each minute. The
// model has its own copy of the test company's numbers.
import ./board { Move }
import ./fixtures { board_after }
import ./hours { Hours }

table Who | title: Str {
  ana     | "Ana"
  ben     | "Ben"
}

table Room | title: Str {
  north    | "North"
  south    | "South"
  stage    | "Stage"
}

// These waits fall on either side of the breaks, the walks and the limits. A stint of no length has
// no minute to be written in, so board.tests covers that.
const waits = [1, 2, 4, 5, 6, 7, 10, 11, 30, 54, 59, 60, 62, 125]
const day_minutes = 720

type Step { wait: u8, who: Who, to: Room? }

type Sheet {
  worked: List<Bool> = [],
  room: Room? = none,
  last_exit: (Room, Size)? = none,
  minutes_to_walk: Int = 0,
}

fn walk_minutes(from: Room, to: Room) -> Int {
  if from == to { 0 } else if from is :north or to is :north { 2 } else { 6 }
}

fn Sheet.go(edit self, to: Room?) {
  now = @worked.size
  if @room is some(room) { @last_exit = (room, now) }
  if to is some(room) and @last_exit is some((left, left_at)) {
    @minutes_to_walk += walk_minutes(left, room)
    for minute in reverse left_at..now {
      if @minutes_to_walk == 0 { break }
      @worked[minute] = true
      @minutes_to_walk -= 1
    }
  }

  @room = to
}

fn Sheet.pass_minute(edit self) {
  @worked.push(@room is not none)
  if @room is not none and @minutes_to_walk > 0 { @minutes_to_walk -= 1 }
}

// Says for each minute whether it was worked past a limit.
fn overtime_by_minute(worked: [Bool]) -> List<Bool> {
  var is_overtime = List<Bool>(), rested = 0, total = 0, span = 0, since_five = 0, since_meal = 0
  for is_working in worked {
    rested = if is_working { 0 } else { rested + 1 }
    if is_working { total += 1 }
    if total > 0 {
      span += 1
      since_five = if rested >= 5 { 0 } else { since_five + 1 }
      since_meal = if rested >= 60 { 0 } else { since_meal + 1 }
    }

    is_overtime.push(
      is_working and (since_five > 55 or since_meal > 180 or total > 360 or span > 540)
    )
  }

  is_overtime
}

fn Sheet.minutes_left(self) -> Int {
  carried_on = overtime_by_minute(@worked + List.filled(56, true))
  carried_on[@worked.size..].find(true) else panic("nobody may work for 56 minutes")
}

test "countdowns and hours agree with a minute-by-minute model" (steps: List<Step>) {
  var board = board_after([]), sheets = [Sheet {}, Sheet {}], now = 0
  for step in steps {
    wait = waits[step.wait % waits.size]
    if now + wait > day_minutes { break }
    now += wait
    for edit sheet in sheets {
      for _ in 0..wait { sheet.pass_minute() }
    }

    sheets[Int(step.who)].go(step.to)
    board.apply(
      Move {
        dancer: step.who.title,
        to: if step.to is some(room) { :studio(room.title) } else { :out },
      },
      now * 60,
    )

    for room in Room.all {
      expect board.countdown(room.title).map(limit => max(limit.at / 60 - now, 0))
        == sheets.filter(sheet => sheet.room == room).map(sheet => sheet.minutes_left()).min()
    }
  }

  for who in Who.all {
    hours = Hours.of(board, who.title, now * 60)
    worked = sheets[Int(who)].worked
    expect hours.worked_minutes == worked.count(is_working => is_working)
    expect hours.overtime_minutes == overtime_by_minute(worked).count(is_over => is_over)
  }
}
