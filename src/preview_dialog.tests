import ./company { Company }
import ./desk { Desk }
import ./fixtures { company_json }
import ./keys { down, left, right, up }

// At 10:50, Ana has been in North since 10:00 and Ben since 10:08, and Cleo in South since 10:03.
fn busy_desk() -> Desk {
  var desk = Desk.new((80, 20))
  desk.press("i")
  desk.wait(3m)
  desk.press("2Ci")
  desk.wait(5m)
  desk.press("1Bi")
  desk.wait(42m)
  desk
}

test "the preview sets out a release, each understudy and running over" {
  var desk = busy_desk()
  desk.press("p")
  for line in [
    "As it is, the room has 5:00, until 10:55: Ana (Five)",
    "Release Ana",
    "The room has 13:00, until 11:03: Ben (Five)",
    "Use understudy Dev",
    "Use understudy Cleo for Ana",
    "Cleo leaves South.",
    "The room has 8:00, until 10:58: Cleo (Five)",
    "Or run over by 10m, until 11:05",
    "That adds 12m of overtime: Ana 10m, Ben 2m",
  ] {
    expect desk.text().contains(line)
  }
}

test "a preview changes nothing, whatever is pressed but Enter" (choices: List<u8>) {
  keys = [down, right, left, up, "i", "o", "b", "r", "u", "2", "\t", " "]
  var desk = busy_desk()
  desk.press("p")
  for choice in choices.first_items(20) { desk.press(keys[choice % keys.size]) }
  desk.press("\x1b")
  expect desk.app.dialog is none and desk.app.day == busy_desk().app.day
}

test "a choice gives the countdown that it showed" {
  var desk = busy_desk()
  desk.press("p\r")
  expect desk.text().contains("North 13:00 Break at 11:03 Ben Five")
  expect desk.app.day.board.dancers_in("North") == ["Ben"]

  desk = busy_desk()
  desk.press("p{down}{down}\r")
  expect desk.text().contains("North 8:00 Break at 10:58 Cleo Five\n2 South -:-- Empty")
  expect desk.text().contains("10:50: Ana signed out, Cleo signed in to North.")
}

test "running over records the overtime that was shown" {
  var desk = busy_desk()
  desk.press("p{left.repeat(20)}{right.repeat(11)}")
  expect desk.text().contains("until 11:07") and desk.text().contains("Ana 12m, Ben 4m")
  desk.press("\x1b")
  desk.wait(17m)
  expect desk.text().contains("Ana North +12:00 Five 1h 07m 12m\nBen North +4:00 Five 59m 4m")
}

test "the selection stays on an understudy when the order changes" {
  var desk = Desk.new()
  desk.press("iCi")
  desk.wait(48m)
  desk.press("op{down}")
  expect desk.text().contains("Cleo is 5:00 short of a full break.")
  desk.wait(5m)
  desk.press("\r")
  expect desk.app.day.board.dancers_in("North") == ["Dev"]
}

test "a note on a short break is about the understudy, and not the dancer they replace" {
  var desk = Desk.new()
  desk.press("iCi")
  desk.wait(48m)
  desk.press("op")
  expect desk.text().contains("Cleo is 5:00 short of a full break")
}

// Returns who's named last before each of these words on the screen.
fn subjects_of(words: Str, desk: Desk) -> List<Text> {
  pieces = desk.text().split_text(words).map(piece => copy piece)
  pieces[..pieces.size - 1].map(piece => {
    before = piece.words().map(word => copy word.trim_suffix(","))
    before.last_where(word => desk.app.day.board.company.has_dancer(word)) else "nobody"
  })
}

test "every note in the preview follows the name of the dancer that it's true of" {
  understudy = each("Cleo", "Dev")
  (keys, wait, note) = each(
    ("", 1m, "leaves South"),
    ("o", 1m, "short of a full break"),
    ("b", 1m, "short of a full break"),
    ("b", 10m, "expected back in South"),
  )

  var desk = Desk.new((80, each(20, 24)))
  desk.press("i2{understudy[..1]}i")
  desk.wait(20m)
  desk.press("{keys}1p")
  desk.wait(wait)
  expect subjects_of(note, desk) == [understudy]
}

test "an understudy who's listed twice doesn't keep the selection from the next one" {
  repeated = company_json.replace(`["Cleo", "Dev"]`, `["Cleo", "Cleo", "Dev"]`)
  var desk = Desk.of(Company.parse(repeated))
  desk.press("ip")
  expect desk.text().count("Use understudy Cleo") == 1
  desk.press("{down}{down}\r")
  expect desk.app.day.board.dancers_in("North") == ["Dev"]
}

test "a choice is made now, even if late sign-ins were being entered" {
  var desk = busy_desk()
  desk.press("Bot1030\rp{down}")
  expect desk.text().contains("The room has 55:00, until 11:45: Dev (Five)")
  desk.press("\r")
  expect desk.text().contains("North 55:00 Break at 11:45 Dev Five")
}

const banner = "being recorded at 10:45"

test "looking at the preview keeps an earlier time, but a choice is made now and ends it" {
  var desk = Desk.evening([(1000, "i"), (1045, "p")])
  expect desk.text().contains("is 8:05:00 over") and not desk.text().contains(banner)
  var chosen = copy desk
  desk.press("\x1b")
  expect desk.text().contains(banner)
  desk.press("o")
  expect desk.minutes("Ana") == (45, 0)

  chosen.press("\r")
  expect chosen.row("Ana").last_out == "19:00:00" and not chosen.text().contains("recorded at")
}

test "looking at a resting room's plan keeps an earlier time" {
  var desk = Desk.evening([(1000, "c\r"), (1040, "b"), (1045, "p")])
  expect desk.app.dialog == :resting_plan and not desk.text().contains(banner)
  desk.press("\x1b")
  expect desk.text().contains(banner)
  desk.press("r")
  expect desk.text().contains("10:45: 8 dancers signed in")
}

test "an understudy who's taken from another room's break doesn't go back with it" {
  var desk = busy_desk()
  desk.press("2b1")
  desk.wait(7m)
  desk.press("p{down}")
  expect desk.text().contains("Cleo is expected back in South.")
  desk.press("\r2r")
  expect desk.text().contains("Nobody is on a break from South.")
  expect desk.app.day.board.dancers_in("North") == ["Ben", "Cleo"]
}

// At 19:10, Ana is ten minutes past her day's span, and joins Ben, who's been in North since 19:00.
fn overtime_desk() -> Desk {
  var desk = Desk.new()
  desk.press("io")
  desk.wait(9h)
  desk.press("Bi")
  desk.wait(10m)
  desk.press("Ai")
  desk
}

test "a room that's in overtime for one dancer can release another who stops it" {
  var desk = overtime_desk()
  desk.wait(45m)
  expect desk.text().contains("STOP North: Ben is due a rest (Five)")
  desk.press("p")
  expect desk.text().contains("Release Ben") and desk.text().contains("Release Ana")
  desk.press("\r")
  expect desk.app.day.board.dancers_in("North") == ["Ana"] and not desk.text().contains("STOP")
}

test "the selection stays on a dancer when another's rest falls due" {
  var desk = overtime_desk()
  desk.press("p")
  desk.wait(45m)
  desk.press("\r")
  expect desk.app.day.board.dancers_in("North") == ["Ben"]
}

test "a room that stays in overtime is shown what each choice does to its next break" {
  var desk = Desk.new()
  desk.press("Bio")
  desk.wait(9h)
  desk.press("Ai")
  desk.wait(10m)
  desk.press("2Ci")
  desk.wait(20m)
  desk.press("1Bi")
  desk.wait(25m)
  desk.press("p")
  expect desk.text().count("room is 55:00 over: Ben (Span)") == 4
  for line in [
    "Its break clock has 0:00, until 19:55: Ana (Five)",
    "Its break clock has 30:00, until 20:25: Ben (Five)",
    "Its break clock has 10:00, until 20:05: Cleo (Five)",
  ] {
    expect desk.text().contains(line)
  }

  desk.press("{down}\r")
  expect desk.app.day.board.dancers_in("North") == ["Ben", "Dev"]
  expect desk.text().contains("Break in 30:00")
}

test "an empty room has nothing to preview" {
  var desk = Desk.new()
  desk.press("p")
  expect desk.app.dialog is none and desk.text().contains("Nobody is in North.")
}

test "the preview closes, and says why, if the clock is set back to before a sign-in" {
  var desk = Desk.new()
  desk.press("ip")
  desk.now -= 60
  desk.render()
  expect desk.app.dialog is none and desk.text().contains("Ana has already signed in or out later")
}

// Returns what's inside the dialog, on a screen of 80 columns.
fn Desk.preview(self) -> Text { @prose(4, 75) }

// Class has run since 10:00. Elodie and Freya came in at 9:40, Gabriel at 9:45 and Hana at 9:50.
fn desk_in_class() -> Desk {
  Desk.example([(940, "EiFi"), (945, "Gi"), (950, "Hi"), (1000, "c\r"), (1030, "")])
}

test "the preview has a running call's plan, and the cost of running on to its end" {
  var desk = desk_in_class()
  desk.press("p")
  for shown in [
    "As it is, the room has 5:00, until 10:35",
    "10:00 of rehearsal, with 1 break 10:35-10:40 Elodie Laurent (Hourly five) That adds no",
    "Or run on to the end at 10:45, with no break That adds 25m of overtime: "
      + "Elodie Laurent 10m, Freya Lind 10m, Gabriel Silva 5m Or run over",
  ] {
    expect desk.preview().contains(shown)
  }
}

test "running on is shown only while the countdown comes before an end that's ahead" {
  (first_in, now, is_shown) = each((949, 1030, true), (950, 1030, false), (949, 1045, false))
  desk = Desk.example([(first_in, "i"), (1000, "c\r"), (now, "p")])
  expect desk.preview().contains("Or run on to the end") == is_shown
  expect desk.preview()
    .contains(if now < 1045 { "The plan" } else { "Class is past its 10:45 end." })
}

test "a call's plan can be seen while its room is on a break" {
  var desk = Desk.example([(1050, "3c\r"), (1145, "b"), (1147, "p")])
  expect desk.preview().contains("with 2 breaks 11:47-11:50 Ana Reyes (Hourly five) 12:45-12:50")
  before = copy desk.app.day
  desk.press("\rr\x1b")
  expect desk.app.dialog is none and desk.app.day == before
}

test "several dancers can be released as one change, with the countdown that was shown" {
  (keys, room, countdown) = each(
    (down, "Ana Ben Gabriel Hana Imani Jun", "10:40 │"),
    (down + down, "Ana Ben Hana Imani Jun", "10:45 │"),
  )

  var desk = desk_in_class()
  before = copy desk.app.day.board
  desk.press("p")
  expect desk.preview().contains(
    "Release Elodie Laurent, Freya Lind "
      + "The room has 10:00, until 10:40: Gabriel Silva (Hourly five) "
      + "Release Elodie Laurent, Freya Lind, Gabriel Silva "
      + "The room has 15:00, until 10:45: Hana Sato (Hourly five) The plan"
  )

  desk.press("{keys}\r")
  expect desk.room() == room and desk.text().contains("Break at {countdown}")
  expect desk.running() == "Class"
  desk.press("u")
  expect desk.app.day.board == before
}

test "if the call's end takes the selected release away, Enter doesn't choose another" {
  var desk = desk_in_class()
  desk.press("p{down}{down}")
  before = copy desk.app.day
  desk.press_at(1045, "\r")
  expect desk.app.day == before and desk.app.dialog is none
  expect desk.text().contains("The call's end has passed, so that release is no longer offered.")
}

test "an earlier time also comes back when the preview closes by itself" {
  var desk = desk_in_class()
  desk.press("t1020\rp{down}{down}")
  desk.press_at(1045, "")
  expect desk.app.dialog is none and desk.text().contains("being recorded at 10:20")
}
