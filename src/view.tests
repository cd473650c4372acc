import unicode
import ./call_sheet { Slot }
import ./company { Company }
import ./desk { Desk }
import ./fixtures { company_json, test_company }
import ./keys { down, left, page_down, right }

test "a dancer's clock follows them to the next studio" {
  var desk = Desk.new((80, 16))
  desk.press("Bi")
  desk.wait(50m)
  desk.press("2iAi")
  expect desk.text().contains("1 North -:-- Empty")
  expect desk.text().contains("▸ 2 South 5:00 Break at 10:55 Ben Five")

  desk.wait(5m)
  expect desk.text().contains("2 South 0:00 STOP for a break Ben Five")
  desk.press("Bo")
  expect desk.text().contains("2 South 50:00 Break at 11:45 Ana Five")
}

test "a screen with room for them has a card for each studio, and warnings below" {
  var desk = Desk.new((60, 24))
  desk.press("i")
  desk.wait(10m)
  desk.press("2Bi")
  desk.wait(46m)
  expect desk.screen.lines()[1..9].map(line => line.trim_end()) == [
    "╭ 1 North ─────────╮╭ ▸ 2 South ───────╮╭ 3 Stage ─────────╮",
    "│  ╻ ╺┓  ╻ ┏━┓┏━┓  ││   ┏━┓ ╻ ┏━┓┏━┓   ││       ╻          │",
    "│ ╺╋╸ ┃    ┃ ┃┃ ┃  ││   ┗━┫   ┃ ┃┃ ┃   ││   ╺━╸   ╺━╸╺━╸   │",
    "│  ╹ ╺┻╸ ╹ ┗━┛┗━┛  ││   ┗━┛ ╹ ┗━┛┗━┛   ││       ╹          │",
    "│ STOP for a break ││  Break at 11:05  ││      Empty       │",
    "│       Ana        ││       Ben        ││                  │",
    "│       Five       ││       Five       ││                  │",
    "╰──────────────────╯╰──────────────────╯╰──────────────────╯",
  ]

  expect desk.screen.lines()[19..21].map(line => line.trim_end())
    == [" STOP North: Ana is due a rest (Five)", " South must stop in 9:00 for Ben (Five)"]
}

test "a room that's in overtime still counts down to its next break" {
  var desk = Desk.new((80, 16))
  desk.press("io")
  desk.wait(9h)
  desk.press("Bi")
  desk.wait(10m)
  desk.press("Ai")
  expect desk.text().contains("North +10:00 Ana, Span │ Break in 45:00 Ben, Five")
  desk.wait(45m)
  expect desk.text().contains("North +55:00 Ana, Span │ STOP for a break Ben, Five")
}

// At 17:20, Ana is 20 minutes past her day's span, and Ben is due a break in 25.
fn desk_with_two_limits(size: (Int, Int)) -> Desk {
  Desk.example([(800, "i"), (840, "o"), (1650, "Bi"), (1655, "Ai"), (1720, "")], size)
}

test "a card shows a daily limit that has passed and the next break, each with its own names" {
  desk = desk_with_two_limits((80, 24))
  expect desk.text().lines()[2..10].map(line => copy line.split_text("│").list()[1].trim()) == [
    "╻ ┏━┓┏━┓ ╻ ┏━┓┏━┓",
    "╺╋╸┏━┛┃ ┃ ┃ ┃┃ ┃",
    "╹ ┗━╸┗━┛ ╹ ┗━┛┗━┛",
    "Ana Reyes",
    "Nine-hour span",
    "──── Break in 25:00 ────",
    "Ben Okafor",
    "Hourly five",
  ]
}

test "on one line of any width, each time is followed by as much as fits of its own names" {
  desk = desk_with_two_limits((each(40..=140), each(16, 23)))
  (_, some(after_clock)) = desk.text().lines()[1].cut_text("+20:00") else panic("there's no clock")
  (first, some(second)) = after_clock.cut_text("│ Break in 25:00") else panic("there's no break")
  expect "Ana Reyes, Nine-hour span".starts_with(first.trim().trim_suffix("…"))
  expect "Ben Okafor, Hourly five".starts_with(second.trim().trim_suffix("…"))
}

test "a company with no rest rules has overtime, but no stops and no waiting" {
  rules = test_company().rules.filter(rule => rule is not :rest(_))
  var desk = Desk.of(Company { ..test_company(), rules }, (80, 16))
  desk.press("i")
  desk.wait(6h + 1m)
  expect desk.text().contains("North +1:00 In overtime Ana Day")
    and not desk.text().contains("STOP")
  desk.press("b")
  expect desk.text().contains("North -:-- Ready to resume")
}

test "the selected studio is shown even if there aren't rows for them all" {
  var desk = Desk.new((80, 5))
  desk.press("3")
  expect desk.text().contains("▸ 3 Stage")
}

// The studios that are added to the test company's are called Room 4 and so on.
fn company_with_studios(count: Int) -> Company {
  var company = test_company()
  for number in 4..=count { company.studios.push("Room {number}") }
  company
}

// A dancer has been in each of the first four studios since 10:00, and Dev, in Room 4, is selected.
fn busy_desk(take company: Company, size: (Int, Int)) -> Desk {
  var desk = Desk.of(company, size)
  desk.press("i2Bi3Ci4Di")
  desk
}

// Fills the screen with a failed save and a long notice, and expects that it still shows those, the
// keys, the selected studio and dancer, and these other words.
fn Desk.expect_nothing_crowded_out(edit self, others: [Str]) {
  @app.save_failure = "the disk is full"
  @app.warn("A notice can take two lines. ".repeat(4))
  @render()
  selected = "▸ {@app.studio_index + 1} {@app.studio()}"
  for shown in [selected, "\nDev Room 4", "NOT SAVED", "q quit"] { expect @text().contains(shown) }
  for shown in others { expect @text().contains(shown) }
}

test "twelve studios and their alerts leave room for the selected dancer" {
  var desk = busy_desk(company_with_studios(12), (80, 24))
  desk.wait(15h)
  desk.press("t1100\r")
  expect desk.text().contains("\nDev Room 4")
}

test "from 80 by 20 up, nothing crowds out the selections, a stop or a failed save" {
  company = company_with_studios(each(4, 8, 9, 12, 13, 30))
  var desk = busy_desk(company, (each(80, 160), each(20..=32)))
  desk.press_at(2500, "t1100\r")
  desk.expect_nothing_crowded_out(["▸ 4 Room 4", "STOP North"])
}

// Returns the lines inside the first studio's card, below its large clock.
fn first_card(desk: Desk) -> List<Text> {
  lines = desk.text().lines().filter(line => line.starts_with("│")).map(line => copy line)
  lines[3..].map(line => copy line.split_text("│").list()[1].replace("─", "").trim())
}

test "a card shows its call through a break, and says when the end has passed" {
  var desk = Desk.example([])
  desk.start_at(1000, "Class")
  expect first_card(desk)
    == ["Break at 10:55", "Ana Reyes", "Hourly five", "Class", "Ends at 10:45"]
  desk.press_at(1044, "b")
  desk.wait(59s)
  expect first_card(desk)[3..] == ["Class", "Ends at 10:45"]
  desk.wait(1s)
  expect first_card(desk)[3..] == ["Class", "Past its 10:45 end"]
  desk.press("e")
  expect first_card(desk) == ["Empty", "", ""]
}

test "a card has room at 80 by 24 for a daily limit, the next break and a call" {
  var desk = Desk.example([(800, "i"), (840, "o"), (1650, "Bi"), (1655, "Ai"), (1720, "")])
  desk.app.start_call(desk.app.call_sheet.calls[0].slot, ["Ana Reyes", "Ben Okafor"], desk.now)
  desk.render()
  expect first_card(desk) == [
    "Ana Reyes", "Nine-hour span", "Break in 25:00", "Ben Okafor", "Hourly five", "Class",
    "Past its 10:45 end",
  ]
}

test "a studio that has only a line gets a second for its call" {
  var desk = Desk.example([], (80, 16))
  desk.start_at(1000, "Class")
  expect desk.text().contains("Hourly five\nEnds at 10:45: Class\n2 Garden Studio")
}

test "calls crowd out neither the selections, a stop nor a failed save" {
  var desk = busy_desk(company_with_studios(each(4, 8, 13)), (80, each(20..=26)))
  for studio in desk.app.day.board.company.studios.last_items(each(1, 5, 13)).map(name => name) {
    slot = Slot {
      title: "A long title ".repeat(9),
      studio,
      start: Moment.epoch(),
      end: Moment.epoch(),
    }

    desk.app.day.record([], desk.now, :started(slot))
  }

  desk.press_at(2500, "t1100\r1{left}")
  desk.expect_nothing_crowded_out(["Past its 00:00 end", "STOP North"])
}

test "a sign-in is confirmed for a few seconds" {
  var desk = Desk.new()
  desk.press("i")
  expect desk.text().contains("10:00: Ana signed in to North.")
  desk.wait(notice_time)
  expect not desk.text().contains("signed in")
}

test "signing in or out twice records nothing more" {
  var desk = Desk.new()
  desk.press("ii")
  expect desk.text().contains("Ana is already in North.")
  desk.press("oo")
  expect desk.text().contains("Ana isn't signed in.") and desk.app.day.entries.size == 2
}

test "the roster has each dancer's own limit and hours" {
  var desk = Desk.new()
  desk.press("i")
  desk.wait(20m)
  desk.press("Bi")
  desk.wait(42m)
  expect desk.text()
    .contains("Ana North +7:00 Five 1h 02m 7m\nBen North 13:00 Five 42m\nCleo out\n")
}

test "the roster allows for the walk to the selected studio" {
  var desk = Desk.new()
  desk.press("2i")
  desk.wait(20m)
  desk.press("o")
  desk.wait(5m)
  expect desk.text().contains("Ana out rested 20m")
  desk.press("3")
  expect desk.text().contains("Ana out rested in 6:00 20m")
}

test "a room takes a break, and comes back with a new countdown" {
  var desk = Desk.new((80, 16))
  desk.press("iBi")
  desk.wait(50m + 30s)
  desk.press("b")
  expect desk.text().contains("North 5:00 Rest until 10:56 Ana Five")
  expect desk.text().contains("10:50: 2 dancers left North for a break.")
  desk.wait(5m)
  expect desk.text().contains("North -:-- Ready to resume")
  desk.press("r")
  expect desk.text().contains("North 55:00 Break at 11:50 Ana Five")
}

test "a break's end isn't rounded up to a time when a longer one is due" {
  var desk = Desk.new((80, 16))
  desk.press("i")
  desk.wait(174m + 30s)
  desk.press("b")
  expect desk.text().contains("North 5:00 Rest to 12:59:30 Ana Five")
  desk.wait(5m)
  expect desk.text().contains("North -:-- Ready to resume")
  desk.wait(30s)
  expect desk.text().contains("North 54:30 Rest until 13:55 Ana Meal")
}

const meal_notice = "Main Studio: Ana Reyes's Meal break is due at 13:00. Staying out until"

// Ana has worked since 10:00 with only short breaks, and begins another at this time.
fn desk_before_a_meal(break_time: Int) -> Desk {
  Desk.example([(1000, "i"), (1055, "b"), (1100, "r"), (1155, "b"), (1200, "r"), (break_time, "b")])
}

test "a resting room is told that a meal is nearly due, until it resumes" {
  var desk = desk_before_a_meal(1252)
  for (time, status) in [(1253, "Rest until 12:57"), (1258, "Ready to resume")] {
    desk.press_at(time, "")
    expect desk.text().contains(status)
    expect desk.text().contains("{meal_notice} 13:52\nwould count as it.")
  }

  desk.press("r")
  expect not desk.text().contains("Staying out") and desk.text().contains("must stop in 2:00")
}

test "a room that stays out gets that notice at the warning time" {
  var desk = desk_before_a_meal(1240)
  for wait in [5m, 4m + 59s] {
    desk.wait(wait)
    expect not desk.text().contains("Meal break")
  }

  desk.wait(1s)
  expect desk.text().contains("{meal_notice} 13:40")
}

test "a room that stays out until the notice's time has had its meal" {
  var desk = Desk.example([(1000, "i"), (1252, "")], (80, 16))
  desk.wait(each(1s, 59s, 60s))
  desk.press("b")
  expect desk.text().contains("{meal_notice} 13:53")
  desk.press_at(1353, "r")
  expect desk.text().contains("55:00 Break at 14:48") and not desk.text().contains("short of")
}

test "of several rooms' notices, the soonest comes first" {
  desk = Desk.example([(1000, "3i"), (1001, "1Bi"), (1252, "b3b")])
  notices = desk.text().lines().filter(line => line.contains("is due at"))
  expect notices.map(line => copy line.cut(':').0) == ["Stage", "Main Studio"]
}

test "a notice of a longer rest comes after stops and warnings, and before rooms in overtime" {
  stop = "STOP Main Studio: Ana Reyes is due a rest (Hourly five)"
  warning = "Garden Studio must stop in 5:00 for Ben Okafor (Hourly five)"
  notice =
    "Stage: Cleo Marsh's Meal break is due at 17:05. Staying out until 17:58 would\ncount as it."
  overtime = "Main Studio is in overtime for Ana Reyes (Nine-hour span)"
  var desk = Desk.example([
    (700, "i"),
    (740, "o"),
    (1405, "3Ci"),
    (1600, "1Ai"),
    (1610, "2Bi"),
    (1658, "3b"),
    (1700, ""),
  ])

  expect desk.text().contains("{stop}\n{warning}\n{notice}\nand 1 more\n")
  desk.press("2b")
  expect desk.text().contains("{stop}\n{notice}\n{overtime}\n17:00: Ben Okafor left")
}

test "notices of longer rests crowd out neither a stop, the selections nor a failed save" {
  stop_count = each(1..=3)
  rules = Company.parse(company_json.replace("Meal", "Meal with a name that wraps")).rules
  company = Company { ..company_with_studios(each(4, 5, 12)), rules }
  var desk = busy_desk(company, (80, each(20..=25)))
  desk.press_at(1252, "1b2b3b"[..(4 - stop_count) * 2] + "4t1100\r")
  desk.expect_nothing_crowded_out(["▸ 4 Room 4", "and 1 more"])
  expect desk.text().count("is due a rest") == stop_count
  expect desk.text().replace("\n", " ").count("Staying out until 13:52") == 3 - stop_count
}

test "two short pauses leave the countdown where it was, with a warning" {
  var desk = Desk.new((80, 16))
  desk.press("i")
  for _ in 0..2 {
    desk.wait(10m)
    desk.press("b")
    desk.wait(3m)
    desk.press("r")
    expect desk.text().contains("Ana is signed in 2:00 short of a full break (Five).")
    expect desk.text().contains("Break at 10:55")
  }
}

test "a dancer who goes straight to another studio isn't said to cut a break short" {
  var desk = Desk.new()
  desk.press("i")
  desk.wait(each(3m, 30m))
  desk.press("2i")
  expect desk.text().contains("Ana signed in to South.") and not desk.text().contains("short of")
}

test "a room that resumes early is warned about the dancer whose break is cut short" {
  var desk = Desk.new()
  desk.press("Bi")
  desk.wait(150m)
  desk.press("2Ai")
  desk.wait(24m)
  desk.press("1ib")
  desk.wait(5m + 30s)
  expect desk.text().contains("Ana on a break rested in 1:30 26m\nBen on a break rested 2h")
  desk.press("r")
  expect desk.text().contains("Ana is signed in 1:30 short of a full break (Five).")
}

test "an empty room can't take a break or resume" {
  var desk = Desk.new()
  desk.press(each("b", "r"))
  expect desk.text().contains("Nobody is") and desk.app.day.entries.is_empty()
}

test "a wrong key can be undone, and an undo can be redone" {
  var desk = Desk.new()
  desk.press("u")
  expect desk.text().contains("There's nothing to undo.")
  desk.press("io")
  desk.wait(20m)
  desk.press("u")
  expect desk.text().contains("Undid 10:00: Ana signed out.")
    and desk.text().contains("Ana North 35:00 Five 20m")
  desk.press("yy")
  expect desk.text().contains("There's nothing to redo.") and desk.text().contains("Ana out rested")
}

test "late sign-ins are recorded at the time that's typed, until Esc" {
  var desk = Desk.new()
  desk.press("t925\x7f0\riBi")
  expect desk.text().contains("being recorded at 09:20")
  desk.press("\x1bCi")
  expect desk.text()
    .contains("Ana North 15:00 Five 40m\nBen North 15:00 Five 40m\nCleo North 55:00 Five")
}

test "an earlier time outlasts any key but Esc, and any dialog that's closed with no choice" {
  var start = Desk.evening([(1000, "c\r"), (1045, each("", "b", "e"))])
  keys = "abcdefghijklmnopqrstuvwxyz123B ".chars.map(key => "{key}") + ["\r", down, right]
  for key in keys {
    var desk = copy start
    desk.press(key)
    if desk.app.dialog is not none { desk.press("{down}{right}{page_down} 9pto\x1b") }
    expect desk.text().contains("being recorded at 10:45")
    desk.press("2Di")
    expect desk.row("Dmitri").first_in == "10:45:00"
  }
}

test "after midnight, the banner tells 0030 from 2430" {
  (typed, shown) = each(("0030", "00:30"), ("2430", "00:30 (+1 day)"))
  var desk = Desk.new()
  desk.wait(15h)
  desk.press("t{typed}\r")
  expect desk.text().contains("being recorded at {shown}. Esc returns to now.")
}

test "a time in the future, or before the dancer's last move, is refused" {
  var desk = Desk.new()
  desk.press("it1001\r")
  expect desk.text().contains("That time hasn't come yet.") and desk.app.backdated_to is none
  desk.press("\x1bt959\ro")
  expect desk.text().contains("Ana has already signed in or out later than that.")
  expect desk.app.day.entries.size == 1
}

// Returns how a sign-out at this hour reads on the screen, and as a last_out and an overtime's end.
fn readings_of(hour: Int) -> List<Text> {
  var desk = Desk.new((80, 16))
  desk.press("i")
  desk.now = hour * 3600
  desk.press("o")
  row = desk.row("Ana")
  [desk.app.notice?.message else "", row.last_out, row.overtime_periods]
}

test "two sign-outs read the same only if they're at the same time" (hour: u8, days_apart: u8) {
  one = readings_of(11 + Int(hour))
  other = readings_of(11 + Int(hour) + Int(days_apart) * 24)
  for index, reading in one { expect (reading == other[index]) == (days_apart == 0) }
}

test "q asks first only while there are hours to save" {
  var desk = Desk.new()
  desk.press("isq")
  expect desk.app.dialog == :quit and desk.text().contains("1 dancer is still signed in. Their")
  desk.press("\x1boq")
  expect desk.app.dialog == :quit and not desk.session.has_quit()
  desk.press("\x1bs")
  expect desk.text().contains("Saved the day's hours in hours.csv.")
  desk.press("q")
  expect desk.session.has_quit()
}

test "q asks after a save that failed, since that may have replaced the hours" {
  var desk = Desk.new()
  desk.press("iosBi")
  expect not desk.app.save_hours(desk.now, _ => fail io.error("hours.csv", :full))
  desk.press("uq")
  expect desk.app.dialog == :quit
}

test "the arrows go round the studios, and a key that names nothing is ignored" {
  var desk = Desk.new()
  desk.press("{left}{down}4Z")
  expect desk.app.studio() == "Stage" and desk.app.dancer() == "Ben"
  desk.press(right)
  expect desk.app.studio() == "North"
}

// Returns who's selected after these keys, in a company whose second dancer has this name.
fn selected_after(keys: Str, name: Str) -> Text {
  var desk = Desk.of(Company.parse(company_json.replace("Ben", name)), (80, 16))
  desk.press(keys)
  desk.app.dancer()
}

test "an initial that has an accent can be typed with it or without" {
  expect selected_after(each("E", "É"), each("Élodie", "E\u{301}lodie")).ends_with("lodie")
}

test "a Latin, Greek or Cyrillic capital selects the dancer whose name begins with it" {
  for code in 0..0x500 {
    if Char.of(u32(code)) is some(initial) and unicode.is_upper(initial) {
      expect selected_after("{initial}", "{initial}x") == "{initial}x"
    }
  }
}

test "an initial does nothing while a dialog is open" {
  expect selected_after(each("ipB", "itB", "iqB"), "Ben") == "Ana"
}

test "any keys can be pressed, at any time, on a screen of any size" (
  columns: u8,
  rows: u8,
  has_calls: Bool,
  steps: List<(u8, u8)>,
) {
  size: (Int, Int) = (columns % 128, rows % 48)
  var desk = if has_calls { Desk.example([(1000, "")], size) } else { Desk.new(size) }
  desk.press("iBi2Ci1")
  if has_calls { desk.press_at(1001, "c\r") }
  for (choice, minutes) in steps {
    // The session can't list the keys that `on_event` takes.
    var events = desk.session.active_events()
    for initial in "ABCD".chars { events.push(:key(:char(initial), :plain)) }
    desk.session.send_event(events[choice % events.size])
    desk.wait(1m * minutes)
  }
}
