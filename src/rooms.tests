import ./company { Company }
import ./desk { Desk }
import ./fixtures { test_company }

test "a dancer's clock follows them to the next studio" {
  var desk = Desk.new((80, 16))
  desk.press("Bi")
  desk.wait(50m)
  desk.press("2iAi")
  expect desk.text().contains("1 North -:-- Empty")
  expect desk.text().contains("▸ 2 South 5:00 Break at 10:55 Ben Five")

  desk.wait(5m)
  expect desk.text().contains("2 South 0:00 STOP for a break Ben Five")
  desk.press("Bo")
  expect desk.text().contains("2 South 50:00 Break at 11:45 Ana Five")
}

test "a screen with room for them has a card for each studio, and warnings below" {
  var desk = Desk.new((60, 24))
  desk.press("i")
  desk.wait(10m)
  desk.press("2Bi")
  desk.wait(46m)
  expect desk.screen.lines()[1..9].map(line => line.trim_end()) == [
    "╭ 1 North ─────────╮╭ ▸ 2 South ───────╮╭ 3 Stage ─────────╮",
    "│  ╻ ╺┓  ╻ ┏━┓┏━┓  ││   ┏━┓ ╻ ┏━┓┏━┓   ││       ╻          │",
    "│ ╺╋╸ ┃    ┃ ┃┃ ┃  ││   ┗━┫   ┃ ┃┃ ┃   ││   ╺━╸   ╺━╸╺━╸   │",
    "│  ╹ ╺┻╸ ╹ ┗━┛┗━┛  ││   ┗━┛ ╹ ┗━┛┗━┛   ││       ╹          │",
    "│ STOP for a break ││  Break at 11:05  ││      Empty       │",
    "│       Ana        ││       Ben        ││                  │",
    "│       Five       ││       Five       ││                  │",
    "╰──────────────────╯╰──────────────────╯╰──────────────────╯",
  ]

  expect desk.screen.lines()[19..21].map(line => line.trim_end())
    == [" STOP North: Ana is due a rest (Five)", " South must stop in 9:00 for Ben (Five)"]
}

test "a room that's in overtime still counts down to its next break" {
  var desk = Desk.new((80, 16))
  desk.press("io")
  desk.wait(9h)
  desk.press("Bi")
  desk.wait(10m)
  desk.press("Ai")
  expect desk.text().contains("North +10:00 Ana, Span │ Break in 45:00 Ben, Five")
  desk.wait(45m)
  expect desk.text().contains("North +55:00 Ana, Span │ STOP for a break Ben, Five")
}

// At 17:20, Ana is 20 minutes past her day's span, and Ben is due a break in 25.
fn desk_with_two_limits(size: (Int, Int)) -> Desk {
  Desk.example([(800, "i"), (840, "o"), (1650, "Bi"), (1655, "Ai"), (1720, "")], size)
}

test "a card shows a daily limit that has passed and the next break, each with its own names" {
  desk = desk_with_two_limits((80, 24))
  expect desk.text().lines()[2..10].map(line => copy line.split_text("│").list()[1].trim()) == [
    "╻ ┏━┓┏━┓ ╻ ┏━┓┏━┓",
    "╺╋╸┏━┛┃ ┃ ┃ ┃┃ ┃",
    "╹ ┗━╸┗━┛ ╹ ┗━┛┗━┛",
    "Ana Reyes",
    "Nine-hour span",
    "──── Break in 25:00 ────",
    "Ben Okafor",
    "Hourly five",
  ]
}

test "on one line of any width, each time is followed by as much as fits of its own names" {
  desk = desk_with_two_limits((each(40..=140), each(16, 23)))
  (_, some(after_clock)) = desk.text().lines()[1].cut_text("+20:00") else panic("there's no clock")
  (first, some(second)) = after_clock.cut_text("│ Break in 25:00") else panic("there's no break")
  expect "Ana Reyes, Nine-hour span".starts_with(first.trim().trim_suffix("…"))
  expect "Ben Okafor, Hourly five".starts_with(second.trim().trim_suffix("…"))
}

test "a company with no rest rules has overtime, but no stops and no waiting" {
  rules = test_company().rules.filter(rule => rule is not :rest(_))
  var desk = Desk.of(Company { ..test_company(), rules }, (80, 16))
  desk.press("i")
  desk.wait(6h + 1m)
  expect desk.text().contains("North +1:00 In overtime Ana Day")
    and not desk.text().contains("STOP")
  desk.press("b")
  expect desk.text().contains("North -:-- Ready to resume")
}

// Returns the lines inside the first studio's card, below its large clock.
fn first_card(desk: Desk) -> List<Text> {
  lines = desk.text().lines().filter(line => line.starts_with("│")).map(line => copy line)
  lines[3..].map(line => copy line.split_text("│").list()[1].replace("─", "").trim())
}

test "a card shows its call through a break, and says when the end has passed" {
  var desk = Desk.example([])
  desk.start_at(1000, "Class")
  expect first_card(desk)
    == ["Break at 10:55", "Ana Reyes", "Hourly five", "Class", "Ends at 10:45"]
  desk.press_at(1044, "b")
  desk.wait(59s)
  expect first_card(desk)[3..] == ["Class", "Ends at 10:45"]
  desk.wait(1s)
  expect first_card(desk)[3..] == ["Class", "Past its 10:45 end"]
  desk.press("e")
  expect first_card(desk) == ["Empty", "", ""]
}

test "a card has room at 80 by 24 for a daily limit, the next break and a call" {
  var desk = Desk.example([(800, "i"), (840, "o"), (1650, "Bi"), (1655, "Ai"), (1720, "")])
  desk.app.start_call(desk.app.call_sheet.calls[0].slot, ["Ana Reyes", "Ben Okafor"], desk.now)
  desk.render()
  expect first_card(desk) == [
    "Ana Reyes", "Nine-hour span", "Break in 25:00", "Ben Okafor", "Hourly five", "Class",
    "Past its 10:45 end",
  ]
}

test "a studio that has only a line gets a second for its call" {
  var desk = Desk.example([], (80, 16))
  desk.start_at(1000, "Class")
  expect desk.text().contains("Hourly five\nEnds at 10:45: Class\n2 Garden Studio")
}

test "a room takes a break, and comes back with a new countdown" {
  var desk = Desk.new((80, 16))
  desk.press("iBi")
  desk.wait(50m + 30s)
  desk.press("b")
  expect desk.text().contains("North 5:00 Rest until 10:56 Ana Five")
  expect desk.text().contains("10:50: 2 dancers left North for a break.")
  desk.wait(5m)
  expect desk.text().contains("North -:-- Ready to resume")
  desk.press("r")
  expect desk.text().contains("North 55:00 Break at 11:50 Ana Five")
}

test "a break's end isn't rounded up to a time when a longer one is due" {
  var desk = Desk.new((80, 16))
  desk.press("i")
  desk.wait(174m + 30s)
  desk.press("b")
  expect desk.text().contains("North 5:00 Rest to 12:59:30 Ana Five")
  desk.wait(5m)
  expect desk.text().contains("North -:-- Ready to resume")
  desk.wait(30s)
  expect desk.text().contains("North 54:30 Rest until 13:55 Ana Meal")
}
