import ./desk { Desk }
import ./fixtures { example_calls_with }
import ./hours { Hours }
import ./keys { down, left, page_down, right, up }

// Returns the title of the call that's selected on the screen.
fn Desk.selected_call(self) -> Text {
  line = @screen.lines().first_where(line => line.contains("│ ▸ ")) else panic("none is selected")
  line.split_text("  ").list()[1]
}

// Returns what's in the pane to the right of the cast.
fn Desk.outcome(self) -> Text { @prose(cast_columns + 3, dialog_columns - 3) }

test "c selects the first call that's neither running nor past its end, or else the last" {
  (time, keys, title) = each(
    (900, "", "Class"),
    (1044, "", "Class"),
    (1045, "", "Pas de deux"),
    (1000, "c\r", "Pas de deux"),
    (1045, "c\r", "Pas de deux"),
    (1800, "", "Pas de deux"),
    (1800, "t1000\r", "Class"),
    (1330, "3", "Notes"),
  )

  expect Desk.example([(time, "{keys}c")]).selected_call() == title
}

test "a running call is known by its title and times, even once the sheet has changed" {
  (part, replacement, next) = each(
    (`"10:00", "end": "10:45"`, `"9:30", "end": "10:30"`, "Pas de deux"),
    ("Pas de deux", "Class", "Class"),
  )

  var desk = Desk.example([(1000, "c\r")])
  desk.app.call_sheet = example_calls_with(part, replacement)
  desk.press("c")
  expect desk.text().contains("▸ 10:45-11:30 {next}") and desk.text().count("running") == 1
}

test "Enter starts the selected call, and u and y take it back and restore it" {
  var desk = Desk.example([(1000, "c\r")])
  expect desk.room() == "Ana Ben Elodie Freya Gabriel Hana Imani Jun"
  expect desk.app.day.board.countdown("Main Studio")?.at == desk.now + 55 * 60
  expect desk.text().contains("─ Class ─") and desk.text().contains("Ends at 10:45")
  desk.press("u")
  expect desk.room() == "" and desk.running() is none
  desk.press("y")
  expect desk.app.day == Desk.example([(1000, "c\r")]).app.day
}

test "a dancer who's unticked isn't signed in, and is signed out if they're there" {
  var desk = Desk.example([(950, each("", "Ji")), (1000, "c{down.repeat(7)} {up}  ")])
  expect desk.text().contains("[ ] Jun Park") and desk.text().contains("7 of 8 ticked")
  desk.press("\r")
  expect desk.room() == "Ana Ben Elodie Freya Gabriel Hana Imani"
}

test "any call can be chosen, and its ticks start afresh" {
  desk = Desk.example([(1100, "c {each(left, right)}\r")])
  expect desk.running() == "Class" and desk.room().starts_with("Ana Ben")
}

test "the dialog changes nothing, whatever is pressed but Enter" (choices: List<u8>) {
  keys = [up, down, right, left, page_down, " ", "i", "o", "b", "e", "u", "2", "\t"]
  var desk = Desk.example([(1000, "c\r"), (1045, "c")])
  before = copy desk.app.day
  for choice in choices.first_items(12) { desk.press(keys[choice % keys.size]) }
  desk.press("\x1b")
  expect desk.app.dialog is none and desk.app.day == before
}

test "c obeys t" {
  var desk = Desk.example([(1020, "t1000\rc")])
  expect desk.text().contains("Start a call in Main Studio at 10:00")
  desk.press("\r")
  expect desk.app.day == Desk.example([(1000, "c\r")]).app.day
}

test "if one dancer is refused, the call doesn't start" {
  var desk = Desk.example([(1000, "c\r"), (1050, "Bo")])
  before = copy desk.app.day
  desk.press("t1045\rc\r")
  expect desk.text().contains("Ben Okafor has already signed in or out later than that.")
  expect desk.room() == "Ana Elodie Freya Gabriel Hana Imani Jun" and desk.running() == "Class"
  expect desk.app.day == before
}

test "the sheet and the clock alone move nobody" {
  var desk = Desk.example([(1000, "c\r")])
  before = copy desk.app.day
  for time in [1045, 1050, 1130, 1332, 2430] { desk.press_at(time, "") }
  expect desk.app.day == before
}

test "a short call has a plan with no break and no overtime" {
  expect Desk.example([(1000, "c")])
    .outcome()
    .contains("until 10:45 45:00 of rehearsal, with no break That adds no overtime")
}

test "the next call names those who'd be signed out, and plans for those who stay" {
  var desk = Desk.example([(1000, "c\r"), (1045, "c")])
  expect desk.outcome().contains(
    "Signed out: Ana Reyes, Elodie Laurent, Freya Lind, Gabriel Silva, Hana Sato, Imani Cole, "
      + "Jun Park The plan for Pas de deux, until 11:30 40:00 of rehearsal, with 1 break "
      + "10:55-11:00 Ben Okafor (Hourly five) That adds no overtime"
  )

  desk.press("\r")
  expect desk.room() == "Ben Cleo" and desk.text().contains("must stop in 10:00")
}

test "everyone who's short of a break is named, and the plan improves once they've had it" {
  var desk = Desk.example([(1000, "c\r"), (1045, "e"), (1050, "3c")])
  expect desk.outcome().contains(
    "2:00 short of a full break (Hourly five): Ana Reyes, Elodie Laurent, Freya Lind, "
      + "Gabriel Silva, Hana Sato, Imani Cole, Jun Park !"
  )

  expect desk.outcome().contains(
    "1:55:00 of rehearsal, with 3 breaks 10:55-11:00 Ana Reyes (Hourly five) "
      + "11:55-12:00 Ana Reyes (Hourly five) 12:55-13:55 Ana Reyes (Hourly five) "
      + "Meal break sets its length That adds no overtime"
  )

  desk.wait(2m)
  expect not desk.outcome().contains("short of")
  expect desk.outcome().contains(
    "1:58:00 of rehearsal, with 3 breaks 11:45-11:50 Ana Reyes (Hourly five) "
      + "12:45-12:50 Ana Reyes (Hourly five) 13:00-14:00 Ana Reyes (Meal break) "
      + "That adds no overtime"
  )
}

test "what's shown is for the time that t gives, and for those who are ticked" {
  var desk = Desk.example([(1000, "c\r"), (1045, "e"), (1200, "3t1050\rc ")])
  expect desk.outcome().contains("2:00 short of a full break (Hourly five): Elodie Laurent,")
  expect desk.outcome().contains("10:55-11:00 Elodie Laurent (Hourly five)")
  desk.press("\x1bt1044\rc")
  expect desk.outcome().contains("This can't start then. Ana Reyes has already signed in or out")
}

test "those who'd be taken from another studio are named, even from its break" {
  desk = Desk.example([(900, "2Bib3AiEi1Fib"), (1000, "c")])
  expect desk.outcome().contains(
    "Taken from Stage: Ana Reyes, Elodie Laurent Taken from a break in Garden Studio: Ben Okafor "
      + "The plan"
  )
}

test "a break's times have their seconds, and a call that's past its end has no plan" {
  var desk = Desk.example([(1050, "3c")])
  desk.wait(30s)
  expect desk.outcome().contains("11:45:30-11:50:30 Ana Reyes")
  desk.press_at(1330, "")
  expect desk.outcome().contains("Act II is past its 13:30 end.")
}

test "a room that follows its plan gains the overtime that was shown" {
  var desk = Desk.example([(800, "i"), (840, "o"), (1630, "3c")])
  expect desk.outcome().contains(
    "55:00 of rehearsal, with 1 break 17:23-17:28 Ana Reyes (Hourly five) "
      + "That adds 25m of overtime: Ana Reyes 25m"
  )

  for (time, key) in [(1630, "\r"), (1723, "b"), (1728, "r"), (1730, "e")] {
    desk.press_at(time, key)
  }

  totals = ["Ana Reyes", "Ben Okafor"].map(dancer => {
    hours = Hours.of(desk.app.day.board, dancer, desk.now)
    (hours.worked_minutes, hours.walking_minutes, hours.overtime_minutes)
  })

  expect totals == [(97, 2, 25), (55, 0, 0)]
}

test "a dancer who can't walk between two calls is marked in both, and either can be started" {
  (studio, title, other) = each(
    ("3", "Act II", "Solo (Garden Studio, 13:32-14:00)"),
    ("2", "Solo", "Act II (Stage, 10:50-13:30)"),
  )

  var desk = Desk.example([(1000, "{studio}c")])
  expect desk.text().contains("[x] Ana Reyes !") and desk.text().count("!") == 2
  expect desk.outcome().contains("! Also in {other}, with too little time to walk: Ana Reyes The")
  desk.press("\r")
  expect desk.running() == title
}

test "nobody is marked in calls that leave just the time to walk" {
  var desk = Desk.example([(1000, "")])
  desk.app.call_sheet = example_calls_with("13:32", "13:36")
  desk.press(each("c", "c{right}", "2c", "3c"))
  expect desk.text().contains("The plan") and not desk.text().contains("!")
}

test "a dancer who's in two calls at once is marked" {
  var desk = Desk.example([(1000, "")])
  desk.app.call_sheet = example_calls_with("13:32", "11:00")
  desk.press("2c")
  expect desk.outcome().contains("! Also in Act II (Stage, 10:50-13:30), which overlaps: Ana Reyes")
}
