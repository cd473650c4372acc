// Studio 1 is Main Studio, 2 is Garden Studio and 3 is Stage, which is six minutes from it.
import ./desk { Desk }
import ./hours { Hours }
import ./keys { down }

fn Desk.charged(self, dancer: Str) -> Text {
  stints = @app.day.board.timeline(dancer).stints_until(@now)
  periods = Hours.of(@app.day.board, dancer, @now).overtime
  by_call(CallLog.of(@app.day.entries), dancer, stints, periods)
    .map(charge => "{charge.title else "-"} {charge.minutes}")
    .join(", ")
}

// Ana and Cleo were in Garden Studio early, so all that they do from 16:00 is overtime.
fn late_in_the_day(steps: [(Int, Str)]) -> Desk {
  var desk = Desk.example([(700, "2iCi"), (740, "eA")])
  for (time, keys) in steps { desk.press_at(time, keys) }
  desk
}

test "a walk belongs to the call that it led to, even if that ends first" {
  desk = late_in_the_day([(1620, "i"), (1630, "3c\r"), (each(1630, 1632), "e"), (1700, "")])
  expect desk.charged("Ana Reyes") == "- 10, Notes 6"
}

test "a call that starts during a walk gets none of it" {
  desk = late_in_the_day([(1620, "c\r"), (1628, "3i"), (1630, "c\r"), (1640, "e")])
  expect desk.charged("Ana Reyes") == "Solo 8, - 6, Notes 6"
}

test "walks that follow one another each belong to their own call" {
  desk = late_in_the_day([
    (1620, "i"),
    (1630, "3c\r"),
    (1631, each("", "o")),
    (1632, "1c\rAi"),
    (1633, "2c\r"),
    (1645, "e"),
  ])

  expect desk.charged("Ana Reyes") == "- 10, Notes 6, Pas de deux 2, Solo 7"
}

test "an understudy's walk belongs to the call that sent for them, as far as they've got" {
  var desk = late_in_the_day([(1630, "3c\r"), (1640, "p{down}{down}\r"), (1642, "")])
  expect desk.room() == "Ben Cleo" and desk.charged("Cleo Marsh") == "Notes 2"
  desk.press("e")
  expect desk.charged("Cleo Marsh") == "Notes 6"
}

test "a minute that two calls share is charged once" {
  for (in_class, in_next, expected) in [
    (20s, 20s, "Class 1, Pas de deux 0"),
    (90s, 90s, "Class 2, Pas de deux 1"),
    (40s, 40s, "Class 1, Pas de deux 1"),
    (60s, 1s, "Class 1, Pas de deux 1"),
    (0s, 61s, "Pas de deux 2"),
  ] {
    var desk = Desk.example([(1000, "c\r"), (1055, "")])
    desk.wait(in_class)
    desk.press("c\r")
    desk.wait(in_next)
    expect desk.charged("Ben Okafor") == expected
  }
}
