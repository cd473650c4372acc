// Follows the example company's walks from the keys to the screen and the spreadsheet. Studio 1 is
// Main Studio, 2 is Garden Studio and 3 is Stage, which is six minutes from it.
import ./desk { Desk }
import ./keys { down }
import ./saved_rows { Row }

test "a dancer who's signed out on their way finishes the walk, in overtime" {
  var desk = Desk.example([(1000, "2i"), (1054, "3i"), (1055, "o")])
  desk.wait(each(0m, 2m, 30m))
  expect desk.row("Ana") == Row {
    date: "1970-01-01",
    dancer: "Ana Reyes",
    first_in: "10:00:00",
    last_out: "10:55:00",
    worked_minutes: 60,
    walking_minutes: 6,
    overtime_minutes: 5,
    overtime_periods: "10:55:00-11:00:00 Hourly five",
    overtime_by_call: "(no call): 5",
  }
}

test "a walk that's finished on a break doesn't shorten the countdown after it" {
  var desk = Desk.example([(1000, "2i"), (1030, "3i"), (1031, "b")], (80, 16))
  expect desk.text().contains("Stage 10:00 Rest until 10:41")
  desk.press_at(1041, "r")
  expect desk.text().contains("Stage 55:00 Break at 11:36")
}

test "a second walk follows one that hasn't ended, whether or not it's entered late" {
  on_time = Desk.example([(1000, "2i"), (1030, "3i"), (1031, "o"), (1033, "1i"), (1050, "o")])
  late = Desk.example([(1200, "t1000\r2it1030\r3it1031\rot1033\r1it1050\ro")])
  for desk in [on_time, late] {
    expect desk.row("Ana") == Row {
      date: "1970-01-01",
      dancer: "Ana Reyes",
      first_in: "10:00:00",
      last_out: "10:50:00",
      worked_minutes: 50,
      walking_minutes: 8,
      overtime_minutes: 0,
      overtime_periods: "",
      overtime_by_call: "",
    }
  }
}

test "an understudy walks once they're chosen, also after an undo and a redo, or a restart" {
  var desk = Desk.example([(900, "2Ci"), (940, "o"), (1000, "3Ai"), (1050, "p")])
  expect desk.text().contains("The room has 55:00, until 11:45: Cleo Marsh")
  desk.press("{down}\r")
  expect desk.app.day.board.dancers_in("Stage") == ["Cleo Marsh"]
  expect desk.text().contains("Break at 11:45")
  desk.press_at(1052, each("b", "buuyy"))
  expect desk.text().contains("Rest until 11:01")

  desk.restart()
  desk.render()
  expect desk.text().contains("Rest until 11:01")
}

test "an understudy who's rested enough to be sent for isn't rested enough to have arrived" {
  var desk = Desk.example([(1000, "3i2Ci"), (1045, "o"), (1048, "3p")])
  expect desk.text().contains("Cleo Marsh is 2:00 short of a full break.")
  expect desk.text().contains("The room has 7:00, until 10:55: Cleo Marsh")
  desk.wait(2m)
  expect desk.text().contains("The room has 55:00, until 11:45: Cleo Marsh")
  expect not desk.text().contains("short of")
  desk.press("\x1bi")
  expect desk.text().contains("Cleo Marsh is signed in 6:00 short of a full break (Hourly five).")
}

test "an understudy who's chosen while they finish one walk starts the next at its end" {
  var desk = Desk.example([(1000, "i2Ci"), (1030, "3i"), (1031, "o"), (1033, "1p{down}{down}\r")])
  expect desk.app.day.board.dancers_in("Main Studio") == ["Cleo Marsh"]
  desk.press_at(1034, "b")
  expect desk.text().contains("Rest until 10:43")
}
