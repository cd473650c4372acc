// Studio 1 is Main Studio, 2 is Garden Studio and 3 is Stage. Ana is selected at first.
import ./desk { Desk }

// Enters the keys at this time, both on this board and after a restart, and returns the warning.
// Neither board may change.
fn Desk.refusal(self, time: Int, keys: Str) -> Text {
  var same = copy self, restarted = copy self
  restarted.restart()
  same.enter_late(time, keys)
  restarted.enter_late(time, keys)
  expect same.app.day == @app.day and restarted.app.day.entries == @app.day.entries
  expect same.app.notice == restarted.app.notice and same.app.notice?.is_warning == true
  same.app.notice?.message else ""
}

const ana_has_moved = "Ana Reyes has already signed in or out later than that."

test "a late sign-in can't be dated before a sign-out from a break" {
  var desk = Desk.evening([(1000, "c\r"), (1055, "b"), (1130, each("e", "o", "c\r"))])
  expect desk.refusal(1100, "i") == ana_has_moved
  expect desk.minutes("Ana") == (55, 0) and desk.cell("Ana", "last_out") == "10:55:00"
  desk.enter_late(1130, "i")
  desk.enter_late(1140, "o")
  expect desk.minutes("Ana") == (65, 0)
}

test "nor can the sign-ins of a late call, and its list says so" {
  var desk = Desk.evening([(1000, "c\r"), (1055, "b"), (1130, "e")])
  expect desk.refusal(1100, "c\r").ends_with("has already signed in or out later than that.")
  desk.enter_late(1100, "3c")
  expect desk.text().contains("This can't start then. Ana Reyes has already")
}

test "an understudy isn't offered if the clock is set back to before their sign-out from a break" {
  desk = Desk.example([(1000, "i2Ci"), (1010, "b"), (1030, "o"), (1020, "1p")])
  expect desk.app.dialog is none and desk.text().contains("Cleo Marsh has already signed in or out")
}
