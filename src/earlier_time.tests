// Setting an earlier time by t. late_entries.tests has what's refused at that time.
import ./desk { Desk }
import ./keys { down, page_down, right }

test "late sign-ins are recorded at the time that's typed, until Esc" {
  var desk = Desk.new()
  desk.press("t925\x7f0\riBi")
  expect desk.text().contains("being recorded at 09:20")
  desk.press("\x1bCi")
  expect desk.text()
    .contains("Ana North 15:00 Five 40m\nBen North 15:00 Five 40m\nCleo North 55:00 Five")
}

test "an earlier time outlasts any key but Esc, and any dialog that's closed with no choice" {
  var start = Desk.evening([(1000, "c\r"), (1045, each("", "b", "e"))])
  keys = "abcdefghijklmnopqrstuvwxyz123B ".chars.map(key => "{key}") + ["\r", down, right]
  for key in keys {
    var desk = copy start
    desk.press(key)
    if desk.app.dialog is not none { desk.press("{down}{right}{page_down} 9pto\x1b") }
    expect desk.text().contains("being recorded at 10:45")
    desk.press("2Di")
    expect desk.row("Dmitri").first_in == "10:45:00"
  }
}

test "after midnight, the banner tells 0030 from 2430" {
  (typed, shown) = each(("0030", "00:30"), ("2430", "00:30 (+1 day)"))
  var desk = Desk.new()
  desk.wait(15h)
  desk.press("t{typed}\r")
  expect desk.text().contains("being recorded at {shown}. Esc returns to now.")
}

test "a time in the future, or before the dancer's last move, is refused" {
  var desk = Desk.new()
  desk.press("it1001\r")
  expect desk.text().contains("That time hasn't come yet.") and desk.app.backdated_to is none
  desk.press("\x1bt959\ro")
  expect desk.text().contains("Ana has already signed in or out later than that.")
  expect desk.app.day.entries.size == 1
}
