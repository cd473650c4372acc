import ./desk { Desk }

test "starting a call is one change" {
  var desk = Desk.example([])
  desk.start_at(1000, "Class")
  expect desk.text().contains("10:00: Class started in Main Studio, 8 signed in.")
  desk.press("u")
  expect desk.room() == "" and desk.running() is none
  desk.press("y")
  expect desk.room() == "Ana Ben Elodie Freya Gabriel Hana Imani Jun" and desk.running() == "Class"
}

test "the next call keeps those who are there already, and signs out the others" {
  var desk = Desk.example([])
  desk.start_at(1000, "Class")
  desk.start_at(1045, "Pas de deux")
  expect desk.room() == "Ben Cleo" and desk.running() == "Pas de deux"
  expect desk.app.day.board.timeline("Ben Okafor").stints.size == 1
  expect desk.text().contains("1 signed in, 7 signed out.")
}

test "a call that starts during a break takes its own cast back, with a warning" {
  var desk = Desk.example([])
  desk.start_at(1000, "Class")
  desk.press_at(1043, "b")
  desk.start_at(1045, "Pas de deux")
  expect desk.text().contains("Ben Okafor is signed in 3:00 short of a full break (Hourly five).")
  expect desk.room() == "Ben Cleo" and desk.app.day.board.on_break_from.is_empty()
}

test "e signs out the room and those on a break from it, as one change, call or no call" {
  var desk = Desk.example([(950, "2Di1Ci")])
  if each(true, false) { desk.start_at(1000, "Class") }
  desk.press_at(1040, "bAi")
  before = copy desk.app.day.board
  desk.press_at(1045, "e")
  expect desk.room() == "" and desk.running() is none
  expect desk.app.day.board.on_break_from.is_empty()
  expect desk.app.day.board.dancers_in("Garden Studio") == ["Dmitri Volkov"]
  desk.press("u")
  expect desk.app.day.board == before
}

test "e ends a call that everyone has left, and then has nothing to do" {
  var desk = Desk.example([(1300, "2")])
  desk.start_at(1332, "Solo")
  desk.press("oe")
  expect desk.text().contains("13:32: Solo ended in Garden Studio.")
  desk.press("e")
  expect desk.text().contains("Nobody is in Garden Studio, and no call is running there.")
  expect desk.app.day.entries.size == 3
}

test "e obeys t, and changes nothing if one dancer is refused" {
  var desk = Desk.example([])
  desk.start_at(1000, "Class")
  desk.press_at(1040, "Ci")
  before = copy desk.app.day
  desk.press_at(1050, "t1039\re")
  expect desk.text().contains("Cleo Marsh has already signed in or out later than that.")
  expect desk.app.day == before
  desk.press("t1045\re")
  expect desk.text().contains("10:45: Class ended in Main Studio, 9 signed out.")
}
