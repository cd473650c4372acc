import ./desk { Desk }

test "the roster has each dancer's own limit and hours" {
  var desk = Desk.new()
  desk.press("i")
  desk.wait(20m)
  desk.press("Bi")
  desk.wait(42m)
  expect desk.text()
    .contains("Ana North +7:00 Five 1h 02m 7m\nBen North 13:00 Five 42m\nCleo out\n")
}

test "the roster allows for the walk to the selected studio" {
  var desk = Desk.new()
  desk.press("2i")
  desk.wait(20m)
  desk.press("o")
  desk.wait(5m)
  expect desk.text().contains("Ana out rested 20m")
  desk.press("3")
  expect desk.text().contains("Ana out rested in 6:00 20m")
}
