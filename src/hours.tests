import ./board { Move }
import ./desk { Desk }
import ./fixtures { board_after, example_company, north, south }

fn periods(hours: Hours) -> List<Text> {
  hours.overtime.map(period => "{period.start / 60}-{period.end / 60} {period.rule.title()}")
}

test "a dancer who stops at the limit has no overtime" {
  hours = Hours.of(board_after([(0, "Ana", north), (55, "Ana", :out)]), "Ana", 90 * 60)
  expect hours
    == Hours { worked_minutes: 55, walking_minutes: 0, overtime_minutes: 0, overtime: [] }
}

test "a minute that breaks all four rules is one minute of overtime" {
  hours = Hours.of(board_after([(0, "Ana", north)]), "Ana", 600 * 60)
  expect hours.overtime_minutes == 545 and periods(hours) == ["55-600 Five"]
}

test "overtime follows a dancer to the next studio, with the walk but without the pause" {
  board = board_after([(0, "Ana", north), (58, "Ana", :out), (63, "Ana", south)])
  hours = Hours.of(board, "Ana", 65 * 60)
  expect periods(hours) == ["55-58 Five", "61-65 Five"]
  expect (hours.worked_minutes, hours.walking_minutes, hours.overtime_minutes) == (62, 2, 7)
}

test "a walk is in the hours, even if the dancer is signed in before they could have arrived" {
  signed_in = each(30, 31, 32)
  board = board_after([(0, "Ana", north), (30, "Ana", :out), (signed_in, "Ana", south)])
  hours = Hours.of(board, "Ana", 40 * 60)
  expect (hours.worked_minutes, hours.walking_minutes) == (40, 2)
}

test "what's left of a walk at a sign-out goes into the hours at once, and only once" {
  var board = board_after([(0, "Ana", north), (30, "Ana", south), (31, "Ana", :out)])
  away = Hours.of(board, "Ana", each(31, 50) * 60)
  expect (away.worked_minutes, away.walking_minutes) == (32, 2)
  board.apply(Move { dancer: "Ana", to: south }, 50 * 60)
  back = Hours.of(board, "Ana", 50 * 60)
  expect (back.worked_minutes, back.walking_minutes) == (32, 2)
}

test "parts of one minute in two studios are one minute of overtime" {
  var board = board_after([(0, "Ana", north)])
  board.apply(Move { dancer: "Ana", to: south }, 55 * 60 + 20)
  expect Hours.of(board, "Ana", 56 * 60).overtime_minutes == 1
  expect Hours.of(board, "Ana", 56 * 60 + 1).overtime_minutes == 2
}

test "a dancer who hasn't signed in has no hours" {
  expect Hours.of(board_after([]), "Ana", 600).worked_minutes == 0
}

test "overtime is named after the limit that was passed first, however long ago that was" {
  for (left_at, rule) in [(361, "Day"), (360, "Span"), (359, "Span")] {
    board = board_after([(0, "Ana", north), (left_at, "Ana", :out), (600, "Ana", north)])
    expect periods(Hours.of(board, "Ana", 610 * 60)) == ["55-{left_at} Five", "600-610 {rule}"]
  }
}

test "of limits that tie, overtime is named after the longest break, whatever the rules' order" {
  var company = example_company()
  if each(false, true) { company.rules.swap(0, 1) }
  var desk = Desk.of(company)
  for (time, key) in [(1000, "i"), (1055, "b"), (1100, "r"), (1155, "b"), (1205, "r"), (1310, "")] {
    desk.press_at(time, key)
  }

  expect desk.text().contains("is due a rest (Meal break)")
  desk.press("o")
  expect desk.minutes("Ana") == (175, 10)
  expect desk.row("Ana").overtime_periods == "13:00:00-13:10:00 Meal break"
}
