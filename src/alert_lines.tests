import ./desk { Desk }

const meal_notice = "Main Studio: Ana Reyes's Meal break is due at 13:00. Staying out until"

// Ana has worked since 10:00 with only short breaks, and begins another at this time.
fn desk_before_a_meal(break_time: Int) -> Desk {
  Desk.example([(1000, "i"), (1055, "b"), (1100, "r"), (1155, "b"), (1200, "r"), (break_time, "b")])
}

test "a resting room is told that a meal is nearly due, until it resumes" {
  var desk = desk_before_a_meal(1252)
  for (time, status) in [(1253, "Rest until 12:57"), (1258, "Ready to resume")] {
    desk.press_at(time, "")
    expect desk.text().contains(status)
    expect desk.text().contains("{meal_notice} 13:52\nwould count as it.")
  }

  desk.press("r")
  expect not desk.text().contains("Staying out") and desk.text().contains("must stop in 2:00")
}

test "a room that stays out gets that notice at the warning time" {
  var desk = desk_before_a_meal(1240)
  for wait in [5m, 4m + 59s] {
    desk.wait(wait)
    expect not desk.text().contains("Meal break")
  }

  desk.wait(1s)
  expect desk.text().contains("{meal_notice} 13:40")
}

test "a room that stays out until the notice's time has had its meal" {
  var desk = Desk.example([(1000, "i"), (1252, "")], (80, 16))
  desk.wait(each(1s, 59s, 60s))
  desk.press("b")
  expect desk.text().contains("{meal_notice} 13:53")
  desk.press_at(1353, "r")
  expect desk.text().contains("55:00 Break at 14:48") and not desk.text().contains("short of")
}

test "of several rooms' notices, the soonest comes first" {
  desk = Desk.example([(1000, "3i"), (1001, "1Bi"), (1252, "b3b")])
  notices = desk.text().lines().filter(line => line.contains("is due at"))
  expect notices.map(line => copy line.cut(':').0) == ["Stage", "Main Studio"]
}

test "a notice of a longer rest comes after stops and warnings, and before rooms in overtime" {
  stop = "STOP Main Studio: Ana Reyes is due a rest (Hourly five)"
  warning = "Garden Studio must stop in 5:00 for Ben Okafor (Hourly five)"
  notice =
    "Stage: Cleo Marsh's Meal break is due at 17:05. Staying out until 17:58 would\ncount as it."
  overtime = "Main Studio is in overtime for Ana Reyes (Nine-hour span)"
  var desk = Desk.example([
    (700, "i"),
    (740, "o"),
    (1405, "3Ci"),
    (1600, "1Ai"),
    (1610, "2Bi"),
    (1658, "3b"),
    (1700, ""),
  ])

  expect desk.text().contains("{stop}\n{warning}\n{notice}\nand 1 more\n")
  desk.press("2b")
  expect desk.text().contains("{stop}\n{notice}\n{overtime}\n17:00: Ben Okafor left")
}
