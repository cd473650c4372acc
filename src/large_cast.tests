// Everything about a call has to be within reach at 80 by 24, with a cast of 40.
import ./call_sheet { Call, CallSheet, Slot }
import ./company { Company, Dancer }
import ./desk { Desk }
import ./fixtures { test_company }
import ./keys { down, page_down, page_up, right }

const cast = List.filled_by(40, number => "Anastasia Konstantinova {number + 10}")

// The columns that each of these takes on the screen.
const cast_list = (2, 27)
const call_pane = (29, 77)
const preview_pane = (5, 74)

fn call_at(title: Str, studio: Str, from: Duration, to: Duration) -> Call {
  Call {
    slot: Slot { title, studio, start: Moment.epoch() + from, end: Moment.epoch() + to },
    cast,
  }
}

// The cast are in South. All but the last came in at 9:30, and it's now 10:00.
fn large_desk() -> Desk {
  var desk = Desk.of(Company { ..test_company(), dancers: cast.map(name => Dancer { name }) })
  desk.app.call_sheet = CallSheet {
    calls: [call_at("Swans", "North", 10h, 23h), call_at("Snow", "Stage", 11h, 12h)],
  }

  desk.press_at(930, "2" + "i{down}".repeat(39))
  desk.press_at(1000, "i1")
  desk
}

// Returns all that's shown in these columns while this key is pressed again and again.
fn Desk.seen(edit self, columns: (Size, Size), key: Str, times: Int) -> Text {
  var seen = ""
  for _ in 0..times {
    seen += @prose(columns.0, columns.1) + "\n"
    @press(key)
  }

  seen
}

// Whether each of the first 39 is seen in a list, with this after their name.
fn lists_all(seen: Str, suffix: Str) -> Bool {
  cast[..38].all(name => seen.contains("{name}{suffix}, Anastasia"))
    and seen.contains("{cast[37]}{suffix}, {cast[38]}{suffix}")
}

fn has_every_break(seen: Str) -> Bool {
  ["10:25-10:30", "12:25-13:25", "16:20-17:20", "20:15-21:15", "22:10-22:15"].all(
    times => seen.contains(times)
  )
}

test "each of 40 dancers can be reached and unticked" {
  var desk = large_desk()
  desk.press("c")
  for name in cast {
    desk.press(" ")
    expect desk.prose(cast_list.0, cast_list.1).contains("[ ] {name} !")
    desk.press(down)
  }

  expect desk.text().contains("0 of 40 ticked")
}

test "every name and break in the call dialog can be scrolled to, and back from" {
  var desk = large_desk()
  desk.press("c")
  top = copy desk.screen
  seen = desk.seen(call_pane, page_down, 50)
  expect lists_all(seen, "") and seen.contains("{cast[39]} ! Also in Snow")
  expect seen.contains("{cast[39]} The plan") and has_every_break(seen)
  expect lists_all(seen, " 3h 55m") and seen.contains("{cast[39]} 3h 25m")
  desk.press(page_up.repeat(50))
  expect desk.screen == top
}

test "every name and break in the preview can be scrolled to" {
  var desk = large_desk()
  desk.press("c\rp{down}")
  expect desk.text().contains("Release 39 dancers:")
  seen = desk.seen(preview_pane, page_down, 40)
  expect lists_all(seen, "") and has_every_break(seen)

  // These are for the plan, for running on to the end, and for running over.
  expect [" 3h 55m", " 12h 35m", " 10m"].all(overtime => lists_all(seen, overtime))
  desk.press("\r")
  expect desk.app.day.board.dancers_in("North") == [cast[39]]
}

test "running over comes into view when its minutes are changed, and a release when it's chosen" {
  var desk = large_desk()
  desk.press("c\rp{right}")
  expect desk.text().contains("Or run over by 11m")
  desk.press(down)
  expect desk.text().contains("The 39 to release: {cast[0]}")
}

test "each of a dozen calls in one studio can be reached" {
  var desk = large_desk()
  desk.app.call_sheet = CallSheet {
    calls: List.filled_by(12, hour => call_at("Part {hour}.", "North", 1h * hour, 1h * hour + 50m)),
  }

  desk.press("c")
  for step in 0..12 {
    hour = (10 + step) % 12
    expect desk.text().contains("Part {hour}. {hour + 1} of 12")
    desk.press(right)
  }
}
