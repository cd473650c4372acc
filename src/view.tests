// The main screen's keys, and what it says in reply.
import unicode
import ./company { Company }
import ./desk { Desk }
import ./fixtures { company_json }
import ./keys { down, left, right }

test "a sign-in is confirmed for a few seconds" {
  var desk = Desk.new()
  desk.press("i")
  expect desk.text().contains("10:00: Ana signed in to North.")
  desk.wait(notice_time)
  expect not desk.text().contains("signed in")
}

test "signing in or out twice records nothing more" {
  var desk = Desk.new()
  desk.press("ii")
  expect desk.text().contains("Ana is already in North.")
  desk.press("oo")
  expect desk.text().contains("Ana isn't signed in.") and desk.app.day.entries.size == 2
}

test "two short pauses leave the countdown where it was, with a warning" {
  var desk = Desk.new((80, 16))
  desk.press("i")
  for _ in 0..2 {
    desk.wait(10m)
    desk.press("b")
    desk.wait(3m)
    desk.press("r")
    expect desk.text().contains("Ana is signed in 2:00 short of a full break (Five).")
    expect desk.text().contains("Break at 10:55")
  }
}

test "a dancer who goes straight to another studio isn't said to cut a break short" {
  var desk = Desk.new()
  desk.press("i")
  desk.wait(each(3m, 30m))
  desk.press("2i")
  expect desk.text().contains("Ana signed in to South.") and not desk.text().contains("short of")
}

test "a room that resumes early is warned about the dancer whose break is cut short" {
  var desk = Desk.new()
  desk.press("Bi")
  desk.wait(150m)
  desk.press("2Ai")
  desk.wait(24m)
  desk.press("1ib")
  desk.wait(5m + 30s)
  expect desk.text().contains("Ana on a break rested in 1:30 26m\nBen on a break rested 2h")
  desk.press("r")
  expect desk.text().contains("Ana is signed in 1:30 short of a full break (Five).")
}

test "an empty room can't take a break or resume" {
  var desk = Desk.new()
  desk.press(each("b", "r"))
  expect desk.text().contains("Nobody is") and desk.app.day.entries.is_empty()
}

test "a wrong key can be undone, and an undo can be redone" {
  var desk = Desk.new()
  desk.press("u")
  expect desk.text().contains("There's nothing to undo.")
  desk.press("io")
  desk.wait(20m)
  desk.press("u")
  expect desk.text().contains("Undid 10:00: Ana signed out.")
    and desk.text().contains("Ana North 35:00 Five 20m")
  desk.press("yy")
  expect desk.text().contains("There's nothing to redo.") and desk.text().contains("Ana out rested")
}

test "the arrows go round the studios, and a key that names nothing is ignored" {
  var desk = Desk.new()
  desk.press("{left}{down}4Z")
  expect desk.app.studio() == "Stage" and desk.app.dancer() == "Ben"
  desk.press(right)
  expect desk.app.studio() == "North"
}

// Returns who's selected after these keys, in a company whose second dancer has this name.
fn selected_after(keys: Str, name: Str) -> Text {
  var desk = Desk.of(Company.parse(company_json.replace("Ben", name)), (80, 16))
  desk.press(keys)
  desk.app.dancer()
}

test "an initial that has an accent can be typed with it or without" {
  expect selected_after(each("E", "É"), each("Élodie", "E\u{301}lodie")).ends_with("lodie")
}

test "a Latin, Greek or Cyrillic capital selects the dancer whose name begins with it" {
  for code in 0..0x500 {
    if Char.of(u32(code)) is some(initial) and unicode.is_upper(initial) {
      expect selected_after("{initial}", "{initial}x") == "{initial}x"
    }
  }
}

test "an initial does nothing while a dialog is open" {
  expect selected_after(each("ipB", "itB", "iqB"), "Ben") == "Ana"
}

test "any keys can be pressed, at any time, on a screen of any size" (
  columns: u8,
  rows: u8,
  has_calls: Bool,
  steps: List<(u8, u8)>,
) {
  size: (Int, Int) = (columns % 128, rows % 48)
  var desk = if has_calls { Desk.example([(1000, "")], size) } else { Desk.new(size) }
  desk.press("iBi2Ci1")
  if has_calls { desk.press_at(1001, "c\r") }
  for (choice, minutes) in steps {
    // The session can't list the keys that `on_event` takes.
    var events = desk.session.active_events()
    for initial in "ABCD".chars { events.push(:key(:char(initial), :plain)) }
    desk.session.send_event(events[choice % events.size])
    desk.wait(1m * minutes)
  }
}
