import ./desk { Desk }
import ./fixtures { example_calls_with }

const up = "\x1b[A"
const down = "\x1b[B"
const right = "\x1b[C"
const left = "\x1b[D"

// Returns the title of the call that's selected on the screen.
fn Desk.selected_call(self) -> Text {
  line = @screen.lines().first_where(line => line.contains("│ ▸ ")) else panic("none is selected")
  line.split_text("  ").list()[1]
}

test "c selects the first call that's neither running nor past its end, or else the last" {
  (time, keys, title) = each(
    (900, "", "Class"),
    (1044, "", "Class"),
    (1045, "", "Pas de deux"),
    (1000, "c\r", "Pas de deux"),
    (1045, "c\r", "Pas de deux"),
    (1800, "", "Pas de deux"),
    (1800, "t1000\r", "Class"),
    (1330, "3", "Notes"),
  )

  expect Desk.example([(time, "{keys}c")]).selected_call() == title
}

test "a running call is known by its title and times, even once the sheet has changed" {
  (part, replacement, next) = each(
    (`"10:00", "end": "10:45"`, `"9:30", "end": "10:30"`, "Pas de deux"),
    ("Pas de deux", "Class", "Class"),
  )

  var desk = Desk.example([(1000, "c\r")])
  desk.app.call_sheet = example_calls_with(part, replacement)
  desk.press("c")
  expect desk.text().contains("▸ 10:45-11:30 {next}") and desk.text().count("running") == 1
}

test "Enter starts the selected call, and u and y take it back and restore it" {
  var desk = Desk.example([(1000, "c\r")])
  expect desk.room() == "Ana Ben Elodie Freya Gabriel Hana Imani Jun"
  expect desk.app.day.board.countdown("Main Studio")?.at == desk.now + 55 * 60
  expect desk.text().contains("─ Class ─") and desk.text().contains("Ends at 10:45")
  desk.press("u")
  expect desk.room() == "" and desk.running() is none
  desk.press("y")
  expect desk.app.day == Desk.example([(1000, "c\r")]).app.day
}

test "a dancer who's unticked isn't signed in, and is signed out if they're there" {
  var desk = Desk.example([(950, each("", "Ji")), (1000, "c{down.repeat(7)} {up}  ")])
  expect desk.text().contains("[ ] Jun Park") and desk.text().contains("7 of 8 ticked")
  desk.press("\r")
  expect desk.room() == "Ana Ben Elodie Freya Gabriel Hana Imani"
}

test "any call can be chosen, and its ticks start afresh" {
  desk = Desk.example([(1100, "c {each(left, right)}\r")])
  expect desk.running() == "Class" and desk.room().starts_with("Ana Ben")
}

test "the dialog changes nothing, whatever is pressed but Enter" (choices: List<u8>) {
  keys = [up, down, right, left, "\x1b[6~", " ", "i", "o", "b", "e", "u", "2", "\t"]
  var desk = Desk.example([(1000, "c\r"), (1045, "c")])
  before = copy desk.app.day
  for choice in choices.first_items(12) { desk.press(keys[choice % keys.size]) }
  desk.press("\x1b")
  expect desk.app.dialog is none and desk.app.day == before
}

test "c obeys t" {
  var desk = Desk.example([(1020, "t1000\rc")])
  expect desk.text().contains("Start a call in Main Studio at 10:00")
  desk.press("\r")
  expect desk.app.day == Desk.example([(1000, "c\r")]).app.day
}

test "if one dancer is refused, the call doesn't start" {
  var desk = Desk.example([(1000, "c\r"), (1050, "Bo")])
  before = copy desk.app.day
  desk.press("t1045\rc\r")
  expect desk.text().contains("Ben Okafor has already signed in or out later than that.")
  expect desk.room() == "Ana Elodie Freya Gabriel Hana Imani Jun" and desk.running() == "Class"
  expect desk.app.day == before
}

test "the sheet and the clock alone move nobody" {
  var desk = Desk.example([(1000, "c\r")])
  before = copy desk.app.day
  for time in [1045, 1050, 1130, 1332, 2430] { desk.press_at(time, "") }
  expect desk.app.day == before
}
