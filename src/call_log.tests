import ./desk { Desk }
import ./fixtures { example_calls }

// Returns what was running in Main Studio at each of these times, such as 1030 for 10:30.
fn Desk.calls_at(self, times: [Int]) -> Text {
  log = CallLog.of(@app.day.entries)
  times
    .map(time => log.running("Main Studio", time / 100 * 3600 + time % 100 * 60) else "-")
    .join(", ")
}

fn Desk.calls_of(self, dancer: Str) -> Text {
  CallLog.of(@app.day.entries).signed_in_to(dancer).map(title => title else "-").join(", ")
}

// With nobody ticked, no dancer is in the way of a late call.
fn Desk.start_empty(edit self, time: Int, call_index: Size) {
  @press_at(time, "")
  @app.start_call(@app.call_sheet.calls[call_index].slot, [], @now)
}

const class = 0
const pas_de_deux = 1

test "a call runs from its c until its e or its studio's next call, whatever the sheet says" {
  var desk = Desk.example([])
  desk.start_at(1005, "Class")
  desk.start_at(1050, "Act II")
  desk.start_at(1105, "Pas de deux")
  expect desk.calls_at([1004, 1005, 1104, 1105, 2300])
    == "-, Class, Class, Pas de deux, Pas de deux"
  desk.press_at(1200, "t1120\re")
  expect desk.calls_at([1119, 1120]) == "Pas de deux, -"
}

test "an earlier call that's entered late takes no time from a later one" {
  for (end, expected) in [
    (1045, "Class, -, Pas de deux, -, -"),
    (1110, "Class, Class, Pas de deux, -, -"),
    (1200, "Class, Class, Pas de deux, Class, -"),
  ] {
    var desk = Desk.example([])
    desk.start_empty(1100, pas_de_deux)
    desk.press_at(1130, "e")
    desk.start_empty(1000, class)
    desk.press_at(end, "e")
    expect desk.calls_at([1000, 1059, 1100, 1130, 1200]) == expected
  }
}

// The keys refuse these, but a saved day can have them.
test "a call that's ended or replaced at a time before its start never ran" {
  var desk = Desk.example([])
  slots = example_calls().calls.map(call => call.slot)
  ten_fifty = (10h + 50m).seconds()
  desk.start_empty(1100, pas_de_deux)
  desk.app.day.record([], ten_fifty, :ended(slots[pas_de_deux]))
  expect desk.calls_at([1050, 1100, 1500]) == "-, -, -"
  desk.press("u")
  desk.app.day.record([], ten_fifty, :started(slots[class]))
  expect desk.calls_at([1050, 1100, 1500]) == "Class, Class, Class" and desk.running() == "Class"
}

test "a sign-in is to the call that's running at its time, even one that's entered afterward" {
  for (signed_in, expected) in [(959, "-"), (1000, "Class"), (1001, "Class")] {
    desk = Desk.example([(signed_in, "i"), (1010, "t1000\rc\r")])
    expect desk.calls_of("Ana Reyes") == expected
    expect desk.calls_of("Ben Okafor") == "Class" and desk.calls_of("Cleo Marsh") == ""
  }
}

test "a dancer who leaves in the second of their sign-in was in the call that they left" {
  desk = Desk.example([(1000, "c\rDi" + each("e", "c\r", "oe") + "2i")])
  expect desk.calls_of("Ana Reyes") == "Class" and desk.calls_of("Dmitri Volkov") == "Class, -"
  expect Desk.example([(1000, "Dic\r")]).calls_of("Dmitri Volkov") == "-"
}
