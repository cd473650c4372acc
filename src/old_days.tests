// An earlier version of the board saved these days, and took any late entry that's in them.
import ./day { Day }
import ./desk { Desk }
import ./fixtures { example_company, first_day }

const late_break: [u8] = embed "../test/old_days/late_break.json"
const late_sign_in: [u8] = embed "../test/old_days/late_sign_in.json"
const late_call: [u8] = embed "../test/old_days/late_call.json"

fn opened(saved: [u8]) -> Desk {
  var desk = Desk.example([(1900, "")])
  desk.app.day = Day.parse(example_company(), first_day, saved)
  desk
}

test "a day with a late break that left someone out opens with the same minutes" {
  desk = opened(late_break)
  expect desk.minutes("Ana") == (80, 25) and desk.row("Ana").overtime_by_call == "Class: 25"
}

test "a day with a sign-in from before a sign-out opens with the same minutes" {
  expect opened(late_sign_in).minutes("Ana") == (100, 0)
}

test "a day with a call that was replaced before its start opens with the same minutes" {
  desk = opened(late_call)
  expect desk.minutes("Ana") == (102, 62) and desk.row("Ana").overtime_by_call == "(no call): 62"
}

test "each of those days can be undone, and redone as it was" {
  for saved in [late_break, late_sign_in, late_call] {
    var desk = opened(saved)
    desk.press("u".repeat(7))
    expect desk.app.day.entries.is_empty()
    desk.press("y".repeat(7))
    expect desk.app.day == opened(saved).app.day
  }
}
