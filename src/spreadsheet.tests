import ./board { Move }
import ./company { Company }
import ./desk { Desk }
import ./fixtures { company_json, example_calls_with, first_day, north, south, test_company }
import ./keys { down, left }
import ./saved_rows { rows_in }

test "each dancer who has signed in has one row, in local time" {
  var day = Day.new(test_company(), first_day)
  day.record([Move { dancer: "Ana", to: north }], 0)
  day.record([Move { dancer: "Ana", to: :out }, Move { dancer: "Dev", to: north }], 58 * 60)
  day.record([Move { dancer: "Ana", to: south }], 63 * 60)
  day.record([Move { dancer: "Ana", to: :out }], 65 * 60)

  tokyo = zone.parse_posix("JST-9") else panic("that's a zone")
  saved = to_csv(day, tokyo, 70 * 60)
  expect saved.starts_with("\u{feff}")
  expect saved.replace(`"`, "").lines() == [
    "date,dancer,first_in,last_out,worked_minutes,walking_minutes,overtime_minutes,overtime_periods,overtime_by_call",
    "1970-01-01,Ana,09:00:00,10:05:00,62,2,7,09:55:00-09:58:00 Five; 10:01:00-10:05:00 Five,(no call): 7",
    "1970-01-01,Dev,09:58:00,still in at 10:10:00,12,0,0,,",
  ]
}

test "a time that isn't on the board's day says so" {
  var day = Day.new(test_company(), first_day)
  day.record([Move { dancer: "Ana", to: north }, Move { dancer: "Ben", to: north }], 10 * 3600)
  day.record([Move { dancer: "Ana", to: :out }], 35 * 3600)
  expect to_csv(day, Zone.new_utc(), 59 * 3600).replace(`"`, "").lines()[1..] == [
    "1970-01-01,Ana,10:00:00,11:00:00 (+1 day),1500,0,1445,10:55:00-11:00:00 (+1 day) Five,(no call): 1445",
    "1970-01-01,Ben,10:00:00,still in at 11:00:00 (+2 days),2940,0,2885,10:55:00-11:00:00 (+2 days) Five,(no call): 2885",
  ]
}

// Returns how a sign-out at this hour reads on the screen, and as a last_out and an overtime's end.
fn readings_of(hour: Int) -> List<Text> {
  var desk = Desk.new((80, 16))
  desk.press("i")
  desk.now = hour * 3600
  desk.press("o")
  row = desk.row("Ana")
  [desk.app.notice?.message else "", row.last_out, row.overtime_periods]
}

test "two sign-outs read the same only if they're at the same time" (hour: u8, days_apart: u8) {
  one = readings_of(11 + Int(hour))
  other = readings_of(11 + Int(hour) + Int(days_apart) * 24)
  for index, reading in one { expect (reading == other[index]) == (days_apart == 0) }
}

test "a name can't split a row or become a formula" {
  var day = Day.new(Company.parse(company_json.replace("Ben", "=Ben, Jr")), first_day)
  day.record([Move { dancer: "=Ben, Jr", to: north }], 0)
  expect to_csv(day, Zone.new_utc(), 60).contains(`"'=Ben, Jr"`)
}

const rest_of_class = ["Ana", "Elodie", "Freya", "Gabriel", "Hana", "Imani", "Jun"]

test "a call has the overtime on both sides of its break" {
  desk =
    Desk.example([(800, "i"), (840, "o"), (1630, "3c\r"), (1723, "b"), (1728, "r"), (1730, "e")])
  expect desk.row("Ana").overtime_by_call == "Notes: 25" and desk.row("Ben").overtime_by_call == ""
}

test "a call's start divides the overtime, but not its period" {
  desk = Desk.example([(900, "Ei"), (1000, "c\r"), (1045, "e")])
  expect desk.row("Elodie").overtime_by_call == "(no call): 5; Class: 45"
  expect desk.row("Elodie").overtime_periods == "09:55:00-10:45:00 Hourly five"
}

test "a call that runs late has the overtime until the next, even if that's started by t" {
  next_call = each((1105, "c\r"), (1112, "t1105\rc\r\x1b"))
  desk = Desk.example([(1000, "c\r"), next_call, (1120, "e")])
  expect desk.row("Ben").overtime_by_call == "Class: 10; Pas de deux: 15"
    and desk.row("Cleo").overtime_by_call == ""
  for name in rest_of_class { expect desk.row(name).overtime_by_call == "Class: 10" }
}

test "a call has the overtime of the walk to it" {
  desk = Desk.example([(700, "i"), (740, "o"), (1630, "3c\r"), (1700, "e")])
  expect desk.row("Ana").overtime_by_call == "Notes: 32"
}

test "a call has the overtime of anyone in its studio, and of nobody in another" {
  desk = Desk.example([(900, "2Di"), (1000, "1c\r"), (1010, "i"), (1045, "e")])
  expect desk.row("Dmitri").overtime_by_call == "(no call): 15; Class: 35"
}

test "calls with the same title share an item, as does all time with no call" {
  var desk = Desk.example([(1000, "c\r"), (1100, "c\r"), (1112, "c{left}\r"), (1115, "e")])
  expect desk.row("Ben").overtime_by_call == "Class: 8; Pas de deux: 12"
    and desk.row("Ana").overtime_by_call == "Class: 5"

  desk = Desk.example([(900, "Ei"), (1000, "c\r"), (1045, "ei"), (1050, "o")])
  expect desk.row("Elodie").overtime_by_call == "(no call): 10; Class: 45"
}

test "a call that's undone has no overtime, and those still in are counted until now" {
  desk = Desk.example([(1000, "c\r"), (1105, "c\ru"), (1110, "")])
  expect desk.row("Ben").overtime_by_call == "Class: 15"
  for name in rest_of_class { expect desk.row(name).overtime_by_call == "Class: 15" }
}

test "a title can't split a row or become a formula" {
  var desk = Desk.example([])
  desk.app.call_sheet = example_calls_with("Class", `=Class, \"A\"`)
  desk.press_at(1000, "c\r")
  desk.press_at(1100, "e")
  expect desk.row("Ana").overtime_by_call == `'=Class, "A": 5`
}

test "a title is written as it is, even if it reads as two items" {
  var desk = Desk.example([(1900, "")])
  desk.app.call_sheet = example_calls_with("Class", "Act I; II")
  desk.enter_late(1000, "c\r")
  desk.enter_late(1105, "e")
  expect desk.row("Ana").overtime_by_call == "Act I; II: 10"
}

const moving_keys = [
  "c\r",
  "c{left}\r",
  "c \r",
  "e",
  "Ai",
  "Ci",
  "o",
  "b",
  "r",
  "p{down}\r",
  "u",
  "y",
]

// Time also stands still, and goes back as it does for a late entry.
const waits = [0s, 0s, 1s, 20s, 59s, 90s, 7m, 56m, -1s, -90s, -30m]

// Each has a wait, a studio and some keys.
type Presses = List<(u8, u8, u8)> where it.size <= 24

test "whenever keys are pressed, the items add up, and a restart leaves them alone" (
  presses: Presses,
) {
  // All that Ana and Cleo do from 16:00 is overtime.
  var desk = Desk.example([(700, "iCi"), (740, "e"), (1600, "")], (0, 0))
  for (wait, studio, keys) in presses {
    desk.now += waits[wait % waits.size].seconds()
    desk.press("{studio % 3 + 1}{moving_keys[keys % moving_keys.size]}")
  }

  saved = desk.spreadsheet()
  for row in rows_in(saved) {
    minutes = row.overtime_by_call.words().filter_map(word => word.trim_suffix(";").to_int())
    expect row.overtime_minutes == minutes.sum()
  }

  desk.restart()
  expect desk.spreadsheet() == saved

  // After the last entry, it's the call on the card that's charged.
  log = CallLog.of(desk.app.day.entries)
  for studio in desk.app.day.board.company.studios {
    expect log.running(studio, desk.now + 24h.seconds())
      == desk.app.day.board.running.get(studio)?.title
  }
}
