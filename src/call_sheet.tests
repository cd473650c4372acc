import time { Date }
import ./fixtures { example_calls, example_calls_with, example_company, utc_clock }

fn mistake_with(part: Str, replacement: Str) -> Text {
  _ = example_calls_with(part, replacement) catch e { return e.message }
  "nothing"
}

test "a cast has each dancer once, with groups spelled out" {
  expect example_calls().calls[0].cast.map(name => copy name.cut(' ').0)
    == ["Ana", "Ben", "Elodie", "Freya", "Gabriel", "Hana", "Imani", "Jun"]
}

test "calls are put in order of time" {
  sheet = example_calls_with(`"16:30", "end": "17:30"`, `"9:00", "end": "09:30"`)
  expect sheet.calls.map(call => call.slot.title)
    == ["Notes", "Class", "Pas de deux", "Act II", "Solo"]
}

test "calls in one studio can't overlap, whichever is written first" {
  expect mistake_with(`"start": "10:45"`, `"start": "10:44"`)
    == "the call Pas de deux at 10:44 overlaps Class at 10:00 in Main Studio"
  expect mistake_with(`"16:30"`, `"9:00"`)
    == "the call Notes at 9:00 overlaps Act II at 10:50 in Stage"
  expect mistake_with(`"16:30"`, `"13:30"`) == "nothing"
}

test "a call has to end after it starts" {
  end = each("13:32", "00:30")
  expect mistake_with("14:00", end)
    == "the call Solo at 13:32 ends at {end}, which isn't after its start"
}

test "a call has to name what the company has" {
  expect mistake_with(`["Corps", "Ana Reyes"]`, `["Crops", "Ana Reyes"]`)
    == "the call Act II at 10:50 has Crops in its cast, which isn't a dancer or a group"
  expect mistake_with("Garden Studio", "Roof")
    == "the call Solo at 13:32 is in Roof, which isn't a studio"
}

test "a cast can't be empty, even by way of an empty group" {
  expect mistake_with(`["Ana Reyes"]`, "[]") == "the call Solo at 13:32 has an empty cast"

  var company = example_company()
  company.groups[0].dancers = []
  written = WrittenCall { title: "A", studio: "Stage", start: "9:00", end: "9:30", cast: ["Corps"] }
  expect written.read(company, utc_clock()) fails Mistake {
    message: "the call A at 9:00 has an empty cast",
  }
}

test "a time has hours and minutes, and can be after midnight" {
  expect example_calls_with("17:30", "24:30").calls[4].slot.end == Moment.epoch() + 24h + 30m
  text = each("", "1400", "14:0", "14:60", ":00", "140:00", "-1:00", "14:00:00", "2pm")
  expect mistake_with("14:00", text)
    == "the call Solo at 13:32 has {text}, which isn't a time like 14:30"
}

test "a misspelled or missing field of a call is refused" {
  expect mistake_with(`"cast"`, `"cats"`).contains("cats")
  expect mistake_with(`, "end": "14:00"`, "").contains("calls[3]")
}

test "times are local, and one that the clocks show twice is the first" {
  london = zone.parse_posix("GMT0BST,M3.5.0/1,M10.5.0") else panic("that's a zone")
  written = WrittenCall { title: "A", studio: "Stage", start: "23:00", end: "25:30", cast: [] }
  autumn = WallClock { date: Date { year: 2027, month: 10, day: 30 }, zone: london }
  spring = WallClock { date: Date { year: 2027, month: 3, day: 27 }, zone: london }
  expect written.read_time("25:30", autumn) == time.parse("2027-10-31T00:30:00Z")
  expect written.read_time("25:30", spring) fails Mistake {
    message: "the call A at 23:00 has 25:30, which the clocks skip",
  }
}
