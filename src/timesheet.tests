import ./board { Move }
import ./company { Company }
import ./fixtures { company_json, first_day, north, south, test_company }

test "each dancer who has signed in has one row, in local time" {
  var day = Day.new(test_company(), first_day)
  day.record([Move { dancer: "Ana", to: north }], 0)
  day.record([Move { dancer: "Ana", to: :out }, Move { dancer: "Dev", to: north }], 58 * 60)
  day.record([Move { dancer: "Ana", to: south }], 63 * 60)
  day.record([Move { dancer: "Ana", to: :out }], 65 * 60)

  tokyo = zone.parse_posix("JST-9") else panic("that's a zone")
  timesheet = to_csv(day, tokyo, 70 * 60)
  expect timesheet.starts_with("\u{feff}")
  expect timesheet.replace(`"`, "").lines() == [
    "date,dancer,first_in,last_out,worked_minutes,walking_minutes,overtime_minutes,overtime_periods",
    "1970-01-01,Ana,09:00:00,10:05:00,62,2,7,09:55:00-09:58:00 Five; 10:01:00-10:05:00 Five",
    "1970-01-01,Dev,09:58:00,still in at 10:10:00,12,0,0,",
  ]
}

test "a time that isn't on the board's day says so" {
  var day = Day.new(test_company(), first_day)
  day.record([Move { dancer: "Ana", to: north }, Move { dancer: "Ben", to: north }], 10 * 3600)
  day.record([Move { dancer: "Ana", to: :out }], 35 * 3600)
  expect to_csv(day, Zone.new_utc(), 59 * 3600).replace(`"`, "").lines()[1..] == [
    "1970-01-01,Ana,10:00:00,11:00:00 (+1 day),1500,0,1445,10:55:00-11:00:00 (+1 day) Five",
    "1970-01-01,Ben,10:00:00,still in at 11:00:00 (+2 days),2940,0,2885,10:55:00-11:00:00 (+2 days) Five",
  ]
}

test "a name can't split a row or become a formula" {
  var day = Day.new(Company.parse(company_json.replace("Ben", "=Ben, Jr")), first_day)
  day.record([Move { dancer: "=Ben, Jr", to: north }], 0)
  expect to_csv(day, Zone.new_utc(), 60).contains(`"'=Ben, Jr"`)
}
