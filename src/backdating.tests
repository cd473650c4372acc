import time { Date }
import zone

// Reads a time in London, and returns it in UTC.
fn in_london(digits: Str, date: Str, now: Str) -> Text {
  london = zone.parse_posix("GMT0BST,M3.5.0/1,M10.5.0") else panic("that's a zone")
  day = Date.parse(date) else panic("that's a date")
  moment = time.parse(now) else panic("that's a time")
  at = read_time(digits, WallClock { date: day, zone: london }, moment.seconds())
  zone.format("%d %H:%M", Moment.from_seconds(at))
}

test "a time is on the board's day, which can run past midnight" {
  expect in_london("930", "2027-06-01", "2027-06-02T08:00:00Z") == "01 08:30"
  expect in_london("2430", "2027-01-01", "2027-01-02T00:30:00Z") == "02 00:30"
}

test "a time that doesn't exist or hasn't come is refused" {
  expect in_london(each("", "10", "1060"), "2027-01-01", "2027-01-01T12:00:00Z") fails :not_a_time
  expect in_london("1200", "2027-01-01", "2027-01-01T11:59:59Z") fails :in_future
  expect in_london("0130", "2027-03-28", "2027-03-28T12:00:00Z") fails :skipped
}

test "a time that the clocks showed twice is the latest that has come" {
  expect in_london("0130", "2027-10-31", "2027-10-31T01:00:00Z") == "31 00:30"
  expect in_london("0130", "2027-10-31", "2027-10-31T02:00:00Z") == "31 01:30"
}
