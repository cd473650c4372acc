import ./fixtures { utc_clock }

test "a time has its seconds never, always, or only if there are any" {
  clock = utc_clock()
  expect Precision.all.map(precision => clock.time(3600, precision))
    == ["01:00", "01:00:00", "01:00"]
  expect Precision.all.map(precision => clock.time(3659, precision))
    == ["01:00", "01:00:59", "01:00:59"]
}

test "a dated time says if it's before the board's date, or after it" {
  clock = utc_clock()
  expect [-1s, 0s, 24h - 1s, 24h, 48h].map(time => clock.dated_time(time.seconds()))
    == ["23:59 (-1 day)", "00:00", "23:59", "00:00 (+1 day)", "00:00 (+2 days)"]
}
