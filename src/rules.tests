import ./fixtures { stints_at }

const five = Rule.rest(RestRule { name: "Five", limit_minutes: 55, break_minutes: 5 })
const six_hours = DailyRule { name: "Day", limit_minutes: 360 }

fn due_minute(rule: Rule, minutes: [(Int, Int)]) -> Int {
  rule.due(stints_at(minutes), minutes.size - 1) / 60
}

test "a rest is due after the limit, from the first sign-in or the latest full break" {
  expect due_minute(five, [(10, 20)]) == 65
  expect due_minute(five, [(0, 20), (25, 30)]) == 80
  expect due_minute(five, [(0, 20), (25, 30), (50, 60), (61, 70)]) == 105
}

test "two short pauses don't make a break" {
  expect due_minute(five, [(0, 20), (24, 24), (28, 30)]) == 55
}

test "a pause that's one second short isn't a break" {
  var stints = stints_at([(0, 20), (25, 30)])
  stints[0].end += 1
  expect five.due(stints, 1) == 55 * 60
}

test "a rest puts off the limit on work, but not the limit on the day's span" {
  expect due_minute(:daily_work(six_hours), [(0, 180), (240, 250)]) == 420
  expect due_minute(:daily_span(six_hours), [(0, 180), (240, 250)]) == 360
}

test "a dancer who comes back after a full day's work is over by what they've worked past it" {
  expect due_minute(:daily_work(six_hours), [(0, 370), (500, 500)]) == 490
}
