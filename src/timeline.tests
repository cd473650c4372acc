// Returns a dancer who left North at 100, and reached South at `arrival` by a walk of 120 seconds.
fn after_walk(arrival: Second) -> Timeline {
  var timeline = Timeline.new()
  timeline.sign_in("North", 0, 0)
  timeline.sign_out(100)
  timeline.sign_in("South", arrival, 120)
  timeline
}

test "a stint begins with the walk to it" {
  expect after_walk(500).stints_until(600) == [
    Stint { studio: "North", start: 0, arrival: 0, end: 100 },
    Stint { studio: "South", start: 380, arrival: 500, end: 600, walk_seconds: 120 },
  ]
}

test "a dancer who has only had time to walk has had no rest" {
  expect after_walk(each(100, 160, 220)).stints[1].start == 100
}

test "a dancer is in the studio that they last signed in to, until they sign out" {
  var timeline = after_walk(500)
  expect timeline.studio() == "South" and not timeline.is_in("North")
  timeline.sign_out(600)
  expect timeline.studio() is none and not timeline.is_in("South")
  expect timeline.stints_until(900) == timeline.stints
}

test "an open stint doesn't run backward if the clock is set back" {
  expect after_walk(500).stints_until(400)[1].end == 500
}
