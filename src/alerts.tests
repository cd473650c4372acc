import ./fixtures { board_after, north, south }

fn messages(board: Board, now: Second) -> List<Text> {
  current(board, now).map(alert => alert.message(now))
}

test "a room is warned ten minutes before a rest is due, and stopped when it is" {
  board = board_after([(0, "Ana", north)])
  expect messages(board, 45 * 60 - 1).is_empty()
  expect messages(board, 45 * 60) == ["North must stop in 10:00 for Ana (Five)"]
  expect messages(board, 55 * 60 - 1) == ["North must stop in 0:01 for Ana (Five)"]
  expect messages(board, 55 * 60) == ["STOP North: Ana is due a rest (Five)"]
}

test "a room that's in overtime is still told to stop for a rest, and that comes first" {
  board =
    board_after([(0, "Ana", north), (10, "Ana", :out), (500, "Ana", north), (504, "Ben", south)])
  expect messages(board, 535 * 60) == ["North goes into overtime in 5:00 for Ana (Span)"]
  expect messages(board, 555 * 60) == [
    "STOP North: Ana is due a rest (Five)",
    "South must stop in 4:00 for Ben (Five)",
    "North is in overtime for Ana (Span)",
  ]
}
