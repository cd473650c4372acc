import ./fixtures { board_after, north, south, stage }

test "running over costs each dancer only the minutes past their own limit" {
  board =
    board_after([(0, "Ben", north), (4, "Ana", north), (10, "Cleo", north), (0, "Dev", south)])
  expect run_over(board, "North", 10, 50 * 60) == RunOver {
    until: 65 * 60,
    gains: [Gain { dancer: "Ben", minutes: 10 }, Gain { dancer: "Ana", minutes: 6 }],
  }
}

test "overtime that's been worked already isn't counted again" {
  expect run_over(board_after([(0, "Ana", north)]), "North", 5, 60 * 60)
    == RunOver { until: 65 * 60, gains: [Gain { dancer: "Ana", minutes: 5 }] }
}

test "running over counts all of a walk that would still have to be finished" {
  var board = board_after([(0, "Ana", south), (54, "Ana", stage)])
  expect run_over(board, "Stage", 1, 54 * 60)
    == RunOver { until: 56 * 60, gains: [Gain { dancer: "Ana", minutes: 5 }] }
  board.apply(Move { dancer: "Ana", to: :out }, 56 * 60)
  expect Hours.of(board, "Ana", 56 * 60).overtime_minutes == 5
}
