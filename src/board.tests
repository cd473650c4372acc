import ./fixtures { board_after, described, north, south, stage }

test "a rehearsal that has just begun counts down for the dancer who has worked longest" {
  board = board_after([(0, "Ben", north), (50, "Ana", south), (50, "Ben", south)])
  expect described(board.countdown("South")) == "Ben, Five at 55"
  expect described(board.countdown("North")) == "empty"
  expect board.dancers_in("South") == ["Ana", "Ben"]
}

test "a dancer who has left no longer limits the room" {
  board = board_after([(0, "Ben", north), (20, "Ana", north), (30, "Ben", :out)])
  expect described(board.countdown("North")) == "Ana, Five at 75"
}

test "five minutes out is a break in the same studio, but not with a walk in it" {
  stayed = board_after([(0, "Ana", north), (40, "Ana", :out), (45, "Ana", north)])
  expect described(stayed.countdown("North")) == "Ana, Five at 100"

  walked = board_after([(0, "Ana", north), (40, "Ana", :out), (46, "Ana", south)])
  expect described(walked.countdown("South")) == "Ana, Five at 55"
}

test "after a full break and a long walk, the clock runs from the start of the walk" {
  board = board_after([(0, "Ana", south), (40, "Ana", :out), (51, "Ana", stage)])
  expect described(board.countdown("Stage")) == "Ana, Five at 100"
}

test "a dancer who's still on their way when the room stops isn't resting yet" {
  var board =
    board_after([(0, "Ana", south), (40, "Ana", stage), (41, "Ana", :out), (46, "Ana", stage)])
  expect described(board.countdown("Stage")) == "Ana, Five at 55"

  board =
    board_after([(0, "Ana", south), (40, "Ana", stage), (41, "Ana", :out), (51, "Ana", stage)])
  expect described(board.countdown("Stage")) == "Ana, Five at 106"
}

test "short breaks don't put off a long one, which is named if both fall due together" {
  board = board_after([(0, "Ana", north), (100, "Ana", :out), (125, "Ana", north)])
  expect described(board.countdown("North")) == "Ana, Meal at 180"
}

test "of dancers whose limits tie, the first in the company's file is named" {
  board = board_after([(0, "Cleo", north), (0, "Ben", north), (0, "Dev", north)])
  expect described(board.countdown("North")) == "Ben, Five at 55"
}

test "a countdown that's past the day's work stands still during a rest" {
  board = board_after([(0, "Ana", north), (370, "Ana", :out), (500, "Ana", north)])
  expect described(board.countdown("North")) == "Ana, Day at 490"
}

test "a daily limit that has passed doesn't hide the next break" {
  board =
    board_after([(0, "Ana", north), (10, "Ana", :out), (590, "Ben", north), (600, "Ana", north)])
  expect described(board.countdown("North")) == "Ana, Span at 540"
  expect described(board.next_break("North")) == "Ben, Five at 645"
}

test "a move is refused for an unknown name, or if it's before the dancer's last one" {
  var board = board_after([(10, "Ana", north)])
  expect board.apply(Move { dancer: "Zoe", to: north }, 600) fails :unknown_dancer("Zoe")
  expect board.apply(Move { dancer: "Ana", to: :studio("Roof") }, 600) fails :unknown_studio("Roof")
  expect board.apply(Move { dancer: "Ana", to: :out }, 599) fails :too_early("Ana")
  board.apply(Move { dancer: "Ben", to: north }, 0)
  expect board.dancers_in("North") == ["Ana", "Ben"]
}

test "even a sign-in of no length begins the day, and interrupts a rest" {
  board = board_after([
    (0, "Ana", north),
    (0, "Ana", :out),
    (3, "Ana", north),
    (3, "Ana", :out),
    (6, "Ana", north),
  ])
  expect described(board.countdown("North")) == "Ana, Five at 55"
}
