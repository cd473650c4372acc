import ./call_sheet { Slot }
import ./fixtures { board_after, described, north, south }

const now = 50 * 60

test "releasing a dancer leaves the room counting down for the next one, if there is one" {
  board = board_after([(0, "Ana", north), (20, "Ben", north)])
  expect described(release(board, "North", ["Ana"], now).countdown) == "Ben, Five at 75"
  expect described(release(board_after([(0, "Ana", north)]), "North", ["Ana"], now).countdown)
    == "empty"
}

test "an understudy brings their own day with them, and the freshest comes first" {
  board = board_after([(0, "Ana", north), (3, "Cleo", south)])
  expect understudies(board, "North", "Ana", now).map(recast => described(recast.countdown))
    == ["Dev, Five at 105", "Cleo, Five at 58"]
}

test "an understudy rests until they're chosen, and then walks" {
  board = board_after([
    (0, "Ana", north),
    (0, "Dev", south),
    (2, "Cleo", south),
    (45, "Dev", :out),
    (46, "Cleo", :out),
  ])
  expect understudies(board, "North", "Ana", now).map(recast => described(recast.countdown))
    == ["Dev, Five at 105", "Cleo, Five at 57"]
}

test "an understudy who's already in the room isn't offered" {
  board = board_after([(0, "Ana", north), (0, "Cleo", north), (0, "Ben", north)])
  expect understudies(board, "North", "Ana", now).filter_map(recast => recast.choice.understudy)
    == ["Dev"]
  expect understudies(board, "North", "Ben", now).is_empty()
}

// Ana, Ben, Cleo and Dev come into North at these seconds, and its call may end at this minute.
fn groups_for(arrivals: [Int], end_minute: Int?) -> List<Text> {
  var board = board_after([])
  for index, at in arrivals {
    board.apply(Move { dancer: board.company.dancers[index].name, to: north }, at)
  }

  if end_minute is some(minute) {
    end = Moment.from_seconds(minute * 60)
    board.change_call(:started(Slot {
      title: "Class",
      studio: "North",
      start: Moment.epoch(),
      end,
    }))
  }

  sharing_limits(board, "North", now).map(dancers => dancers.join(" "))
}

test "those who share the room's limit to the second can be released together, call or no call" {
  expect groups_for([0, 1, 0, 600], each(none, 50, 55)) == ["Ana Cleo"]
}

test "so can those with a limit before the call's end, which isn't one exactly at it" {
  expect groups_for([0, 0, 599, 600], 65) == ["Ana Ben", "Ana Ben Cleo"]
}

test "a release of one dancer, of everybody or of the same dancers again is left out" {
  expect groups_for([0, 1, 600, 600], 65) == ["Ana Ben"]
  expect groups_for([0, 0, 600, 600], each(65, 66)) == ["Ana Ben"]
  expect groups_for(each([0, 0, 0, 0], [0, 600, 600, 600]), 65).is_empty()
}
