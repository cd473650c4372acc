import ./board { Move, Place }
import ./fixtures { board_after, north, south, stage }

const north_break = Place.break_from("North")

fn described(owed: OwedRest?) -> Text {
  found = owed else return "rested"
  "{found.dancer}, {found.rule.title()} until {found.until / 60}"
}

test "a dancer is owed the shortest break, and the walk on top of it" {
  board = board_after([(0, "Ana", south), (30, "Ana", :out)])
  expect described(owed_to_dancer(board, "Ana", "South", 35 * 60 - 1)) == "Ana, Five until 35"
  expect described(owed_to_dancer(board, "Ana", "South", 35 * 60)) == "rested"
  expect described(owed_to_dancer(board, "Ana", "Stage", 35 * 60)) == "Ana, Five until 41"
  expect described(owed_to_dancer(board, "Ben", "Stage", 35 * 60)) == "rested"
}

test "a dancer who was signed in on their way is owed the rest of that walk too" {
  board = board_after([(0, "Ana", south), (40, "Ana", stage), (41, "Ana", :out)])
  expect described(owed_to_dancer(board, "Ana", "Stage", 41 * 60)) == "Ana, Five until 51"
}

test "a long break is owed once its limit comes, even during a short one" {
  board = board_after([(0, "Ana", north), (170, "Ana", :out)])
  expect described(owed_to_dancer(board, "Ana", "North", 179 * 60)) == "rested"
  expect described(owed_to_dancer(board, "Ana", "North", 180 * 60)) == "Ana, Meal until 230"
}

test "a room's break lasts until everyone who's expected back is rested" {
  var board = board_after([
    (0, "Ben", north),
    (170, "Ana", north),
    (175, "Ana", north_break),
    (175, "Ben", north_break),
  ])
  expect board.dancers_on_break("North") == ["Ana", "Ben"] and board.countdown("North") is none
  expect described(owed_to_room(board, "North", 176 * 60)) == "Ben, Meal until 235"

  board.apply(Move { dancer: "Ben", to: each(south, Place.out) }, 176 * 60)
  expect described(owed_to_room(board, "North", 176 * 60)) == "Ana, Five until 180"
}

test "a room's break allows for a long one that falls due while it waits for someone else" {
  board = board_after([
    (0, "Ben", north),
    (150, "Ana", south),
    (174, "Ana", north),
    (174, "Ana", north_break),
    (174, "Ben", north_break),
  ])
  expect described(owed_to_dancer(board, "Ana", "North", 174 * 60)) == "Ana, Five until 181"
  expect described(owed_to_dancer(board, "Ben", "North", 174 * 60)) == "Ben, Five until 179"
  expect described(owed_to_room(board, "North", 174 * 60)) == "Ben, Meal until 234"
}

test "a dancer who waits as long as they're told comes back with time to work" (
  worked: u8,
  waited: u8,
) {
  var board = board_after([(0, "Ana", south), (Int(worked), "Ana", :out)])
  now = (Int(worked) + waited) * 60
  arrival = owed_to_dancer(board, "Ana", "Stage", now)?.until else now
  board.apply(Move { dancer: "Ana", to: :studio("Stage") }, arrival)
  expect board.next_break("Stage") is some(limit) and limit.at > arrival
}

fn nearly_due_in_north(board: Board, now: Second) -> Text {
  found = nearly_due(board, "North", now) else return "nothing"
  "{fixtures.described(found.limit)}, or until {found.until / 60}"
}

test "a longer rest is nearly due from the warning time before it, until it's owed" {
  board = board_after([(0, "Ana", north), (160, "Ana", north_break)])
  expect nearly_due_in_north(board, each(160 * 60, 170 * 60 - 1, 180 * 60, 220 * 60)) == "nothing"
  expect nearly_due_in_north(board, each(170 * 60, 180 * 60 - 1))
    == "Ana, Meal at 180, or until 220"
}

test "the warning time counts from the end of the whole room's break, walks included" {
  board = board_after([
    (0, "Ben", north),
    (150, "Ana", south),
    (163, "Ana", north),
    (163, "Ana", north_break),
    (163, "Ben", north_break),
  ])
  expect nearly_due_in_north(board, 163 * 60) == "Ben, Meal at 180, or until 223"
}

test "a longer rest would count from the end of a walk" {
  board = board_after([(0, "Ana", south), (170, "Ana", north), (171, "Ana", north_break)])
  expect nearly_due_in_north(board, 171 * 60) == "Ana, Meal at 180, or until 232"
}

test "of several longer rests, the earliest is named, and then the first dancer's" {
  (ana_start, named) = each((0, "Ana"), (1, "Ben"))
  board = board_after([
    (0, "Ben", north),
    (ana_start, "Ana", north),
    (172, "Ben", north_break),
    (172, "Ana", north_break),
  ])
  expect nearly_due_in_north(board, 172 * 60) == "{named}, Meal at 180, or until 232"
}

test "of longer rests that fall due together, the longest is named" {
  var company = fixtures.test_company()
  company.rules.insert(0, :rest(rules.RestRule {
    name: "Tea",
    limit_minutes: 180,
    break_minutes: 20,
  }))

  var board = Board.new(company)
  board.apply(Move { dancer: "Ana", to: north }, 0)
  board.apply(Move { dancer: "Ana", to: north_break }, 172 * 60)
  expect nearly_due_in_north(board, 172 * 60) == "Ana, Meal at 180, or until 232"
}

test "a room that someone is working in isn't resting" {
  board = board_after([(0, "Ana", north), (172, "Ana", north_break), (173, "Ben", north)])
  expect nearly_due_in_north(board, 173 * 60) == "nothing"
}
