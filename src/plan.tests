import ./company { Company }
import ./fixtures { board_after, company_json, north, south, stage, test_company }

// Returns the plan for North between these minutes, with nobody signed in or out to begin with.
fn plan_for(board: Board, now: Int, end: Int) -> Plan {
  Plan.of(board, [], "North", now * 60, end * 60)
}

fn Plan.lines(self) -> List<Text> {
  @breaks.map(pause => {
    length = pause.length_rule.map(rule => " as {rule.title()}") else ""
    "{pause.start / 60}-{pause.end / 60} {pause.dancer}, {pause.rule.title()}{length}"
  })
}

test "a limit exactly at the end needs no break, but one a second before it does" {
  board = board_after([(0, "Ana", north)])
  expect plan_for(board, 0, 55) == Plan { breaks: [], rehearsal_seconds: 3300, gains: [] }
  plan = Plan.of(board, [], "North", 0, 3301)
  expect plan.lines() == ["55-60 Ana, Five"] and plan.rehearsal_seconds == 3300
}

test "a room that's past a limit breaks at once, and its overtime so far isn't added" {
  plan = plan_for(board_after([(0, "Ana", north)]), 58, 90)
  expect plan.lines() == ["58-63 Ana, Five"]
  expect plan.rehearsal_seconds == 27 * 60 and plan.gains.is_empty()
}

test "a break is as long as any rest that falls due before it's over" {
  plan = plan_for(board_after([(0, "Ben", north)]), 0, 300)
  expect plan.lines()
    == ["55-60 Ben, Five", "115-120 Ben, Five", "175-235 Ben, Five as Meal", "290-295 Ben, Five"]
  expect plan.rehearsal_seconds == 225 * 60
}

test "a rule with a break of the same length isn't said to set it" {
  rules = company_json.replace(`180, "break_minutes": 60`, `30, "break_minutes": 5`)
  var board = Board.new(Company.parse(rules))
  board.apply(Move { dancer: "Ana", to: north }, 0)
  expect plan_for(board, 0, 40).lines() == ["30-35 Ana, Meal"]
}

test "a resting room finishes its break, or resumes at once if that's over" {
  board = board_after([(0, "Ana", north), (40, "Ana", :break_from("North"))])
  expect plan_for(board, 42, 110).lines() == ["42-45 Ana, Five", "100-105 Ana, Five"]
  expect plan_for(board, 42, 44).rehearsal_seconds == 0
  expect plan_for(board, 50, 110).lines() == ["105-110 Ana, Five"]
}

test "a company with no rest rules has a plan with overtime, and no breaks" {
  rules = test_company().rules.filter(rule => rule is not :rest(_))
  var board = Board.new(Company { ..test_company(), rules })
  board.apply(Move { dancer: "Ana", to: north }, 0)
  expect plan_for(board, 0, 400) == Plan {
    breaks: [],
    rehearsal_seconds: 400 * 60,
    gains: [Gain { dancer: "Ana", minutes: 40 }],
  }
}

test "a plan's overtime has the walks that starting the call would add" {
  // Ana and Ben are past their day's span. Ben is 1 minute into a walk of 6, and Cleo stays away.
  board = board_after([
    (0, "Ana", south),
    (0, "Ben", south),
    (0, "Cleo", south),
    (10, "Ana", :out),
    (599, "Ben", stage),
  ])

  opening = calls.moves_for_cast(board, "Stage", ["Ana"])
  expect Plan.of(board, opening, "Stage", 600 * 60, 610 * 60).gains
    == [Gain { dancer: "Ana", minutes: 16 }, Gain { dancer: "Ben", minutes: 5 }]
}

test "there's no plan if a break would come before someone's latest sign-in" {
  board = board_after([(0, "Ana", north), (70, "Ben", north)])
  expect plan_for(board, 10, 90) fails :too_early("Ben")
}

test "a sign-in of no length starts the clock that a plan goes by" {
  board = board_after([(0, "Ben", north), (0, "Ben", :out), (1, "Ben", north)])
  expect plan_for(board, 1, 90).lines() == ["55-60 Ben, Five"]
}
