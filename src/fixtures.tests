// The small company that most tests use.
import time { Date }
import zone { Zone }
import ./board { Board, Limit, Move, Place }
import ./call_sheet { CallSheet }
import ./company { Company }
import ./timeline { Stint }
import ./wall_clock { WallClock }

pub const company_json = """
  \{
    "name": "Test Ballet",
    "rules": [
      \{ "name": "Five", "kind": "rest", "limit_minutes": 55, "break_minutes": 5 },
      \{ "name": "Meal", "kind": "rest", "limit_minutes": 180, "break_minutes": 60 },
      \{ "name": "Day", "kind": "daily_work", "limit_minutes": 360 },
      \{ "name": "Span", "kind": "daily_span", "limit_minutes": 540 }
    ],
    "studios": ["North", "South", "Stage"],
    "walk_minutes": 2,
    "walks": [\{ "between": ["South", "Stage"], "minutes": 6 }],
    "dancers": [
      \{ "name": "Ana", "understudies": ["Cleo", "Dev"] },
      \{ "name": "Ben" },
      \{ "name": "Cleo" },
      \{ "name": "Dev" }
    ]
  }
  """

// The tests' minutes count from the start of this day.
pub const first_day = Date { year: 1970, month: 1, day: 1 }

const utc = Zone.new_utc()

pub fn utc_clock() -> WallClock { WallClock { date: first_day, zone: utc } }

pub fn test_company() -> Company { Company.parse(company_json) }

pub const example_company_json: [u8] = embed "../example/company.json"
pub const example_calls_json: [u8] = embed "../example/calls.json"

pub fn example_company() -> Company { Company.parse(example_company_json) }

// Returns the example's calls, once `part` of their file has been replaced.
pub fn example_calls_with(part: Str, replacement: Str) -> CallSheet {
  contents = example_calls_json.replace(part, replacement)
  CallSheet.parse(contents, example_company(), utc_clock())
}

pub fn example_calls() -> CallSheet {
  CallSheet.parse(example_calls_json, example_company(), utc_clock())
}

// Returns stints that start and end at these minutes.
pub fn stints_at(minutes: [(Int, Int)]) -> List<Stint> {
  minutes.map(((from, to)) => Stint {
    studio: "North",
    start: from * 60,
    arrival: from * 60,
    end: to * 60,
  })
}

pub const north = Place.studio("North")
pub const south = Place.studio("South")
pub const stage = Place.studio("Stage")

// Returns the test company's board, after a move at each of these minutes.
pub fn board_after(moves: [(Int, Str, Place)]) -> Board {
  var board = Board.new(test_company())
  for (minute, dancer, to) in moves { board.apply(Move { dancer, to }, minute * 60) }
  board
}

pub fn described(limit: Limit?) -> Text {
  found = limit else return "empty"
  "{found.dancer}, {found.rule.title()} at {found.at / 60}"
}
